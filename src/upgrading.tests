// test/old_store/ was written by the last build in which a proposal had just one change. It has a
// proposal in each status, and that build's replies to the three reads below.
import server/scenarios { kill, start }
import ./scenes { approve, decline, person, reopen, story, withdraw, with_server_on }

const old_files: [(Str, [u8])] = embed "../test/old_store/disk/"
const old_replies: Str = embed "../test/old_store/replies.jsonl"

test "data from before bundles reads the same, and keeps its approvals" with scenarios {
  with_server_on(old_files, () => {
    for at, path in ["/rules", "/proposals", "/audit"] {
      expect person("aud").get(path).body == old_replies.lines()[at]
    }

    id = person("aud").get("/proposals?status=pending").text_at("proposals.0.id")
    expect approve("walt", id).int_at("version") == 2

    kill()
    start([])
    expect story(id) == "eve proposed, olga approved, walt approved, walt applied"
  })
}

test "a proposal that was withdrawn by an older build can be reopened" with scenarios {
  with_server_on(old_files, () => {
    id = person("aud").get("/proposals?status=withdrawn").text_at("proposals.0.id")
    expect reopen(id).text_at("status") == "pending"
    expect approve("olga", id).int_at("version") == 2

    kill()
    start([])
    expect story(id) == "eve proposed, eve withdrawn, eve reopened, olga approved, olga applied"
  })
}

test "a proposal that an older build rejected or withdrew can be declined" with scenarios {
  status = each("rejected", "withdrawn")
  with_server_on(old_files, () => {
    id = person("aud").get("/proposals?status={status}").text_at("proposals.0.id")
    expect decline("olga", id).status() == 200
    if status == "rejected" { _ = withdraw(id) }
    expect reopen(id).text_at("declined.by") == "olga"
  })
}

test "a decline that an older build saved outlasts a reopening" with scenarios {
  with_server_on(old_files, () => {
    id = person("aud").get("/proposals?status=declined").text_at("proposals.0.id")
    _ = withdraw(id)
    expect reopen(id).json_at("declined") == `{"by":"olga","reason":"no"}`
  })
}
