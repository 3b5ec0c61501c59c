// Declining a proposal that's rejected or withdrawn. Rules are from Olga's office to Walt's web
// zone, unless a test says otherwise.
import server/scenarios { kill, start }
import ./scenes {
  allowing, approve, blocking, both_owners, current_version, decline, land, look_up, office, order,
  pending, person, refusal, removing, reopen, revise, story, web, with_server, withdraw,
}

test "an owner takes back her approval of a withdrawn proposal" with scenarios {
  with_server(() => {
    id = pending(allowing(office, web, "22"))
    _ = approve("olga", id)
    withdrawn = withdraw(id)
    reply =
      person("olga").post("/proposals/{id}/decline", `{"revision":1,"reason":"No longer wanted"}`)
    expect reply.status() == 200 and reply.body == withdrawn.body

    kill()
    start([])
    reopened = reopen(id)
    expect reopened.status() == 200 and reopened.text_at("status") == "declined"
    expect reopened.json_at("declined") == `{"by":"olga","reason":"No longer wanted"}`
    expect refusal(approve("walt", id)) == "409 not_pending"
    expect story(id) == "eve proposed, olga approved, eve withdrawn, olga declined, eve reopened"

    revised = revise(id, allowing(office, web, "22"))
    expect revised.text_at("status") == "pending" and revised.int_at("revision") == 2
    expect revised.int_at("approvals.size") == 0
  })
}

test "an owner takes back her approval of a rejected proposal" with scenarios {
  with_server(() => {
    wide = land(allowing(office, web, "1000-1999"), both_owners)
    id = pending(blocking(office, web, "1000-1499", `"first"`))
    _ = approve("olga", id)
    upper = land(blocking(office, web, "1500-1999", `"first"`), both_owners)
    expect approve("walt", id).text_at("rejection.code") == "shadowed"
    reply = decline("olga", id)
    expect reply.status() == 200 and reply.text_at("status") == "declined"

    _ = withdraw(id)
    _ = land(removing(upper), both_owners)
    expect reopen(id).text_at("status") == "declined"
    expect current_version() == 3 and order() == [wide]
  })
}

test "a withdrawn revision is declined once, by an owner who names it" with scenarios {
  with_server(() => {
    id = pending(allowing(office, "192.0.2.1", "53"))
    _ = withdraw(id)
    expect refusal(decline("walt", id)) == "403 not_your_zone"
    expect refusal(approve("olga", id)) == "409 not_pending"
    expect refusal(decline("olga", id, 2)) == "409 stale_revision"
    expect decline("olga", id).status() == 200

    applied = land(allowing(office, web, "1000-1999"), both_owners)
    for revision in [1, 2] {
      for it in [id, applied] {
        expect refusal(decline("olga", it, revision)) == "409 not_pending"
      }
    }

    expect story(id) == "eve proposed, eve withdrawn, olga declined"
  })
}

test "a decline counts for just its revision, whether it came before or after the withdrawal"
    with scenarios {
  with_server(() => {
    id = pending(allowing(office, web, "22"))
    _ = decline("walt", id)
    _ = withdraw(id)
    expect refusal(decline("olga", id)) == "409 not_pending"

    _ = reopen(id)
    _ = revise(id, allowing(office, web, "22"))
    _ = withdraw(id)
    expect refusal(decline("olga", id, 1)) == "409 stale_revision"
    expect decline("olga", id, 2).status() == 200 and look_up(id).text_at("status") == "withdrawn"
    expect reopen(id).text_at("declined.by") == "olga"
  })
}
