// Several callers at once, with the server's tasks in many orders, and then with faults too.
import tasks
import server/scenarios { Reply }
import ./scenes {
  allowing, approve, before, decline, land, look_up, moving, office, order, outside, pending,
  person, removing, reopen, revise, story, together, web, with_server, withdraw,
}

// Each of these is fine alone, but together they would shadow the rule for 0-199.
fn two_halves() -> List<Text> {
  _ = land(allowing(office, outside, "0-199"))
  [
    pending(allowing(office, outside, "0-99", `"first"`)),
    pending(allowing(office, outside, "100-199", `"first"`)),
  ]
}

test "of two changes that are only bad together, just one lands" with scenarios {
  with_server(() => {
    ids = two_halves()
    replies = simulate(only: [], () => tasks.map_index(2, i => approve("olga", ids[i])))
    expect replies.map(reply => reply.text_at("status")).sorted() == ["applied", "rejected"]
    for reply in replies.filter(it => it.text_at("status") == "rejected") {
      expect reply.text_at("rejection.shadows.0.rule") == order()[1]
      expect reply.int_at("rejection.shadows.0.caught_by.size") == 2
    }

    expect order().size == 2
  })
}

test "changes that don't conflict all land, once each, when owners approve at once" with scenarios {
  with_server(() => {
    ids = [
      pending(allowing(office, web, "80", `"first"`)),
      pending(allowing(office, web, "443", `"first"`)),
    ]
    _ = simulate(
      only: [],
      () => tasks.map_index(4, i => approve(["olga", "walt"][i % 2], ids[i / 2])),
    )
    expect order().sorted() == ids.sorted() and person("aud").get("/rules").int_at("version") == 2
  })
}

test "an approval that races a revision or a withdrawal never lands what wasn't approved"
    with scenarios {
  is_revision = each(true, false)
  with_server(() => {
    id = pending(allowing(office, outside, "443"))
    statuses = simulate(only: [], () => tasks.map_index(2, i => {
      if i == 0 { return approve("olga", id).status() }
      (if is_revision {
        revise(id, allowing(office, outside, "any"))
      } else {
        withdraw(id)
      }).status()
    }))

    expect statuses.sorted() == [200, 409]
    if statuses[0] == 200 {
      expect person("aud").get("/rules").text_at("rules.0.ports") == "443"
    } else {
      expect order().is_empty()
    }
  })
}

test "an approval that races a related change doesn't count, whichever comes first" with scenarios {
  with_server(() => {
    (_, neighbor) = (land(allowing(office, outside, "1")), land(allowing(office, outside, "2")))
    ids = [
      pending(allowing(office, web, "443", before(neighbor))),
      pending(moving(neighbor, `"first"`)),
    ]
    replies = simulate(
      only: [],
      () => tasks.map_index(2, i => approve(["walt", "olga"][i], ids[i], version: 2)),
    )
    expect replies[1].text_at("status") == "applied"
    expect look_up(ids[0]).int_at("approvals.size") == 0
    if replies[0].status() == 200 {
      expect story(ids[0]) == "eve proposed, walt approved, olga approvals_lapsed"
    } else {
      expect replies[0].text_at("error") == "stale_version" and story(ids[0]) == "eve proposed"
    }
  })
}

fn approve_with_key(id: Str) -> Reply {
  person("olga")
    .with_header("idempotency-key", id)
    .post("/proposals/{id}/approve", `{"revision":1,"version":1}`)
}

test "whatever fails, an acknowledged decision is kept, and the list and the log agree"
    with scenarios {
  set_time_limit(5m)
  with_server(() => {
    ids = two_halves()
    replies = simulate(() => tasks.map_index(2, i => approve_with_key(ids[i])))
    for i, reply in replies {
      status = look_up(ids[i]).text_at("status")
      if reply.end is :status(200) { expect status == reply.text_at("status") }
      expect order().has(ids[i]) == (status == "applied")
      expect story(ids[i]).contains("olga approved") == (status != "pending")
    }

    // An owner who got no reply tries again, and nothing is done twice.
    for id in ids { expect approve_with_key(id).status() == 200 }
    expect ids.map(id => story(id)).sorted()
      == ["eve proposed, olga approved, olga applied", "eve proposed, olga approved, olga rejected"]
    expect order().size == 2
  })
}

// The list's version, and then each rule's ports.
fn listed_ports(reply: Reply) -> Text {
  ports = List.filled_by(reply.int_at("rules.size"), at => reply.text_at("rules.{at}.ports"))
  "{reply.int_at("version")}: {ports.join(", ")}"
}

test "of two proposals that edit one rule, one lands whole and the other not at all"
    with scenarios {
  with_server(() => {
    rule = land(allowing(office, outside, "1"))
    ids = ["2", "3"].map(port => pending(together([
      allowing(office, outside, port),
      removing(rule),
    ])))
    statuses = simulate(
      only: [],
      () => tasks.map_index(2, i => approve("olga", ids[i], version: 1).status()),
    )
    expect statuses.sorted() == [200, 409]
    expect listed_ports(person("aud").get("/rules"))
      == if statuses[0] == 200 { "2: 2" } else { "2: 3" }
  })
}

test "whatever fails, nobody reads a list with only some of a proposal's changes" with scenarios {
  set_time_limit(5m)
  with_server(() => {
    (low, high) = (land(allowing(office, outside, "0-9")), land(allowing(office, outside, "10-19")))
    id = pending(together([removing(low), removing(high), allowing(office, outside, "0-19")]))
    (unmerged, merged) = ("2: 0-9, 10-19", "3: 0-19")
    replies = simulate(() => tasks.map_index(3, i => {
      if i == 0 { approve("olga", id, version: 2) } else { person("aud").get("/rules") }
    }))

    for reply in replies[1..] {
      if reply.end is :status(200) { expect [unmerged, merged].has(listed_ports(reply)) }
    }

    has_landed = look_up(id).text_at("status") == "applied"
    if replies[0].end is :status(200) { expect has_landed }
    expect listed_ports(person("aud").get("/rules")) == if has_landed { merged } else { unmerged }
  })
}

test "a reopening that races a related change never keeps its approval" with scenarios {
  with_server(() => {
    neighbor = land(allowing(office, outside, "1"))
    id = pending(allowing(office, web, "443", before(neighbor)))
    _ = approve("walt", id)
    _ = withdraw(id)
    move = pending(moving(neighbor, `"first"`))
    statuses = simulate(only: [], () => tasks.map_index(3, i => {
      (if i == 0 { approve("olga", move, version: 1) } else { reopen(id) }).status()
    }))

    expect statuses[0] == 200 and statuses[1..].sorted() == [200, 409]
    expect look_up(id).text_at("status") == "pending" and look_up(id).int_at("approvals.size") == 0
    expect story(id).count("reopened") == 1 and story(id).count("approvals_lapsed") == 1
  })
}

test "a decline that races a reopening either stops it from landing, or is told that it's too late"
    with scenarios {
  with_server(() => {
    ids = two_halves()
    for id in ids { _ = approve("olga", id) }
    _ = withdraw(ids[1])
    _ = land(removing(ids[0]))

    statuses = simulate(only: [], () => tasks.map_index(2, i => {
      (if i == 0 { decline("olga", ids[1]) } else { reopen(ids[1]) }).status()
    }))

    outcome = (statuses[0], statuses[1], look_up(ids[1]).text_at("status"), order().has(ids[1]))
    expect outcome == (200, 200, "declined", false) or outcome == (409, 200, "applied", true)
  })
}

fn reopen_with_key(id: Str) -> Reply {
  person("eve").with_header("idempotency-key", id).post("/proposals/{id}/reopen", "")
}

test "whatever fails, a reopening lands once, and the list and the log agree" with scenarios {
  set_time_limit(5m)
  with_server(() => {
    ids = two_halves()
    for id in ids { _ = approve("olga", id) }
    _ = withdraw(ids[1])
    _ = land(removing(ids[0]))

    reply = simulate(() => reopen_with_key(ids[1]))
    has_landed = order().has(ids[1])
    if reply.end is :status(200) { expect has_landed }
    expect look_up(ids[1]).text_at("status") == if has_landed { "applied" } else { "withdrawn" }

    expect reopen_with_key(ids[1]).text_at("status") == "applied"
    expect story(ids[1]).ends_with("olga rejected, eve withdrawn, eve reopened, eve applied")
  })
}
