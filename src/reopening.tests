// Reopening a withdrawn proposal. Every rule here is from Olga's office to Walt's web zone.
import json
import server/scenarios { kill, start, wait }
import ./scenes {
  after, allowing, approve, before, blocking, both_owners, decline, land, look_up, moving, office,
  order, pending, person, propose, removing, reopen, revise, story, together, web, with_server,
  withdraw,
}

fn count_waiting_for(owner: Str) -> Int {
  person("aud").get("/proposals?waiting_for={owner}").int_at("proposals.size")
}

test "a reopened proposal carries on where it left off, with its approval" with scenarios {
  with_server(() => {
    id = pending(allowing(office, web, "443"))
    approved = approve("olga", id)
    _ = withdraw(id)
    wait(1h)
    reply = reopen(id)
    expect reply.status() == 200 and reply.body == approved.body
    expect reply.text_at("status") == "pending" and reply.int_at("revision") == 1
    expect reply.int_at("waiting_for.size") == 1 and reply.text_at("waiting_for.0.name") == "web"
    expect approve("walt", id).int_at("version") == 1
    expect story(id)
      == "eve proposed, olga approved, eve withdrawn, eve reopened, walt approved, walt applied"
  })
}

test "a withdrawn proposal's approval outlasts an unrelated change and a restart" with scenarios {
  with_server(() => {
    id = pending(together([
      allowing(office, web, "8080"),
      allowing(office, web, "8443", after("#1")),
    ]))
    changes = approve("walt", id).json_at("changes")
    _ = withdraw(id)
    _ = land(allowing(office, web, "53", protocol: "udp"), both_owners)

    kill()
    start([])
    reply = reopen(id)
    expect reply.text_at("status") == "pending" and reply.json_at("changes") == changes
    expect count_waiting_for("olga") == 1 and count_waiting_for("walt") == 0
    expect approve("olga", id).int_at("version") == 2

    log = person("aud").get("/audit?proposal={id}")
    expect log.json_at("entries.3.event") == `{"kind":"reopened"}`
    expect log.int_at("entries.3.revision") == 1 and log.json_at("entries.3.changes") == changes
  })
}

test "a proposal is reopened only if it's withdrawn, and only by its author" with scenarios {
  with_server(() => {
    applied = land(allowing(office, web, "443"), both_owners, author: "eve")
    id = pending(allowing(office, web, "25"))
    for reply in [reopen(id), reopen(applied)] {
      expect reply.status() == 409 and reply.text_at("error") == "not_withdrawn"
    }

    expect reopen("nothing").status() == 404
    _ = withdraw(id)
    for name in ["ed", "olga", "aud"] {
      expect person(name).post("/proposals/{id}/reopen", "").status() == 403
    }

    revised = revise(id, allowing(office, web, "26"))
    expect revised.status() == 409 and revised.text_at("error") == "final"
    expect story(id) == "eve proposed, eve withdrawn"
  })
}

test "a reopened proposal is checked against the newest order" with scenarios {
  with_server(() => {
    id = pending(allowing(office, web, "25"))
    _ = withdraw(id)
    wide = land(allowing(office, web, "20-30"), both_owners)
    reply = reopen(id)
    expect reply.status() == 200 and reply.text_at("rejection.code") == "shadowed"
    expect reply.text_at("rejection.shadows.0.rule") == id
    expect reply.json_at("rejection.shadows.0.caught_by") == json.encode([wide])
    expect story(id) == "eve proposed, eve withdrawn, eve reopened, eve rejected"

    revised = revise(id, allowing(office, web, "587"))
    expect revised.text_at("status") == "pending" and revised.int_at("revision") == 2
  })
}

test "a reopened proposal lands at once if no owner is awaited" with scenarios {
  with_server(() => {
    wide = land(allowing(office, web, "1000-1999"), both_owners)
    id = pending(blocking(office, web, "1000-1499", `"first"`))
    _ = approve("olga", id)
    upper = land(blocking(office, web, "1500-1999", `"first"`), both_owners)
    rejected = approve("walt", id)
    expect rejected.text_at("rejection.shadows.0.rule") == wide
    expect rejected.json_at("rejection.shadows.0.caught_by") == json.encode([id, upper])
    _ = withdraw(id)
    _ = land(removing(upper), both_owners)

    reply = reopen(id)
    expect reply.status() == 200 and reply.text_at("status") == "applied"
    expect reply.int_at("version") == 4 and reply.int_at("approvals.size") == 2
    expect order()[0] == id and story(id).ends_with("eve withdrawn, eve reopened, eve applied")
  })
}

test "a reopened proposal whose neighbor has gone is rejected" with scenarios {
  with_server(() => {
    neighbor = land(allowing(office, web, "1"), both_owners)
    id = pending(allowing(office, web, "2", before(neighbor)))
    _ = withdraw(id)
    _ = land(removing(neighbor), both_owners)
    expect reopen(id).text_at("rejection.code") == "missing_rule"
    expect reopen(id).text_at("error") == "not_withdrawn"
  })
}

test "a reopened proposal waits for a zone's new owner" with scenarios {
  with_server(() => {
    id = pending(allowing(office, web, "443"))
    _ = approve("walt", id)
    _ = withdraw(id)

    kill()
    start(["ZONES=web_to_nina.json"])
    expect reopen(id).text_at("waiting_for.1.owner") == "nina"
    expect approve("olga", id).text_at("status") == "pending"
  })
}

test "an approval from before its neighbor moved doesn't come back to open a blocked port"
    with scenarios {
  with_server(() => {
    (_, neighbor) = (
      land(blocking(office, web, "10-22", `"first"`), both_owners),
      land(allowing(office, web, "443"), both_owners),
    )
    id = pending(together([
      allowing(office, web, "8080"),
      allowing(office, web, "20-30", before(neighbor)),
    ]))
    _ = approve("olga", id)
    _ = withdraw(id)
    move = land(moving(neighbor, `"first"`), both_owners)
    _ = land(allowing(office, web, "53"), both_owners)

    reply = reopen(id)
    expect reply.int_at("approvals.size") == 0 and reply.int_at("waiting_for.size") == 2
    expect story(id).ends_with("eve withdrawn, eve reopened, eve approvals_lapsed")
    expect person("aud").get("/audit?proposal={id}").json_at("entries.4.event")
      == `{"kind":"approvals_lapsed","owners":["olga"],"because_of":"` + move + `"}`
    expect approve("walt", id).text_at("status") == "pending"

    // Walt has read the list since, so his approval outlasts another withdrawal.
    _ = withdraw(id)
    expect reopen(id).int_at("approvals.size") == 1
    expect approve("olga", id).text_at("status") == "applied"
  })
}

test "a related change that landed while a proposal was rejected keeps it from landing"
    with scenarios {
  with_server(() => {
    wide = land(allowing(office, web, "1000-1999"), both_owners)
    id = pending(blocking(office, web, "1000-1499", `"first"`))
    _ = approve("olga", id)
    _ = land(blocking(office, web, "1500-1999", `"first"`), both_owners)
    expect approve("walt", id).text_at("status") == "rejected"
    _ = land(removing(wide), both_owners)
    _ = withdraw(id)

    reply = reopen(id)
    expect reply.text_at("status") == "pending" and reply.int_at("approvals.size") == 0
  })
}

test "a reopening that lands lapses the approvals that rest on it" with scenarios {
  with_server(() => {
    (id, rival) =
      (pending(allowing(office, web, "80")), pending(blocking(office, web, "80-81", `"first"`)))
    for it in [id, rival] { _ = approve("olga", it) }
    _ = withdraw(id)

    kill()
    start(["ZONES=web_moved.json"])
    expect reopen(id).text_at("status") == "applied"
    expect look_up(rival).int_at("approvals.size") == 0
    expect story(rival) == "eve proposed, olga approved, eve approvals_lapsed"
  })
}

test "withdrawing and reopening doesn't get past a decline, but a revision does" with scenarios {
  with_server(() => {
    id = pending(allowing(office, web, "443"))
    _ = approve("walt", id)
    declined = decline("walt", id)
    for _ in 0..2 {
      _ = withdraw(id)
      kill()
      start([])
      reply = reopen(id)
      expect reply.status() == 200 and reply.body == declined.body
      expect approve("olga", id).text_at("error") == "not_pending"
    }

    expect story(id).ends_with("walt declined" + ", eve withdrawn, eve reopened".repeat(2))
    expect revise(id, allowing(office, web, "443")).int_at("approvals.size") == 0
    _ = withdraw(id)
    expect reopen(id).text_at("status") == "pending"
    _ = approve("olga", id, 2)
    expect approve("walt", id, 2).text_at("status") == "applied"
  })
}

test "a decline stands even if its owner is no longer awaited" with scenarios {
  with_server(() => {
    id = pending(allowing(office, web, "443"))
    _ = approve("olga", id)
    _ = decline("walt", id)
    _ = withdraw(id)

    kill()
    start(["ZONES=web_moved.json"])
    expect reopen(id).text_at("declined.by") == "walt" and order().is_empty()
  })
}

test "a proposal with several grounds for rejection gets the first, at a reopening too"
    with scenarios {
  with_server(() => {
    low = land(allowing(office, web, "1-99"), both_owners)
    https = land(allowing(office, web, "443"), both_owners)
    zoneless = allowing("192.0.2.1", "192.0.2.2", "53")
    reply = propose(together([zoneless, allowing(office, web, "22"), removing(https)]))
    expect reply.text_at("rejection.code") == "shadowed" and reply.int_at("rejection.count") == 1
    expect reply.text_at("rejection.shadows.0.rule") == reply.text_at("changes.1.rule.id")
    expect reply.json_at("rejection.shadows.0.caught_by") == json.encode([low])

    id = reply.text_at("id")
    _ = withdraw(id)
    _ = land(removing(https), both_owners)
    expect reopen(id).text_at("rejection.code") == "missing_rule"
  })
}
