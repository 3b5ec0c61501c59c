// Approving proposals, and what then lands.
import json
import server/scenarios { kill, start }
import ./scenes {
  allowing, approve, before, blocking, both_owners, land, look_up, moving, office, order, outside,
  pending, person, propose, removing, story, tokens, web, with_server,
}

test "a change lands with the last owner's approval, and no sooner" with scenarios {
  with_server(() => {
    id = pending(allowing(office, web, "443"))
    for _ in 0..2 {
      reply = approve("olga", id)
      expect reply.int_at("approvals.size") == 1 and reply.text_at("waiting_for.0.owner") == "walt"
    }

    expect order().is_empty()
    expect approve("walt", id).int_at("version") == 1 and order() == [id]
    expect approve("walt", id).text_at("error") == "not_pending"
  })
}

test "only the owner of a touched zone approves, and only the current revision" with scenarios {
  with_server(() => {
    id = pending(allowing(office, outside, "443"))
    for name in ["eve", "aud", "walt", "nina"] { expect approve(name, id).status() == 403 }
    expect approve("olga", id, 2).text_at("error") == "stale_revision"
    expect approve("olga", "nothing").status() == 404
    expect order().is_empty()
  })
}

test "rules are added, moved and removed" with scenarios {
  with_server(() => {
    a = land(allowing(office, outside, "1"))
    b = land(allowing(office, outside, "2", `"first"`))
    c = land(allowing(office, outside, "3", before(a)))
    expect order() == [b, c, a]
    _ = land(moving(a, before(c)))
    expect order() == [b, a, c]
    _ = land(removing(b))
    expect order() == [a, c] and person("eve").get("/rules").int_at("version") == 5
    expect propose(moving(a, before(a))).text_at("error") == "own_neighbor"
  })
}

test "a proposal that leaves any rule shadowed is rejected, with the rules named" with scenarios {
  with_server(() => {
    (low, high) =
      (land(allowing(office, outside, "0-99")), land(allowing(office, outside, "100-199")))
    wide = land(allowing(office, outside, "0-299"))

    added = propose(allowing(office, outside, "50-150"))
    expect added.text_at("rejection.code") == "shadowed"
    expect added.text_at("rejection.shadows.0.rule") == added.text_at("id")
    expect added.json_at("rejection.shadows.0.caught_by") == json.encode([low, high])

    moved = propose(moving(wide, `"first"`))
    expect moved.int_at("rejection.count") == 2
    expect moved.text_at("rejection.shadows.1.rule") == high
    expect moved.json_at("rejection.shadows.1.caught_by") == json.encode([wide])
    expect approve("olga", moved.text_at("id")).status() == 409
  })
}

test "a change whose rule or neighbor has gone is rejected" with scenarios {
  with_server(() => {
    rule = land(allowing(office, outside, "1"))
    late = pending(
      each(removing(rule), moving(rule, `"last"`), allowing(office, outside, "2", before(rule)))
    )
    _ = land(removing(rule))
    expect approve("olga", late).text_at("rejection.code") == "missing_rule" and order().is_empty()
  })
}

test "a zone's new owner has to approve for themselves" with scenarios {
  with_server(() => {
    id = pending(allowing(office, web, "443"))
    _ = approve("walt", id)
    kill()
    start(["ZONES=web_to_nina.json"])
    expect approve("olga", id).text_at("waiting_for.0.owner") == "nina"
    expect approve("nina", id).text_at("status") == "applied"
  })
}

test "a proposal whose last awaited zone is removed lands at its next approval" with scenarios {
  with_server(() => {
    id = pending(allowing(office, web, "443"))
    _ = approve("olga", id)
    start(["ZONES=web_moved.json"])
    expect order().is_empty()
    expect approve("olga", id).text_at("status") == "applied"
    expect story(id) == "eve proposed, olga approved, olga applied"
  })
}

test "an owner who is handed another zone approves again for it" with scenarios {
  with_server(() => {
    id = pending(allowing(office, web, "443"))
    _ = approve("olga", id)
    start(["ZONES=web_to_olga.json"])
    expect look_up(id).text_at("waiting_for.0.name") == "web"
    expect approve("olga", id).json_at("approvals.1.zones") == `["office","web"]`
    expect story(id) == "eve proposed, olga approved, olga approved, olga applied"
  })
}

test "approving twice adds nothing, even if one of the owner's zones has gone" with scenarios {
  with_server(() => {
    start(["ZONES=olga_has_two.json"])
    id = pending(allowing(office, web, "443"))
    expect approve("olga", id).json_at("approvals.0.zones") == `["office","lab"]`
    start(["ZONES=zones.json"])
    expect approve("olga", id).int_at("approvals.size") == 1
    expect story(id) == "eve proposed, olga approved"
  })
}

test "an engineer who becomes an owner can't approve their own proposal" with scenarios {
  with_server(() => {
    id = pending(allowing(office, web, "443"))
    start([
      "ZONES=web_to_eve.json",
      "ENGINEER_TOKENS={tokens(["ed"])}",
      "OWNER_TOKENS={tokens(["olga", "eve"])}",
    ])
    expect approve("eve", id).text_at("error") == "own_proposal"
  })
}

test "approvals lapse when a change to the same traffic lands, and not otherwise" with scenarios {
  with_server(() => {
    id = pending(allowing(office, web, "20-30", `"first"`))
    _ = approve("olga", id)
    _ = land(allowing(office, web, "80"), both_owners)
    expect story(id) == "eve proposed, olga approved"

    // Olga hasn't agreed to override this block.
    block = land(blocking(office, web, "10-22"), both_owners)
    expect approve("walt", id).text_at("waiting_for.0.owner") == "olga"
    expect person("aud").get("/audit?proposal={id}").text_at("entries.2.event.because_of") == block
    expect approve("olga", id).text_at("status") == "applied"
  })
}

test "approvals lapse when the neighbor that gives the place is moved" with scenarios {
  with_server(() => {
    (_, neighbor) = (land(allowing(office, outside, "1")), land(allowing(office, outside, "2")))
    id = pending(allowing(office, web, "443", before(neighbor)))
    _ = approve("walt", id)
    _ = land(moving(neighbor, `"first"`))
    expect story(id) == "eve proposed, walt approved, olga approvals_lapsed"
  })
}
