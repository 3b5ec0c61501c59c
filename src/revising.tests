// Declining, revising and withdrawing proposals.
import server/scenarios
import ./scenes {
  allowing, approve, before, decline, land, office, order, outside, pending, person, propose,
  removing, revise, story, web, with_server, withdraw,
}

test "a revision needs every approval again, and an approval of the old one is refused"
    with scenarios {
  with_server(() => {
    id = pending(allowing(office, web, "443"))
    _ = approve("olga", id)
    revised = revise(id, allowing(office, web, "any"))
    expect revised.int_at("revision") == 2 and revised.int_at("approvals.size") == 0
    expect approve("walt", id, 1).text_at("error") == "stale_revision"
    expect decline("walt", id, 1).text_at("error") == "stale_revision"
    expect approve("walt", id, 2).text_at("status") == "pending"
    expect approve("olga", id, 2).text_at("status") == "applied"

    log = person("aud").get("/audit?by=olga")
    expect log.text_at("entries.0.change.rule.ports") == "443"
    expect log.text_at("entries.1.change.rule.ports") == "any"
  })
}

test "one owner's refusal stops a proposal until it's revised" with scenarios {
  with_server(() => {
    id = pending(allowing(office, web, "any"))
    _ = approve("walt", id)
    for name in ["nina", "eve", "aud"] { expect decline(name, id).status() == 403 }
    expect decline("walt", id).json_at("declined") == `{"by":"walt","reason":"too broad"}`
    expect approve("olga", id).text_at("error") == "not_pending"
    expect revise(id, allowing(office, web, "443")).int_at("waiting_for.size") == 2
    expect story(id) == "eve proposed, walt approved, walt declined, eve revised"
  })
}

test "a rejected proposal can be revised, and each revision is checked" with scenarios {
  with_server(() => {
    wide = land(allowing(office, outside, "any"))
    id = propose(allowing(office, outside, "80")).text_at("id")
    expect revise(id, allowing(office, outside, "81")).text_at("status") == "rejected"
    expect revise(id, allowing(office, outside, "81", `"first"`)).text_at("status") == "pending"
    _ = approve("olga", id, 3)
    expect order() == [id, wide]
  })
}

test "a proposal that's withdrawn or applied is final" with scenarios {
  with_server(() => {
    (gone, landed) =
      (pending(allowing(office, outside, "1")), land(allowing(office, outside, "2"), author: "eve"))
    expect withdraw(gone).text_at("status") == "withdrawn"
    for id in [gone, landed] {
      expect approve("olga", id).status() == 409
      expect withdraw(id).status() == 409
        and revise(id, allowing(office, outside, "3")).status() == 409
    }

    expect decline("olga", landed).status() == 409
    expect story(gone) == "eve proposed, eve withdrawn" and order() == [landed]
  })
}

test "a revision that isn't allowed is refused as such, whatever its draft names" with scenarios {
  with_server(() => {
    landed = land(allowing(office, outside, "2"), author: "eve")
    expect revise(landed, allowing(office, outside, "1-2", before(landed))).text_at("error")
      == "final"
    expect revise("nothing", removing("nothing")).status() == 404
    id = pending(allowing(office, outside, "1"))
    expect person("ed").post("/proposals/{id}/revise", removing("nothing")).status() == 403
  })
}

test "only its author revises or withdraws a proposal" with scenarios {
  with_server(() => {
    id = pending(allowing(office, outside, "1"))
    for name in ["ed", "olga", "aud"] {
      expect person(name).post("/proposals/{id}/revise", allowing(office, outside, "2")).status()
        == 403
      expect person(name).post("/proposals/{id}/withdraw", "").status() == 403
    }
  })
}
