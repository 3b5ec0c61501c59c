// An approval is for the version of the list that its owner read.
import json
import server/scenarios { Reply, kill, start }
import ./scenes {
  after, allowing, approve, before, blocking, decline, land, look_up, moving, office, order,
  partner, pending, person, removing, story, web, with_server, withdraw,
}

fn expect_stale(reply: Reply, current: Int, related_id: Str) {
  expect reply.status() == 409 and reply.text_at("error") == "stale_version"
  expect reply.text_at("message").contains("version {current}")
  expect reply.text_at("message").contains(related_id)
}

// The ids of four proposals.
data Moved { block: Text, neighbor: Text, opening: Text, move: Text }

// At version 2, `opening` would go below Olga's block. Version 3 moves its neighbor above that.
fn move_neighbor_above_block() -> Moved {
  block = land(blocking(partner, office, "10-22"))
  neighbor = land(allowing(partner, web, "443"), ["walt"])
  opening = pending(allowing(partner, office, "20-30", before(neighbor)))
  Moved { block, neighbor, opening, move: land(moving(neighbor, `"first"`), ["walt"]) }
}

test "an approval from before its neighbor moved doesn't open a blocked port" with scenarios {
  with_server(() => {
    Moved { block, neighbor, opening, move } = move_neighbor_above_block()
    log = person("aud").get("/audit").body

    expect person("olga").post("/proposals/{opening}/approve", `{"revision":1}`).status() == 400
    expect look_up(opening).text_at("status") == "pending"

    expect_stale(approve("olga", opening, version: 2), 3, move)
    shown = look_up(opening)
    expect shown.text_at("status") == "pending" and shown.int_at("approvals.size") == 0
    expect order() == [neighbor, block] and person("aud").get("/audit").body == log
  })
}

test "a version that the list never had is refused, and other refusals come before a stale one"
    with scenarios {
  with_server(() => {
    id = move_neighbor_above_block().opening
    for version in [-1, 4, Int.min_value(), Int.max_value()] {
      expect approve("olga", id, 1, version).status() == 400
    }

    expect approve("olga", id, 2, version: 2).text_at("error") == "stale_revision"
    expect approve("walt", id, version: 2).status() == 403
    expect approve("olga", "nothing", version: 2).status() == 404
    _ = withdraw(id)
    expect approve("olga", id, version: 2).text_at("error") == "not_pending"
  })
}

test "an unrelated change refuses no approval, which shows the version that was named"
    with scenarios {
  with_server(() => {
    id = move_neighbor_above_block().opening
    _ = land(allowing(partner, web, "80"), ["walt"])
    reply = approve("olga", id, version: 3)
    expect reply.int_at("version") == 5 and reply.int_at("approvals.0.version") == 3
    expect person("aud").get("/audit?proposal={id}").json_at("entries.1.event")
      == `{"kind":"approved","zones":["office"],"version":3}`
  })
}

test "an approval from an older version is still checked against the newest order" with scenarios {
  with_server(() => {
    both = land(allowing(partner, web, "8000-8001"), ["walt"])
    low = pending(blocking(partner, web, "8000", `"first"`))
    high = pending(blocking(partner, web, "8001", `"first"`))
    expect approve("walt", low, version: 1).int_at("version") == 2

    reply = approve("walt", high, version: 1)
    expect reply.status() == 200 and reply.text_at("rejection.shadows.0.rule") == both
    expect reply.json_at("rejection.shadows.0.caught_by") == json.encode([high, low])
  })
}

test "a change that was undone still refuses an approval after a restart" with scenarios {
  with_server(() => {
    Moved { neighbor, opening, .. } = move_neighbor_above_block()
    expect approve("olga", opening).int_at("version") == 4
    (id, as_read) = (pending(allowing(partner, office, "40", after(neighbor))), order())
    _ = land(moving(neighbor, `"last"`), ["walt"])
    move_back = land(moving(neighbor, after(opening)), ["walt"])
    expect order() == as_read

    kill()
    start([])
    expect_stale(approve("olga", id, version: 4), 6, move_back)
    expect decline("olga", id).text_at("status") == "declined"
  })
}

test "a change that landed before the proposal was made refuses an older approval" with scenarios {
  with_server(() => {
    block = land(blocking(partner, office, "10-22"))
    id = pending(allowing(partner, office, "20-30", `"first"`))
    expect_stale(approve("olga", id, version: 0), 1, block)
  })
}

test "the change that's named is the last related one to land, whenever it was proposed"
    with scenarios {
  with_server(() => {
    id = pending(allowing(partner, office, "20-30", `"first"`))
    early = pending(blocking(partner, office, "10-22"))
    _ = land(removing(land(blocking(partner, office, "30-40"))))
    _ = approve("olga", early)
    _ = land(allowing(partner, office, "80"))
    for version in 0..3 { expect_stale(approve("olga", id, 1, version), 4, early) }
    expect approve("olga", id, version: 3).text_at("status") == "applied"
  })
}

test "a repeated approval is refused for an old version, and leaves the first as it was"
    with scenarios {
  with_server(() => {
    neighbor = land(blocking(partner, office, "22"))
    id = pending(allowing(office, web, "443", before(neighbor)))
    expect approve("olga", id, version: 1).status() == 200
    expect_stale(approve("olga", id, version: 0), 1, neighbor)

    _ = land(blocking(partner, office, "23"))
    expect approve("olga", id, version: 2).int_at("approvals.0.version") == 1
    expect story(id) == "eve proposed, olga approved"
  })
}
