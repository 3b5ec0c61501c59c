// How much one engineer may save in a day.
import json
import tasks
import time
import server/scenarios { Reply, move_clock, power_loss, start }
import ./scenes {
  allowing, allowing_each_port, approve, blocking, decline, land, look_up, office, order, outside,
  pending, person, propose, removing, reopen, revise, together, web, with_server, withdraw,
}
import ./shadows { Shadow }

// 100 rules for one source each, and then 100 for one destination each, which cross them all.
fn land_grid() {
  for i in 0..100 {
    _ = land(allowing("10.1.0.{i}", "192.0.2.0-192.0.2.100", "any"))
  }

  for i in 0..100 {
    _ = land(allowing("10.1.0.0-10.1.0.100", "192.0.2.{i}", "any"))
  }
}

// This would shadow the last 100 rules of the grid, with 101 responsible for each.
fn shadowing() -> Text {
  blocking("10.1.0.100", "192.0.2.0/24", "any", `"first"`, protocol: "any")
}

fn harmless() -> Text { allowing("10.1.9.9", "192.0.2.200", "any") }

fn ids_named(reply: Reply) -> Int {
  rejection = json.parse(reply.json_at("rejection"))
  rejection.at("shadows").decode<List<Shadow>>().sum(shadow => shadow.caught_by.size)
}

fn expect_limited(reply: Reply, limit: Str) {
  expect reply.status() == 429 and reply.text_at("error") == "daily_limit"
  expect reply.text_at("message").contains(limit)
  expect reply.text_at("message").contains("2027-03-02T00:00:00")
}

test "an engineer who repeats a large rejection is stopped for the day, and nobody else is"
    with scenarios {
  set_time_limit(5m)
  with_server(() => {
    land_grid()
    for _ in 0..10 {
      reply = propose(shadowing())
      expect reply.status() == 201 and ids_named(reply) == 10_100
    }

    rejected = person("eve").get("/proposals?status=rejected&limit=1").text_at("proposals.0.id")
    expect_limited(propose(shadowing()), "100000 rules")

    power_loss()
    start([])
    expect_limited(revise(rejected, harmless()), "100000 rules")
    expect withdraw(rejected).int_at("revision") == 1

    // The zones, the grid and the ten rejections are all that came before the withdrawal.
    expect person("aud").get("/audit?proposal={rejected}").int_at("entries.2.number")
      == 1 + 200 * 3 + 10 * 2 + 1
    _ = land(harmless())
  })
}

test "a limit lasts until midnight UTC, and owners still decide that engineer's proposals"
    with scenarios {
  set_time_limit(5m)
  with_server(() => {
    land_grid()
    (first, second, revised) = (pending(harmless()), pending(harmless()), pending(harmless()))
    for _ in 0..10 { expect ids_named(revise(revised, shadowing())) == 10_100 }
    expect decline("olga", first).text_at("status") == "declined"
    landed = approve("olga", second)
    expect landed.text_at("status") == "applied"

    now = time.parse(landed.text_at("approvals.0.at")) else panic("it's a time")
    move_clock(time.date(now).start_of_day() + 24h - now - 1s)
    refusal = propose(allowing(office, outside, "80"))
    expect_limited(refusal, "100000 rules")
    expect refusal.header("retry-after") == "1"

    move_clock(1s)
    expect propose(allowing(office, outside, "80")).status() == 201

    // A clock that's set back doesn't give that day a second allowance.
    move_clock(-1h)
    expect_limited(propose(allowing(office, outside, "80")), "100000 rules")
  })
}

test "refused and repeated requests cost nothing" with scenarios {
  set_time_limit(5m)
  with_server(() => {
    land_grid()
    for key in 0..10 {
      expect propose(removing("nothing")).status() == 409
      eve = person("eve").with_header("idempotency-key", "key-{key}")
      first = eve.post("/proposals", shadowing())
      expect first.status() == 201 and eve.post("/proposals", shadowing()).body == first.body
    }

    expect_limited(propose(harmless()), "100000 rules")
  })
}

test "requests that are sent at once don't get past a limit" with scenarios {
  set_time_limit(5m)
  with_server(() => {
    land_grid()
    statuses = tasks.map_index(
      16,
      i => person(if i < 13 { "eve" } else { "ed" }).post("/proposals", shadowing()).status(),
    )
    expect statuses[..13].sorted() == List.filled(10, 201) + [429, 429, 429]
    expect statuses[13..] == [201, 201, 201]
  })
}

test "an engineer saves 10,000 drafts in a day, and the last can still land" with scenarios {
  set_time_limit(10m)
  with_server(() => {
    id = pending(harmless())
    for _ in 0..9_999 { expect revise(id, harmless()).status() == 200 }
    expect_limited(revise(id, harmless()), "10000 drafts")
    expect approve("olga", id, 10_000, version: 0).text_at("status") == "applied"
  })
}

test "each change counts as a draft, and the list that passes the limit is saved whole"
    with scenarios {
  set_time_limit(5m)
  with_server(() => {
    hundred = together(allowing_each_port(1, 100))
    id = pending(hundred)
    for _ in 0..98 { expect revise(id, hundred).status() == 200 }
    expect revise(id, together(allowing_each_port(1, 99))).status() == 200
    last = revise(id, hundred)
    expect last.status() == 200 and last.int_at("revision") == 101
    expect_limited(propose(harmless()), "10000 drafts")
    expect approve("olga", id, 101).int_at("version") == 1 and order().size == 100
  })
}

test "each reopening counts its changes, and is refused at the limit" with scenarios {
  set_time_limit(5m)
  with_server(() => {
    id = pending(together(List.filled_by(100, n => allowing(office, web, "{n + 1}"))))
    for _ in 0..99 {
      expect withdraw(id).status() == 200
      reply = reopen(id)
      expect reply.status() == 200 and reply.int_at("revision") == 1
    }

    expect withdraw(id).status() == 200
    expect_limited(reopen(id), "10000 drafts")
    expect look_up(id).text_at("status") == "withdrawn"

    move_clock(24h)
    expect reopen(id).text_at("status") == "pending"
  })
}

test "a reopening's rejection counts the rules that it names" with scenarios {
  set_time_limit(5m)
  with_server(() => {
    land_grid()
    id = propose(shadowing()).text_at("id")
    for _ in 0..9 {
      _ = withdraw(id)
      expect ids_named(reopen(id)) == 10_100
    }

    expect reopen(id).text_at("error") == "not_withdrawn"
    _ = withdraw(id)
    expect_limited(reopen(id), "100000 rules")
  })
}
