// How much one engineer may save in a day.
import json
import server/scenarios { Reply }
import ./scenes { adding, ed_lands, person, propose, with_server }
import ./shadows { Shadow }

// 100 rules for one source each, and then 100 for one destination each, which cross them all.
fn land_grid() {
  for i in 0..100 {
    _ = ed_lands(adding("192.0.2.0-192.0.2.100", "any", source: "10.1.0.{i}"))
  }

  for i in 0..100 {
    _ = ed_lands(adding("192.0.2.{i}", "any", source: "10.1.0.0-10.1.0.100"))
  }
}

// This would shadow the last 100 rules of the grid, with 101 responsible for each.
fn shadowing() -> Text {
  adding("192.0.2.0/24", "any", `"first"`, source: "10.1.0.100")
    .replace("allow", "block")
    .replace("tcp", "any")
}

fn ids_named(reply: Reply) -> Int {
  rejection = json.parse(reply.json_at("rejection"))
  rejection.at("shadows").decode<List<Shadow>>().sum(shadow => shadow.caught_by.size)
}

fn expect_limited(reply: Reply, limit: Str) {
  expect reply.status() == 429 and reply.text_at("error") == "daily_limit"
  expect reply.text_at("message").contains(limit)
  expect reply.text_at("message").contains("2027-03-02T00:00:00")
}

test "an engineer who repeats a large rejection is stopped for the day, and nobody else is"
    with scenarios {
  set_time_limit(5m)
  with_server(() => {
    land_grid()
    for _ in 0..10 {
      reply = propose(shadowing())
      expect reply.status() == 201 and ids_named(reply) == 10_100
    }

    expect_limited(propose(shadowing()), "100000 rules")
    _ = ed_lands(adding("192.0.2.200", "any", source: "10.1.9.9"))
  })
}
