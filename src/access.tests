// These tests find each route by themselves, including any that are added later.
import server/access_test { Customer }
import server/request_search
import server/scenarios
import ./scenes {
  allowing, approve, before, decline, land, moving, office, outside, pending, person, propose,
  removing, reopen, revise, together, web, with_server, withdraw,
}

// Everyone shares one list, so what's tested is the roles. The set-up passes through each status.
fn set_up(name: Str) -> Customer {
  port = if name == access_test.names[0] { "80" } else { "81" }
  rule = land(allowing(office, outside, port), author: "eve")
  _ = propose(allowing(office, outside, port))
  _ = pending(moving(rule, `"first"`))
  _ = decline("olga", pending(removing(rule)))
  shelved = pending(allowing(office, web, port))
  _ = withdraw(shelved)
  _ = reopen(shelved)
  _ = withdraw(shelved)
  open = pending(allowing(office, web, port, before(rule)))
  listed = pending(together([allowing(office, outside, "1{port}", before(rule)), removing(rule)]))
  for place in [`"first"`, `"last"`, before(rule), before(rule).replace("before", "after")] {
    _ = revise(open, allowing(office, web, port, place))
    _ = revise(listed, together([
      allowing(office, web, port, place),
      moving(rule, place.replace(rule, "#1")),
    ]))
  }

  _ = approve("walt", open, 5)

  (eve, olga, aud) = (person("eve"), person("olga"), person("aud"))
  for list in ["/proposals", "/audit"] {
    _ = aud.get("{list}?from={aud.get("{list}?limit=1").text_at("next")}")
  }

  Customer {
    people: [eve, olga, aud, person("walt"), person("ed")],
    refused: [
      (eve, "POST /proposals/:id/approve"),
      (eve, "POST /proposals/:id/decline"),
      (eve, "GET /audit"),
      (olga, "POST /* except /proposals/:id/approve /proposals/:id/decline"),
      (olga, "GET /audit"),
      (aud, "POST PUT PATCH DELETE /*"),
    ],
  }
}

test "each role is kept to its own routes, and a stranger to none" with scenarios {
  set_time_limit(5m)
  access_test.run(with_server, set_up, [:shared("/*")])
}

test "no sequence of requests breaks a rule" (seed: request_search.Seed) with scenarios {
  request_search.run(with_server, seed, set_up)
}
