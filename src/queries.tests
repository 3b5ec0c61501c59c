// A query that can't be honored is refused, and never answered as if part of it weren't there.
import server/scenarios { anonymous, kill, served_routes, start }
import ./scenes {
  allowing, approve, decline, land, office, outside, pending, person, web, with_server, withdraw,
}

fn expect_refused(path: Str, field: Str) {
  reply = person("aud").get(path)
  expect reply.status() == 400 and reply.text_at("error") == "bad_request"
  if field != "" { expect reply.text_at("field") == field }  // A name may be empty, as in `?=1`.
}

test "a mistyped query is refused, and names what's wrong" with scenarios {
  (path, field) = each(
    ("/audit?bye=olga", "bye"),
    ("/audit?by=", "by"),
    ("/audit?from=zzz", "from"),
    ("/proposals?waiting=olga", "waiting"),
    ("/proposals?from=zzz", "from"),
    ("/rules?version=0", "version"),
  )

  with_server(() => {
    _ = land(allowing(office, outside, "1"))
    expect_refused(path, field)
  })
}

test "a stranger or a wrong role is refused as such, whatever the query" with scenarios {
  with_server(() => {
    for query in ["bye=olga", "by=", "from=zzz"] {
      expect anonymous().get("/audit?{query}").status() == 401
      expect person("eve").get("/audit?{query}").status() == 403
    }

    expect anonymous().get("/healthz?probe=1").status() == 200
  })
}

test "a filter that matches nothing gives an empty page" with scenarios {
  with_server(() => {
    _ = land(allowing(office, outside, "1"))
    for query in ["by=nobody", "proposal=nothing"] {
      expect person("aud").get("/audit?{query}").body == `{"entries":[],"next":null}`
    }

    for query in ["waiting_for=nobody", "status=withdrawn"] {
      expect person("aud").get("/proposals?{query}").body == `{"proposals":[],"next":null}`
    }
  })
}

test "following `next` from an empty `from` gives each entry once, across a restart"
    with scenarios {
  with_server(() => {
    for port in ["1", "2"] { _ = land(allowing(office, outside, port)) }
    var page = person("aud").get("/audit?limit=2&from="), seen = List<Int>()
    kill()
    start([])
    loop {
      for at in 0..page.int_at("entries.size") { seen.push(page.int_at("entries.{at}.number")) }
      if page.json_at("next") == "null" { break }
      page = person("aud").get("/audit?limit=2&from={page.text_at("next")}")
    }

    expect seen == [1, 2, 3, 4, 5, 6, 7]
  })
}

// What README.md says that each route takes. Any route that's added later takes nothing.
table names_taken_by(route: Str) -> [Str] {
  "/proposals" => ["status", "waiting_for", "from", "limit"]
  "/audit"     => ["proposal", "by", "from", "limit"]
  else         => []
}

test "every signed-in GET route refuses any name that it doesn't take" (drawn: Text, value: Text)
    with scenarios {
  with_server(() => {
    id = land(allowing(office, outside, "1"))
    names = [drawn[..]] + names_taken_by("/proposals") + names_taken_by("/audit")
    for (method, route) in served_routes() {
      if method != "GET" or route == "/healthz" { continue }
      taken = names_taken_by(route)
      good_part = if taken.has("limit") { "limit=1&" } else { "" }
      for name in names.filter(it => not taken.has(it)) {
        query = "{good_part}{name.percent_encode()}={value.percent_encode()}"
        expect_refused("{route.replace(":id", id)}?{query}", name)
      }
    }
  })
}

test "no name but `from` may be empty, and none may be repeated" with scenarios {
  with_server(() => {
    for route in ["/proposals", "/audit"] {
      for name in names_taken_by(route) {
        expect_refused("{route}?{name}=&{name}=", name)
        if name == "from" { continue }
        for blank in ["=", ""] { expect_refused("{route}?{name}{blank}", name) }
      }
    }
  })
}

// Each kind of list that comes in pages, with at least two items. No two walk the same rows.
fn paged_lists() -> List<Text> {
  landed = ["1", "2"].map(port => land(allowing(office, outside, port)))
  for port in ["3", "4"] { _ = pending(allowing(office, outside, port)) }
  lists: List<Text> = [
    "/proposals?",
    "/proposals?status=applied&",
    "/proposals?status=pending&",
    "/audit?",
  ]

  lists + landed.map(id => "/audit?proposal={id}&")
}

fn first_cursor(list: Str) -> Text { person("aud").get("{list}limit=1").text_at("next") }

test "a cursor goes on with its own list, and any other list refuses it" with scenarios {
  with_server(() => {
    lists = paged_lists()
    for own in lists {
      from = first_cursor(own)
      items = if own.starts_with("/audit") { "entries" } else { "proposals" }
      expect person("aud").get("{own}from={from}").json_at("{items}.0")
        == person("aud").get(own).json_at("{items}.1")
      for other in lists + ["/proposals?status=declined&", "/audit?proposal=nothing&"] {
        if other != own { expect_refused("{other}from={from}", "from") }
      }
    }
  })
}

test "a cursor that's cut short, or has anything put in, is refused" (cut: u8, extra: Text)
    with scenarios {
  with_server(() => {
    for list in paged_lists() {
      from = first_cursor(list)
      at = 1 + cut % (from.size - 1)
      expect_refused("{list}from={from[..at]}", "from")
      expect_refused("{list}from={from[..at]}z{extra.percent_encode()}{from[at..]}", "from")
    }
  })
}

test "a cursor still works once the proposals before it, or all of them, have another status"
    with scenarios {
  with_server(() => {
    ids = ["1", "2"].map(port => pending(allowing(office, outside, port)))
    rest = "/proposals?status=pending&from={first_cursor("/proposals?status=pending&")}"
    _ = withdraw(ids[0])
    expect person("aud").get(rest).text_at("proposals.0.id") == ids[1]
    _ = withdraw(ids[1])
    expect person("aud").get(rest).body == `{"proposals":[],"next":null}`
  })
}

test "a cursor keeps to both filters, after its own proposal has left and the server has restarted"
    with scenarios {
  with_server(() => {
    ids = ["1", "2", "3", "4"].map(port => pending(allowing(office, web, port)))
    _ = approve("walt", ids[1])
    _ = decline("olga", ids[2])
    inbox = "/proposals?status=pending&waiting_for=walt&limit=1"
    page = person("aud").get(inbox)
    expect page.int_at("proposals.size") == 1 and page.text_at("proposals.0.id") == ids[0]

    _ = withdraw(ids[0])
    start([])
    rest = person("aud").get("{inbox}&from={page.text_at("next")}")
    expect rest.int_at("proposals.size") == 1 and rest.text_at("proposals.0.id") == ids[3]
    expect rest.json_at("next") == "null"
    expect person("aud").get("/proposals?status=declined&waiting_for=walt").body
      == `{"proposals":[],"next":null}`
  })
}
