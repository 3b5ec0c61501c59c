// A query that can't be honored is refused, and never answered as if part of it weren't there.
import server/scenarios { Reply, anonymous, kill, start }
import ./scenes { adding, land, outside, person, with_server }

fn expect_refused(path: Str, field: Str) {
  reply = person("aud").get(path)
  expect reply.status() == 400 and reply.text_at("error") == "bad_request"
  expect reply.text_at("field") == field
}

test "a mistyped query is refused, and names what's wrong" with scenarios {
  (path, field) = each(
    ("/audit?bye=olga", "bye"),
    ("/audit?by=", "by"),
    ("/audit?from=zzz", "from"),
    ("/proposals?waiting=olga", "waiting"),
    ("/proposals?from=zzz", "from"),
    ("/rules?version=0", "version"),
  )

  with_server(() => {
    _ = land(adding(outside, "1"))
    expect_refused(path, field)
  })
}

test "a stranger or a wrong role is refused as such, whatever the query" with scenarios {
  with_server(() => {
    for query in ["bye=olga", "by=", "from=zzz"] {
      expect anonymous().get("/audit?{query}").status() == 401
      expect person("eve").get("/audit?{query}").status() == 403
    }

    expect anonymous().get("/healthz?probe=1").status() == 200
  })
}

test "a filter that matches nothing gives an empty page" with scenarios {
  with_server(() => {
    _ = land(adding(outside, "1"))
    for query in ["by=nobody", "proposal=nothing"] {
      expect person("aud").get("/audit?{query}").body == `{"entries":[],"next":null}`
    }

    for query in ["waiting_for=nobody", "status=withdrawn"] {
      expect person("aud").get("/proposals?{query}").body == `{"proposals":[],"next":null}`
    }
  })
}

test "following `next` from an empty `from` gives each entry once, across a restart"
    with scenarios {
  with_server(() => {
    for port in ["1", "2"] { _ = land(adding(outside, port)) }
    var page = person("aud").get("/audit?limit=2&from="), seen = List<Int>()
    kill()
    start([])
    loop {
      for at in 0..page.int_at("entries.size") { seen.push(page.int_at("entries.{at}.number")) }
      if page.json_at("next") == "null" { break }
      page = person("aud").get("/audit?limit=2&from={page.text_at("next")}")
    }

    expect seen == [1, 2, 3, 4, 5, 6, 7]
  })
}
