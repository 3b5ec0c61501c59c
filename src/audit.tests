import server/scenarios { power_loss, start, wait }
import ./scenes {
  allowing, approve, land, office, outside, pending, person, propose, removing, revise, story, web,
  with_server,
}

test "an auditor sees who approved what, even after the rule is gone and the power fails"
    with scenarios {
  with_server(() => {
    id = pending(allowing(office, web, "443"))
    for owner in ["walt", "walt", "olga"] { _ = approve(owner, id) }
    removal = pending(removing(id))
    for owner in ["olga", "walt"] { _ = approve(owner, removal) }
    power_loss()
    start(["ZONES=web_to_nina.json"])

    expect story(id) == "eve proposed, walt approved, olga approved, olga applied"
    log = person("aud").get("/audit?by=walt&proposal={removal}")
    expect log.json_at("entries.0.event") == `{"kind":"approved","zones":["web"],"version":1}`
    expect log.text_at("entries.0.change.kind") == "remove"
    expect log.text_at("entries.0.change.rule.destination") == web
    expect person("aud").get("/audit?by=walt").int_at("entries.size") == 3
  })
}

test "an auditor is shown when each approval was given, and for which revision" with scenarios {
  with_server(() => {
    id = pending(allowing(office, web, "443"))
    first = approve("olga", id).text_at("approvals.0.at")
    wait(1h)
    _ = revise(id, allowing(office, web, "80"))
    second = approve("olga", id, 2).text_at("approvals.0.at")

    log = person("aud").get("/audit?by=olga")
    expect first != second
    for at, time in [first, second] {
      expect log.text_at("entries.{at}.at") == time and log.text_at("entries.{at}.proposal") == id
      expect log.int_at("entries.{at}.revision") == at + 1
    }
  })
}

test "paging through one person's entries misses none" with scenarios {
  with_server(() => {
    ids = List.filled_by(5, n => land(allowing(office, outside, "{n}"), author: "eve"))
    var seen = List<Text>(), from = ""
    loop {
      page = person("aud").get("/audit?by=eve&limit=2&from={from}")
      for at in 0..page.int_at("entries.size") { seen.push(page.text_at("entries.{at}.proposal")) }
      if page.json_at("next") == "null" { break }
      from = page.text_at("next")
    }

    expect seen == ids
  })
}

test "the log says why a proposal was rejected" with scenarios {
  with_server(() => {
    first = land(allowing(office, outside, "any"))
    id = propose(allowing(office, outside, "80")).text_at("id")
    expect story(id) == "eve proposed, eve rejected"
    log = person("aud").get("/audit?proposal={id}")
    expect log.text_at("entries.1.event.rejection.shadows.0.caught_by.0") == first
  })
}

test "the log says who owned each zone, and comes in pages" with scenarios {
  with_server(() => {
    start([])
    start(["ZONES=web_to_nina.json"])
    page = person("aud").get("/audit?limit=1")
    expect page.text_at("entries.0.event.zones.1.owner") == "walt"
    last_page = person("aud").get("/audit?from={page.text_at("next")}")
    expect last_page.text_at("entries.0.event.zones.1.owner") == "nina"
    expect last_page.int_at("entries.0.number") == 2 and last_page.int_at("entries.size") == 1
  })
}

test "only auditors read the log" with scenarios {
  with_server(() => {
    for name in ["eve", "olga"] { expect person(name).get("/audit").status() == 403 }
  })
}
