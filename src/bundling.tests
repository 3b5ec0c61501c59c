// Proposals that hold several changes.
import json
import server/scenarios { kill, start }
import ./scenes {
  after, allowing, allowing_each_port, approve, before, blocking, current_version, decline, land,
  look_up, moving, office, order, partner, pending, person, propose, removing, revise, story,
  together, waiting_for, web, with_server, withdraw,
}

// The id of the rule of a proposal's change, where `at` counts from 0.
fn rule_of(id: Str, at: Int) -> Text { look_up(id).text_at("changes.{at}.rule.id") }

// The ids of four rules, in the order that `add_web_rules` leaves them.
data RuleIds {
  web_https: Text,    // allows 443 to the web zone
  office_ssh: Text,   // blocks 22 to the office
  web_rest: Text,     // blocks the web zone's other ports
  office_rest: Text,  // allows the office's other ports
}

// Merges two blocks into one, at version 4. Returns the ids of `office_ssh` and `office_rest`.
fn merge_halves() -> (Text, Text) {
  low = land(blocking(partner, "10.1.0.0/17", "22"))
  high = land(blocking(partner, "10.1.128.0/17", "22"))
  office_rest = land(allowing(partner, office, "any"))

  reply =
    propose(together([blocking(partner, office, "22", before(low)), removing(low), removing(high)]))
  expect reply.status() == 201 and reply.text_at("status") == "pending"
  expect waiting_for(reply) == ["office"]
  expect reply.int_at("changes.size") == 3 and not reply.body.contains(`"change"`)
  expect order() == [low, high, office_rest] and current_version() == 3

  id = reply.text_at("id")
  expect approve("olga", id).int_at("version") == 4
  expect order() == [rule_of(id, 0), office_rest] and current_version() == 4
  expect story(id) == "eve proposed, olga approved, olga applied"
  log = person("aud").get("/audit?proposal={id}")
  for at in 0..3 {
    expect log.json_at("entries.{at}.changes") == reply.json_at("changes")
  }

  expect not log.body.contains(`"change"`)
  expect person("aud").get("/proposals").json_at("proposals.3.changes") == reply.json_at("changes")
  (rule_of(id, 0), office_rest)
}

// Goes on to add two rules and move one, at version 5.
fn add_web_rules() -> RuleIds {
  (office_ssh, office_rest) = merge_halves()
  reply = propose(together([
    allowing(partner, web, "443", `"first"`),
    blocking(partner, web, "any", after("#1")),
    moving(office_ssh, before("#2")),
  ]))

  id = reply.text_at("id")
  (web_https, web_rest) = (rule_of(id, 0), rule_of(id, 1))
  expect web_https != web_rest and waiting_for(reply) == ["office", "web"]
  expect reply.json_at("changes.1.place") == after(web_https)
  expect reply.json_at("changes.2.place") == before(web_rest)
  expect waiting_for(approve("walt", id)) == ["office"] and order() == [office_ssh, office_rest]
  expect approve("olga", id).int_at("version") == 5
    and order() == [web_https, office_ssh, web_rest, office_rest]
  RuleIds { web_https, office_ssh, web_rest, office_rest }
}

test "two rules are merged in one proposal, though its first change alone would shadow them"
    with scenarios {
  with_server(() => { _ = merge_halves() })
}

test "a place can name a rule that the draft adds, and every change's owners approve"
    with scenarios {
  with_server(() => { _ = add_web_rules() })
}

fn expect_refused(drafts: [Text], status: Int, code: Str, number: Int) {
  reply = propose(together(drafts))
  expect reply.status() == status and reply.text_at("error") == code
  expect reply.text_at("message").contains("Change {number} ")
}

test "a list of changes that makes no sense is refused, and isn't saved" with scenarios {
  with_server(() => {
    web_https = add_web_rules().web_https
    saved = ["/proposals", "/audit"].map(path => person("aud").get(path).body)
    good = allowing(partner, web, "80", `"first"`)

    both = good.trim_suffix("}") + "," + together([good]).trim_prefix("\{")
    with_null = good.trim_suffix("}") + `,"changes":null}`
    for draft in [both, with_null, `{}`, together([]), together(List.filled(101, good))] {
      expect propose(draft).status() == 400
    }

    expect_refused(
      [allowing(partner, web, "80", after("#2")), allowing(partner, web, "81", `"first"`)],
      400,
      "bad_reference",
      1,
    )
    expect_refused(
      [removing(web_https), allowing(partner, web, "80", after("#1"))],
      400,
      "bad_reference",
      2,
    )
    expect_refused([good, removing("#1")], 400, "bad_reference", 2)
    expect_refused([good, moving("#1", `"last"`)], 400, "bad_reference", 2)
    for name in ["#0", "#2", "#3", "#-1", "#01", "#", "#x", "#99999999999999999999"] {
      expect_refused([good, moving(web_https, after(name))], 400, "bad_reference", 2)
    }

    expect_refused([moving(web_https, `"first"`), removing(web_https)], 400, "repeated_rule", 2)
    expect_refused([removing(web_https), good, removing(web_https)], 400, "repeated_rule", 3)
    expect_refused(
      [removing(web_https), allowing(partner, web, "80", before(web_https))],
      409,
      "missing_rule",
      2,
    )
    expect_refused([removing("nothing"), good], 409, "missing_rule", 1)
    expect propose(together([good, moving(web_https, after(web_https))])).text_at("error")
      == "own_neighbor"
    expect ["/proposals", "/audit"].map(path => person("aud").get(path).body) == saved
  })
}

test "in a single change, #1 is just a rule that isn't in the list" with scenarios {
  with_server(() => {
    for draft in [removing("#1"), allowing(partner, office, "80", after("#1"))] {
      reply = propose(draft)
      expect reply.status() == 409
      expect reply.text_at("message") == "The change names a rule that isn't in the list."
    }
  })
}

test "a revision can't name a rule that it adds by its real id" with scenarios {
  with_server(() => {
    first = allowing(partner, office, "80")
    id = pending(together([first]))
    for second in [
      removing(rule_of(id, 0)),
      allowing(partner, office, "81", after(rule_of(id, 0))),
    ] {
      expect revise(id, together([first, second])).text_at("error") == "missing_rule"
    }
  })
}

test "a proposal is rejected whole, for the list that its last change leaves" with scenarios {
  with_server(() => {
    RuleIds { office_ssh, web_https, .. } = add_web_rules()
    drafts: List<Text> = [removing(office_ssh), blocking(partner, web, "443", before(web_https))]
    reply = propose(together(drafts))
    id = reply.text_at("id")
    expect reply.status() == 201 and reply.text_at("rejection.code") == "shadowed"
    expect reply.text_at("rejection.shadows.0.rule") == web_https and order().has(office_ssh)
    expect reply.json_at("rejection.shadows.0.caught_by") == json.encode([rule_of(id, 1)])

    revised = revise(id, together(drafts + [removing(web_https)]))
    expect revised.text_at("status") == "pending" and revised.int_at("revision") == 2
    expect waiting_for(revised) == ["office", "web"]
    expect withdraw(id).text_at("status") == "withdrawn"

    zoneless =
      together([allowing(partner, web, "80", `"first"`), allowing(partner, "198.51.100.1", "80")])
    expect propose(zoneless).text_at("rejection.code") == "no_zone"
  })
}

test "a landing that's related to any part lapses or refuses approvals, or spoils the whole"
    with scenarios {
  with_server(() => {
    RuleIds { web_https, office_ssh, web_rest, office_rest } = add_web_rules()
    waiting = pending(together([
      allowing(partner, web, "8080", before(web_rest)),
      blocking(partner, office, "23", before(office_rest)),
    ]))
    _ = approve("walt", waiting)
    dns = land(allowing(partner, web, "53", protocol: "udp"), ["walt"])
    expect current_version() == 6 and look_up(waiting).int_at("approvals.size") == 1

    draft = together([
      allowing(partner, web, "123", protocol: "udp"),
      blocking(partner, "10.1.5.0/24", "23", `"first"`),
    ])
    related = land(draft, ["walt", "olga"])
    expect look_up(related).int_at("version") == 7
    expect look_up(waiting).int_at("approvals.size") == 0
    expect story(waiting) == "eve proposed, walt approved, olga approvals_lapsed"
    stale = approve("olga", waiting, version: 6)
    expect stale.status() == 409 and stale.text_at("error") == "stale_version"
    expect stale.text_at("message").contains(related)

    spoiled = pending(together([blocking(partner, office, "25", `"first"`), removing(dns)]))
    _ = land(removing(dns), ["walt"])
    expect approve("olga", spoiled).text_at("rejection.code") == "missing_rule"

    kill()
    start([])
    expect order()
      == [rule_of(related, 1), web_https, office_ssh, web_rest, office_rest, rule_of(related, 0)]
    expect current_version() == 8
  })
}

test "a landing that's related in several ways makes one lapse" with scenarios {
  with_server(() => {
    id = pending(together([
      allowing(partner, office, "1-9"),
      allowing(partner, office, "11-19"),
      allowing(partner, web, "1"),
    ]))
    _ = approve("walt", id)
    _ = land(together([blocking(partner, office, "9-11"), blocking(partner, office, "15")]))
    expect story(id) == "eve proposed, walt approved, olga approvals_lapsed"
  })
}

test "an owner has a say in a change that a later one offsets" with scenarios {
  with_server(() => {
    rule = land(allowing(partner, web, "80"), ["walt"])
    id = pending(together([
      allowing(partner, office, "80"),
      removing(rule),
      allowing(partner, web, "80"),
    ]))
    expect waiting_for(approve("olga", id)) == ["web"]
    expect decline("walt", id).text_at("status") == "declined" and order() == [rule]
  })
}

test "a revision may switch forms, and each is logged as it was sent" with scenarios {
  with_server(() => {
    draft = allowing(partner, office, "80")
    id = pending(draft)
    listed = revise(id, together([draft]))
    expect listed.int_at("changes.size") == 1 and not listed.body.contains(`"change"`)
    single = revise(id, draft)
    expect single.text_at("change.rule.id") == id and not single.body.contains(`"changes"`)

    log = person("aud").get("/audit?proposal={id}")
    for at in [0, 2] {
      expect log.json_at("entries.{at}.change") == single.json_at("change")
    }

    expect log.json_at("entries.1.changes") == listed.json_at("changes")
  })
}

test "only the list after the last change has to fit the limit" with scenarios {
  set_time_limit(10m)
  with_server(() => {
    for n in 0..50 {
      id = pending(together(allowing_each_port(100 * n + 1, 100 * n + 100)))
      expect approve("olga", id, version: n).int_at("version") == n + 1
    }

    ids = order()
    expect ids.size == 5_000 and Set.of(ids).size == 5_000
    swap = pending(together(allowing_each_port(5_001, 5_001) + [removing(ids[0])]))
    expect approve("olga", swap, version: 50).int_at("version") == 51
    reply = propose(together(allowing_each_port(5_002, 5_003) + [removing(ids[1])]))
    expect reply.text_at("rejection.code") == "list_full"
  })
}
