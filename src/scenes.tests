// What the tests that run the whole server share: its settings, and its callers.
import json
import server/scenarios { Reply, TestClient, as_user }
import ./main

pub const three_zones = """
  [
    \{"name": "office", "addresses": "10.1.0.0/16", "owner": "olga"},
    \{"name": "web", "addresses": "10.2.0.0/16", "owner": "walt"},
    \{"name": "lab", "addresses": "fd00::/16", "owner": "olga"}
  ]
  """

pub fn token_of(name: Str) -> Text { "{name}-0123456789abcdef" }

pub fn tokens(names: [Str]) -> Text { names.map(name => "{name}:{token_of(name)}").join(",") }

// Eve and Ed are engineers, Olga, Walt and Nina are zone owners, and Aud is an auditor.
pub fn with_server_on(files: [(Str, [u8])], scene: fn()) {
  scenarios.run(
    main.main,
    settings: [
      "ENGINEER_TOKENS={tokens(["eve", "ed"])}",
      "OWNER_TOKENS={tokens(["olga", "walt", "nina"])}",
      "AUDITOR_TOKENS={tokens(["aud"])}",
    ],
    files: files,
    scene,
  )
}

pub fn with_server(scene: fn()) {
  with_server_on(
    [
      ("zones.json", three_zones),
      ("web_to_nina.json", three_zones.replace("walt", "nina")),
      ("web_to_eve.json", three_zones.replace("walt", "eve")),
      ("web_to_olga.json", three_zones.replace("walt", "olga")),
      ("olga_has_two.json", three_zones.replace("fd00::/16", "10.1.0.0/24")),
      ("web_moved.json", three_zones.replace("10.2.", "10.3.")),
      ("office_moved.json", three_zones.replace("10.1.", "10.9.")),
      ("office_widened.json", three_zones.replace(office, "10.128.0.0/9")),
      ("same_name.json", three_zones.replace("lab", "web")),
    ],
    scene,
  )
}

pub fn person(name: Str) -> TestClient {
  as_user(name).with_header("authorization", "Bearer {token_of(name)}")
}

// Addresses for the two ends of a rule. Olga owns the office, and Walt owns the web zone.
pub const office = "10.1.0.0/16"
pub const web = "10.2.0.0/24"

// These two are in no zone.
pub const outside = "8.8.8.8"
pub const partner = "192.0.2.0/24"

// A draft that adds a rule. `place` is JSON.
pub fn allowing(
  source: Str,
  destination: Str,
  ports: Str,
  place: Str = `"last"`,
  protocol: Str = "tcp",
) -> Text {
  adding("allow", source, destination, ports, place, protocol)
}

pub fn blocking(
  source: Str,
  destination: Str,
  ports: Str,
  place: Str = `"last"`,
  protocol: Str = "tcp",
) -> Text {
  adding("block", source, destination, ports, place, protocol)
}

fn adding(
  action: Str,
  source: Str,
  destination: Str,
  ports: Str,
  place: Str,
  protocol: Str,
) -> Text {
  rule = json.object()
    .put("action", action)
    .put("source", source)
    .put("destination", destination)
    .put("protocol", protocol)
    .put("ports", ports)
  `{"change":{"kind":"add","rule":` + rule.finish() + `,"place":` + place + "}}"
}

// A draft for each of these ports, which only Olga has to approve.
pub fn allowing_each_port(first: Int, last: Int) -> List<Text> {
  List.filled_by(last - first + 1, n => allowing(partner, "10.1.0.1", "{first + n}"))
}

pub fn removing(id: Str) -> Text { `{"change":{"kind":"remove","rule":"` + id + `"}}` }

pub fn moving(id: Str, place: Str) -> Text {
  `{"change":{"kind":"move","rule":"` + id + `","place":` + place + "}}"
}

// A draft whose `changes` are the changes of these drafts.
pub fn together(drafts: [Text]) -> Text {
  changes = drafts.map(draft => copy draft.trim_prefix(`{"change":`).trim_suffix("}"))
  `{"changes":[` + changes.join(",") + "]}"
}

pub fn before(id: Str) -> Text { json.object().put("before", id).finish() }

pub fn after(id: Str) -> Text { json.object().put("after", id).finish() }

pub fn propose(draft: Str, author: Str = "eve") -> Reply {
  person(author).post("/proposals", draft)
}

// Returns the id of a new proposal that passed its first check.
pub fn pending(draft: Str, author: Str = "eve") -> Text {
  reply = propose(draft, author)
  expect reply.status() == 201 and reply.text_at("status") == "pending"
  reply.text_at("id")
}

pub fn look_up(id: Str) -> Reply { person("aud").get("/proposals/{id}") }

pub fn current_version() -> Int { person("aud").get("/rules").int_at("version") }

// Without a `version`, the owner reads the list first.
pub fn approve(owner: Str, id: Str, revision: Int = 1, version: Int? = none) -> Reply {
  body = json.object().put("revision", revision).put("version", version else current_version())
  person(owner).post("/proposals/{id}/approve", body.finish())
}

pub fn decline(owner: Str, id: Str, revision: Int = 1) -> Reply {
  body = json.object().put("revision", revision).put("reason", "too broad")
  person(owner).post("/proposals/{id}/decline", body.finish())
}

pub fn revise(id: Str, draft: Str) -> Reply { person("eve").post("/proposals/{id}/revise", draft) }

pub fn withdraw(id: Str) -> Reply { person("eve").post("/proposals/{id}/withdraw", "") }

pub fn reopen(id: Str) -> Reply { person("eve").post("/proposals/{id}/reopen", "") }

pub const both_owners: [Str] = ["olga", "walt"]

// Proposes the draft, and has these owners approve it in turn. Returns the proposal's id. It's Ed's
// by default, so that it's none of Eve's doing.
pub fn land(draft: Str, owners: [Str] = ["olga"], author: Str = "ed") -> Text {
  id = pending(draft, author)
  statuses = owners.map(owner => approve(owner, id).text_at("status"))
  expect statuses.last() == "applied"
  id
}

// The names of the zones that a proposal waits for.
pub fn waiting_for(reply: Reply) -> List<Text> {
  List.filled_by(reply.int_at("waiting_for.size"), at => reply.text_at("waiting_for.{at}.name"))
}

// An error's status and code, as in "409 not_pending".
pub fn refusal(reply: Reply) -> Text { "{reply.status()} {reply.text_at("error")}" }

// The ids of the rules, in order.
pub fn order() -> List<Text> {
  listed = json.parse(person("aud").get("/rules").body)
  listed.at("rules").items().map(rule => rule.at("id").text())
}

// What the log says of a proposal, as in "eve proposed, olga approved".
pub fn story(id: Str) -> Text {
  log = person("aud").get("/audit?proposal={id}")
  lines = List.filled_by(log.int_at("entries.size"), at => {
    "{log.text_at("entries.{at}.by")} {log.text_at("entries.{at}.event.kind")}"
  })

  lines.join(", ")
}
