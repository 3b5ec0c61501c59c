// Drives the built server, over real sockets and files. It runs in an empty folder, with the
// program's path in PROGRAM, a free port in PORT, and that port's address in URL.
import exec
import io
import json { Json }
import settings
import web

const token_end = "-0123456789abcdef"

pub data Shadow { rule: Text, caught_by: List<Text> }
pub data Report { count: Int = 0, code: Text, shadows: List<Shadow> = [] }
pub data Answer is Json { id: Text, status: Text, rejection: Report? = none }
pub data Listed { id: Text }
pub data Rules is Json { version: Int, rules: List<Listed> }
data Proposals is Json { proposals: List<Listed> }

// Besides Eve, there's an engineer for each team and seat, such as a1.
const teams: List<Literal> = ["a", "b", "c", "d", "e"]
const seats: List<Literal> = ["0", "1", "2", "3", "4", "5", "6", "7", "8", "9"]

fn engineer_tokens() -> Setting {
  var tokens: Setting = "eve:eve-0123456789abcdef"
  for team in teams {
    for seat in seats {
      tokens = "{tokens},{team}{seat}:{team}{seat}-0123456789abcdef"
    }
  }

  tokens
}

pub fn start() -> exec.Child {
  program = settings.program("PROGRAM") else panic("PROGRAM isn't set")
  options = exec.Start {
    output: :pipe,
    error: :inherit,
    overrides: exec.any_environment(),
    settings: [
      exec.EnvVar { name: "ENGINEER_TOKENS", value: engineer_tokens() },
      exec.EnvVar {
        name: "OWNER_TOKENS",
        value: "olga:olga-0123456789abcdef,walt:walt-0123456789abcdef",
      },
      exec.EnvVar { name: "AUDITOR_TOKENS", value: "aud:aud-0123456789abcdef" },
    ],
  }

  :started(server) = exec.start(program, options) else panic("the server didn't start")
  if Exec.stream(server, :output)?.next() is none { panic("the server didn't start") }
  server
}

pub fn client(name: Str) -> web.Client {
  url = settings.url("URL") else panic("URL isn't set")
  auth = web.bearer_from_secret("{name}{token_end}", url)
  web.Client { site: web.site(url), auth, timeout: 5m }
}

pub fn blocking(source: Str, destination: Str, ports: Str, place: Str) -> Text {
  rule = json.object()
    .put("action", "block")
    .put("source", source)
    .put("destination", destination)
    .put("protocol", "tcp")
    .put("ports", ports)
  json.object().put("kind", "add").object("rule", rule).put("place", place).finish()
}

// `field` is "change" or "changes", and `value` is its JSON.
pub fn send_draft(field: Str, value: Str, author: Str = "eve") -> Answer {
  draft: Text = "\{\"{field}\":{value},\"reason\":\"{"r".repeat(2_000)}\"}"
  client(author).post_json<Answer>("/proposals", draft)
}

fn propose(source: Str, destination: Str, ports: Str, place: Str) -> Answer {
  send_draft("change", blocking(source, destination, ports, place))
}

pub fn approve(id: Str, version: Int, owner: Str = "olga") -> Answer {
  client(owner).post_json<Answer>(
    "/proposals/{id}/approve",
    json.object().put("revision", 1).put("version", version).finish(),
  )
}

// `act` is "withdraw" or "reopen".
fn as_author(act: Str, id: Str) -> Answer {
  reply = client("eve").request("/proposals/{id}/{act}", web.Request { method: "POST" })
  json.decode<Answer>(reply.body)
}

const anywhere = "0.0.0.0/0"

// Rules for one source, one destination or one port, which all cross each other. They lie around
// the middle of each axis, where the search looks first.
fn propose_crossing(n: Int) -> Answer {
  network = "{120 + n / 256}.{n % 256}.0.0/24"
  match n % 3 {
    0 => propose(network, anywhere, "any", "last")
    1 => propose(anywhere, network, "any", "last")
    else => propose(anywhere, anywhere, "{30_000 + n}", "last")
  }
}

// Lands `size` rules less one, tries to shadow them all, and then kills and restarts the server.
pub fn fill_and_restart(size: Int) {
  io.save("zones.json", `[{"name":"all","addresses":"0.0.0.0/0","owner":"olga"}]`)
  var server = start(), landed = List<Listed>()
  for n in 0..size - 1 {
    id = propose_crossing(n).id
    if approve(id, landed.size).status != "applied" { panic("a good rule didn't land") }
    landed.push(Listed { id })
  }

  if propose(anywhere, anywhere, "any", "first").rejection?.count != size - 1 {
    panic("a rule that catches everything didn't shadow the others")
  }

  began = Clock.monotonic()
  last = propose(anywhere, anywhere, "any", "last")
  Console.print("checking {size} rules took {Clock.monotonic() - began}")
  if approve(last.id, landed.size).status != "applied" { panic("the last rule didn't land") }
  landed.push(Listed { id: last.id })

  _ = exec.stop(server, :kill, 0s)
  server = start()
  if client("aud").get_json<Rules>("/rules").rules != landed { panic("the list isn't as it was") }
  if exec.stop(server, :term, 10s) is not :exited(0) { panic("the server didn't stop cleanly") }
}

// As long as a range can be written.
const long_range =
  "fd00:1111:2222:3333:4444:5555:111.111.111.111-fd00:1111:2222:3333:4444:5555:222.222.222.222"

// Puts a rule first for each of `count` ports.
fn propose_ports(from: Int, count: Size, author: Str = "eve") -> Answer {
  changes = List.filled_by(count, n => blocking(long_range, long_range, "{from + n}", "first"))
  send_draft("changes", "[{changes.join(",")}]", author)
}

// Each of these shares traffic with every rule, so the whole list has to be checked.
fn propose_broad(count: Size) -> Answer {
  changes = List.filled_by(count, n => blocking(long_range, long_range, "0-{20_000 + n}", "last"))
  send_draft("changes", "[{changes.join(",")}]")
}

// The best of a few tries, since other work on the machine may slow any one.
fn time_to_check<E>(send: fn() -> Answer fails E) -> Duration {
  var best = 1h
  for _ in 0..5 {
    began = Clock.monotonic()
    if send().status != "pending" { panic("good rules were rejected") }
    best = min(best, Clock.monotonic() - began)
  }

  best
}

// Fills the list by the largest drafts, and compares a check of 100 changes with a check of one.
// Then reopens a proposal that was withdrawn before any of them landed, and lands that too.
pub fn fill_by_hundreds() {
  io.save("zones.json", `[{"name":"all","addresses":"::/0","owner":"olga"}]`)
  server = start()
  shelved = as_author("withdraw", propose_ports(1, 100).id).id
  for n in 0..49 {
    id = propose_ports(10_000 + 100 * n, 100).id
    if approve(id, n).status != "applied" { panic("good rules didn't land") }
  }

  (one, hundred) = (time_to_check(() => propose_broad(1)), time_to_check(() => propose_broad(100)))
  Console.print("checking one change took {one}, and 100 took {hundred}")
  if hundred > one * 3 { panic("100 changes took much longer to check than one") }
  if time_to_check(() => propose_ports(20_000, 100)) > 1s {
    panic("100 rules that share no traffic took over a second to check")
  }

  if as_author("reopen", shelved).status != "pending" { panic("a good proposal didn't reopen") }
  if approve(shelved, 0).status != "applied" { panic("a reopened proposal didn't land") }
  if exec.stop(server, :term, 10s) is not :exited(0) { panic("the server didn't stop cleanly") }
}

// Returns the id of a new proposal that only Olga has approved.
fn propose_to_walt(author: Str) -> Text {
  id = propose_ports(1, 100, author).id
  if approve(id, 0).status != "pending" { panic("a proposal didn't wait for Walt") }
  id
}

pub type Landing = approval | reopening

// Each engineer saves a day's drafts, which Olga approves. Then one landing lapses them all, in a
// change so large that it's worth reading back after a kill.
pub fn lapse_thousands(by: Landing) {
  io.save(
    "zones.json",
    `[{"name":"a","addresses":"::/0","owner":"olga"},{"name":"b","addresses":"::/0","owner":"walt"}]`,
  )
  var server = start()
  for author in teams.flat_map(team => seats.map(seat => "{team}{seat}")) {
    for _ in 0..100 { _ = propose_to_walt(author) }
  }

  id = propose_to_walt("eve")
  landed = match by {
    :approval => approve(id, 0, "walt")
    :reopening => {
      // Without Walt's zone, no owner is awaited.
      _ = as_author("withdraw", id)
      _ = exec.stop(server, :kill, 0s)
      io.save("zones.json", `[{"name":"a","addresses":"::/0","owner":"olga"}]`)
      server = start()
      as_author("reopen", id)
    }
  }

  if landed.status != "applied" { panic("good rules didn't land") }

  _ = exec.stop(server, :kill, 0s)
  server = start()
  if client("aud").get_json<Rules>("/rules").rules.size != 100 { panic("the landing was lost") }
  if client("aud").get_json<Proposals>("/proposals?waiting_for=olga").proposals.is_empty() {
    panic("Olga's approvals didn't lapse")
  }

  if exec.stop(server, :term, 60s) is not :exited(0) { panic("the server didn't stop cleanly") }
}
