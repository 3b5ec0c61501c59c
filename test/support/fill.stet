// Drives the built server, over real sockets and files. It runs in an empty folder, with the
// program's path in PROGRAM, a free port in PORT, and that port's address in URL.
import exec
import io
import json { Json }
import settings
import web

const token_end = "-0123456789abcdef"

data Report { count: Int = 0, code: Text }
data Answer is Json { id: Text, status: Text, rejection: Report? = none }
data Listed { id: Text }
data Rules is Json { rules: List<Listed> }

fn start() -> exec.Child {
  program = settings.program("PROGRAM") else panic("PROGRAM isn't set")
  options = exec.Start {
    output: :pipe,
    error: :inherit,
    overrides: exec.any_environment(),
    settings: [
      exec.EnvVar { name: "ENGINEER_TOKENS", value: "eve:eve-0123456789abcdef" },
      exec.EnvVar { name: "OWNER_TOKENS", value: "olga:olga-0123456789abcdef" },
      exec.EnvVar { name: "AUDITOR_TOKENS", value: "aud:aud-0123456789abcdef" },
    ],
  }

  :started(server) = exec.start(program, options) else panic("the server didn't start")
  if Exec.stream(server, :output)?.next() is none { panic("the server didn't start") }
  server
}

fn client(name: Str) -> web.Client {
  url = settings.url("URL") else panic("URL isn't set")
  web.Client { site: web.site(url), auth: web.bearer_from_secret("{name}{token_end}", url) }
}

fn propose(source: Str, destination: Str, ports: Str, place: Str) -> Answer {
  rule = json.object()
    .put("action", "block")
    .put("source", source)
    .put("destination", destination)
    .put("protocol", "tcp")
    .put("ports", ports)
  change = json.object().put("kind", "add").object("rule", rule).put("place", place)
  draft = json.object().object("change", change).put("reason", "r".repeat(2_000))
  client("eve").post_json<Answer>("/proposals", draft.finish())
}

fn approve(id: Str, version: Int) -> Answer {
  client("olga").post_json<Answer>(
    "/proposals/{id}/approve",
    json.object().put("revision", 1).put("version", version).finish(),
  )
}

const anywhere = "0.0.0.0/0"

// Rules for one source, one destination or one port, which all cross each other. They lie around
// the middle of each axis, where the search looks first.
fn propose_crossing(n: Int) -> Answer {
  network = "{120 + n / 256}.{n % 256}.0.0/24"
  match n % 3 {
    0 => propose(network, anywhere, "any", "last")
    1 => propose(anywhere, network, "any", "last")
    else => propose(anywhere, anywhere, "{30_000 + n}", "last")
  }
}

// Lands `size` rules less one, tries to shadow them all, and then kills and restarts the server.
pub fn fill_and_restart(size: Int) {
  io.save("zones.json", `[{"name":"all","addresses":"0.0.0.0/0","owner":"olga"}]`)
  var server = start(), landed = List<Listed>()
  for n in 0..size - 1 {
    id = propose_crossing(n).id
    if approve(id, landed.size).status != "applied" { panic("a good rule didn't land") }
    landed.push(Listed { id })
  }

  if propose(anywhere, anywhere, "any", "first").rejection?.count != size - 1 {
    panic("a rule that catches everything didn't shadow the others")
  }

  began = Clock.monotonic()
  last = propose(anywhere, anywhere, "any", "last")
  Console.print("checking {size} rules took {Clock.monotonic() - began}")
  if approve(last.id, landed.size).status != "applied" { panic("the last rule didn't land") }
  landed.push(Listed { id: last.id })

  _ = exec.stop(server, :kill, 0s)
  server = start()
  if client("aud").get_json<Rules>("/rules").rules != landed { panic("the list isn't as it was") }
  if exec.stop(server, :term, 10s) is not :exited(0) { panic("the server didn't stop cleanly") }
}
