// Drives the built server, over real sockets and files. It runs in an empty folder, with the
// program's path in PROGRAM, a free port in PORT, and that port's address in URL.
import exec
import json { Json }
import settings
import web

const token_end = "-0123456789abcdef"

pub data Shadow { rule: Text, caught_by: List<Text> }
pub data Report { count: Int = 0, code: Text, shadows: List<Shadow> = [] }
pub data Answer is Json { id: Text, status: Text, rejection: Report? = none }
pub data Listed { id: Text }
pub data Rules is Json { version: Int, rules: List<Listed> }

// Besides Eve, there's an engineer for each team and seat, such as a1.
const teams: List<Literal> = ["a", "b", "c", "d", "e"]
const seats: List<Literal> = ["0", "1", "2", "3", "4", "5", "6", "7", "8", "9"]

pub fn team_engineers() -> List<Text> { teams.flat_map(team => seats.map(seat => "{team}{seat}")) }

fn engineer_tokens() -> Setting {
  var tokens: Setting = "eve:eve-0123456789abcdef"
  for team in teams {
    for seat in seats {
      tokens = "{tokens},{team}{seat}:{team}{seat}-0123456789abcdef"
    }
  }

  tokens
}

pub fn start() -> exec.Child {
  program = settings.program("PROGRAM") else panic("PROGRAM isn't set")
  options = exec.Start {
    output: :pipe,
    error: :inherit,
    overrides: exec.any_environment(),
    settings: [
      exec.EnvVar { name: "ENGINEER_TOKENS", value: engineer_tokens() },
      exec.EnvVar {
        name: "OWNER_TOKENS",
        value: "olga:olga-0123456789abcdef,walt:walt-0123456789abcdef",
      },
      exec.EnvVar { name: "AUDITOR_TOKENS", value: "aud:aud-0123456789abcdef" },
    ],
  }

  :started(server) = exec.start(program, options) else panic("the server didn't start")
  if Exec.stream(server, :output)?.next() is none { panic("the server didn't start") }
  server
}

pub fn stop_cleanly(server: exec.Child, time_limit: Duration = 10s) {
  if exec.stop(server, :term, time_limit) is not :exited(0) {
    panic("the server didn't stop cleanly")
  }
}

pub fn client(name: Str) -> web.Client {
  url = settings.url("URL") else panic("URL isn't set")
  auth = web.bearer_from_secret("{name}{token_end}", url)
  web.Client { site: web.site(url), auth, timeout: 5m }
}

// A change that adds a rule for tcp.
pub fn allowing(source: Str, destination: Str, ports: Str, place: Str = "last") -> Text {
  adding("allow", source, destination, ports, place)
}

pub fn blocking(source: Str, destination: Str, ports: Str, place: Str = "last") -> Text {
  adding("block", source, destination, ports, place)
}

fn adding(action: Str, source: Str, destination: Str, ports: Str, place: Str) -> Text {
  rule = json.object()
    .put("action", action)
    .put("source", source)
    .put("destination", destination)
    .put("protocol", "tcp")
    .put("ports", ports)
  json.object().put("kind", "add").object("rule", rule).put("place", place).finish()
}

// `field` is "change" or "changes", and `value` is its JSON.
pub fn send_draft(field: Str, value: Str, author: Str = "eve") -> Answer {
  draft: Text = "\{\"{field}\":{value},\"reason\":\"{"r".repeat(2_000)}\"}"
  client(author).post_json<Answer>("/proposals", draft)
}

pub fn approve(id: Str, version: Int, owner: Str = "olga") -> Answer {
  client(owner).post_json<Answer>(
    "/proposals/{id}/approve",
    json.object().put("revision", 1).put("version", version).finish(),
  )
}

// `act` is "withdraw" or "reopen".
pub fn as_author(act: Str, id: Str) -> Answer {
  reply = client("eve").request("/proposals/{id}/{act}", web.Request { method: "POST" })
  json.decode<Answer>(reply.body)
}
