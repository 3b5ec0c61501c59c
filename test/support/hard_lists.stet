// Two lists that take the built server a long time to check in full. Every rule is for tcp.
import exec
import io
import json { Json }
import tasks
import web
import ./fill { Answer, Rules, Shadow, approve, blocking, client, send_draft, start }

// The /24s from `first` to `last`, where 10.0.0.0/24 is 0.
fn networks(first: Int, last: Int) -> Text {
  "10.{first / 256}.{first % 256}.0-10.{last / 256}.{last % 256}.255"
}

fn allowing(source: Str, destination: Str, ports: Str = "any", place: Str = "last") -> Text {
  blocking(source, destination, ports, place).replace("block", "allow")
}

fn port_blocks(source: Str, destination: Str) -> List<Text> {
  List.filled_by(2_400, n => blocking(source, destination, "{n + 1}", "last"))
}

fn pairs() -> List<Text> {
  List.filled_by(2_500, n => allowing(networks(n / 50, n / 50), networks(n % 50, n % 50)))
    + port_blocks("10.0.0.0/18", "10.0.0.0/18")
}

fn nested() -> List<Text> {
  [allowing(networks(0, 499), networks(0, 499), "1-2400")]
    + List.filled_by(500, n => allowing(networks(0, n), networks(0, 499 - n)))
    + List.filled_by(499, n => allowing(networks(n + 1, 499), networks(499 - n, 499)))
    + port_blocks(networks(0, 499), networks(0, 500))
}

// Runs `scene` on a new server, once these changes have landed. It's given the server and its list.
fn with_list<E>(changes: [Text], scene: fn(exec.Child, Rules) fails E) {
  io.save(
    "zones.json",
    `[{"name":"office","addresses":"10.0.0.0/15","owner":"olga"},{"name":"web","addresses":"10.2.0.0/24","owner":"walt"}]`,
  )
  server = start()
  var version = 0
  for hundred in changes.chunks(100) {
    id = send_draft("changes", "[{hundred.join(",")}]", "e9").id
    if approve(id, version).status != "applied" { panic("good rules didn't land") }
    version += 1
  }

  scene(server, client("aud").get_json<Rules>("/rules"))
  _ = exec.stop(server, :kill, 0s)  // It may be in a check that doesn't end.
}

// Returns the id of the proposal, which has to have this status within a second.
fn quickly<E>(status: Str, request: fn() -> Answer fails E) -> Text {
  began = Clock.monotonic()
  answer = request()
  took = Clock.monotonic() - began
  if answer.status != status or took > 1s { panic("it was {answer.status} after {took}") }
  answer.id
}

fn ssh_to_web() -> Text { allowing("10.1.0.0/16", "10.2.0.0/24", "22") }

pub fn add_to_pairs() {
  with_list(pairs(), (_, list) => {
    id = quickly("pending", () => send_draft("change", ssh_to_web()))
    _ = quickly("pending", () => approve(id, list.version))
    _ = quickly("applied", () => approve(id, list.version, "walt"))

    again = send_draft("change", blocking("10.0.0.0/18", "10.0.0.0/18", "7", "first"))
    report = again.rejection else panic("a rule was shadowed, and that wasn't noticed")
    shadow = Shadow { rule: list.rules[2_506].id, caught_by: [again.id] }
    if report.count != 1 or report.shadows != [shadow] { panic("the wrong rules were named") }
  })
}

pub fn remove_from_nested() {
  with_list(nested(), (_, list) => {
    removal = `{"kind":"remove","rule":"` + list.rules[0].id + `"}`
    id = quickly("pending", () => send_draft("change", removal))
    _ = quickly("applied", () => approve(id, list.version))
    left = client("aud").get_json<Rules>("/rules").rules
    if left.size != 3_399 or left != list.rules[1..] { panic("the wrong rules are left") }
  })
}

// A request that's sent `at` this time, and what it has to get: a status, an error's code, or
// anything if it's "".
data Call { at: Duration, by: Text, path: Url, body: Text, gets: Text = "" }

data Outcome is Json { status: Text = "", error: Text = "" }

fn Call.make(self) {
  _ = tasks.sleep(@at)

  // If any answer will do, the client leaves without it.
  timeout = if @gets == "" { 5s } else { 5m }
  sent = client(@by).send(@path, web.Request { method: "POST", body: :json(@body), timeout })
  if @gets == "" { return }
  :response(reply) = sent else panic("there was no reply")
  outcome = json.decode<Outcome>(reply.body)
  if outcome.status + outcome.error != @gets { panic("{@by} got {outcome} for {@path}") }
}

fn proposing(by: Str, change: Str) -> Call {
  Call { at: 0s, by, path: "/proposals", body: "\{\"change\":{change}}" }
}

fn approving(at: Duration, by: Str, id: Str, version: Int, gets: Str) -> Call {
  body = json.object().put("revision", 1).put("version", version).finish()
  Call { at, by, path: "/proposals/{id}/approve", body, gets }
}

fn declining(at: Duration, id: Str, gets: Str = "declined") -> Call {
  Call { at, by: "olga", path: "/proposals/{id}/decline", body: `{"revision":1}`, gets }
}

// Returns the id of a proposal of Eve's that Olga has approved, and that waits for Walt.
fn half_approved(port: Int, version: Int) -> Text {
  id = send_draft("change", allowing("10.1.0.0/16", "10.2.0.0/24", "{port}")).id
  if approve(id, version).status != "pending" { panic("a proposal didn't wait for Walt") }
  id
}

pub fn decline_behind_ten_checks() {
  with_list(pairs(), (_, list) => {
    id = half_approved(22, list.version)
    slow = List.filled_by(10, n => {
      proposing("a{n}", allowing("10.0.63.{n + 1}", "10.0.63.200", place: "first"))
    })

    answers = [declining(1s, id), approving(6s, "walt", id, list.version, "not_pending")]
    _ = tasks.map(slow + answers, call => call.make())
  })
}

// Whatever is ahead of a decline or a withdrawal, an approval that's sent later has to find it
// done. Here that's a check that never ends, its sender's own writes, and another decline. One
// decline's client leaves, and the wait is drawn out to over 40 s by freezing the server.
pub fn stop_behind_anything() {
  with_list(nested(), (server, list) => {
    ids = List.filled_by(4, n => half_approved(22 + n, list.version))
    endless = json.object().put("kind", "move").put("rule", list.rules[0].id).put("place", "last")
    own_writes = List.filled_by(3, _ => Call { ..proposing("eve", ssh_to_web()), at: 1s })
      + List.filled_by(3, _ => approving(1s, "olga", ids[0], list.version, ""))
    stops = [
      declining(2s, ids[0]),
      declining(2.5s, ids[1], gets: ""),
      declining(3s, ids[2]),
      Call {
        at: 2s,
        by: "eve",
        path: "/proposals/{ids[3]}/withdraw",
        body: `{}`,
        gets: "withdrawn",
      },
    ]

    late = List.filled_by(4, n => {
      approving(5s + 250ms * n, "walt", ids[3 - n], list.version, "not_pending")
    })

    calls = [proposing("a0", endless.finish())] + own_writes + stops + late
    _ = tasks.all(() => tasks.map(calls, call => call.make()), () => freeze(server, 8s, 35s))
  })
}

fn freeze(server: exec.Child, after: Duration, span: Duration) {
  _ = tasks.sleep(after)
  if Exec.signal(server, :stop, false) is not :done { panic("the server didn't freeze") }
  _ = tasks.sleep(span)
  if Exec.signal(server, :cont, false) is not :done { panic("the server didn't go on") }
}
