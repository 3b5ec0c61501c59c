// Two lists that take the built server a long time to check in full. Every rule is for tcp.
import exec
import io
import ./fill { Answer, Rules, Shadow, approve, blocking, client, send_draft, start }

// The /24s from `first` to `last`, where 10.0.0.0/24 is 0.
fn networks(first: Int, last: Int) -> Text {
  "10.{first / 256}.{first % 256}.0-10.{last / 256}.{last % 256}.255"
}

fn allowing(source: Str, destination: Str, ports: Str = "any", place: Str = "last") -> Text {
  blocking(source, destination, ports, place).replace("block", "allow")
}

fn port_blocks(source: Str, destination: Str) -> List<Text> {
  List.filled_by(2_400, n => blocking(source, destination, "{n + 1}", "last"))
}

fn pairs() -> List<Text> {
  List.filled_by(2_500, n => allowing(networks(n / 50, n / 50), networks(n % 50, n % 50)))
    + port_blocks("10.0.0.0/18", "10.0.0.0/18")
}

fn nested() -> List<Text> {
  [allowing(networks(0, 499), networks(0, 499), "1-2400")]
    + List.filled_by(500, n => allowing(networks(0, n), networks(0, 499 - n)))
    + List.filled_by(499, n => allowing(networks(n + 1, 499), networks(499 - n, 499)))
    + port_blocks(networks(0, 499), networks(0, 500))
}

// Runs `scene` on a new server, once these changes have landed. It's given the list.
fn with_list<E>(changes: [Text], scene: fn(Rules) fails E) {
  io.save(
    "zones.json",
    `[{"name":"office","addresses":"10.0.0.0/15","owner":"olga"},{"name":"web","addresses":"10.2.0.0/24","owner":"walt"}]`,
  )
  server = start()
  var version = 0
  for hundred in changes.chunks(100) {
    id = send_draft("changes", "[{hundred.join(",")}]", "e9").id
    if approve(id, version).status != "applied" { panic("good rules didn't land") }
    version += 1
  }

  scene(client("aud").get_json<Rules>("/rules"))
  if exec.stop(server, :term, 10s) is not :exited(0) { panic("the server didn't stop cleanly") }
}

// Returns the id of the proposal, which has to have this status within a second.
fn quickly<E>(status: Str, request: fn() -> Answer fails E) -> Text {
  began = Clock.monotonic()
  answer = request()
  took = Clock.monotonic() - began
  if answer.status != status or took > 1s { panic("it was {answer.status} after {took}") }
  answer.id
}

fn ssh_to_web() -> Text { allowing("10.1.0.0/16", "10.2.0.0/24", "22") }

pub fn add_to_pairs() {
  with_list(pairs(), list => {
    id = quickly("pending", () => send_draft("change", ssh_to_web()))
    _ = quickly("pending", () => approve(id, list.version))
    _ = quickly("applied", () => approve(id, list.version, "walt"))

    again = send_draft("change", blocking("10.0.0.0/18", "10.0.0.0/18", "7", "first"))
    report = again.rejection else panic("a rule was shadowed, and that wasn't noticed")
    shadow = Shadow { rule: list.rules[2_506].id, caught_by: [again.id] }
    if report.count != 1 or report.shadows != [shadow] { panic("the wrong rules were named") }
  })
}

pub fn remove_from_nested() {
  with_list(nested(), list => {
    removal = `{"kind":"remove","rule":"` + list.rules[0].id + `"}`
    id = quickly("pending", () => send_draft("change", removal))
    _ = quickly("applied", () => approve(id, list.version))
    left = client("aud").get_json<Rules>("/rules").rules
    if left.size != 3_399 or left != list.rules[1..] { panic("the wrong rules are left") }
  })
}
