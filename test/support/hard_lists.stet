// Two lists that take the built server a long time to check in full, and a server to try them on.
import exec
import io
import ./driver { Answer, Rules, allowing, approve, blocking, client, send_draft, start }

// The /24s from `first` to `last`, where 10.0.0.0/24 is 0.
fn networks(first: Int, last: Int) -> Text {
  "10.{first / 256}.{first % 256}.0-10.{last / 256}.{last % 256}.255"
}

fn port_blocks(source: Str, destination: Str) -> List<Text> {
  List.filled_by(2_400, n => blocking(source, destination, "{n + 1}", "last"))
}

pub fn pairs() -> List<Text> {
  List.filled_by(2_500, n => allowing(networks(n / 50, n / 50), networks(n % 50, n % 50), "any"))
    + port_blocks("10.0.0.0/18", "10.0.0.0/18")
}

pub fn nested() -> List<Text> {
  [allowing(networks(0, 499), networks(0, 499), "1-2400")]
    + List.filled_by(500, n => allowing(networks(0, n), networks(0, 499 - n), "any"))
    + List.filled_by(499, n => allowing(networks(n + 1, 499), networks(499 - n, 499), "any"))
    + port_blocks(networks(0, 499), networks(0, 500))
}

// Runs `scene` on a new server, once these changes have landed. It's given the server and its list.
pub fn with_list<E>(changes: [Text], scene: fn(exec.Child, Rules) fails E) {
  io.save(
    "zones.json",
    `[{"name":"office","addresses":"10.0.0.0/15","owner":"olga"},{"name":"web","addresses":"10.2.0.0/24","owner":"walt"}]`,
  )
  server = start()
  var version = 0
  for hundred in changes.chunks(100) {
    id = send_draft("changes", "[{hundred.join(",")}]", "e9").id
    if approve(id, version).status != "applied" { panic("good rules didn't land") }
    version += 1
  }

  scene(server, client("aud").get_json<Rules>("/rules"))
  _ = exec.stop(server, :kill, 0s)  // It may be in a check that doesn't end.
}

// This shares no traffic with either list, and needs both Olga and Walt.
pub fn office_to_web(port: Int) -> Text { allowing("10.1.0.0/16", "10.2.0.0/24", "{port}") }

// Returns the id of the proposal, which has to have this status within a second.
pub fn quickly<E>(status: Str, request: fn() -> Answer fails E) -> Text {
  began = Clock.monotonic()
  answer = request()
  took = Clock.monotonic() - began
  if answer.status != status or took > 1s { panic("it was {answer.status} after {took}") }
  answer.id
}
