// Fills the list with rules that all cross each other, one proposal at a time.
import exec
import io
import ./driver {
  Answer, Listed, Rules, approve, blocking, client, send_draft, start, stop_cleanly,
}

const anywhere = "0.0.0.0/0"

fn propose(source: Str, destination: Str, ports: Str, place: Str) -> Answer {
  send_draft("change", blocking(source, destination, ports, place))
}

// Rules for one source, one destination or one port, which all cross each other. They lie around
// the middle of each axis, where the search looks first.
fn propose_crossing(n: Int) -> Answer {
  network = "{120 + n / 256}.{n % 256}.0.0/24"
  match n % 3 {
    0 => propose(network, anywhere, "any", "last")
    1 => propose(anywhere, network, "any", "last")
    else => propose(anywhere, anywhere, "{30_000 + n}", "last")
  }
}

// Lands `size` rules less one, tries to shadow them all, and then kills and restarts the server.
pub fn fill_and_restart(size: Int) {
  io.save("zones.json", `[{"name":"all","addresses":"0.0.0.0/0","owner":"olga"}]`)
  var server = start(), landed = List<Listed>()
  for n in 0..size - 1 {
    id = propose_crossing(n).id
    if approve(id, landed.size).status != "applied" { panic("a good rule didn't land") }
    landed.push(Listed { id })
  }

  if propose(anywhere, anywhere, "any", "first").rejection?.count != size - 1 {
    panic("a rule that catches everything didn't shadow the others")
  }

  began = Clock.monotonic()
  last = propose(anywhere, anywhere, "any", "last")
  Console.print("checking {size} rules took {Clock.monotonic() - began}")
  if approve(last.id, landed.size).status != "applied" { panic("the last rule didn't land") }
  landed.push(Listed { id: last.id })

  _ = exec.stop(server, :kill, 0s)
  server = start()
  if client("aud").get_json<Rules>("/rules").rules != landed { panic("the list isn't as it was") }
  stop_cleanly(server)
}
