// Runs the built server with the largest lists of changes.
import io
import ./support/driver { Answer, approve, as_author, blocking, send_draft, start, stop_cleanly }
import ./support/large_drafts { long_range, propose_ports }

// Each of these shares traffic with every rule, so the whole list has to be checked.
fn propose_broad(count: Size) -> Answer {
  changes = List.filled_by(count, n => blocking(long_range, long_range, "0-{20_000 + n}", "last"))
  send_draft("changes", "[{changes.join(",")}]")
}

// The best of a few tries, since other work on the machine may slow any one.
fn time_to_check<E>(send: fn() -> Answer fails E) -> Duration {
  var best = 1h
  for _ in 0..5 {
    began = Clock.monotonic()
    if send().status != "pending" { panic("good rules were rejected") }
    best = min(best, Clock.monotonic() - began)
  }

  best
}

// Fills the list by the largest drafts, and compares a check of 100 changes with a check of one.
// Then reopens a proposal that was withdrawn before any of them landed, and lands that too.
fn main() {
  io.save("zones.json", `[{"name":"all","addresses":"::/0","owner":"olga"}]`)
  server = start()
  shelved = as_author("withdraw", propose_ports(1, 100).id).id
  for n in 0..49 {
    id = propose_ports(10_000 + 100 * n, 100).id
    if approve(id, n).status != "applied" { panic("good rules didn't land") }
  }

  (one, hundred) = (time_to_check(() => propose_broad(1)), time_to_check(() => propose_broad(100)))
  Console.print("checking one change took {one}, and 100 took {hundred}")
  if hundred > one * 3 { panic("100 changes took much longer to check than one") }
  if time_to_check(() => propose_ports(20_000, 100)) > 1s {
    panic("100 rules that share no traffic took over a second to check")
  }

  if as_author("reopen", shelved).status != "pending" { panic("a good proposal didn't reopen") }
  if approve(shelved, 0).status != "applied" { panic("a reopened proposal didn't land") }
  stop_cleanly(server)
}
