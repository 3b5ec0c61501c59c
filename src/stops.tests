// Returns how long after the start this call got through.
fn time_through(at: Duration, id: Str) -> Duration {
  began = Clock.monotonic()
  _ = tasks.sleep(at)
  wait_for_earlier(id)
  Clock.monotonic() - began
}

// Takes an hour to be saved, or to be refused.
fn slow_stop(at: Duration, id: Str, is_refused: Bool) {
  _ = tasks.sleep(at)
  _ = make(id, () => {
    _ = tasks.sleep(1h)
    if is_refused { fail error.forbidden() }
  }) catch _ {}
}

test "a call waits for its proposal's earlier stops, however they end, and for no others"
    with Stops = Lines() {
  is_refused = each(true, false)
  (_, times) = tasks.all(
    () => tasks.map([1s, 3s], at => slow_stop(at, "p", is_refused)),
    () => tasks.map(
      [(0s, "p"), (2s, "p"), (4s, "p"), (4s, "q")],
      ((at, id)) => time_through(at, id),
    ),
  )

  expect times == [0s, 1h + 1s, 2h + 1s, 4s]
  expect Stops.by_proposal.is_empty()
}
