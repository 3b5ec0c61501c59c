// What each act adds to the daily counts. src/daily_limits.tests has the limits as callers meet
// them.
import ./small_store {
  adding, eve_reopens, half_approved, shelved, tx_of, walt_approves, with_rival,
}
import ./state { State }
import ./tribunal

fn eves_usage(state: State) -> Usage? { state.usage.get(("eve", time.date(Moment.epoch()))) }

test "the draft that just reaches a daily limit is the last to be saved" {
  var state = half_approved()
  walt_approves(edit state)
  used = each(Usage { drafts: 9_999 }, Usage { names: 99_999 })
  state.usage.put(("eve", time.date(Moment.epoch())), used)
  tribunal.propose(edit state, tx_of("eve"), "q", adding(80, "q"), "")
  tribunal.propose(edit state, tx_of("ed"), "r", adding(80, "r"), "")
  expect eves_usage(state) == Usage { drafts: used.drafts + 1, names: used.names + 1 }
  expect tribunal.revise(edit state, tx_of("eve"), "q", adding(22, "q"), "") fails error.Error {
    status: 429,
    ..,
  }
}

test "reopening a declined proposal counts as a draft too" {
  var state = half_approved()
  tribunal.decline(edit state, tx_of("walt"), "p", 1, "no")
  state = shelved(state)
  eve_reopens(edit state)
  expect eves_usage(state) == Usage { drafts: 2 }
}

test "a rejection that an approval brings about counts against nobody" {
  var state = with_rival(adding(80, "q"))
  walt_approves(edit state)
  tribunal.approve(edit state, tx_of("olga"), "q", 1, 1)
  expect state.proposals.get("q")?.status is some(:rejected(:shadowed(_)))
  expect state.usage.all().values() == [Usage { drafts: 1 }, Usage { drafts: 1 }]
}
