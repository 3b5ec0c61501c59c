// Small states for tests that need no server. They're made by calling src/tribunal.stet directly.
import json
import server/saved_state { Tx }
import ./rule_list { Bundle, Change }
import ./small_world { port_rule }
import ./state { State }
import ./tribunal
import ./zones { Zone }

// Eve's proposal "p" needs Olga and Walt, and Olga has approved it.
pub fn half_approved() -> State {
  var state = State {}
  state.zones = json.decode<List<Zone>>(
    `[{"name":"a","addresses":"0.0.0.1","owner":"olga"},{"name":"b","addresses":"0.0.0.2","owner":"walt"}]`
  )
  tribunal.propose(edit state, tx_of("eve"), "p", adding(80), "")
  tribunal.approve(edit state, tx_of("olga"), "p", 1, 0)
  state
}

pub fn adding(port: Int, id: Str = "p") -> Bundle {
  Bundle.single(Change { rule: port_rule(id, port, port), step: :add(:last) })
}

pub fn removing(port: Int) -> Bundle {
  Bundle.single(Change { rule: port_rule("p", port, port), step: :remove })
}

pub fn tx_of(name: Str) -> Tx { saved_state.fake_tx(name, Moment.epoch()) }

// Returns the rule that refuses this edit, or "" if it's allowed.
pub fn broken(name: Str, make_edit: fn(edit State), start: State? = none) -> Text {
  before = start else half_approved()
  var after = copy before, tx = tx_of(name)
  make_edit(edit after)
  saved_state.run_rules(before, after, edit tx)
  tx.broken_rule.map(failure => "{failure.text()}") else ""
}

pub fn walt_approves(edit state: State) { tribunal.approve(edit state, tx_of("walt"), "p", 1, 0) }

// Eve has withdrawn "p".
pub fn shelved(take state: State) -> State {
  tribunal.withdraw(edit state, tx_of("eve"), "p")
  state
}

pub fn eve_reopens(edit state: State) { tribunal.reopen(edit state, tx_of("eve"), "p") }

// Like `half_approved`, but Olga has also approved "q", which makes this change.
pub fn with_rival(bundle: Bundle) -> State {
  var state = half_approved()
  tribunal.propose(edit state, tx_of("ed"), "q", bundle, "")
  tribunal.approve(edit state, tx_of("olga"), "q", 1, 0)
  state
}

pub fn with_rival_landed(take state: State) -> State {
  tribunal.approve(edit state, tx_of("walt"), "q", 1, 0)
  state
}
