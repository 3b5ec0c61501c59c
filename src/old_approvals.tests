// Approvals that were saved before owners had to name a version.
import json
import ./rule_list { Bundle, Change }
import ./small_store {
  adding, broken, eve_reopens, half_approved, shelved, tx_of, walt_approves, with_rival,
  with_rival_landed,
}
import ./small_world { port_rule }
import ./tribunal

test "an approval that was saved without a version shows none, and still counts" {
  var state = half_approved()
  _ = state.proposals.update("p", it => it.approvals[0].version = none)
  expect broken("walt", it => walt_approves(edit it), copy state) == ""

  walt_approves(edit state)
  landed = state.proposals.get("p") else panic("it was proposed")
  expect landed.status == :applied(1)
  expect landed.approvals.map(it => json.encode(it).contains("version")) == [false, true]
}

test "at a reopening, one without a version lapses only for a related change that landed after it" {
  var state = with_rival_landed(with_rival(adding(80, "q")))
  bundle = Bundle.single(Change { rule: port_rule("p", 80, 81), step: :add(:last) })
  tribunal.revise(edit state, tx_of("eve"), "p", bundle, "")
  tribunal.approve(edit state, tx_of("olga"), "p", 2, 1)
  _ = state.proposals.update("p", it => it.approvals[0].version = none)
  state = shelved(state)

  port = each(22, 81)
  tribunal.propose(edit state, tx_of("ed"), "r", adding(port, "r"), "")
  for owner in ["olga", "walt"] { tribunal.approve(edit state, tx_of(owner), "r", 1, 1) }
  expect state.version == 2 and broken("eve", it => eve_reopens(edit it), copy state) == ""

  eve_reopens(edit state)
  expect state.proposals.get("p")?.approvals.size == if port == 22 { 1 } else { 0 }
}
