// What each act does to the state. Each runs inside one change to the store, so it sees the newest
// order, and nothing lands between its checks and its edits.
import server/saved_state { Tx }
import ./proposal { Proposal, Reason }
import ./rule_list { Change }
import ./ruling { rule_on }
import ./state { State }

pub fn propose(edit state: State, tx: Tx, id: Str, change: Change, reason: Reason) {
  proposal = Proposal {
    author: tx.user_id,
    revision: 1,
    change,
    reason,
    status: :pending,
    approvals: [],
  }

  state.proposals.insert(id, hear(state, proposal))
}

fn hear(state: State, proposal: Proposal) -> Proposal {
  match rule_on(proposal.change, proposal.approvals, state.rules, state.zones) {
    :reject(why) => Proposal { ..proposal, status: :rejected(why) }
    :wait => proposal
    :land(_) => panic("nothing lands without an approval")
  }
}
