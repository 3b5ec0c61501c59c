// The stored data, and the rules that every change to it has to pass.
import server/saved_state { Tx }
import server/store
import ./proposal { Proposal }
import ./rule_list { Rule }
import ./zones { Zone }

pub type State {
  // A copy of the operator's file, which is brought up to date at each start.
  pub zones: List<Zone> = [],
  pub rules: List<Rule> = [],
  pub proposals: store.Table<Text, Proposal, store.InMemory, ProposalIndexes> = store.Table(),
}

pub State is store.Tables

pub data ProposalIndexes { stage: store.Index<Text>, pending_author: store.Index<Text> }

ProposalIndexes is store.Indexes<Text, Proposal> {
  fn add_keys(edit self, _id: Text, proposal: Proposal) {
    @stage.add(proposal.status.stage().name)
    if proposal.status is :pending { @pending_author.add(proposal.author) }
  }
}

pub const database = saved_state.Database<State>.new()

pub State is saved_state.Stored {
  fn rules(before: State, after: State, edit tx: Tx) {
    // A new field won't compile until it's listed here.
    State { zones, rules: _, proposals } = after

    tx.guard_rule("no caller changes the zones", zones == before.zones or tx.user_id == "")

    pending = proposals.count_by(it => it.pending_author, tx.user_id)
    tx.guard_rule(
      "an engineer has at most 1,000 pending proposals",
      pending <= 1_000,
      message: "You have too many pending proposals.",
    )
  }
}
