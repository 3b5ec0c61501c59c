// Approvals lapse when a related change lands, and the log says so.
part of tribunal

// Owners approved against the list as it was, so they're asked again wherever the proposal that has
// just landed may alter what theirs would do.
fn lapse_approvals(edit state: State, tx: Tx, landed_id: Str, landed: Bundle) {
  claim every id: Text {
    state.proposals.row(id) == (old state).proposals.row(id).map(it => after_landing(it, landed))
  }

  claim state.has_lapsed_for(landed)
  claim state.proposals.sum_change((old state).proposals, landings_in) == 0
  claim only_adds_lapses(state, old state, tx, landed_id, landed)
  claim logs_each_lapse(state, old state)

  ids = state.proposals.all_with_key(it => it.stage, Stage.pending.name).keys()
  for done, id in ids {
    invariant every other: Text {
      state.proposals.row(other) == (old state).proposals.row(other).map(it => {
        if ids[..done].has(other) { after_landing(it, landed) } else { it }
      })
    }

    invariant state.proposals.sum_change((old state).proposals, landings_in) == 0
    invariant only_adds_lapses(state, old state, tx, landed_id, landed)
    invariant logs_each_lapse(state, old state)

    var proposal = state.proposals.get(id) else panic("the index has only stored proposals")
    if proposal.approvals.is_empty() or not proposal.bundle.depends_on(landed) { continue }
    lapse(edit state, tx, id, edit proposal, landed_id)
    state.proposals.put(id, proposal)
  }
}

fn lapse(edit state: State, tx: Tx, id: Str, edit proposal: Proposal, landed_id: Str) {
  owners = proposal.approvals.map(approval => copy approval.by)
  proposal.approvals.clear()
  record(edit state, tx, id, proposal, :approvals_lapsed(Lapse { owners, because_of: landed_id }))
}

spec fn lapses(proposal: Proposal, landed: Bundle) -> Bool {
  proposal.status is :pending and proposal.approvals.size > 0 and proposal.bundle.depends_on(landed)
}

spec fn after_landing(proposal: Proposal, landed: Bundle) -> Proposal {
  if lapses(proposal, landed) { Proposal { ..proposal, approvals: [] } } else { proposal }
}

// The log has only grown, by entries about the approvals that lapse.
spec fn only_adds_lapses(now: State, was: State, tx: Tx, landed_id: Str, landed: Bundle) -> Bool {
  was.log.size() <= now.log.size() and every number: Int {
    now.log.row(number) == was.log.row(number)
      or (was.log.row(number) is none
        and was.log.size() < number <= now.log.size()
        and now.log.row(number) is some(entry)
        and entry.by == tx.user_id
        and entry.at == tx.now
        and tells_of_lapse(entry, was, landed_id, landed))
  }
}

spec fn tells_of_lapse(entry: Entry, was: State, landed_id: Str, landed: Bundle) -> Bool {
  entry.subject is some(subject)
    and was.proposals.row(subject.proposal) is some(proposal)
    and lapses(proposal, landed)
    and subject.revision == proposal.revision
    and subject.bundle == proposal.bundle
    and entry.event is :approvals_lapsed(told)
    and told.because_of == landed_id
    and told.owners == proposal.approvals.map(approval => copy approval.by)
}

spec fn logs_each_lapse(now: State, was: State) -> Bool {
  every id: Text {
    now.proposals.row(id) == was.proposals.row(id) or any number: Int {
      number > was.log.size()
        and now.log.row(number) is some(entry)
        and entry.subject?.proposal == id
        and entry.event is :approvals_lapsed(_)
    }
  }
}
