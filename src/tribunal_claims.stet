// The words in which src/tribunal.stet claims when each act is accepted, and what it does.
part of tribunal

spec fn may_edit(state: State, engineer: Str, id: Str) -> Bool {
  state.proposals.row(id) is some(proposal)
    and proposal.author == engineer
    and proposal.status is :pending | :rejected(_) | :declined(_)
}

spec fn may_reopen(state: State, engineer: Str, id: Str) -> Bool {
  state.proposals.row(id) is some(proposal)
    and proposal.author == engineer
    and proposal.status is :withdrawn
}

spec fn may_approve(state: State, owner: Str, id: Str, revision: Int, version: Int) -> Bool {
  state.proposals.row(id) is some(proposal)
    and has_say_in(state, owner, proposal)
    and proposal.revision == revision
    and proposal.status is :pending
    and state.is_fresh(version, proposal.bundle)
}

spec fn may_decline(state: State, owner: Str, id: Str, revision: Int) -> Bool {
  state.proposals.row(id) is some(proposal)
    and has_say_in(state, owner, proposal)
    and proposal.revision == revision
    and proposal.status is not :applied(_) | :declined(_)
    and not state.has_declined(id, revision)
}

spec fn has_say_in(state: State, owner: Str, proposal: Proposal) -> Bool {
  proposal.author != owner and any zone in state.zones {
    zone.owner == owner and zone.is_touched_by_any(proposal.bundle)
  }
}

// The proposal asks for what it did before, and all that can happen to another is a lapse.
spec fn carries_on(before: State, after: State, id: Str) -> Bool {
  before.proposals.row(id) is some(was)
    and after.proposals.row(id) is some(now)
    and now.status is not :withdrawn
    and now == Proposal { ..was, status: now.status, approvals: now.approvals }
    and (now.approvals == was.approvals or now.approvals.is_empty())
    and every other: Text {
      if other != id {
        after.proposals.row(other) == before.proposals.row(other).map(it => {
          if now.status is :applied(_) { after_landing(it, now.bundle) } else { it }
        })
      }
    }
}

// If the proposal is pending or has landed, it has been checked against the newest order.
spec fn was_heard(before: State, after: State, id: Str) -> Bool {
  if after.proposals.row(id) is some(now) {
    ruling = rule_on(now.bundle, now.approvals, before.rules, after.zones)
    match now.status {
      :pending => ruling is :wait
      :applied(made) => ruling == :land(after.rules) and made == after.version
      :rejected(_) | :declined(_) | :withdrawn => true
    }
  }
}

// The owner's approval is saved, and the proposal waits only if another is needed.
spec fn has_approval(state: State, owner: Str, id: Str, revision: Int) -> Bool {
  state.proposals.row(id) is some(now)
    and now.revision == revision
    and (any approval in now.approvals { approval.by == owner })
    and match now.status {
      :pending => any zone in state.zones {
        zone.owner != owner
          and zone.is_touched_by_any(now.bundle)
          and not zone.has_approved(now.approvals)
      }
      :applied(_) | :rejected(_) => true
      :declined(_) | :withdrawn => false
    }
}

// The log has the decline, and so does the proposal unless it's withdrawn. The store's rules see to
// it that the revision then never lands.
spec fn has_decline(before: State, after: State, id: Str, revision: Int) -> Bool {
  after.has_declined(id, revision)
    and before.proposals.row(id) is some(was)
    and after.proposals.row(id) is some(now)
    and if was.status is :withdrawn { now == was } else { now.status is :declined(_) }
}

// The rest repeat parts of the store's rules. For an act that can land a proposal, those are
// too much for its route's proof to work out at once, so the act claims them first.

// `is_told` is ordinary code, so a spec function has to suppose that it returns.
spec fn keeps_log_and_ids(before: State, after: State) -> Bool {
  logs_truly(before, after)
    and (every id: Text {
      if is_told(id, before, after) returns told { told }
    })
    and repeats_no_id(before, after)
}

// Only the proposal `id` can have landed. It made the newest version, and no approval rests on it.
spec fn lands_no_other(before: State, after: State, id: Str) -> Bool {
  every any_id: Text {
    if after.proposals.row(any_id) is some(now)
        and now.status is :applied(made)
        and before.proposals.row(any_id) != now {
      any_id == id and made == after.version and after.has_lapsed_for(now.bundle)
    }
  }
}

// The list and its version are as they were, unless the proposal `id` has landed.
spec fn counts_its_landing(before: State, after: State, id: Str) -> Bool {
  after.proposals.row(id) is some(now)
    and after.proposals.sum_change(before.proposals, landings_in) == landings_in(now)
    and after.version == before.version + landings_in(now)
    and (now.status is :applied(_) or after.rules == before.rules)
}

// The proposal `id` has been added to its caller's counts for today, and no others have changed.
spec fn is_counted(before: State, after: State, tx: Tx, id: Str) -> Bool {
  key = (tx.user_id, time.date(tx.now))
  after.usage.differs_only_at(before.usage, key)
    and after.proposals.row(id) is some(now)
    and counts_draft(before.usage.row(key), after.usage.row(key), now)
}

spec fn only_adds_entries(before: State, after: State, tx: Tx) -> Bool {
  every number: Int {
    after.log.row(number) == before.log.row(number)
      or (before.log.row(number) is none
        and before.log.size() < number <= after.log.size()
        and after.log.row(number) is some(entry)
        and entry.by == tx.user_id
        and entry.at == tx.now)
  }
}
