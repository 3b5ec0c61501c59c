// What the log has to say of one change to the store, for `State.rules`. An auditor relies on two
// things: that each entry tells of something that happened, and that nothing happens without one.
import ./audit { Entry, Event, Lapse, ZoneList }
import ./proposal { Proposal }
import ./proposal_rules { is_rewritten, stands }
import ./state { State }

// What the entry tells of happened between `before` and `after`.
pub fn is_true(entry: Entry, before: State, after: State) -> Bool {
  subject = entry.subject
    else return entry.by == "" and entry.event == :zones_set(ZoneList { zones: after.zones })

  was = before.proposals.get(subject.proposal)
  now = after.proposals.get(subject.proposal) else return false
  if was == now or subject.revision != now.revision or subject.change != now.change { return false }

  match entry.event {
    :zones_set(_) => false
    :proposed(remark) => was is none and remark.reason == now.reason
    :revised(remark) => was is not none and is_rewritten(was, now) and remark.reason == now.reason
    :withdrawn => now.status is :withdrawn
    :approved(names) => now.approvals.any(approval => {
      not stands(approval, was, now)
        and approval.by == entry.by
        and approval.at == entry.at
        and approval.zones == names.zones
    })
    :declined(remark) => now.status is :declined(refusal) and refusal.reason == remark.reason
    :approvals_lapsed(lapse) => was is some(earlier)
      and has_lapsed(lapse, earlier, now)
      and is_cause(lapse.because_of, now, before, after)
    :rejected(grounds) => now.status == :rejected(grounds.rejection)
    :applied(made) => now.status == :applied(made.version)
  }
}

// The proposal lost these owners' approvals, which were all that it had, and nothing else changed.
fn has_lapsed(lapse: Lapse, was: Proposal, now: Proposal) -> Bool {
  now == Proposal { ..was, approvals: [] }
    and lapse.owners == was.approvals.map(approval => copy approval.by)
}

// The proposal `id` has just landed, and may alter what `waiting` would do.
fn is_cause(id: Str, waiting: Proposal, before: State, after: State) -> Bool {
  after.proposals.get(id) is some(landed)
    and landed.status is :applied(_)
    and before.proposals.get(id) != landed
    and waiting.change.depends_on(landed.change)
}
