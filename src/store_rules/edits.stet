// The words that the store's rules share, for what one change has done to a proposal. They take it
// as it `was`, which is none for a new one, and as it is `now`.
import ../proposal { Proposal }
import ../state { State }
import ../zones { Approval, Zone }

// Returns whether each proposal that the change added or edited passes. That none is deleted is a
// rule of its own.
pub inline fn all_edits(
  before: State,
  after: State,
  passes: fn(Str, Proposal?, Proposal) -> Bool,
) -> Bool {
  after.proposals.all_changes(
    before.proposals,
    (id, was, now) => passes(id, was, now else return true),
  )
}

// The author has written this revision in this change.
pub fn is_rewritten(was: Proposal?, now: Proposal) -> Bool { was?.revision != now.revision }

pub fn is_reopened(was: Proposal?, now: Proposal) -> Bool {
  was?.status is some(:withdrawn) and now.status is not :withdrawn
}

// This counts toward its author's daily limits.
pub fn is_draft(was: Proposal?, now: Proposal) -> Bool {
  is_rewritten(was, now) or is_reopened(was, now)
}

// The approval was given earlier, and what it was given for hasn't changed.
pub fn stands(approval: Approval, was: Proposal?, now: Proposal) -> Bool {
  was is some(earlier)
    and earlier.approvals.has(approval)
    and earlier.bundle == now.bundle
    and earlier.revision == now.revision
}

pub fn has_say(person: Str, zone: Zone, proposal: Proposal) -> Bool {
  person == zone.owner and person != proposal.author and zone.is_touched_by_any(proposal.bundle)
}
