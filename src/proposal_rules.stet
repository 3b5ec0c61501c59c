// How one change to the store may edit a proposal. `State.rules` asks each of these about the
// proposal as it `was`, which is none for a new one, and as it is `now`.
//
// They don't call src/tribunal.stet, so a slip there can't hide in a rule too.
import ./proposal { Proposal }
import ./zones { Approval }

// The author has written this revision in this change.
pub fn is_rewritten(was: Proposal?, now: Proposal) -> Bool { was?.revision != now.revision }

// Owners answer a revision by its number, so a number never stands for two texts.
pub fn is_numbered_in_order(was: Proposal?, now: Proposal) -> Bool {
  earlier = was else return now.revision == 1
  if now.revision == earlier.revision {
    now.change == earlier.change and now.reason == earlier.reason
  } else {
    i128(now.revision) == i128(earlier.revision) + 1
  }
}

// A proposal that's declined or rejected keeps its approvals for the record, so nothing but a new
// revision, which has none, may bring it back.
pub fn stays_stopped(was: Proposal?, now: Proposal) -> Bool {
  earlier = was else return true
  earlier.status is :pending
    or is_rewritten(was, now)
    or (now.status is :withdrawn and now.approvals == earlier.approvals)
}

// The approval was given earlier, and what it was given for hasn't changed.
pub fn stands(approval: Approval, was: Proposal?, now: Proposal) -> Bool {
  was is some(earlier)
    and earlier.approvals.has(approval)
    and earlier.change == now.change
    and earlier.revision == now.revision
}
