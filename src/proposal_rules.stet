// How one change to the store may edit a proposal. `State.rules` asks each of these about the
// proposal as it `was`, which is none for a new one, and as it is `now`.
//
// They don't call src/tribunal.stet, so a slip there can't hide in a rule too.
import ./proposal { Proposal }
import ./rule_list { Bundle, Form }
import ./zones { Approval, Zone }

// The author has written this revision in this change.
pub fn is_rewritten(was: Proposal?, now: Proposal) -> Bool { was?.revision != now.revision }

pub fn is_reopened(was: Proposal?, now: Proposal) -> Bool {
  was?.status is some(:withdrawn) and now.status is not :withdrawn
}

// This counts toward its author's daily limits.
pub fn is_draft(was: Proposal?, now: Proposal) -> Bool {
  is_rewritten(was, now) or is_reopened(was, now)
}

// Nothing happens to a withdrawn proposal but that it's reopened, asking for what it did before. It
// has all of its approvals, unless they've lapsed.
pub fn reopens_as_it_was(was: Proposal?, now: Proposal) -> Bool {
  earlier = was else return true
  earlier.status is not :withdrawn
    or (is_reopened(was, now)
      and now == Proposal { ..earlier, status: now.status, approvals: now.approvals }
      and (now.approvals == earlier.approvals or now.approvals.is_empty()))
}

// Owners answer a revision by its number, so a number never stands for two texts.
pub fn is_numbered_in_order(was: Proposal?, now: Proposal) -> Bool {
  earlier = was else return now.revision == 1
  if now.revision == earlier.revision {
    now.bundle == earlier.bundle and now.reason == earlier.reason
  } else {
    i128(now.revision) == i128(earlier.revision) + 1
  }
}

// A proposal that's declined or rejected keeps its approvals for the record, so it stays as it
// is until it's withdrawn, or gets a new revision, which has none. A rejected one may be declined.
pub fn stays_stopped(was: Proposal?, now: Proposal) -> Bool {
  earlier = was else return true
  is_still_stopped =
    now.status is :withdrawn or (earlier.status is :rejected(_) and now.status is :declined(_))
  earlier.status is :pending | :withdrawn
    or is_rewritten(was, now)
    or (is_still_stopped and now.approvals == earlier.approvals)
}

// A single change's rule has its proposal's id. Those of a list have different ids, which each
// begin with the proposal's and a hyphen.
pub fn adds_under_own_id(id: Str, bundle: Bundle) -> Bool {
  every at, change in bundle.changes {
    change.step is not :add(_)
      or (is_own_id(change.rule.id, id, bundle.form) and every earlier in 0..at {
        bundle.changes[earlier].step is not :add(_)
          or bundle.changes[earlier].rule.id != change.rule.id
      })
  }
}

pub fn is_own_id(rule_id: Str, id: Str, form: Form) -> Bool {
  match form {
    :single => rule_id == id
    :list => rule_id.starts_with(id) and rule_id.get(id.size) == '-'
  }
}

// The approval was given earlier, and what it was given for hasn't changed.
pub fn stands(approval: Approval, was: Proposal?, now: Proposal) -> Bool {
  was is some(earlier)
    and earlier.approvals.has(approval)
    and earlier.bundle == now.bundle
    and earlier.revision == now.revision
}

// Each new approval is for zones that its giver owns now. One for any other zone would start to
// count on the day that they were handed it.
pub fn is_approved_by_owners(was: Proposal?, now: Proposal, zones: [Zone]) -> Bool {
  now.approvals.all(approval => {
    stands(approval, was, now)
      or (not approval.zones.is_empty() and approval.zones.all(name => {
        zones.any(zone => zone.name == name and has_say(approval.by, zone, now))
      }))
  })
}

// Each new approval is for some zone that its giver hadn't yet approved this revision for.
pub fn repeats_no_approval(was: Proposal?, now: Proposal) -> Bool {
  earlier = was else return true
  is_rewritten(was, now) or now.approvals.all(approval => {
    stands(approval, was, now) or approval.zones.any(name => {
      not earlier.approvals.any(given => given.by == approval.by and given.zones.has(name))
    })
  })
}

pub fn is_declined_by_owner(now: Proposal, caller: Str, zones: [Zone]) -> Bool {
  :declined(refusal) = now.status else return true
  refusal.by == caller and zones.any(zone => has_say(caller, zone, now))
}

pub fn has_say(person: Str, zone: Zone, proposal: Proposal) -> Bool {
  person == zone.owner and person != proposal.author and zone.is_touched_by_any(proposal.bundle)
}
