// The store's rules on owners' approvals and declines.
import server/saved_state { Tx }
import ../proposal { Proposal }
import ../state { State }
import ../zones { Zone }
import ./edits { all_edits, has_say, is_reopened, is_rewritten, stands }

pub fn keep_approvals_valid(before: State, after: State, edit tx: Tx) {
  from_giver = all_edits(before, after, (_, was, now) => adds_only_own(tx.user_id, was, now))
  kept_from_giver =
    tx.keeps_rule("an approval comes from its giver, for this very change", from_giver)
  proved require kept_from_giver

  by_owner = all_edits(
    before,
    after,
    (_, was, now) => is_decided_by_owner(tx.user_id, was, now, before.zones),
  )
  kept_by_owner =
    tx.keeps_rule("only a touched zone's owner decides, and never the author", by_owner)
  proved require kept_by_owner

  no_repeats = all_edits(before, after, (_, was, now) => repeats_no_approval(was, now))
  kept_no_repeats = tx.keeps_rule("approving twice adds nothing", no_repeats)
  proved require kept_no_repeats

  lapsed = all_edits(before, after, (_, _, now) => lapses_what_rests_on(now, after))
  kept_lapsed = tx.keeps_rule("approvals lapse when a change that they rest on lands", lapsed)
  proved require kept_lapsed

  if not tx.skips_proof {
    proved require adds_no_stale_approval(before, after)
    proved require reopens_no_stale_approval(before, after)
  }
}

fn adds_only_own(caller: Str, was: Proposal?, now: Proposal) -> Bool {
  now.approvals.all(approval => approval.by == caller or stands(approval, was, now))
}

// A proposal that's reopened as declined has an earlier caller's decline.
fn is_decided_by_owner(caller: Str, was: Proposal?, now: Proposal, zones: [Zone]) -> Bool {
  is_approved_by_owners(was, now, zones)
    and (is_reopened(was, now) or is_declined_by_owner(now, caller, zones))
}

// Each new approval is for zones that its giver owns now. One for any other zone would start to
// count on the day that they were handed it.
fn is_approved_by_owners(was: Proposal?, now: Proposal, zones: [Zone]) -> Bool {
  now.approvals.all(approval => {
    stands(approval, was, now)
      or (not approval.zones.is_empty() and approval.zones.all(name => {
        zones.any(zone => zone.name == name and has_say(approval.by, zone, now))
      }))
  })
}

fn is_declined_by_owner(now: Proposal, caller: Str, zones: [Zone]) -> Bool {
  :declined(refusal) = now.status else return true
  refusal.by == caller and zones.any(zone => has_say(caller, zone, now))
}

// Each new approval is for some zone that its giver hadn't yet approved this revision for.
fn repeats_no_approval(was: Proposal?, now: Proposal) -> Bool {
  earlier = was else return true
  is_rewritten(was, now) or now.approvals.all(approval => {
    stands(approval, was, now) or approval.zones.any(name => {
      not earlier.approvals.any(given => given.by == approval.by and given.zones.has(name))
    })
  })
}

fn lapses_what_rests_on(now: Proposal, after: State) -> Bool {
  now.status is not :applied(_) or after.has_no_approval_resting_on(now.bundle)
}

// No related change landed between an owner's reading of the list and their approval.
spec fn adds_no_stale_approval(before: State, after: State) -> Bool {
  every id: Text {
    if after.proposals.row(id) is some(now) and before.proposals.row(id) != now {
      every approval in now.approvals {
        stands(approval, before.proposals.row(id), now)
          or (approval.version is some(named) and before.is_fresh(named, now.bundle))
      }
    }
  }
}

// A reopening doesn't bring back an approval that a related change has passed by. Those of a
// declined proposal are only kept for the record.
spec fn reopens_no_stale_approval(before: State, after: State) -> Bool {
  every id: Text {
    if after.proposals.row(id) is some(now) and is_reopened(before.proposals.row(id), now) {
      now.status is :declined(_) or every approval in now.approvals {
        if approval.version is some(named) { before.has_nothing_related_since(named, now.bundle) }
      }
    }
  }
}

// `is_decided_by_owner` says who may decline, and src/stops.stet keeps a decline's turn.
pub fn keep_declines_standing(before: State, after: State, edit tx: Tx) {
  stopped = all_edits(before, after, (_, was, now) => stays_stopped(was, now))
  kept_stopped = tx.keeps_rule("a declined or rejected proposal waits for its author", stopped)
  proved require kept_stopped

  as_logged = all_edits(before, after, (id, was, now) => reopens_as_logged(id, was, now, before))
  kept_as_logged = tx.keeps_rule("a reopening neither undoes a decline nor makes one", as_logged)
  proved require kept_as_logged

  if not tx.skips_proof {
    proved require lands_nothing_declined(before, after)
  }
}

// A proposal that's declined or rejected keeps its approvals for the record, so it stays as it
// is until it's withdrawn, or gets a new revision, which has none. A rejected one may be declined.
fn stays_stopped(was: Proposal?, now: Proposal) -> Bool {
  earlier = was else return true
  is_still_stopped =
    now.status is :withdrawn or (earlier.status is :rejected(_) and now.status is :declined(_))
  earlier.status is :pending | :withdrawn
    or is_rewritten(was, now)
    or (is_still_stopped and now.approvals == earlier.approvals)
}

// A reopened proposal is declined just if the log has a decline of its revision.
fn reopens_as_logged(id: Str, was: Proposal?, now: Proposal, before: State) -> Bool {
  if not is_reopened(was, now) { return true }
  refusal = before.refusal_of(id, now.revision) else return now.status is not :declined(_)
  now.status == :declined(refusal)
}

// The log starts empty, so once an owner has declined a revision, it never lands.
spec fn lands_nothing_declined(before: State, after: State) -> Bool {
  if before.heeds_declines() { after.heeds_declines() }
}
