// The store's rules on the log. An auditor relies on two things: that each entry tells of something
// that happened, and that nothing happens without one.
import server/saved_state { Tx }
import ../audit { Entry, Event, Subject, ZoneList }
import ../proposal { Proposal }
import ../state { State }
import ./edits { has_say, is_reopened, is_rewritten, stands }

pub fn keep_log_true(before: State, after: State, edit tx: Tx) {
  only_added = after.log.all_old_rows(before.log, _ => false)
  kept_only_added = tx.keeps_rule("the log is only added to", only_added)
  proved require kept_only_added

  stamped =
    all_entries(before, after, (number, entry) => is_stamped(number, entry, tx, before, after))
  kept_stamped = tx.keeps_rule("an entry has the next number, its caller and its time", stamped)
  proved require kept_stamped

  truthful = all_entries(before, after, (_, entry) => is_true(entry, before, after))
  kept_truthful = tx.keeps_rule("the log tells only of what happened", truthful)
  proved require kept_truthful

  told = after.proposals.all_changes(before.proposals, (id, _, _) => is_told(id, before, after))
  kept_told = tx.keeps_rule("all that happens to a proposal is in the log", told)
  proved require kept_told

  zones_told = are_zones_told(before, after)
  kept_zones_told = tx.keeps_rule("each change to the zones is in the log", zones_told)
  proved require kept_zones_told

  told_once = all_entries(before, after, (_, entry) => is_told_once(entry, before, after))
  tx.guard_rule("the log tells each thing once, and in order", told_once)
}

// Returns whether each entry that the change added or edited passes.
inline fn all_entries(before: State, after: State, passes: fn(Int, Entry) -> Bool) -> Bool {
  after.log.all_changes(before.log, (number, _, now) => passes(number, now else return true))
}

fn is_stamped(number: Int, entry: Entry, tx: Tx, before: State, after: State) -> Bool {
  before.log.size() < number <= after.log.size() and entry.by == tx.user_id and entry.at == tx.now
}

pub spec fn logs_truly(before: State, after: State) -> Bool {
  every number: Int {
    if after.log.row(number) is some(entry) and before.log.row(number) != entry {
      is_true(entry, before, after)
    }
  }
}

// What the entry tells of happened between `before` and `after`.
fn is_true(entry: Entry, before: State, after: State) -> Bool {
  subject = entry.subject
    else return entry.by == "" and entry.event == :zones_set(ZoneList { zones: after.zones })

  was = before.proposals.get(subject.proposal)
  now = after.proposals.get(subject.proposal) else return false
  if subject.revision != now.revision or subject.bundle != now.bundle { return false }
  if was == now {
    return entry.event is :declined(_) and may_decline_withdrawn(entry.by, subject, now, before)
  }

  match entry.event {
    :zones_set(_) => false
    :proposed(remark) => was is none and remark.reason == now.reason
    :revised(remark) => was is not none and is_rewritten(was, now) and remark.reason == now.reason
    :withdrawn => now.status is :withdrawn
    :reopened => is_reopened(was, now)
    :approved(given) => now.approvals.any(approval => {
      not stands(approval, was, now)
        and approval.by == entry.by
        and approval.at == entry.at
        and approval.zones == given.zones
        and approval.version == given.version
    })
    :declined(remark) => not is_reopened(was, now)
      and now.status is :declined(refusal)
      and refusal.reason == remark.reason
    :approvals_lapsed(lapse) => was is some(earlier)
      and lapse.owners == earlier.approvals.map(approval => copy approval.by)
      and if is_reopened(was, now) {
        now.approvals.is_empty() and is_missed_cause(lapse.because_of, earlier, before)
      } else {
        now == Proposal { ..earlier, approvals: [] }
          and is_cause(lapse.because_of, now, before, after)
      }
    :rejected(grounds) => now.status == :rejected(grounds.rejection)
    :applied(made) => now.status == :applied(made.version)
  }
}

// Such a decline is the one thing that can happen to a proposal without altering it. Its entry is
// all there is to show for it, so that has to be from an owner with a say, and the revision's
// first.
fn may_decline_withdrawn(by: Str, subject: Subject, proposal: Proposal, before: State) -> Bool {
  proposal.status is :withdrawn
    and before.zones.any(zone => has_say(by, zone, proposal))
    and before.refusal_of(subject.proposal, subject.revision) is none
}

// The proposal `id` has just landed, and may alter what `waiting` would do.
fn is_cause(id: Str, waiting: Proposal, before: State, after: State) -> Bool {
  after.proposals.get(id) is some(landed)
    and landed.status is :applied(_)
    and before.proposals.get(id) != landed
    and waiting.bundle.depends_on(landed.bundle)
}

// The proposal `id` may alter what `withdrawn` would do, and one of its approvals doesn't name a
// list in which `id` had landed.
fn is_missed_cause(id: Str, withdrawn: Proposal, before: State) -> Bool {
  before.proposals.get(id) is some(landed)
    and landed.status is :applied(made)
    and withdrawn.bundle.depends_on(landed.bundle)
    and withdrawn.approvals.any(approval => approval.version is not some(named) or named < made)
}

// The entries about this proposal that were added between `before` and `after`, in order.
fn new_entries(id: Str, before: State, after: State) -> List<Entry> {
  claim every number: Int {
    if number > before.log.size() and after.log.row(number) is some(entry) {
      if entry.subject?.proposal == id { result.has(entry) }
    }
  }

  after.log.all_with_key(it => it.proposal, id).after(before.log.size()).values()
}

// Whatever happened to this proposal between `before` and `after` is in the log.
pub fn is_told(id: Str, before: State, after: State) -> Bool {
  was = before.proposals.get(id)
  now = after.proposals.get(id) else return true
  was == now or tells_all(new_entries(id, before, after), was, now)
}

// Each thing that happened to the proposal has an entry. `is_true` sees to their details.
fn tells_all(entries: [Entry], was: Proposal?, now: Proposal) -> Bool {
  tells_text =
    not is_rewritten(was, now) or entries.any(entry => entry.event is :proposed(_) | :revised(_))
  tells_reopening = not is_reopened(was, now) or entries.any(entry => entry.event is :reopened)
  tells_approvals = now.approvals.all(approval => {
    stands(approval, was, now)
      or entries.any(entry => entry.event is :approved(given) and given.zones == approval.zones)
  })

  tells_lapse =
    not has_lost_approval(was, now) or entries.any(entry => entry.event is :approvals_lapsed(_))
  tells_outcome = match now.status {
    :pending => not entries.is_empty()
    :applied(_) => entries.any(entry => entry.event is :applied(_))
    :rejected(_) => entries.any(entry => entry.event is :rejected(_))
    // If it's been reopened, the decline is an earlier one, which has its entry.
    :declined(_) => is_reopened(was, now) or entries.any(entry => entry.event is :declined(_))
    :withdrawn => entries.any(entry => entry.event is :withdrawn)
  }

  tells_text and tells_reopening and tells_approvals and tells_lapse and tells_outcome
}

fn has_lost_approval(was: Proposal?, now: Proposal) -> Bool {
  was is some(earlier)
    and not is_rewritten(was, now)
    and earlier.approvals.any(approval => not now.approvals.has(approval))
}

fn are_zones_told(before: State, after: State) -> Bool {
  last = after.log.size()
  after.zones == before.zones
    or (last > before.log.size() and after.log.get(last)?.event is some(:zones_set(_)))
}

// One change may tell of a proposal's text or its reopening, then of an approval or a lapse, and
// then of what became of it.
fn is_told_once(entry: Entry, before: State, after: State) -> Bool {
  subject = entry.subject else return true
  entries = new_entries(subject.proposal, before, after)
  for at in 1..entries.size {
    if turn_of(entries[at - 1].event) >= turn_of(entries[at].event) { return false }
  }

  true
}

fn turn_of(event: Event) -> Int {
  match event {
    :zones_set(_) | :proposed(_) | :revised(_) | :reopened => 0
    :approved(_) | :approvals_lapsed(_) => 1
    :withdrawn | :declined(_) | :rejected(_) | :applied(_) => 2
  }
}
