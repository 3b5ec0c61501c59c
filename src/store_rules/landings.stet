// The store's rules on what may land, and on what's rejected instead.
import server/saved_state { Tx }
import ../proposal { Proposal }
import ../rule_list { Bundle, Form }
import ../ruling { has_consent, rule_on }
import ../shadows { has_no_shadow }
import ../state { State }
import ../zones { awaited }
import ./edits { all_edits }

// The list starts empty and no change adds a shadow, so it never has one. Running this would check
// the whole list twice.
pub spec fn adds_no_shadow(before: State, after: State) -> Bool {
  if has_no_shadow(before.rules) { has_no_shadow(after.rules) }
}

// A saved rejection is right for the list and the zones as they were.
pub spec fn rejects_as_ruled(before: State, after: State) -> Bool {
  every id: Text {
    if after.proposals.row(id) is some(now)
        and before.proposals.row(id) != now
        and now.status is :rejected(why) {
      rule_on(now.bundle, now.approvals, before.rules, before.zones) == :reject(why)
    }
  }
}

pub fn keep_consent(before: State, after: State, edit tx: Tx) {
  as_approved = all_edits(before, after, (_, _, now) => lands_as_approved(now, before, after))
  kept_as_approved = tx.keeps_rule("what lands is what every owner approved", as_approved)
  proved require kept_as_approved

  in_zones = all_edits(before, after, (_, _, now) => lands_in_zones(now, before, after))
  kept_in_zones = tx.keeps_rule("what lands touches a zone", in_zones)
  proved require kept_in_zones

  by_operator = after.zones == before.zones or tx.user_id == ""
  kept_by_operator = tx.keeps_rule("no caller changes the zones", by_operator)
  proved require kept_by_operator

  if not tx.skips_proof {
    proved require alters_packets_by_consent(before, after)
  }
}

fn lands_as_approved(now: Proposal, before: State, after: State) -> Bool {
  now.status is not :applied(_)
    or (awaited(after.zones, now.bundle, now.approvals).is_empty()
      and now.bundle.applied_to(before.rules) == after.rules)
}

// No owner is awaited for a change that touches no zone, or once the zones have been cleared.
fn lands_in_zones(now: Proposal, before: State, after: State) -> Bool {
  now.status is not :applied(_)
    or (after.zones == before.zones and now.bundle.changes.all(change => {
      after.zones.any(zone => zone.is_touched_by(change.rule.traffic))
    }))
}

spec fn alters_packets_by_consent(before: State, after: State) -> Bool {
  every id: Text {
    if after.proposals.row(id) is some(now)
        and before.proposals.row(id) != now
        and now.status is :applied(_) {
      has_consent(before.rules, after.rules, before.zones, now.approvals)
    }
  }
}

// That the changes are all made, each at its place, is `lands_as_approved`.
pub fn keep_landings_whole(before: State, after: State, edit tx: Tx) {
  for_good = after.proposals.all_changes(before.proposals, (_, was, now) => is_for_good(was, now))
  kept_for_good =
    tx.keeps_rule("a proposal is never deleted, or edited once it's applied", for_good)
  proved require kept_for_good

  landings = after.proposals.total_change(before.proposals, landings_in)
  by_landing = after.rules == before.rules or landings == 1
  kept_by_landing = tx.keeps_rule("the list changes only when a proposal lands", by_landing)
  proved require kept_by_landing

  counted = counts_landings(landings, before, after)
  kept_counted = tx.keeps_rule("each landing makes the list's next version", counted)
  proved require kept_counted

  own_ids = all_edits(before, after, (id, was, now) => takes_own_ids(id, was, now))
  kept_own_ids = tx.keeps_rule("an added rule takes its proposal's id", own_ids)
  proved require kept_own_ids

  if not tx.skips_proof {
    proved require repeats_no_id(before, after)
  }
}

fn is_for_good(was: Proposal?, now: Proposal?) -> Bool {
  now is not none and was?.status is not some(:applied(_))
}

// Its total over all proposals is how many have landed.
pub fn landings_in(proposal: Proposal) -> Int {
  if proposal.status is :applied(_) { 1 } else { 0 }
}

fn counts_landings(landings: i128, before: State, after: State) -> Bool {
  landings <= 1
    and i128(after.version) - i128(before.version) == landings
    and all_edits(before, after, (_, _, now) => {
      :applied(made) = now.status else return true
      made == after.version
    })
}

fn takes_own_ids(id: Str, was: Proposal?, now: Proposal) -> Bool {
  was?.bundle == now.bundle or adds_under_own_id(id, now.bundle)
}

// A single change's rule has its proposal's id. Those of a list have different ids, which each
// begin with the proposal's and a hyphen.
pub fn adds_under_own_id(id: Str, bundle: Bundle) -> Bool {
  every at, change in bundle.changes {
    change.step is not :add(_)
      or (is_own_id(change.rule.id, id, bundle.form) and every earlier in 0..at {
        bundle.changes[earlier].step is not :add(_)
          or bundle.changes[earlier].rule.id != change.rule.id
      })
  }
}

pub fn is_own_id(rule_id: Str, id: Str, form: Form) -> Bool {
  match form {
    :single => rule_id == id
    :list => rule_id.starts_with(id) and rule_id.get(id.size) == '-'
  }
}

// The list starts empty and no change repeats an id, so it never has one twice.
pub spec fn repeats_no_id(before: State, after: State) -> Bool {
  if before.has_sound_ids() { after.has_sound_ids() }
}
