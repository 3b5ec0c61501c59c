// The one decision that every proposal goes through: reject it, wait for approvals, or land it.
import json { Json }
import ./rule_list { Bundle, Rule, first_match, shadows_only_near }
import ./shadows { Report, find_shadows, has_no_shadow, is_complete }
import ./traffic { Packet }
import ./zones { Approval, Zone, awaited }

// The whole list may be rechecked while other writers wait, so it can't grow without limit.
pub const max_rules = 5_000

pub type Rejection =
  | shadowed(Report)
  | missing_rule  // A change's rule, or the neighbor that gives its place, has been removed.
  | no_zone       // A change touches no zone, so nobody could approve it.
  | list_full

pub Rejection is Json { tag = :member("code") }

// `land` holds the new list.
pub type Ruling = reject(Rejection) | wait | land(List<Rule>)

// If a packet is now decided differently, the owners of the zones at both its ends approved.
pub spec fn has_consent(was: [Rule], now: [Rule], zones: [Zone], approvals: [Approval]) -> Bool {
  every packet: Packet {
    if first_match(now, packet) != first_match(was, packet) {
      every zone in zones {
        if zone.is_involved_in(packet) {
          any approval in approvals { approval.by == zone.owner }
        }
      }
    }
  }
}

// This relies on `rules` having no shadow, which `State.rules` keeps true of the saved list.
pub fn rule_on(bundle: Bundle, approvals: [Approval], rules: [Rule], zones: [Zone]) -> Ruling {
  claim if result is :land(changed) {
    bundle.applied_to(rules) == changed and if has_no_shadow(rules) { has_no_shadow(changed) }
  }

  // Nothing lands with no approval at all.
  claim if result is :land(_) { approvals.size > 0 }

  claim if result is :land(changed) { has_consent(rules, changed, zones, approvals) }

  // A proposal is held up only for the reason that's given.
  claim match result {
    :reject(:shadowed(report)) =>
      bundle.applied_to(rules) is some(changed) and find_shadows(changed, bundle.placed()) == report
    :reject(:missing_rule) => bundle.applied_to(rules) is none
    :reject(:no_zone) => any change in bundle.changes {
      every zone in zones { not zone.is_touched_by(change.rule.traffic) }
    }
    :reject(:list_full) => bundle.applied_to(rules) is some(changed) and changed.size > max_rules
    :wait => any zone in zones {
      zone.is_touched_by_any(bundle) and not zone.has_approved(approvals)
    }
    :land(_) => true
  }

  changed = bundle.applied_to(rules) else return :reject(:missing_rule)
  if changed.size > max_rules { return :reject(:list_full) }
  proof shadows_only_near(bundle, rules)
  if find_shadows(changed, bundle.placed()) is some(report) { return :reject(:shadowed(report)) }
  if not bundle.changes.all(change => zones.any(zone => zone.is_touched_by(change.rule.traffic))) {
    return :reject(:no_zone)
  }

  if awaited(zones, bundle, approvals).is_empty() { :land(changed) } else { :wait }
}

// More of what `rule_on` guarantees. It's stated apart, since no route's proof needs it, and every
// claim that they can see makes them longer.
pub proof fn ruling_is_fair(bundle: Bundle, approvals: [Approval], rules: [Rule], zones: [Zone]) {
  claim if rule_on(bundle, approvals, rules, zones) returns ruling {
    match ruling {
      // Owners aren't asked about a change that couldn't land.
      :wait => bundle.applied_to(rules) is some(changed)
        and if has_no_shadow(rules) { has_no_shadow(changed) }
      // No shadow goes unreported, though only part of the list was searched.
      :reject(:shadowed(report)) => bundle.applied_to(rules) is some(changed)
        and if has_no_shadow(rules) { is_complete(report, changed) }
      // A full list takes no more rules, but those in it can still be moved or removed.
      :reject(:list_full) => rules.size + bundle.changes.sum(change => change.growth()) > 5_000
      :land(changed) => changed.size <= 5_000
      :reject(_) => true
    }
  }

  shadows_only_near(bundle, rules)
}

// Bundling gets nothing past an owner: each change has all the approvals that it would need alone.
pub proof fn each_change_is_approved(
  bundle: Bundle,
  approvals: [Approval],
  rules: [Rule],
  zones: [Zone],
) {
  claim if rule_on(bundle, approvals, rules, zones) returns :land(_) {
    every change in bundle.changes {
      (any zone in zones { zone.is_touched_by(change.rule.traffic) }) and every zone in zones {
        if zone.is_touched_by(change.rule.traffic) { zone.has_approved(approvals) }
      }
    }
  }
}
