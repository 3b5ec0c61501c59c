// Finds the shadowed rules in a list, and the rules that are responsible.
import json { Json }
import ./coverage { find_uncaught, is_caught }
import ./rule_list { Rule }
import ./traffic { Packet, Traffic }

// The rule at `at` is the packet's first match.
pub spec fn decides(rules: [Rule], at: Int, packet: Packet) -> Bool {
  0 <= at < rules.size
    and rules[at].traffic.has(packet)
    and every earlier in 0..at { not rules[earlier].traffic.has(packet) }
}

pub spec fn is_shadowed(rules: [Rule], at: Int) -> Bool {
  every packet: Packet { not decides(rules, at, packet) }
}

pub spec fn has_no_shadow(rules: [Rule]) -> Bool {
  every at in 0..rules.size { not is_shadowed(rules, at) }
}

// The rule at `earlier` is the first match for a packet that the one at `at` would match.
spec fn takes_from(rules: [Rule], earlier: Int, at: Int) -> Bool {
  0 <= earlier < at < rules.size and any packet: Packet {
    decides(rules, earlier, packet) and rules[at].traffic.has(packet)
  }
}

// A shadowed rule's id, and the ids of the rules that take its traffic, in the list's order.
pub data Shadow is Json { rule: Text, caught_by: List<Text> }

spec fn explains(shadow: Shadow, rules: [Rule], at: Int) -> Bool {
  shadow.rule == rules[at].id and every id: Text {
    shadow.caught_by.has(id)
      == any earlier in 0..at { rules[earlier].id == id and takes_from(rules, earlier, at) }
  }
}

// `count` is how many rules are shadowed. `shadows` has the first of them, and usually all.
pub data Report is Json { count: Int, shadows: List<Shadow> }

pub spec fn names_in(shadows: [Shadow]) -> Int { shadows.sum(shadow => shadow.caught_by.size) }

// Each shadowed rule before `end` is among `shadows`.
spec fn lists_all(shadows: [Shadow], rules: [Rule], end: Int) -> Bool {
  every at in 0..min(end, rules.size) {
    if is_shadowed(rules, at) {
      any shadow in shadows { shadow.rule == rules[at].id }
    }
  }
}

// One broad rule can shadow thousands, each with thousands of others to blame. A report takes no
// more shadows once it has blamed this many.
const enough_names = 10_000

// Any rule that's shadowed shares some of this traffic.
pub spec fn is_clear_away_from(rules: [Rule], placed: [Traffic]) -> Bool {
  every at in 0..rules.size {
    not is_shadowed(rules, at) or any traffic in placed { traffic.overlaps(rules[at].traffic) }
  }
}

// It counts every shadowed rule, and lists them all unless it has run out of room.
pub spec fn is_complete(report: Report, rules: [Rule]) -> Bool {
  report.count == range_list(0, rules.size).count(at => is_shadowed(rules, at))
    and (names_in(report.shadows) >= 10_000 or lists_all(report.shadows, rules, rules.size))
}

// Returns none if no rule is shadowed. It looks only at those that share some of the `placed`
// traffic, since proving that one rule isn't shadowed can take a long search.
pub fn find_shadows(rules: [Rule], placed: [Traffic]) -> Report? {
  claim if result is some(report) {
    report.shadows.size > 0 and every shadow in report.shadows {
      any at in 0..rules.size { is_shadowed(rules, at) and explains(shadow, rules, at) }
    }
  }

  claim if is_clear_away_from(rules, placed) {
    if result is some(report) { is_complete(report, rules) } else { has_no_shadow(rules) }
  }

  traffics = rules.map(rule => rule.traffic)
  var count = 0, names = 0, shadows = List<Shadow>()
  for at in 0..rules.size {
    invariant names == names_in(shadows)
    invariant if is_clear_away_from(rules, placed) {
      count == range_list(0, at).count(done => is_shadowed(rules, done))
        and (names >= enough_names or lists_all(shadows, rules, at))
    }

    if not placed.any(traffic => traffic.overlaps(traffics[at])) { continue }
    if find_uncaught(traffics[at], traffics[..at]) is not none { continue }
    count += 1
    if names < enough_names {
      shadow = explain(rules, at)
      names += shadow.caught_by.size
      shadows.push(shadow)
    }
  }

  if count == 0 { none } else { Report { count, shadows } }
}

fn explain(rules: [Rule], at: Int) -> Shadow {
  require 0 <= at < rules.size
  claim explains(result, rules, at)

  // A rule that takes none of the traffic can't keep any from a later one. So each rule is tried
  // against just the ones that have been named, which are few, and not against the whole list.
  traffic = rules[at].traffic
  var caught_by = List<Text>(), named = List<Traffic>()
  for earlier in 0..at {
    invariant every packet: Packet {
      if traffic.has(packet) {
        is_caught(packet, named) == any done in 0..earlier { rules[done].traffic.has(packet) }
      }
    }

    rule = rules[earlier]
    if rule.traffic.overlaps(traffic)
        and find_uncaught(rule.traffic.shared_with(traffic), named) is not none {
      caught_by.push(rule.id)
      named.push(rule.traffic)
    }
  }

  Shadow { rule: rules[at].id, caught_by }
}
