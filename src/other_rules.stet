// Why a proposal leaves the rules that it doesn't add, move or remove as they were. This is all
// proof.
part of rule_list

// The other rules stay, in the same order.
pub proof fn leaves_other_rules(bundle: Bundle, rules: [Rule]) {
  claim if bundle.applied_to(rules) is some(changed) {
    left_alone(changed, bundle.changes) == left_alone(rules, bundle.changes)
  }

  all_leave_others(bundle.changes, rules)
}

proof fn all_leave_others(changes: [Change], rules: [Rule]) {
  claim left_alone(all_made(changes, rules), changes) == left_alone(rules, changes)

  if changes.last() is some(last) {
    earlier = changes[..changes.size - 1]
    all_leave_others(earlier, rules)
    leaves_others(last, all_made(earlier, rules))
    in_either_order(all_made(earlier, rules), earlier, last.rule)
    in_either_order(rules, earlier, last.rule)  // The same for the claim's other side.
  }
}

proof fn in_either_order(rules: [Rule], changes: [Change], other: Rule) {
  claim left_alone(without(rules, other), changes) == without(left_alone(rules, changes), other)

  if changes.last() is some(last) {
    two_in_either_order(rules, other, last.rule)
    in_either_order(without(rules, last.rule), changes[..changes.size - 1], other)
  }
}

proof fn two_in_either_order(rules: [Rule], one: Rule, other: Rule) {
  claim without(without(rules, one), other) == without(without(rules, other), one)

  if rules.last() is some(last) {
    earlier = rules[..rules.size - 1]
    two_in_either_order(earlier, one, other)
  }
}

proof fn leaves_others(change: Change, rules: [Rule]) {
  claim without(made(change, rules), change.rule) == without(rules, change.rule)

  prove without(taken_out(rules, change.rule), change.rule) == without(rules, change.rule)

  if change.place() is some(place) { putting_leaves_others(rules, change.rule, place) }
}

proof fn putting_leaves_others(rules: [Rule], rule: Rule, place: Place) {
  claim without(put_in(rules, rule, place), rule) == without(rules, rule)
}
