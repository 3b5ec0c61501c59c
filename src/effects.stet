// The plain account of what a change does to the list. `Change.applied_to` and `Bundle.applied_to`
// are proved to do just this, and the other proofs about changes start from it.
part of rule_list

// The list after a change whose rules are there.
spec fn made(change: Change, rules: [Rule]) -> [Rule] {
  match change.step {
    :add(place) => put_in(rules, change.rule, place)
    :move(place) => put_in(taken_out(rules, change.rule), change.rule, place)
    :remove => taken_out(rules, change.rule)
  }
}

// The same for several, which are made in order.
spec fn all_made(changes: [Change], rules: [Rule]) -> [Rule] {
  last = changes.last() else return rules
  made(last, all_made(changes[..changes.size - 1], rules))
}

spec fn taken_out(rules: [Rule], rule: Rule) -> [Rule] {
  at = rules.find(rule) else return rules
  rules[..at] + rules[at + 1..]
}

spec fn put_in(rules: [Rule], rule: Rule, place: Place) -> [Rule] {
  match place {
    :first => [rule] + rules
    :last => rules + [rule]
    :before(id) => put_by(rules, rule, id, false)
    :after(id) => put_by(rules, rule, id, true)
  }
}

spec fn put_by(rules: [Rule], rule: Rule, id: Str, is_after: Bool) -> [Rule] {
  at = rules.find_where(it => it.id == id) else return rules
  rules[..at] + (if is_after { [rules[at], rule] } else { [rule, rules[at]] }) + rules[at + 1..]
}

spec fn without(rules: [Rule], other: Rule) -> [Rule] { rules.filter(rule => rule != other) }

// The rules that none of these changes adds, moves or removes.
spec fn left_alone(rules: [Rule], changes: [Change]) -> [Rule] {
  last = changes.last() else return rules
  left_alone(without(rules, last.rule), changes[..changes.size - 1])
}
