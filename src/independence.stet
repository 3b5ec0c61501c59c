// Why an approval may stand when a change that it doesn't depend on lands. This is all proof.
part of rule_list

// The change decides each packet of its traffic as it would have in the list that its owners saw,
// and takes it over from the same rule.
pub proof fn does_what_was_approved(change: Change, other: Change, rules: [Rule], packet: Packet) {
  require not change.depends_on(other) and change.rule.traffic.has(packet)
  claim if other.applied_to(rules) is some(newer)
      and change.applied_to(rules) is some(approved)
      and change.applied_to(newer) is some(landed) {
    first_match(landed, packet) == first_match(approved, packet)
      and first_match(newer, packet) == first_match(rules, packet)
  }

  if other.applied_to(rules) is some(newer)
      and change.applied_to(rules) is some(approved)
      and change.applied_to(newer) is some(landed) {
    prove not other.rule.traffic.has(packet)
    prove approved == made(change, rules)
    prove landed == made(change, newer)
    ignores(change, rules, other.rule)
    ignores(change, newer, other.rule)
    prove without(newer, other.rule) == without(rules, other.rule)
    skips(approved, other.rule, packet)
    skips(landed, other.rule, packet)
  }
}

spec fn without(rules: [Rule], other: Rule) -> [Rule] { rules.filter(rule => rule != other) }

// A plain version of `applied_to`, for a change whose rules are there.
spec fn made(change: Change, rules: [Rule]) -> [Rule] {
  match change.step {
    :add(place) => put_in(rules, change.rule, place)
    :move(place) => put_in(taken_out(rules, change.rule), change.rule, place)
    :remove => taken_out(rules, change.rule)
  }
}

spec fn taken_out(rules: [Rule], rule: Rule) -> [Rule] {
  at = rules.find(rule) else return rules
  rules[..at] + rules[at + 1..]
}

spec fn put_in(rules: [Rule], rule: Rule, place: Place) -> [Rule] {
  match place {
    :first => [rule] + rules
    :last => rules + [rule]
    :before(id) => put_by(rules, rule, id, false)
    :after(id) => put_by(rules, rule, id, true)
  }
}

spec fn put_by(rules: [Rule], rule: Rule, id: Str, is_after: Bool) -> [Rule] {
  at = rules.find_where(it => it.id == id) else return rules
  rules[..at] + (if is_after { [rules[at], rule] } else { [rule, rules[at]] }) + rules[at + 1..]
}

// A change does the same to the other rules, wherever a rule that it doesn't name may be.
proof fn ignores(change: Change, rules: [Rule], other: Rule) {
  require change.rule != other and change.place()?.neighbor() != other.id
  claim without(made(change, rules), other) == made(change, without(rules, other))

  taking_ignores(rules, change.rule, other)
  if change.place() is some(place) {
    // An addition puts its rule into the whole list, and a move into the list without it.
    putting_ignores(rules, change.rule, place, other)
    putting_ignores(taken_out(rules, change.rule), change.rule, place, other)
  }
}

proof fn taking_ignores(rules: [Rule], rule: Rule, other: Rule) {
  require rule != other
  claim without(taken_out(rules, rule), other) == taken_out(without(rules, other), rule)

  if rules.find(rule) is some(at) {
    splits(rules, at, other)
    prove without(rules, other).find(rule) == without(rules[..at], other).size
  }
}

proof fn putting_ignores(rules: [Rule], rule: Rule, place: Place, other: Rule) {
  require rule != other and place.neighbor() != other.id
  claim without(put_in(rules, rule, place), other) == put_in(without(rules, other), rule, place)

  match place {
    :before(id) => neighbor_ignores(rules, rule, id, false, other)
    :after(id) => neighbor_ignores(rules, rule, id, true, other)
    :first | :last => {}
  }
}

proof fn neighbor_ignores(rules: [Rule], rule: Rule, id: Str, is_after: Bool, other: Rule) {
  require rule != other and id != other.id
  claim without(put_by(rules, rule, id, is_after), other)
    == put_by(without(rules, other), rule, id, is_after)

  if rules.find_where(it => it.id == id) is some(at) {
    splits(rules, at, other)
    prove without(rules, other).find_where(it => it.id == id) == without(rules[..at], other).size
  }
}

proof fn splits(rules: [Rule], at: Int, other: Rule) {
  require 0 <= at < rules.size and rules[at] != other
  claim without(rules, other)
    == without(rules[..at], other) + [rules[at]] + without(rules[at + 1..], other)
}

proof fn skips(rules: [Rule], other: Rule, packet: Packet) {
  require not other.traffic.has(packet)
  claim first_match(without(rules, other), packet) == first_match(rules, packet)
}
