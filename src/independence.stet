// Why an approval may stand when a change that it doesn't depend on lands. This is all proof.
part of rule_list

// The bundle decides each packet of its traffic as it would have in the list that its owners saw,
// and takes it over from the same rule.
pub proof fn does_what_was_approved(bundle: Bundle, other: Bundle, rules: [Rule], packet: Packet) {
  require not bundle.depends_on(other) and bundle.matches(packet)
  claim if other.applied_to(rules) is some(newer)
      and bundle.applied_to(rules) is some(approved)
      and bundle.applied_to(newer) is some(landed) {
    first_match(landed, packet) == first_match(approved, packet)
      and first_match(newer, packet) == first_match(rules, packet)
  }

  decides_alike(bundle.changes, other.changes, rules, packet)
}

spec fn never_names(changes: [Change], other: Rule) -> Bool {
  every change in changes {
    change.rule != other and change.place()?.neighbor() != other.id
  }
}

proof fn decides_alike(changes: [Change], others: [Change], rules: [Rule], packet: Packet) {
  require every other in others {
    never_names(changes, other.rule) and not other.rule.traffic.has(packet)
  }

  claim first_match(all_made(changes, all_made(others, rules)), packet)
    == first_match(all_made(changes, rules), packet)

  if others.last() is some(last) {
    older = all_made(others[..others.size - 1], rules)
    newer = made(last, older)
    decides_alike(changes, others[..others.size - 1], rules, packet)
    leaves_others(last, older)
    all_ignore(changes, older, last.rule)
    all_ignore(changes, newer, last.rule)  // The two lists differ only in that rule.
    skips(all_made(changes, older), last.rule, packet)
    skips(all_made(changes, newer), last.rule, packet)
  }
}

proof fn all_ignore(changes: [Change], rules: [Rule], other: Rule) {
  require never_names(changes, other)
  claim without(all_made(changes, rules), other) == all_made(changes, without(rules, other))

  if changes.last() is some(last) {
    all_ignore(changes[..changes.size - 1], rules, other)
    ignores(last, all_made(changes[..changes.size - 1], rules), other)
  }
}

// A change does the same to the other rules, wherever a rule that it doesn't name may be.
proof fn ignores(change: Change, rules: [Rule], other: Rule) {
  require change.rule != other and change.place()?.neighbor() != other.id
  claim without(made(change, rules), other) == made(change, without(rules, other))

  taking_ignores(rules, change.rule, other)
  if change.place() is some(place) {
    // An addition puts its rule into the whole list, and a move into the list without it.
    putting_ignores(rules, change.rule, place, other)
    putting_ignores(taken_out(rules, change.rule), change.rule, place, other)
  }
}

proof fn taking_ignores(rules: [Rule], rule: Rule, other: Rule) {
  require rule != other
  claim without(taken_out(rules, rule), other) == taken_out(without(rules, other), rule)

  if rules.find(rule) is some(at) {
    splits(rules, at, other)
    prove without(rules, other).find(rule) == without(rules[..at], other).size
  }
}

proof fn putting_ignores(rules: [Rule], rule: Rule, place: Place, other: Rule) {
  require rule != other and place.neighbor() != other.id
  claim without(put_in(rules, rule, place), other) == put_in(without(rules, other), rule, place)

  match place {
    :before(id) => neighbor_ignores(rules, rule, id, false, other)
    :after(id) => neighbor_ignores(rules, rule, id, true, other)
    :first | :last => {}
  }
}

proof fn neighbor_ignores(rules: [Rule], rule: Rule, id: Str, is_after: Bool, other: Rule) {
  require rule != other and id != other.id
  claim without(put_by(rules, rule, id, is_after), other)
    == put_by(without(rules, other), rule, id, is_after)

  if rules.find_where(it => it.id == id) is some(at) {
    splits(rules, at, other)
    prove without(rules, other).find_where(it => it.id == id) == without(rules[..at], other).size
  }
}

proof fn splits(rules: [Rule], at: Int, other: Rule) {
  require 0 <= at < rules.size and rules[at] != other
  claim without(rules, other)
    == without(rules[..at], other) + [rules[at]] + without(rules[at + 1..], other)
}

proof fn skips(rules: [Rule], other: Rule, packet: Packet) {
  require not other.traffic.has(packet)
  claim first_match(without(rules, other), packet) == first_match(rules, packet)
}
