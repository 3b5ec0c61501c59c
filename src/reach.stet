// Why a check may skip most of the list: removing a rule shadows nothing, and placing one can
// shadow only the rules that it shares traffic with. This is all proof.
part of rule_list

pub proof fn shadows_only_near(bundle: Bundle, rules: [Rule]) {
  claim if has_no_shadow(rules) and bundle.applied_to(rules) is some(changed) {
    is_clear_away_from(changed, bundle.placed())
  }

  if has_no_shadow(rules) { all_keep_clear(bundle.changes, rules, bundle.placed()) }
}

proof fn all_keep_clear(changes: [Change], rules: [Rule], placed: [Traffic]) {
  require is_clear_away_from(rules, placed)
  require every change in changes { change.step is :remove or placed.has(change.rule.traffic) }
  claim is_clear_away_from(all_made(changes, rules), placed)

  if changes.last() is some(last) {
    earlier = changes[..changes.size - 1]
    all_keep_clear(earlier, rules, placed)
    older = all_made(earlier, rules)
    taking_keeps_clear(older, last.rule, placed)  // Removing a rule shadows nothing.
    if last.place() is some(place) {
      // An addition puts its rule into the whole list, and a move into the list without it.
      putting_keeps_clear(older, last.rule, place, placed)
      putting_keeps_clear(taken_out(older, last.rule), last.rule, place, placed)
    }
  }
}

proof fn taking_keeps_clear(rules: [Rule], rule: Rule, placed: [Traffic]) {
  require is_clear_away_from(rules, placed)
  claim is_clear_away_from(taken_out(rules, rule), placed)
}

proof fn putting_keeps_clear(rules: [Rule], rule: Rule, place: Place, placed: [Traffic]) {
  require is_clear_away_from(rules, placed) and placed.has(rule.traffic)
  claim is_clear_away_from(put_in(rules, rule, place), placed)

  longer = put_in(rules, rule, place)
  match place {
    :first => inserting_keeps_clear(rules, longer, 0, rule, placed)
    :last => inserting_keeps_clear(rules, longer, rules.size, rule, placed)
    :before(id) | :after(id) => if rules.find_where(it => it.id == id) is some(at) {
      inserting_keeps_clear(
        rules,
        longer,
        if place is :after(_) { at + 1 } else { at },
        rule,
        placed,
      )
    }
  }
}

proof fn inserting_keeps_clear(
  shorter: [Rule],
  longer: [Rule],
  to: Int,
  rule: Rule,
  placed: [Traffic],
) {
  require 0 <= to <= shorter.size and longer == shorter[..to] + [rule] + shorter[to..]
  require is_clear_away_from(shorter, placed) and placed.has(rule.traffic)
  claim is_clear_away_from(longer, placed)
}
