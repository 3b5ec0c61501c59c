// The changes of one proposal, which land together or not at all.
part of rule_list

// Whether the author sent `change` or `changes`. A bundle is shown as it was sent.
pub type Form = single | list

// The id of the rule that a proposal's change adds, where `at` counts its changes from 0. No
// proposal's id has a hyphen, so no other proposal's rule can get the same one.
pub fn Form.rule_id(self, proposal_id: Str, at: Size) -> Text {
  match self {
    :single => proposal_id
    :list => "{proposal_id}-{at + 1}"
  }
}

pub data Bundle { changes: List<Change>, form: Form }
  where changes.size == 1 or (changes.size > 1 and form is :list)

pub fn Bundle.single(take change: Change) -> Bundle { Bundle { changes: [change], form: :single } }

// Returns whether any of these changes may do something else once `other` has landed.
pub fn Bundle.depends_on(self, other: Bundle) -> Bool {
  claim result == any change in @changes {
    any landed in other.changes { change.depends_on(landed) }
  }

  @changes.any(change => other.changes.any(landed => change.depends_on(landed)))
}

// The traffic of the rules that it adds or moves.
pub fn Bundle.placed(self) -> List<Traffic> {
  @changes.filter_map(change => if change.step is :remove { none } else { change.rule.traffic })
}

pub spec fn Bundle.matches(self, packet: Packet) -> Bool {
  any change in @changes { change.rule.traffic.has(packet) }
}

// No rule that it adds has the id of one in the list, or of another that it adds.
pub spec fn Bundle.adds_new_ids(self, rules: [Rule]) -> Bool {
  every at, change in @changes {
    if change.step is :add(_) {
      (every rule in rules { rule.id != change.rule.id }) and every earlier in 0..at {
        @changes[earlier].step is not :add(_) or @changes[earlier].rule.id != change.rule.id
      }
    }
  }
}

// Returns the list with each change made in turn, or none if one names a rule that isn't there at
// its turn.
pub fn Bundle.applied_to(self, rules: [Rule]) -> List<Rule>? {
  claim if result is none {
    any at in 0..@changes.size {
      not @changes[at].finds_its_rules(all_made(@changes[..at], rules))
    }
  }

  claim if result is some(changed) { changed == all_made(@changes, rules) }
  claim if result is some(changed) {
    changed.size == rules.size + @changes.sum(change => change.growth())
  }

  claim if result is some(changed) and ids_differ(rules) and @adds_new_ids(rules) {
    ids_differ(changed)
  }

  claim if result is some(changed) {
    every rule in changed {
      rules.has(rule) or any change in @changes { change.step is :add(_) and change.rule == rule }
    }
  }

  // No other traffic is affected.
  claim if result is some(changed) {
    every packet: Packet {
      if not @matches(packet) { first_match(changed, packet) == first_match(rules, packet) }
    }
  }

  var changed = copy rules
  for done, change in @changes {
    invariant changed == all_made(@changes[..done], rules)
    invariant every rule in changed {
      rules.has(rule)
        or any at in 0..done { @changes[at].step is :add(_) and @changes[at].rule == rule }
    }

    changed = try change.applied_to(changed)
  }

  changed
}
