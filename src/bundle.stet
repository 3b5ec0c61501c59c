// The changes of one proposal, which land together or not at all.
part of rule_list

// Whether the author sent `change` or `changes`. A bundle is shown as it was sent.
pub type Form = single | list

// The id of the rule that a proposal's change adds, where `at` counts its changes from 0. No
// proposal's id has a hyphen, so no other proposal's rule can get the same one.
pub fn Form.rule_id(self, proposal_id: Str, at: Size) -> Text {
  match self {
    :single => proposal_id
    :list => "{proposal_id}-{at + 1}"
  }
}

pub data Bundle { changes: List<Change>, form: Form }
  where changes.size == 1 or (changes.size > 1 and form is :list)

pub fn Bundle.single(take change: Change) -> Bundle { Bundle { changes: [change], form: :single } }

// Returns whether any of these changes may do something else once `other` has landed.
pub fn Bundle.depends_on(self, other: Bundle) -> Bool {
  @changes.any(change => other.changes.any(landed => change.depends_on(landed)))
}

// Returns the list with each change made in turn, or none if one names a rule that isn't there at
// its turn.
pub fn Bundle.applied_to(self, rules: [Rule]) -> List<Rule>? {
  var changed = copy rules
  for change in @changes { changed = try change.applied_to(changed) }
  changed
}
