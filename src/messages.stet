// The JSON that callers send and get for a proposal.
import error
import format
import json { Json }
import ./notation { ShownRule, WrittenRule, show_rule }
import ./proposal { Proposal, Reason, Refusal, Stage }
import ./store_rules/landings { adds_under_own_id, is_own_id }
import ./rule_list { Bundle, Change, Form, Place, Rule }
import ./ruling { Rejection }
import ./zones { Approval, Zone, awaited }

pub data Draft { change: DraftChange? = none, changes: DraftChanges? = none, reason: Reason = "" }
  where (change is none) != (changes is none), "needs either change or changes, and not both"

pub Draft is Json { null_is_none = false }

pub type DraftChanges = List<DraftChange> where 1 <= it.size <= 100

pub type DraftChange = add(DraftAdd) | move(DraftMove) | remove(DraftRemove)
pub DraftChange is Json { tag = :member("kind") }

pub data DraftAdd { rule: WrittenRule, place: Place }
pub data DraftMove { rule: Text, place: Place }
pub data DraftRemove { rule: Text }

// Looks up the rules that the draft names, and gives ids to those that it adds.
pub fn Draft.resolve(self, rules: [Rule], proposal_id: Str) -> Bundle {
  claim if succeeds { adds_under_own_id(proposal_id, result) }

  if @change is some(change) { return resolve_all([change], :single, rules, proposal_id) }
  resolve_all(@changes else panic("a draft has one or the other"), :list, rules, proposal_id)
}

fn resolve_all(drafts: [DraftChange], form: Form, rules: [Rule], proposal_id: Str) -> Bundle {
  claim if succeeds { adds_under_own_id(proposal_id, result) }

  var changes = List<Change>()
  for at, draft in drafts {
    invariant changes.size == at
    invariant every done, it in changes {
      if it.step is :add(_) { has_number(it.rule.id, proposal_id, form, done + 1) }
    }

    change = Turn { form, rules, earlier: changes }.resolve(draft, form.rule_id(proposal_id, at))
    changes.push(change)
  }

  Bundle { changes, form }
}

// The number at its end is what tells it from the ids of the list's other rules.
spec fn has_number(rule_id: Str, proposal_id: Str, form: Form, number: Int) -> Bool {
  is_own_id(rule_id, proposal_id, form)
    and (form is :single or rule_id.bytes[proposal_id.size + 1..] == signed_decimal(number))
}

// What one of a draft's changes can name: the list as it is now, and the changes before it.
data Turn { form: Form, rules: [Rule], earlier: [Change] }

fn Turn.number(self) -> Int { @earlier.size + 1 }

fn Turn.resolve(self, written: DraftChange, new_id: Str) -> Change {
  claim if succeeds and result.step is :add(_) { result.rule.id == new_id }

  change = match written {
    :add(draft) => Change { rule: draft.rule.to_rule(new_id), step: :add(@place(draft.place)) }
    :move(draft) => Change { rule: @rule_to_change(draft.rule), step: :move(@place(draft.place)) }
    :remove(draft) => Change { rule: @rule_to_change(draft.rule), step: :remove }
  }

  if change.place()?.neighbor() == change.rule.id {
    fail error.bad_request("A rule can't be its own neighbor.", code: "own_neighbor")
  }

  change
}

fn Turn.rule_to_change(self, name: Str) -> Rule {
  if @is_reference(name) { fail @bad_reference() }
  if @earlier.any(change => change.step is not :add(_) and change.rule.id == name) {
    fail error.bad_request(
      "Change {@number()} moves or removes the same rule as an earlier one.",
      code: "repeated_rule",
    )
  }

  @find_rule(name)
}

fn Turn.place(self, written: Place) -> Place {
  match written {
    :before(name) => :before(@neighbor_id(name))
    :after(name) => :after(@neighbor_id(name))
    :first | :last => written
  }
}

fn Turn.neighbor_id(self, name: Str) -> Text {
  if not @is_reference(name) { return @find_rule(name).id }
  for at, change in @earlier {
    if change.step is :add(_) and name == "#{at + 1}" { return change.rule.id }
  }

  fail @bad_reference()
}

fn Turn.is_reference(self, name: Str) -> Bool { @form is :list and name.starts_with("#") }

fn Turn.bad_reference(self) -> error.Error {
  error.bad_request(
    "Change {@number()} may use #N only in its place, and only for an earlier add.",
    code: "bad_reference",
  )
}

// This doesn't find a rule that the same draft adds, though its author could work out its id.
fn Turn.find_rule(self, id: Str) -> Rule {
  is_removed = @earlier.any(change => change.step is :remove and change.rule.id == id)
  if not is_removed and @rules.first_where(it => it.id == id) is some(rule) { return rule }
  which: error.Sentence = match @form {
    :single => "The change"
    :list => "Change {@number()}"
  }

  fail error.conflict("{which} names a rule that isn't in the list.", code: "missing_rule")
}

pub type Kind = add | move | remove

pub data ShownChange is Json { kind: Kind, rule: ShownRule, place: Place? }

fn show_change(change: Change) -> ShownChange {
  kind: Kind = match change.step {
    :add(_) => :add
    :move(_) => :move
    :remove => :remove
  }

  ShownChange { kind, rule: show_rule(change.rule), place: change.place() }
}

// Has just the field that its draft had.
pub data ShownBundle is Json { change: ShownChange? = none, changes: List<ShownChange>? = none }

pub fn show_bundle(bundle: Bundle) -> ShownBundle {
  match bundle.form {
    :single => ShownBundle { change: show_change(bundle.changes[0]) }
    :list => ShownBundle { changes: bundle.changes.map(show_change) }
  }
}

pub data ShownProposal is Json {
  id: Text,
  status: Stage,
  author: Text,
  revision: Int,
  bundle: format.Flat<ShownBundle>,
  reason: Text,
  approvals: List<Approval>,
  waiting_for: List<Zone>,
  version: Int? = none,
  rejection: Rejection? = none,
  declined: Refusal? = none,
}

pub fn show_proposal(id: Str, proposal: Proposal, zones: [Zone]) -> ShownProposal {
  var shown = ShownProposal {
    id,
    status: proposal.status.stage(),
    author: proposal.author,
    revision: proposal.revision,
    bundle: format.Flat(show_bundle(proposal.bundle)),
    reason: proposal.reason,
    approvals: proposal.approvals,
    waiting_for: [],
  }

  match proposal.status {
    :pending => shown.waiting_for = awaited(zones, proposal.bundle, proposal.approvals)
    :applied(version) => shown.version = version
    :rejected(why) => shown.rejection = why
    :declined(refusal) => shown.declined = refusal
    :withdrawn => {}
  }

  shown
}
