// The JSON that callers send and get for a proposal.
import error
import json { Json }
import ./notation { ShownRule, WrittenRule, show_rule }
import ./proposal { Proposal, Reason, Refusal, Stage }
import ./rule_list { Bundle, Change, Place, Rule }
import ./ruling { Rejection }
import ./zones { Approval, Zone, awaited }

pub data Draft is Json { change: DraftChange, reason: Reason = "" }

pub type DraftChange = add(DraftAdd) | move(DraftMove) | remove(DraftRemove)
pub DraftChange is Json { tag = :member("kind") }

pub data DraftAdd { rule: WrittenRule, place: Place }
pub data DraftMove { rule: Text, place: Place }
pub data DraftRemove { rule: Text }

pub fn Draft.resolve(self, rules: [Rule], proposal_id: Str) -> Bundle {
  Bundle.single(@change.resolve(rules, proposal_id))
}

// Looks up the rules that the draft names. A rule that it adds gets the id `new_id`.
fn DraftChange.resolve(self, rules: [Rule], new_id: Str) -> Change {
  change = match self {
    :add(draft) => Change { rule: draft.rule.to_rule(new_id), step: :add(draft.place) }
    :move(draft) => Change { rule: find_rule(rules, draft.rule), step: :move(draft.place) }
    :remove(draft) => Change { rule: find_rule(rules, draft.rule), step: :remove }
  }

  if change.place()?.neighbor() is some(id) and find_rule(rules, id) == change.rule {
    fail error.bad_request("A rule can't be its own neighbor.", code: "own_neighbor")
  }

  change
}

fn find_rule(rules: [Rule], id: Str) -> Rule {
  rules.first_where(rule => rule.id == id) else fail error.conflict(
    "The change names a rule that isn't in the list.",
    code: "missing_rule",
  )
}

pub type Kind = add | move | remove

pub data ShownChange is Json { kind: Kind, rule: ShownRule, place: Place? }

pub fn show_change(change: Change) -> ShownChange {
  kind: Kind = match change.step {
    :add(_) => :add
    :move(_) => :move
    :remove => :remove
  }

  ShownChange { kind, rule: show_rule(change.rule), place: change.place() }
}

pub data ShownProposal is Json {
  id: Text,
  status: Stage,
  author: Text,
  revision: Int,
  change: ShownChange,
  reason: Text,
  approvals: List<Approval>,
  waiting_for: List<Zone>,
  version: Int? = none,
  rejection: Rejection? = none,
  declined: Refusal? = none,
}

pub fn show_proposal(id: Str, proposal: Proposal, zones: [Zone]) -> ShownProposal {
  var shown = ShownProposal {
    id,
    status: proposal.status.stage(),
    author: proposal.author,
    revision: proposal.revision,
    change: show_change(proposal.bundle.changes[0]),
    reason: proposal.reason,
    approvals: proposal.approvals,
    waiting_for: [],
  }

  match proposal.status {
    :pending => shown.waiting_for = awaited(zones, proposal.bundle, proposal.approvals)
    :applied(version) => shown.version = version
    :rejected(why) => shown.rejection = why
    :declined(refusal) => shown.declined = refusal
    :withdrawn => {}
  }

  shown
}
