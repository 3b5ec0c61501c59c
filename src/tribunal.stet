// What each act does to the state. Each runs inside one change to the store, so it sees the newest
// order, and nothing lands between its checks and its edits.
//
// Keep each act short, with its tests in helpers. The routes' proofs have to see inside it, and of
// a longer function they know only its claims.
part lapses, tribunal_claims

import error
import time
import server/saved_state { Tx }
import ./audit { Consent, Entry, Event, Grounds, Lapse, Remark, Subject, Version, ZoneList }
import ./proposal { Proposal, Reason, Refusal, Stage }
import ./rule_list { Bundle }
import ./ruling { rule_on }
import ./state { State, added_ids_are_new }
import ./store_rules/authors { counts_draft }
import ./store_rules/landings { landings_in, repeats_no_id }
import ./store_rules/log as log_rules { is_told, logs_truly }
import ./usage { Usage }
import ./zones { Approval, Zone, has_approved_for }

pub fn set_zones(edit state: State, tx: Tx, zones: [Zone]) {
  state.zones = zones
  log(edit state, tx, none, :zones_set(ZoneList { zones }))
}

pub fn propose(edit state: State, tx: Tx, id: Str, bundle: Bundle, reason: Reason) {
  require not id.has('-')  // Or it could be the id of another proposal's rule.
  claim succeeds == (old state).has_allowance(tx.user_id, time.date(tx.now))

  proposal = Proposal {
    author: tx.user_id,
    revision: 1,
    bundle,
    reason,
    status: :pending,
    approvals: [],
  }

  state.proposals.insert(id, proposal)
  record(edit state, tx, id, proposal, :proposed(Remark { reason }))
  hear_draft(edit state, tx, id, proposal)
}

// A revision starts again with no approvals, even if only its reason is new.
pub fn revise(edit state: State, tx: Tx, id: Str, bundle: Bundle, reason: Reason) {
  claim succeeds
    == (may_edit(old state, tx.user_id, id)
      and (old state).has_allowance(tx.user_id, time.date(tx.now)))

  earlier = editable(state, tx.user_id, id)
  revision = earlier.revision + 1
  proposal = Proposal { ..earlier, revision, bundle, reason, status: :pending, approvals: [] }
  record(edit state, tx, id, proposal, :revised(Remark { reason }))
  hear_draft(edit state, tx, id, proposal)
}

pub fn withdraw(edit state: State, tx: Tx, id: Str) {
  claim succeeds == may_edit(old state, tx.user_id, id)

  proposal = Proposal { ..editable(state, tx.user_id, id), status: :withdrawn }
  record(edit state, tx, id, proposal, :withdrawn)
  state.proposals.put(id, proposal)
}

// Returns the proposal, if this engineer may revise or withdraw it.
pub fn editable(state: State, engineer: Str, id: Str) -> Proposal {
  proposal = written_by(state, engineer, id)
  stage = proposal.status.stage()
  if stage.is_final {
    fail error.conflict("The proposal is {stage}.", code: "final")
  }

  proposal
}

fn written_by(state: State, engineer: Str, id: Str) -> Proposal {
  proposal = error.found(state.proposals.get(id))
  if proposal.author != engineer {
    fail error.forbidden("Only its author may do this.", code: "not_your_proposal")
  }

  proposal
}

// A withdrawn proposal carries on where it left off.
pub fn reopen(edit state: State, tx: Tx, id: Str) {
  claim succeeds
    == (may_reopen(old state, tx.user_id, id)
      and (old state).has_allowance(tx.user_id, time.date(tx.now)))
  claim if succeeds { carries_on(old state, state, id) }
  claim if succeeds { was_heard(old state, state, id) }
  claim if succeeds { keeps_log_and_ids(old state, state) }
  claim if succeeds { is_counted(old state, state, tx, id) }
  claim if succeeds { counts_its_landing(old state, state, id) }
  claim if succeeds { only_adds_entries(old state, state, tx) }

  proof added_ids_are_new(state, id)
  var proposal = written_by(state, tx.user_id, id)
  if proposal.status is not :withdrawn {
    fail error.conflict("The proposal is {proposal.status.stage()}.", code: "not_withdrawn")
  }

  require_allowance(state, tx)
  refusal = state.refusal_of(id, proposal.revision)
  outdated_by = state.related_since_approved(id, proposal)
  record(edit state, tx, id, proposal, :reopened)
  if refusal is some(standing) {
    // Only a revision gets past an owner who has declined.
    proposal.status = :declined(standing)
    state.proposals.put(id, proposal)
  } else {
    // A landing lapses only what's pending, so this proposal may have missed one.
    proposal.status = :pending
    if outdated_by is some(landed_id) { lapse(edit state, tx, id, edit proposal, landed_id) }
    hear(edit state, tx, id, proposal)
  }

  count_draft(edit state, tx, id)
}

// An owner who approves twice adds nothing, but the proposal is checked again.
pub fn approve(edit state: State, tx: Tx, id: Str, revision: Int, version: Int) {
  claim succeeds == may_approve(old state, tx.user_id, id, revision, version)
  claim if succeeds { has_approval(state, tx.user_id, id, revision) }
  claim if succeeds { lands_no_other(old state, state, id) }
  claim if succeeds { keeps_log_and_ids(old state, state) }

  proof added_ids_are_new(state, id)
  require_known_version(state, version)
  var proposal = error.found(state.proposals.get(id))
  zones = zones_to_answer_for(state, tx.user_id, proposal)
  require_pending(proposal)
  require_revision(proposal, revision)
  require_fresh(state, version, proposal.bundle)

  if not zones.all(name => has_approved_for(tx.user_id, name, proposal.approvals)) {
    approval = Approval { by: tx.user_id, zones, at: tx.now, version }
    prove not proposal.approvals.has(approval)
    proposal.approvals.push(approval)
    record(edit state, tx, id, proposal, :approved(Consent { zones, version }))
  }

  spec approved = state
  hear(edit state, tx, id, proposal)
  prove approved.log.size() == (old state).log.size()
    or state.log.row(approved.log.size()) == approved.log.row(approved.log.size())
  prove is_told(id, old state, state)
  prove every other: Text {
    if other != id { is_told(other, old state, state) }
  }
}

fn require_known_version(state: State, version: Int) {
  if not (0 <= version <= state.version) {
    fail error.bad_request("The list has never had version {version}.", code: "unknown_version")
  }
}

fn require_pending(proposal: Proposal) {
  if proposal.status is not :pending { fail not_pending(proposal.status.stage()) }
}

fn require_fresh(state: State, version: Int, bundle: Bundle) {
  related_id = state.newest_related(version, bundle) else return

  // The id is safe in a reply and in the server's log, since the store made it.
  message = error.any_text(
    "The list is at version {state.version}. Proposal {related_id} landed after you read it, and may alter this one."
  )
  fail error.conflict(message, code: "stale_version")
}

// Any owner with a say can stop a revision until it lands, even one that they've approved. That
// includes one that's rejected or withdrawn, since its author could reopen it.
pub fn decline(edit state: State, tx: Tx, id: Str, revision: Int, reason: Reason) {
  claim succeeds == may_decline(old state, tx.user_id, id, revision)
  claim if succeeds { has_decline(old state, state, id, revision) }

  var proposal = error.found(state.proposals.get(id))
  _ = zones_to_answer_for(state, tx.user_id, proposal)
  if proposal.status is :applied(_) { fail not_pending(:applied) }
  if is_declined(state, id, proposal) { fail not_pending(:declined) }
  require_revision(proposal, revision)
  record(edit state, tx, id, proposal, :declined(Remark { reason }))

  // A withdrawn proposal stays so, and a reopening finds the decline in the log.
  if proposal.status is :withdrawn { return }
  proposal.status = :declined(Refusal { by: tx.user_id, reason })
  state.proposals.put(id, proposal)
}

// A decline shows in its proposal's status until that's withdrawn, and then only in the log.
fn is_declined(state: State, id: Str, proposal: Proposal) -> Bool {
  proposal.status is :declined(_) or state.refusal_of(id, proposal.revision) is not none
}

// Returns the names of the owner's zones that the proposal touches. Fails if they have no say.
fn zones_to_answer_for(state: State, owner: Str, proposal: Proposal) -> List<Text> {
  zones =
    state.zones.filter(zone => zone.owner == owner and zone.is_touched_by_any(proposal.bundle))
  if zones.is_empty() {
    fail error.forbidden("This change touches no zone of yours.", code: "not_your_zone")
  }

  // An engineer may since have been made an owner.
  if proposal.author == owner {
    fail error.forbidden("You can't decide on your own proposal.", code: "own_proposal")
  }

  zones.map(zone => copy zone.name)
}

fn not_pending(stage: Stage) -> error.Error {
  error.conflict("The proposal is {stage}.", code: "not_pending")
}

fn require_revision(proposal: Proposal, revision: Int) {
  if proposal.revision != revision {
    fail error.conflict("The proposal is at revision {proposal.revision}.", code: "stale_revision")
  }
}

// Hears a new proposal or revision, and counts it against its author.
fn hear_draft(edit state: State, tx: Tx, id: Str, take proposal: Proposal) {
  require_allowance(state, tx)
  hear(edit state, tx, id, proposal)
  count_draft(edit state, tx, id)
}

// This comes before a draft is checked, so that an engineer who has reached a limit can't keep
// other writers waiting.
fn require_allowance(state: State, tx: Tx) { used_today(state, tx).require_allowance(tx.now) }

fn count_draft(edit state: State, tx: Tx, id: Str) {
  saved = state.proposals.get(id) else panic("it has just been saved")
  state.usage.put((tx.user_id, time.date(tx.now)), used_today(state, tx).with_draft(saved))
}

fn used_today(state: State, tx: Tx) -> Usage {
  state.usage.get((tx.user_id, time.date(tx.now))) else Usage {}
}

// Checks a pending proposal against the list as it is now, and saves it with the outcome.
fn hear(edit state: State, tx: Tx, id: Str, take proposal: Proposal) {
  match rule_on(proposal.bundle, proposal.approvals, state.rules, state.zones) {
    :wait => {}
    :reject(why) => {
      proposal.status = :rejected(why)
      record(edit state, tx, id, proposal, :rejected(Grounds { rejection: why }))
    }
    :land(changed) => {
      state.rules = changed
      state.version += 1
      proposal.status = :applied(state.version)
      record(edit state, tx, id, proposal, :applied(Version { version: state.version }))
    }
  }

  state.proposals.put(id, proposal)
  if proposal.status is :applied(_) { lapse_approvals(edit state, tx, id, proposal.bundle) }
}

fn record(edit state: State, tx: Tx, id: Str, proposal: Proposal, event: Event) {
  subject = Subject { proposal: id, revision: proposal.revision, bundle: proposal.bundle }
  log(edit state, tx, subject, event)
}

fn log(edit state: State, tx: Tx, subject: Subject?, event: Event) {
  state.log.insert(state.log.size() + 1, Entry { at: tx.now, by: tx.user_id, subject, event })
}
