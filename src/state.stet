// The stored data, and the rules that every change to it has to pass.
import time { Date }
import server/saved_state { Tx }
import server/store
import ./audit { Entry }
import ./proposal { Proposal, Refusal, Stage }
import ./rule_list { Bundle, Rule, ids_differ }
import ./shadows { has_no_shadow }
import ./store_rules/authors { keep_authorship, keep_limits }
import ./store_rules/landings {
  adds_no_shadow, adds_under_own_id, keep_consent, keep_landings_whole, rejects_as_ruled,
}
import ./store_rules/log { keep_log_true }
import ./store_rules/owners { keep_approvals_valid, keep_declines_standing }
import ./usage { Usage }
import ./zones { Zone }

pub type State {
  // A copy of the operator's file, which is brought up to date at each start.
  pub zones: List<Zone> = [],
  pub rules: List<Rule> = [],
  pub version: Int = 0,  // how many proposals have landed
  pub proposals: store.Table<Text, Proposal, store.InMemory, ProposalIndexes> = store.Table(),
  // Entries are numbered from 1, with no gaps.
  pub log: store.Table<Int, Entry, store.InMemory, EntryIndexes> = store.Table(),
  // By engineer and UTC day. Past days are kept, since the clock may be set back to one.
  pub usage: store.Table<(Text, Date), Usage> = store.Table(),
}

pub State is store.Tables

pub const database = saved_state.Database<State>.new()

pub State is saved_state.Stored {
  // Each line keeps the rule of NOTES.md that's named beside it. Rule 10 is about reads, so
  // src/queries.stet and src/paging.stet keep that one.
  //
  // In src/store_rules/, a `keeps_rule` is both run on every write and proved of every route, and a
  // `guard_rule` is only run. A rule under `if not tx.skips_proof` is only proved. That `if` leaves
  // out just the tests that break rules on purpose.
  //
  // No rule calls src/tribunal.stet, so a slip there can't hide in a rule too.
  fn rules(before: State, after: State, edit tx: Tx) {
    // A new field won't compile until it's listed here, which is the time to give it a rule.
    State { zones: _, rules: _, version: _, proposals: _, log: _, usage: _ } = after

    // Keep a `proved require` here. Without one, this function would have to prove those of the
    // functions that it calls, and couldn't pass them on to each route.
    if not tx.skips_proof {
      proved require adds_no_shadow(before, after)    // 1. Shadows
      proved require rejects_as_ruled(before, after)  // 2. Rejections
    }

    keep_consent(before, after, edit tx)            // 3. Consent
    keep_landings_whole(before, after, edit tx)     // 4. Landings
    keep_approvals_valid(before, after, edit tx)    // 5. Approvals
    keep_declines_standing(before, after, edit tx)  // 6. Declines
    keep_authorship(before, after, edit tx)         // 7. Authors
    keep_log_true(before, after, edit tx)           // 8. The log
    keep_limits(before, after, edit tx)             // 9. Limits
  }
}

pub data ProposalIndexes {
  stage: store.Index<Text>,
  pending_author: store.Index<Text>,
  version_made: store.Index<Int>,
}

ProposalIndexes is store.Indexes<Text, Proposal> {
  fn add_keys(edit self, _id: Text, proposal: Proposal) {
    @stage.add(proposal.status.stage().name)
    if proposal.status is :pending { @pending_author.add(proposal.author) }
    if proposal.status is :applied(version) { @version_made.add(version) }
  }
}

pub data EntryIndexes {
  proposal: store.Index<Text>,
  declined: store.Index<(Text, Int)>,  // by proposal and revision
}

EntryIndexes is store.Indexes<Int, Entry> {
  fn add_keys(edit self, _number: Int, entry: Entry) {
    subject = entry.subject else return
    @proposal.add(subject.proposal)
    if entry.event is :declined(_) { @declined.add((subject.proposal, subject.revision)) }
  }
}

// No two rules share an id. That lasts because a rule's id tells which proposal added it, and a
// proposal lands only once.
pub spec fn State.has_sound_ids(self) -> Bool {
  ids_differ(@rules)
    and (every rule in @rules {
      @proposals.row(adding_proposal(rule.id))?.status is some(:applied(_))
    })
    and every id: Text {
      if @proposals.row(id) is some(proposal) {
        not id.has('-') and adds_under_own_id(id, proposal.bundle)
      }
    }
}

spec fn adding_proposal(rule_id: Str) -> Str {
  opaque
  rule_id.cut('-').0
}

// The rules that a proposal adds are new, as long as it hasn't landed.
pub proof fn added_ids_are_new(state: State, id: Str) {
  claim if state.has_sound_ids()
      and state.proposals.row(id) is some(proposal)
      and proposal.status is not :applied(_) {
    proposal.bundle.adds_new_ids(state.rules) and every change in proposal.bundle.changes {
      if change.step is :add(_) { adding_proposal(change.rule.id) == id }
    }
  }
}

pub proof fn new_state_is_sound() {
  claim State {}.has_sound_ids() and has_no_shadow(State {}.rules) and State {}.heeds_declines()
}

// No pending proposal has an approval that's related to `landed`.
pub spec fn State.has_lapsed_for(self, landed: Bundle) -> Bool {
  every id: Text {
    if @proposals.row(id) is some(proposal) and proposal.status is :pending {
      proposal.approvals.is_empty() or not proposal.bundle.depends_on(landed)
    }
  }
}

// This reads one proposal at a time, since a copy of them all may not fit in a request's memory.
pub fn State.has_no_approval_resting_on(self, landed: Bundle) -> Bool {
  claim result == @has_lapsed_for(landed)

  @proposals.all_with_key(it => it.stage, Stage.pending.name).keys().all(id => {
    proposal = @proposals.get(id) else panic("the index has only stored proposals")
    proposal.status is not :pending
      or proposal.approvals.is_empty()
      or not proposal.bundle.depends_on(landed)
  })
}

// The list has had this version, and no change that landed after it may alter what `bundle` does.
pub spec fn State.is_fresh(self, version: Int, bundle: Bundle) -> Bool {
  0 <= version <= @version and @has_nothing_related_since(version, bundle)
}

pub spec fn State.has_nothing_related_since(self, version: Int, bundle: Bundle) -> Bool {
  every id: Text {
    if @proposals.row(id) is some(other) and other.status is :applied(made) and made > version {
      not bundle.depends_on(other.bundle)
    }
  }
}

// Returns the id of the newest proposal that landed after `version` and may alter what `bundle`
// does.
pub fn State.newest_related(self, version: Int, bundle: Bundle) -> Text? {
  claim (result is none) == @has_nothing_related_since(version, bundle)
  claim if result is some(id) {
    @proposals.row(id) is some(other)
      and other.status is :applied(made)
      and made > version
      and bundle.depends_on(other.bundle)
  }

  for id in @proposals.all_by(it => it.version_made).after(version).reversed().keys() {
    landed = @proposals.get(id) else panic("the index has only stored proposals")
    if bundle.depends_on(landed.bundle) { return id }
  }

  none
}

// The same, since the oldest version that one of this proposal's approvals is for.
pub fn State.related_since_approved(self, id: Str, proposal: Proposal) -> Text? {
  versions = proposal.approvals.map(approval => approval.version else @version_when_approved(id))
  @newest_related(try versions.min(), proposal.bundle)
}

// The list's version at this proposal's last approval. It stands in for the version that an owner
// read, if their approval is from before they had to say. The clock may have been set back since,
// so this goes by the log's order.
fn State.version_when_approved(self, id: Str) -> Int {
  approved = @log
      .all_with_key(it => it.proposal, id)
      .reversed()
      .first_where(row => row.read(entry => entry.event is :approved(_)))
    else panic("each approval is in the log")
  for row in @log.all().before(approved.key()).reversed() {
    if row.read(entry => copy entry.event) is :applied(made) { return made.version }
  }

  0
}

// Returns an owner's refusal of this revision. Only the log has that once a proposal is withdrawn.
pub fn State.refusal_of(self, id: Str, revision: Int) -> Refusal? {
  claim (result is not none) == @has_declined(id, revision)
  claim if result is some(refusal) {
    any number: Int {
      @refusal_at(number, id, revision) == (refusal.by, refusal.reason)
    }
  }

  for entry in @log.all_with_key(it => it.declined, (id, revision)).values() {
    if entry.event is :declined(remark) { return Refusal { by: entry.by, reason: remark.reason } }
  }

  none
}

// Who declined this revision and why, if that's what this entry of the log tells of.
spec fn State.refusal_at(self, number: Int, id: Str, revision: Int) -> (Text, Text)? {
  entry = try @log.row(number)
  subject = try entry.subject
  :declined(remark) = entry.event else return none
  if subject.proposal == id and subject.revision == revision {
    (entry.by, remark.reason)
  } else {
    none
  }
}

pub spec fn State.has_declined(self, id: Str, revision: Int) -> Bool {
  any number: Int { @refusal_at(number, id, revision) is not none }
}

// A revision that the log shows as declined has been replaced, or is declined or withdrawn. So it
// hasn't landed, and isn't waiting to.
pub spec fn State.heeds_declines(self) -> Bool {
  every number: Int {
    if @log.row(number) is some(entry)
        and entry.event is :declined(_)
        and entry.subject is some(subject) {
      @proposals.row(subject.proposal) is some(proposal)
        and (subject.revision < proposal.revision
          or (subject.revision == proposal.revision
            and proposal.status is :declined(_) | :withdrawn))
    }
  }
}

pub spec fn State.has_allowance(self, engineer: Text, day: Date) -> Bool {
  if @usage.row((engineer, day)) is some(used) { used.drafts < 10_000 and used.names < 100_000 }
}
