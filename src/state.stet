// The stored data, and the rules that every change to it has to pass.
import time { Date }
import server/saved_state { Tx }
import server/store
import ./audit { Entry }
import ./log_rules { is_told, is_told_once, is_true, new_entries }
import ./proposal { Proposal, Refusal, Stage }
import ./proposal_rules {
  adds_under_own_id, is_approved_by_owners, is_declined_by_owner, is_numbered_in_order, is_own_id,
  is_draft, is_reopened, reopens_as_it_was, repeats_no_approval, stands, stays_stopped,
}
import ./rule_list { Bundle, Form, Rule, ids_differ }
import ./ruling { has_consent, rule_on }
import ./shadows { has_no_shadow, names_in }
import ./usage { Usage }
import ./zones { Zone, awaited }

pub type State {
  // A copy of the operator's file, which is brought up to date at each start.
  pub zones: List<Zone> = [],
  pub rules: List<Rule> = [],
  pub version: Int = 0,  // how many proposals have landed
  pub proposals: store.Table<Text, Proposal, store.InMemory, ProposalIndexes> = store.Table(),
  // Entries are numbered from 1, with no gaps.
  pub log: store.Table<Int, Entry, store.InMemory, EntryIndexes> = store.Table(),
  // By engineer and UTC day. Past days are kept, since the clock may be set back to one.
  pub usage: store.Table<(Text, Date), Usage> = store.Table(),
}

pub State is store.Tables

pub data ProposalIndexes {
  stage: store.Index<Text>,
  pending_author: store.Index<Text>,
  version_made: store.Index<Int>,
}

ProposalIndexes is store.Indexes<Text, Proposal> {
  fn add_keys(edit self, _id: Text, proposal: Proposal) {
    @stage.add(proposal.status.stage().name)
    if proposal.status is :pending { @pending_author.add(proposal.author) }
    if proposal.status is :applied(version) { @version_made.add(version) }
  }
}

pub data EntryIndexes {
  proposal: store.Index<Text>,
  declined: store.Index<(Text, Int)>,  // by proposal and revision
}

EntryIndexes is store.Indexes<Int, Entry> {
  fn add_keys(edit self, _number: Int, entry: Entry) {
    subject = entry.subject else return
    @proposal.add(subject.proposal)
    if entry.event is :declined(_) { @declined.add((subject.proposal, subject.revision)) }
  }
}

// No two rules share an id. That lasts because a rule's id tells which proposal added it, and a
// proposal lands only once.
pub spec fn State.has_sound_ids(self) -> Bool {
  ids_differ(@rules)
    and (every rule in @rules {
      @proposals.row(adding_proposal(rule.id))?.status is some(:applied(_))
    })
    and every id: Text {
      if @proposals.row(id) is some(proposal) {
        not id.has('-') and adds_under_own_id(id, proposal.bundle)
      }
    }
}

spec fn adding_proposal(rule_id: Str) -> Str {
  opaque
  rule_id.cut('-').0
}

// The rules that a proposal adds are new, as long as it hasn't landed.
pub proof fn added_ids_are_new(state: State, id: Str) {
  claim if state.has_sound_ids()
      and state.proposals.row(id) is some(proposal)
      and proposal.status is not :applied(_) {
    proposal.bundle.adds_new_ids(state.rules) and every change in proposal.bundle.changes {
      if change.step is :add(_) { adding_proposal(change.rule.id) == id }
    }
  }
}

pub proof fn new_state_is_sound() {
  claim State {}.has_sound_ids() and has_no_shadow(State {}.rules) and State {}.heeds_declines()
}

// This reads one proposal at a time, since a copy of them all may not fit in a request's memory.
pub fn State.has_no_approval_resting_on(self, landed: Bundle) -> Bool {
  claim result == every id: Text {
    if @proposals.row(id) is some(proposal) and proposal.status is :pending {
      proposal.approvals.is_empty() or not proposal.bundle.depends_on(landed)
    }
  }

  @proposals.all_with_key(it => it.stage, Stage.pending.name).keys().all(id => {
    proposal = @proposals.get(id) else panic("the index has only stored proposals")
    proposal.status is not :pending
      or proposal.approvals.is_empty()
      or not proposal.bundle.depends_on(landed)
  })
}

// The list has had this version, and no change that landed after it may alter what `bundle` does.
pub spec fn State.is_fresh(self, version: Int, bundle: Bundle) -> Bool {
  0 <= version <= @version and @has_nothing_related_since(version, bundle)
}

pub spec fn State.has_nothing_related_since(self, version: Int, bundle: Bundle) -> Bool {
  every id: Text {
    if @proposals.row(id) is some(other) and other.status is :applied(made) and made > version {
      not bundle.depends_on(other.bundle)
    }
  }
}

// Returns the id of the newest proposal that landed after `version` and may alter what `bundle`
// does.
pub fn State.newest_related(self, version: Int, bundle: Bundle) -> Text? {
  claim (result is none) == @has_nothing_related_since(version, bundle)
  claim if result is some(id) {
    @proposals.row(id) is some(other)
      and other.status is :applied(made)
      and made > version
      and bundle.depends_on(other.bundle)
  }

  for id in @proposals.all_by(it => it.version_made).after(version).reversed().keys() {
    landed = @proposals.get(id) else panic("the index has only stored proposals")
    if bundle.depends_on(landed.bundle) { return id }
  }

  none
}

// The same, since the oldest version that one of this proposal's approvals is for.
pub fn State.related_since_approved(self, id: Str, proposal: Proposal) -> Text? {
  versions = proposal.approvals.map(approval => approval.version else @version_when_approved(id))
  @newest_related(try versions.min(), proposal.bundle)
}

// The list's version at this proposal's last approval. It stands in for the version that an owner
// read, if their approval is from before they had to say. The clock may have been set back since,
// so this goes by the log's order.
fn State.version_when_approved(self, id: Str) -> Int {
  approved = @log
      .all_with_key(it => it.proposal, id)
      .reversed()
      .first_where(row => row.read(entry => entry.event is :approved(_)))
    else panic("each approval is in the log")
  for row in @log.all().before(approved.key()).reversed() {
    if row.read(entry => copy entry.event) is :applied(made) { return made.version }
  }

  0
}

// Returns an owner's refusal of this revision. Only the log has that once a proposal is withdrawn.
pub fn State.refusal_of(self, id: Str, revision: Int) -> Refusal? {
  claim (result is not none) == @has_declined(id, revision)
  claim if result is some(refusal) {
    any number: Int {
      @refusal_at(number, id, revision) == (refusal.by, refusal.reason)
    }
  }

  for entry in @log.all_with_key(it => it.declined, (id, revision)).values() {
    if entry.event is :declined(remark) { return Refusal { by: entry.by, reason: remark.reason } }
  }

  none
}

// Who declined this revision and why, if that's what this entry of the log tells of.
spec fn State.refusal_at(self, number: Int, id: Str, revision: Int) -> (Text, Text)? {
  entry = try @log.row(number)
  subject = try entry.subject
  :declined(remark) = entry.event else return none
  if subject.proposal == id and subject.revision == revision {
    (entry.by, remark.reason)
  } else {
    none
  }
}

pub spec fn State.has_declined(self, id: Str, revision: Int) -> Bool {
  any number: Int { @refusal_at(number, id, revision) is not none }
}

// A revision that the log shows as declined has been replaced, or is declined or withdrawn. So it
// hasn't landed, and isn't waiting to.
pub spec fn State.heeds_declines(self) -> Bool {
  every number: Int {
    if @log.row(number) is some(entry)
        and entry.event is :declined(_)
        and entry.subject is some(subject) {
      @proposals.row(subject.proposal) is some(proposal)
        and (subject.revision < proposal.revision
          or (subject.revision == proposal.revision
            and proposal.status is :declined(_) | :withdrawn))
    }
  }
}

pub spec fn State.has_allowance(self, engineer: Text, day: Date) -> Bool {
  if @usage.row((engineer, day)) is some(used) { used.drafts < 10_000 and used.names < 100_000 }
}

spec fn saves_draft(id: Text, before: State, after: State) -> Bool {
  after.proposals.row(id) is some(now) and is_draft(before.proposals.row(id), now)
}

// The counts have gone up by this draft's changes, and by the rules that its rejection names.
spec fn counts_draft(was: Usage?, now: Usage?, draft: Proposal) -> Bool {
  names = if draft.status is :rejected(:shadowed(report)) { names_in(report.shadows) } else { 0 }
  now is some(used)
    and used.drafts == (was?.drafts else 0) + draft.bundle.changes.size
    and used.names == (was?.names else 0) + names
}

pub const database = saved_state.Database<State>.new()

pub State is saved_state.Stored {
  fn rules(before: State, after: State, edit tx: Tx) {
    // A new field won't compile until it's listed here.
    State { zones, rules, version, proposals, log, usage } = after

    // The list starts empty, and no change adds a shadow or repeats an id, so it never has either.
    // These are proved, and not run, which saves checking the whole list twice.
    if not tx.skips_proof {
      proved require if has_no_shadow(before.rules) { has_no_shadow(rules) }
      proved require if before.has_sound_ids() { after.has_sound_ids() }
    }

    // Once an owner has declined a revision, it never lands. This isn't run either.
    if not tx.skips_proof {
      proved require if before.heeds_declines() { after.heeds_declines() }
    }

    // A saved outcome is right for the list and the zones as they were. This isn't run either.
    if not tx.skips_proof {
      proved require every id: Text {
        if proposals.row(id) is some(now) and before.proposals.row(id) != now {
          match now.status {
            :applied(_) => has_consent(before.rules, rules, before.zones, now.approvals)
            :rejected(why) =>
              rule_on(now.bundle, now.approvals, before.rules, before.zones) == :reject(why)
            :pending | :declined(_) | :withdrawn => true
          }
        }
      }
    }

    // No related change landed between an owner's reading of the list and their approval. One that
    // lands later makes it lapse, below. This isn't run either.
    if not tx.skips_proof {
      proved require every id: Text {
        if proposals.row(id) is some(now) and before.proposals.row(id) != now {
          every approval in now.approvals {
            stands(approval, before.proposals.row(id), now)
              or (approval.version is some(named) and before.is_fresh(named, now.bundle))
          }
        }
      }
    }

    // Nor does a reopening bring back an approval that such a change has passed by. Those of a
    // declined proposal are only kept for the record.
    if not tx.skips_proof {
      proved require every id: Text {
        if proposals.row(id) is some(now) and is_reopened(before.proposals.row(id), now) {
          now.status is :declined(_) or every approval in now.approvals {
            if approval.version is some(named) {
              before.has_nothing_related_since(named, now.bundle)
            }
          }
        }
      }
    }

    landings =
      proposals.total_change(before.proposals, it => if it.status is :applied(_) { 1 } else { 0 })
    by_landing = rules == before.rules or landings == 1
    kept_by_landing = tx.keeps_rule("the list changes only when a proposal lands", by_landing)
    proved require kept_by_landing

    as_approved = proposals.all_changes(before.proposals, (_, _, now) => {
      proposal = now else return true
      proposal.status is not :applied(_)
        or (awaited(zones, proposal.bundle, proposal.approvals).is_empty()
          and proposal.bundle.applied_to(before.rules) == rules)
    })

    kept_as_approved = tx.keeps_rule("what lands is what every owner approved", as_approved)
    proved require kept_as_approved

    // No owner is awaited for a change that touches no zone, or once the zones have been cleared.
    has_judge = proposals.all_changes(before.proposals, (_, _, now) => {
      proposal = now else return true
      proposal.status is not :applied(_)
        or (zones == before.zones and proposal.bundle.changes.all(change => {
          zones.any(zone => zone.is_touched_by(change.rule.traffic))
        }))
    })

    kept_judge = tx.keeps_rule("what lands touches a zone", has_judge)
    proved require kept_judge

    own_approvals = proposals.all_changes(before.proposals, (_, was, now) => {
      proposal = now else return true
      proposal.approvals.all(
        approval => approval.by == tx.user_id or stands(approval, was, proposal)
      )
    })

    kept_own_approvals =
      tx.keeps_rule("an approval comes from its giver, for this very change", own_approvals)
    proved require kept_own_approvals

    by_author = proposals.all_changes(before.proposals, (_, was, now) => {
      proposal = now else return true
      is_authors_act =
        is_draft(was, proposal) or was?.bundle != proposal.bundle or proposal.status is :withdrawn
      (was?.author else tx.user_id) == proposal.author
        and (proposal.author == tx.user_id or not is_authors_act)
    })

    kept_by_author =
      tx.keeps_rule("only its author writes, withdraws or reopens a proposal", by_author)
    proved require kept_by_author

    stays_final = proposals.all_changes(before.proposals, (_, was, now) => {
      now is not none and was?.status is not some(:applied(_))
    })

    kept_final =
      tx.keeps_rule("a proposal is never deleted, or edited once it's final", stays_final)
    proved require kept_final

    as_it_was = proposals.all_changes(before.proposals, (_, was, now) => {
      reopens_as_it_was(was, now else return true)
    })

    kept_as_it_was = tx.keeps_rule("a withdrawn proposal is only reopened, as it was", as_it_was)
    proved require kept_as_it_was

    in_order = proposals.all_changes(before.proposals, (_, was, now) => {
      is_numbered_in_order(was, now else return true)
    })

    kept_in_order = tx.keeps_rule("each new text is the next revision", in_order)
    proved require kept_in_order

    stopped = proposals.all_changes(before.proposals, (_, was, now) => {
      stays_stopped(was, now else return true)
    })

    kept_stopped = tx.keeps_rule("a declined or rejected proposal waits for its author", stopped)
    proved require kept_stopped

    still_declined = proposals.all_changes(before.proposals, (id, was, now) => {
      proposal = now else return true
      if not is_reopened(was, proposal) { return true }
      refusal =
        before.refusal_of(id, proposal.revision) else return proposal.status is not :declined(_)
      proposal.status == :declined(refusal)
    })

    kept_declined =
      tx.keeps_rule("a reopening neither undoes a decline nor makes one", still_declined)
    proved require kept_declined

    by_owner = proposals.all_changes(before.proposals, (_, was, now) => {
      proposal = now else return true
      is_approved_by_owners(was, proposal, before.zones)
        and (is_reopened(was, proposal) or is_declined_by_owner(proposal, tx.user_id, before.zones))
    })

    kept_by_owner =
      tx.keeps_rule("only a touched zone's owner decides, and never the author", by_owner)
    proved require kept_by_owner

    is_counted = landings <= 1
      and i128(version) - i128(before.version) == landings
      and proposals.all_changes(before.proposals, (_, _, now) => {
        some(:applied(made)) = now?.status else return true
        made == version
      })

    kept_counted = tx.keeps_rule("each landing makes the list's next version", is_counted)
    proved require kept_counted

    have_lapsed = proposals.all_changes(before.proposals, (_, _, now) => {
      landed = now else return true
      landed.status is not :applied(_) or after.has_no_approval_resting_on(landed.bundle)
    })

    kept_lapsed =
      tx.keeps_rule("approvals lapse when a change that they rest on lands", have_lapsed)
    proved require kept_lapsed

    own_id = proposals.all_changes(before.proposals, (id, was, now) => {
      proposal = now else return true
      was?.bundle == proposal.bundle or adds_under_own_id(id, proposal.bundle)
    })

    kept_own_id = tx.keeps_rule("an added rule takes its proposal's id", own_id)
    proved require kept_own_id

    kept_log = tx.keeps_rule("the log is only added to", log.all_old_rows(before.log, _ => false))
    proved require kept_log

    is_stamped = log.all_changes(before.log, (number, _, now) => {
      entry = now else return true
      before.log.size() < number <= log.size() and entry.by == tx.user_id and entry.at == tx.now
    })

    kept_stamped =
      tx.keeps_rule("an entry has the next number, its caller and its time", is_stamped)
    proved require kept_stamped

    is_truthful =
      log.all_changes(before.log, (_, _, now) => is_true(now else return true, before, after))
    kept_truthful = tx.keeps_rule("the log tells only of what happened", is_truthful)
    proved require kept_truthful

    is_logged = proposals.all_changes(before.proposals, (id, _, _) => is_told(id, before, after))
    kept_logged = tx.keeps_rule("all that happens to a proposal is in the log", is_logged)
    proved require kept_logged

    is_once = log.all_changes(before.log, (_, _, now) => {
      subject = now?.subject else return true
      is_told_once(new_entries(subject.proposal, before, after))
    })

    tx.guard_rule("the log tells each thing once, and in order", is_once)

    kept_zones =
      tx.keeps_rule("no caller changes the zones", zones == before.zones or tx.user_id == "")
    proved require kept_zones

    are_zones_logged = zones == before.zones
      or (log.size() > before.log.size() and log.get(log.size())?.event is some(:zones_set(_)))
    kept_zones_logged = tx.keeps_rule("each change to the zones is in the log", are_zones_logged)
    proved require kept_zones_logged

    no_repeats = proposals.all_changes(before.proposals, (_, was, now) => {
      repeats_no_approval(was, now else return true)
    })

    kept_no_repeats = tx.keeps_rule("approving twice adds nothing", no_repeats)
    proved require kept_no_repeats

    // A draft is saved only while its author has some of the day's allowance left, and is counted
    // against it. Nothing else alters anyone's counts. These aren't run.
    today = time.date(tx.now)
    if not tx.skips_proof {
      proved require every id: Text, other: Text {
        if saves_draft(id, before, after) and saves_draft(other, before, after) { id == other }
      }

      proved require every id: Text {
        if proposals.row(id) is some(now) and saves_draft(id, before, after) {
          before.has_allowance(now.author, today)
            and counts_draft(
              before.usage.row((now.author, today)),
              usage.row((now.author, today)),
              now,
            )
        }
      }

      proved require every key: (Text, Date) {
        usage.row(key) == before.usage.row(key)
          or (key == (tx.user_id, today) and any id: Text { saves_draft(id, before, after) })
      }
    }

    pending = proposals.count_by(it => it.pending_author, tx.user_id)
    tx.guard_rule(
      "an engineer has at most 1,000 pending proposals",
      pending <= 1_000,
      message: "You have too many pending proposals.",
    )
  }
}
