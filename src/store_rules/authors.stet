// The store's rules on what an engineer may do to a proposal, and how often.
import time { Date }
import server/saved_state { Tx }
import ../proposal { Proposal }
import ../shadows { names_in }
import ../state { State }
import ../usage { Usage }
import ./edits { all_edits, is_draft, is_reopened }

pub fn keep_authorship(before: State, after: State, edit tx: Tx) {
  by_author = all_edits(before, after, (_, was, now) => is_written_by_author(tx.user_id, was, now))
  kept_by_author =
    tx.keeps_rule("only its author writes, withdraws or reopens a proposal", by_author)
  proved require kept_by_author

  as_it_was = all_edits(before, after, (_, was, now) => reopens_as_it_was(was, now))
  kept_as_it_was = tx.keeps_rule("a withdrawn proposal is only reopened, as it was", as_it_was)
  proved require kept_as_it_was

  in_order = all_edits(before, after, (_, was, now) => is_numbered_in_order(was, now))
  kept_in_order = tx.keeps_rule("each new text is the next revision", in_order)
  proved require kept_in_order
}

fn is_written_by_author(caller: Str, was: Proposal?, now: Proposal) -> Bool {
  is_authors_act = is_draft(was, now) or was?.bundle != now.bundle or now.status is :withdrawn
  (was?.author else caller) == now.author and (now.author == caller or not is_authors_act)
}

// Nothing happens to a withdrawn proposal but that it's reopened, asking for what it did before. It
// has all of its approvals, unless they've lapsed.
fn reopens_as_it_was(was: Proposal?, now: Proposal) -> Bool {
  earlier = was else return true
  earlier.status is not :withdrawn
    or (is_reopened(was, now)
      and now == Proposal { ..earlier, status: now.status, approvals: now.approvals }
      and (now.approvals == earlier.approvals or now.approvals.is_empty()))
}

// Owners answer a revision by its number, so a number never stands for two texts.
fn is_numbered_in_order(was: Proposal?, now: Proposal) -> Bool {
  earlier = was else return now.revision == 1
  if now.revision == earlier.revision {
    now.bundle == earlier.bundle and now.reason == earlier.reason
  } else {
    i128(now.revision) == i128(earlier.revision) + 1
  }
}

pub fn keep_limits(before: State, after: State, edit tx: Tx) {
  today = time.date(tx.now)
  if not tx.skips_proof {
    proved require saves_one_draft_at_most(before, after)
    proved require charges_each_draft(today, before, after)
    proved require charges_only_drafts(tx.user_id, today, before, after)
  }

  // An honest request can break this one, so it has a message for the caller.
  pending = after.proposals.count_by(it => it.pending_author, tx.user_id)
  tx.guard_rule(
    "an engineer has at most 1,000 pending proposals",
    pending <= 1_000,
    message: "You have too many pending proposals.",
  )
}

spec fn saves_one_draft_at_most(before: State, after: State) -> Bool {
  every id: Text, other: Text {
    if saves_draft(id, before, after) and saves_draft(other, before, after) { id == other }
  }
}

// A draft is saved only while its author has some of the day's allowance left, and is counted
// against it.
spec fn charges_each_draft(today: Date, before: State, after: State) -> Bool {
  every id: Text {
    if after.proposals.row(id) is some(now) and saves_draft(id, before, after) {
      before.has_allowance(now.author, today)
        and counts_draft(
          before.usage.row((now.author, today)),
          after.usage.row((now.author, today)),
          now,
        )
    }
  }
}

// Nothing else alters anyone's counts.
spec fn charges_only_drafts(caller: Text, today: Date, before: State, after: State) -> Bool {
  every key: (Text, Date) {
    after.usage.row(key) == before.usage.row(key)
      or (key == (caller, today) and any id: Text { saves_draft(id, before, after) })
  }
}

spec fn saves_draft(id: Text, before: State, after: State) -> Bool {
  after.proposals.row(id) is some(now) and is_draft(before.proposals.row(id), now)
}

// The counts have gone up by this draft's changes, and by the rules that its rejection names.
pub spec fn counts_draft(was: Usage?, now: Usage?, draft: Proposal) -> Bool {
  names = if draft.status is :rejected(:shadowed(report)) { names_in(report.shadows) } else { 0 }
  now is some(used)
    and used.drafts == (was?.drafts else 0) + draft.bundle.changes.size
    and used.names == (was?.names else 0) + names
}
