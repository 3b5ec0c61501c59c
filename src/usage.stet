// What one engineer has saved in one UTC day, and the limits on that.
import error
import time
import ./proposal { Proposal }

const max_drafts = 10_000
const max_names = 100_000

// `drafts` counts the changes in proposals, revisions and reopenings, and `names` the ids in their
// rejections' `caught_by`.
pub data Usage { drafts: Int = 0, names: Int = 0 }

// Fails if either limit has been reached.
pub fn Usage.require_allowance(self, now: Moment) {
  if @drafts >= max_drafts { fail daily_limit("{max_drafts} drafts", now) }
  if @names >= max_names {
    fail daily_limit("{max_names} rules named in rejections (caught_by ids)", now)
  }
}

fn daily_limit(limit: error.Sentence, now: Moment) -> error.Error {
  ends = time.date(now).start_of_day() + 24h
  refusal = error.new(
    429,
    "You've reached the daily limit of {limit}. It ends at {ends}.",
    code: "daily_limit",
  )
  error.with_retry_after(refusal, ends - now)
}

// Returns the counts after one more draft, which has just been checked.
pub fn Usage.with_draft(self, draft: Proposal) -> Usage {
  named = match draft.status {
    :rejected(:shadowed(report)) => report.shadows.sum(shadow => shadow.caught_by.size)
    else => 0
  }

  Usage { drafts: @drafts + draft.bundle.changes.size, names: @names + named }
}
