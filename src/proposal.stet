// An engineer's request for a change, and where it stands.
import ./rule_list { Change }
import ./ruling { Rejection }
import ./zones { Approval }

pub type Reason = Text where it.size <= 2_000

// `applied` holds the version of the list that the change made.
pub type Status = pending | applied(Int) | rejected(Rejection)

// A status without its details, for lists and replies.
pub type Stage = pending | applied | rejected

pub fn Status.stage(self) -> Stage {
  match self {
    :pending => :pending
    :applied(_) => :applied
    :rejected(_) => :rejected
  }
}

pub data Proposal {
  author: Text,
  revision: Int,
  change: Change,
  reason: Reason,
  status: Status,
  approvals: List<Approval>,  // of this revision
}
