// An engineer's request for one or more changes, and where it stands.
import json { Json }
import server/store
import ./rule_list { Bundle, Change }
import ./ruling { Rejection }
import ./zones { Approval }

pub type Reason = Text where it.size <= 2_000

pub data Refusal is Json { by: Text, reason: Reason }

// `applied` holds the version of the list that the proposal made.
pub type Status = pending | applied(Int) | rejected(Rejection) | declined(Refusal) | withdrawn

// A status without its details, for lists and replies.
// *Final* means what it does in the API's error code: the proposal can't be revised or withdrawn.
// One that's withdrawn can still be reopened.
pub table Stage | is_final: Bool {
  pending       | false
  applied       | true
  rejected      | false
  declined      | false
  withdrawn     | true
}

pub fn Status.stage(self) -> Stage {
  match self {
    :pending => :pending
    :applied(_) => :applied
    :rejected(_) => :rejected
    :declined(_) => :declined
    :withdrawn => :withdrawn
  }
}

pub data Proposal {
  author: Text,
  revision: Int,
  bundle: Bundle,
  reason: Reason,
  status: Status,
  approvals: List<Approval>,  // of this revision
}

pub Proposal is store.Row {
  version = 2
  fn upgrade(take old: ProposalV1) -> Proposal {
    ProposalV1 { author, revision, change, reason, status, approvals } = take old
    Proposal { author, revision, bundle: Bundle.single(change), reason, status, approvals }
  }
}

// As it was saved when a proposal had just one change.
data ProposalV1 {
  author: Text,
  revision: Int,
  change: Change,
  reason: Reason,
  status: Status,
  approvals: List<Approval>,
}

pub ProposalV1 is store.Row
