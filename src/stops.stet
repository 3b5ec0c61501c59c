// A *stop* is a decline or a withdrawal. A busy store doesn't take writes in the order that they
// came, so this keeps one that could land a proposal behind any earlier stop of that proposal.
import error
import semaphore { Semaphore }
import tasks

// There's a line for each proposal that has a stop under way.
pub type Lines { by_proposal: Map<Text, Semaphore> = Map() }

pub fn Lines.new() -> Lines { Lines {} }

pub fn Lines.handle(edit self, id: Str, request: semaphore.Request) -> semaphore.Response {
  edit line = @by_proposal.get_or_insert_by(id, () => Semaphore.new(1))
  response = line.handle(request)
  if line.is_idle() { _ = @by_proposal.swap_remove(id) }
  response
}

pub locked port Stops = Lines { handle }

// Makes a stop. Until it's saved or refused, later calls of `wait_for_earlier` wait.
pub fn make<R>(id: Str, write: fn() -> R fails error.Error) -> R {
  semaphore.with_permit_from(
    request => Stops.handle(id, request),
    f: write,
  ) catch tasks.CancelReason(_) {
    fail error.unavailable("its turn didn't come in time")
  }
}

// This holds no place once it returns, so a stop never waits here for a slow check.
pub fn wait_for_earlier(id: Str) {
  make(id, () => {})
}
