// Declines a proposal behind ten slow checks. That takes about a minute, so it isn't among the
// scripts in test/.
import tasks
import ../test/support/driver { allowing }
import ../test/support/hard_lists { pairs, with_list }
import ../test/support/timed_calls { approving, declining, half_approved, proposing }

fn main() {
  with_list(pairs(), (_, list) => {
    id = half_approved(22, list.version)
    slow = List.filled_by(10, n => {
      proposing("a{n}", allowing("10.0.63.{n + 1}", "10.0.63.200", "any", "first"))
    })

    answers = [declining(1s, id), approving(6s, "walt", id, list.version, "not_pending")]
    _ = tasks.map(slow + answers, call => call.make())
  })
}
