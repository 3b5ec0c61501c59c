// Declines and withdraws proposals on a server that's held up, and then tries to land them.
import exec
import json
import tasks
import ./support/hard_lists { nested, office_to_web, with_list }
import ./support/timed_calls { Call, approving, declining, half_approved, proposing }

// Whatever is ahead of a decline or a withdrawal, an approval that's sent later has to find it
// done. Here that's a check that never ends, its sender's own writes, and another decline. One
// decline's client leaves, and the wait is drawn out to over 40 s by freezing the server.
fn main() {
  with_list(nested(), (server, list) => {
    ids = List.filled_by(4, n => half_approved(22 + n, list.version))
    endless = json.object().put("kind", "move").put("rule", list.rules[0].id).put("place", "last")
    own_writes = List.filled_by(3, _ => Call { ..proposing("eve", office_to_web(22)), at: 1s })
      + List.filled_by(3, _ => approving(1s, "olga", ids[0], list.version, ""))
    stops = [
      declining(2s, ids[0]),
      declining(2.5s, ids[1], gets: ""),
      declining(3s, ids[2]),
      Call {
        at: 2s,
        by: "eve",
        path: "/proposals/{ids[3]}/withdraw",
        body: `{}`,
        gets: "withdrawn",
      },
    ]

    late = List.filled_by(4, n => {
      approving(5s + 250ms * n, "walt", ids[3 - n], list.version, "not_pending")
    })

    calls = [proposing("a0", endless.finish())] + own_writes + stops + late
    _ = tasks.all(() => tasks.map(calls, call => call.make()), () => freeze(server, 8s, 35s))
  })
}

fn freeze(server: exec.Child, after: Duration, span: Duration) {
  _ = tasks.sleep(after)
  if Exec.signal(server, :stop, false) is not :done { panic("the server didn't freeze") }
  _ = tasks.sleep(span)
  if Exec.signal(server, :cont, false) is not :done { panic("the server didn't go on") }
}
