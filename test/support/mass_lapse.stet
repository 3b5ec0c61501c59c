// One landing that lapses the approvals of 5,000 of the largest proposals.
import exec
import io
import json { Json }
import ./driver { Listed, Rules, approve, as_author, client, start, stop_cleanly, team_engineers }
import ./large_drafts { propose_ports }

data Proposals is Json { proposals: List<Listed> }

// Returns the id of a new proposal that only Olga has approved.
fn propose_to_walt(author: Str) -> Text {
  id = propose_ports(1, 100, author).id
  if approve(id, 0).status != "pending" { panic("a proposal didn't wait for Walt") }
  id
}

pub type Landing = approval | reopening

// Each engineer saves a day's drafts, which Olga approves. Then one landing lapses them all, in a
// change so large that it's worth reading back after a kill.
pub fn lapse_thousands(by: Landing) {
  io.save(
    "zones.json",
    `[{"name":"a","addresses":"::/0","owner":"olga"},{"name":"b","addresses":"::/0","owner":"walt"}]`,
  )
  var server = start()
  for author in team_engineers() {
    for _ in 0..100 { _ = propose_to_walt(author) }
  }

  id = propose_to_walt("eve")
  landed = match by {
    :approval => approve(id, 0, "walt")
    :reopening => {
      // Without Walt's zone, no owner is awaited.
      _ = as_author("withdraw", id)
      _ = exec.stop(server, :kill, 0s)
      io.save("zones.json", `[{"name":"a","addresses":"::/0","owner":"olga"}]`)
      server = start()
      as_author("reopen", id)
    }
  }

  if landed.status != "applied" { panic("good rules didn't land") }

  _ = exec.stop(server, :kill, 0s)
  server = start()
  if client("aud").get_json<Rules>("/rules").rules.size != 100 { panic("the landing was lost") }
  if client("aud").get_json<Proposals>("/proposals?waiting_for=olga").proposals.is_empty() {
    panic("Olga's approvals didn't lapse")
  }

  stop_cleanly(server, 60s)
}
