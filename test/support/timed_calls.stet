// Requests that are sent side by side, each at its own time, to keep the built server busy.
import json { Json }
import tasks
import web
import ./driver { approve, client, send_draft }
import ./hard_lists { office_to_web }

// A request that's sent `at` this time, and what it has to get: a status, an error's code, or
// anything if it's "".
pub data Call { at: Duration, by: Text, path: Url, body: Text, gets: Text = "" }

data Outcome is Json { status: Text = "", error: Text = "" }

pub fn Call.make(self) {
  _ = tasks.sleep(@at)

  // If any answer will do, the client leaves without it.
  timeout = if @gets == "" { 5s } else { 5m }
  sent = client(@by).send(@path, web.Request { method: "POST", body: :json(@body), timeout })
  if @gets == "" { return }
  :response(reply) = sent else panic("there was no reply")
  outcome = json.decode<Outcome>(reply.body)
  if outcome.status + outcome.error != @gets { panic("{@by} got {outcome} for {@path}") }
}

pub fn proposing(by: Str, change: Str) -> Call {
  Call { at: 0s, by, path: "/proposals", body: "\{\"change\":{change}}" }
}

pub fn approving(at: Duration, by: Str, id: Str, version: Int, gets: Str) -> Call {
  body = json.object().put("revision", 1).put("version", version).finish()
  Call { at, by, path: "/proposals/{id}/approve", body, gets }
}

pub fn declining(at: Duration, id: Str, gets: Str = "declined") -> Call {
  Call { at, by: "olga", path: "/proposals/{id}/decline", body: `{"revision":1}`, gets }
}

// Returns the id of a proposal of Eve's that Olga has approved, and that waits for Walt.
pub fn half_approved(port: Int, version: Int) -> Text {
  id = send_draft("change", office_to_web(port)).id
  if approve(id, version).status != "pending" { panic("a proposal didn't wait for Walt") }
  id
}
