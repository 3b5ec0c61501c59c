// The HTTP API. A handler's first parameter says who may call it.
import error
import json { Json }
import system
import server/http { Request, Response, SignedIn }
import server/verbs { Verbs }
import ./access { Auditor, Engineer, Owner }
import ./audit { Entry, ShownEntry, show_entry }
import ./messages { Draft, ShownProposal, show_proposal }
import ./notation { ShownRule, show_rule }
import ./paging { page_at_stage, page_of }
import ./proposal { Proposal, Reason, Stage }
import ./queries { Filter, NoQuery, require_known_names }
import ./state { database, State }
import ./stops
import ./tribunal
import ./zones { Zone }

pub fn add_routes(edit router: http.Router<Text>) {
  router.read("GET /zones", list_zones)
  router.read("GET /rules", list_rules)
  router.read("GET /proposals", list_proposals)
  router.read("GET /proposals/:id", get_proposal)
  router.read("GET /audit", list_entries)
  router.health("/healthz", () => true)

  // If one of these gave up waiting, an approval behind it could land what it was sent to stop. So
  // they have no time limit, and a busy server keeps them even if their client has left.
  router.with(http.Options { time_limit: forever, slow: :finish }, stopping => {
    stopping.write("POST /proposals/:id/withdraw", withdraw)
    stopping.write("POST /proposals/:id/decline", decline)
  })

  // These may search the whole list, which can take many seconds.
  router.with(http.Options { cpu: 10s, time_limit: 60s }, group => {
    group.write("POST /proposals", propose)
    group.write("POST /proposals/:id/revise", revise)

    // A landing holds a few copies of each proposal whose approvals it lapses, and 5,000 of the
    // largest would pass a request's usual limit. The server's own limit still applies.
    group.with(http.Options { memory: system.no_limit }, landing => {
      landing.write("POST /proposals/:id/approve", approve)
      landing.write("POST /proposals/:id/reopen", reopen)
    })
  })
}

data Zones is Json { zones: List<Zone> }

fn list_zones(_: SignedIn<Text>, request: Request) -> Zones {
  require_known_names<NoQuery>(request)
  database.read(request, state => Zones { zones: state.zones })
}

// The list comes whole, since its pages could be from different versions.
data Rules is Json { version: Int, rules: List<ShownRule> }

fn list_rules(_: SignedIn<Text>, request: Request) -> Rules {
  require_known_names<NoQuery>(request)
  database.read(request, state => Rules {
    version: state.version,
    rules: state.rules.map(show_rule),
  })
}

type PageSize = Int where 1 <= it <= 200

data ProposalQuery {
  status: Stage? = none,
  waiting_for: Filter? = none,  // an owner's name
  from: Text = "",
  limit: PageSize = 50,
}

ProposalQuery is http.Query { null_is_none = false }

data Proposals { proposals: List<ShownProposal>, next: Text? }
Proposals is Json { writes_null = true }

fn list_proposals(_: SignedIn<Text>, request: Request, query: ProposalQuery) -> Proposals {
  require_known_names<ProposalQuery>(request)
  database.read(request, state => {
    ProposalQuery { from, limit, .. } = query
    page = if query.status is some(stage) {
      page_at_stage(state, stage, from, limit, (id, it) => query.show(id, it, state.zones))
    } else {
      page_of(state.proposals.all(), from, limit, (id, it) => query.show(id, it, state.zones))
    }

    Proposals { proposals: page.items, next: page.next }
  })
}

// Returns none if the query leaves this proposal out.
fn ProposalQuery.show(self, id: Str, proposal: Proposal, zones: [Zone]) -> ShownProposal? {
  shown = show_proposal(id, proposal, zones)
  owner = @waiting_for else return shown
  if shown.waiting_for.any(zone => zone.owner == owner) { shown } else { none }
}

fn get_proposal(_: SignedIn<Text>, request: Request, id: Str) -> ShownProposal {
  require_known_names<NoQuery>(request)
  database.read(request, state => show_saved(state, id))
}

fn show_saved(state: State, id: Str) -> ShownProposal {
  show_proposal(id, error.found(state.proposals.get(id)), state.zones)
}

data AuditQuery {
  proposal: Filter? = none,
  by: Filter? = none,
  from: Text = "",
  limit: PageSize = 50,
}

AuditQuery is http.Query { null_is_none = false }

data Entries { entries: List<ShownEntry>, next: Text? }
Entries is Json { writes_null = true }

fn list_entries(_: Auditor, request: Request, query: AuditQuery) -> Entries {
  require_known_names<AuditQuery>(request)
  database.read(request, state => {
    AuditQuery { from, limit, .. } = query
    page = if query.proposal is some(id) {
      rows = state.log.all_with_key(it => it.proposal, id)
      page_of(rows, from, limit, (number, entry) => query.show(number, entry))
    } else {
      page_of(state.log.all(), from, limit, (number, entry) => query.show(number, entry))
    }

    Entries { entries: page.items, next: page.next }
  })
}

fn AuditQuery.show(self, number: Int, entry: Entry) -> ShownEntry? {
  if @by is some(name) and name != entry.by { none } else { show_entry(number, entry) }
}

// A proposal that's rejected is saved too, so it gets 201, and its status says what happened.
fn propose(engineer: Engineer, request: Request, draft: Draft) -> Response {
  database.write(request, engineer.caller, (state, tx) => {
    id = tx.new_id()
    tribunal.propose(edit state, tx, id, draft.resolve(state.rules, id), draft.reason)
    http.json_of(201, show_saved(state, id))
  })
}

fn revise(engineer: Engineer, request: Request, id: Str, draft: Draft) -> Response {
  database.write(request, engineer.caller, (state, tx) => {
    // This comes first, since a draft's faults are beside the point if it couldn't be saved anyway.
    _ = tribunal.editable(state, tx.user_id, id)
    tribunal.revise(edit state, tx, id, draft.resolve(state.rules, id), draft.reason)
    http.json_of(200, show_saved(state, id))
  })
}

fn withdraw(engineer: Engineer, request: Request, id: Str) -> Response {
  stops.make(id, () => database.write(request, engineer.caller, (state, tx) => {
    tribunal.withdraw(edit state, tx, id)
    http.json_of(200, show_saved(state, id))
  }))
}

fn reopen(engineer: Engineer, request: Request, id: Str) -> Response {
  stops.wait_for_earlier(id)
  database.write(request, engineer.caller, (state, tx) => {
    tribunal.reopen(edit state, tx, id)
    http.json_of(200, show_saved(state, id))
  })
}

// Owners say which revision they read, so that one made in the meantime doesn't get their answer.
// An approval says which version of the list they read too, for the same reason.
pub data Approving is Json { revision: Int, version: Int }
pub data Declining is Json { revision: Int, reason: Reason = "" }

fn approve(owner: Owner, request: Request, id: Str, body: Approving) -> Response {
  stops.wait_for_earlier(id)
  database.write(request, owner.caller, (state, tx) => {
    tribunal.approve(edit state, tx, id, body.revision, body.version)
    http.json_of(200, show_saved(state, id))
  })
}

fn decline(owner: Owner, request: Request, id: Str, body: Declining) -> Response {
  stops.make(id, () => database.write(request, owner.caller, (state, tx) => {
    tribunal.decline(edit state, tx, id, body.revision, body.reason)
    http.json_of(200, show_saved(state, id))
  }))
}
