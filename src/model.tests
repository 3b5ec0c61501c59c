// Runs generated requests on the server and on a plain model, which shares no code with it. Proofs
// stop at the saved data, so this is what compares what was sent with what callers are shown.
import json
import server/scenarios { Reply, kill, start }
import ./scenes {
  adding, approve, decline, look_up, moving, outside, person, propose, removing, revise, story, web,
  withdraw, with_server,
}

table Ports | first: Int | last: Int | text: Str {
  low       | 1          | 1         | "1"
  high      | 2          | 2         | "2"
  both      | 1          | 2         | "1-2"
  wide      | 1          | 3         | "1-3"
}

// Every rule is from Olga's office, and one that goes to the web zone needs Walt too.
data Sketch { is_to_web: Bool, ports: Ports, is_block: Bool }

// Counts back from the newest proposal, or from the end of the list, and wraps around.
type Pick = Int where 0 <= it <= 2

type Spot = first | last | before(Pick) | after(Pick)
type Plan = add(Sketch, Spot) | move(Pick, Spot) | remove(Pick)
type Owner = olga | walt

// A proposal is followed by some approvals, since few would land by chance.
type Action =
  | propose(Plan, Owner?)
  | land(Plan)
  | revise(Pick, Plan)
  | withdraw(Pick)
  | approve(Pick, Owner)
  | approve_old(Pick, Owner)
  | approve_late(Pick, Owner, Pick)  // The last is which of the older versions they read.
  | decline(Pick, Owner)
  | crash

type Actions = List<Action> where it.size <= 14

data Line { id: Text, sketch: Sketch }

// `place` is "first", "last", "before" or "after", or "" for a removal.
data Edit { line: Line, is_new: Bool, place: Text, neighbor: Text = "" }

data Case {
  id: Text,
  request: Edit,
  revision: Int = 1,
  status: Text = "pending",
  approvers: List<Text> = [],
  story: List<Text> = [],
}

// `landed` has the rule of each change that has landed, so its size is the version.
data Model { lines: List<Line> = [], landed: List<Line> = [], cases: List<Case> = [] }

fn Sketch.catches(self, is_to_web: Bool, port: Int) -> Bool {
  @is_to_web == is_to_web and @ports.first <= port <= @ports.last
}

fn Sketch.owners(self) -> List<Text> {
  if @is_to_web { ["olga", "walt"] } else { ["olga"] }
}

fn has_shadow(lines: [Line]) -> Bool {
  var winners = Set<Text>()
  for is_to_web in [true, false] {
    for port in 1..=3 {
      if lines.first_where(it => it.sketch.catches(is_to_web, port)) is some(it) {
        winners.add(it.id)
      }
    }
  }

  winners.size < lines.size
}

fn Edit.done_to(self, lines: [Line]) -> List<Line>? {
  if not @is_new and not lines.has(@line) { return none }
  var rest = lines.filter(it => it != @line)
  match @place {
    "first" => rest.insert(0, @line)
    "last" => rest.push(@line)
    "before" => rest.insert(try rest.find_where(it => it.id == @neighbor), @line)
    "after" => rest.insert((try rest.find_where(it => it.id == @neighbor)) + 1, @line)
    else => {}
  }

  rest
}

fn Edit.rests_on(self, landed: Line) -> Bool {
  mine = @line.sketch
  @neighbor == landed.id or [1, 2, 3].any(port => {
    mine.catches(mine.is_to_web, port) and landed.sketch.catches(mine.is_to_web, port)
  })
}

fn Edit.draft(self) -> Text {
  if @place == "" { return removing(@line.id) }
  place = if @neighbor == "" {
    json.quote(@place)
  } else {
    json.object().put(@place, @neighbor).finish()
  }

  if not @is_new { return moving(@line.id, place) }
  draft = adding(if @line.sketch.is_to_web { web } else { outside }, @line.sketch.ports.text, place)
  if @line.sketch.is_block { draft.replace("allow", "block") } else { draft }
}

fn picked(size: Int, pick: Pick) -> Int? {
  if size == 0 { none } else { size - 1 - pick % size }
}

// Returns none if the list has no rule for the plan to name. A new rule has no id yet.
fn Model.edit_for(self, plan: Plan) -> Edit? {
  (line, spot) = match plan {
    :add(sketch, spot) => (Line { id: "", sketch }, spot)
    :move(pick, spot) => (copy @lines[try picked(@lines.size, pick)], spot)
    :remove(pick) => return Edit {
      line: @lines[try picked(@lines.size, pick)],
      is_new: false,
      place: "",
    }
  }

  others = @lines.filter(it => it != line)
  (place, neighbor) = match spot {
    :first => ("first", "")
    :last => ("last", "")
    :before(pick) => ("before", others[try picked(others.size, pick)].id[..])
    :after(pick) => ("after", others[try picked(others.size, pick)].id[..])
  }

  Edit { line, is_new: plan is :add(_, _), place, neighbor }
}

fn Model.conclude(edit self, at: Int, by: Str, status: Str) {
  @cases[at].status = status
  @cases[at].story.push("{by} {status}")
}

fn Model.hear(edit self, at: Int, by: Str) {
  if @cases[at].request.is_new { @cases[at].request.line.id = @cases[at].id }
  Case { request, approvers, .. } = copy @cases[at]
  lines = request.done_to(@lines) else return @conclude(at, by, "rejected")
  if has_shadow(lines) { return @conclude(at, by, "rejected") }
  if not request.line.sketch.owners().all(owner => approvers.has(owner)) { return }

  @lines = lines
  @landed.push(request.line)
  @conclude(at, by, "applied")
  for edit other in @cases {
    if other.status == "pending"
        and other.approvers.size > 0
        and other.request.rests_on(request.line) {
      other.approvers.clear()
      other.story.push("{by} approvals_lapsed")
    }
  }
}

// Checks the status of an owner's reply, and returns whether their answer counts.
fn Case.accepts(self, owner: Owner, revision: Int, reply: Reply, is_stale: Bool = false) -> Bool {
  has_say = @request.line.sketch.owners().has(owner.name)
  counts = has_say and @status == "pending" and revision == @revision and not is_stale
  expect reply.status() == if counts { 200 } else if has_say { 409 } else { 403 }
  counts
}

// The same for its author's revision or withdrawal.
fn Case.is_editable(self, reply: Reply) -> Bool {
  is_final = @status == "applied" or @status == "withdrawn"
  expect reply.status() == if is_final { 409 } else { 200 }
  not is_final
}

fn Model.propose(edit self, plan: Plan, approvers: [Owner]) {
  request = @edit_for(plan) else return
  @cases.push(Case { id: propose(request.draft()).text_at("id"), request, story: ["eve proposed"] })
  @hear(@cases.size - 1, "eve")
  for owner in approvers { @approve(0, owner, 0) }
}

fn Model.approve(
  edit self,
  pick: Pick,
  owner: Owner,
  revisions_behind: Int,
  versions_behind: Int = 0,
) {
  at = picked(@cases.size, pick) else return
  edit case = @cases[at]
  revision = case.revision - revisions_behind
  version = @landed.size - versions_behind
  reply = approve(owner.name, case.id, revision, version)
  if version < 0 {
    expect reply.status() == 400
    return
  }

  is_stale = @landed[version..].any(line => case.request.rests_on(line))
  if not case.accepts(owner, revision, reply, is_stale) { return }
  if not case.approvers.has(owner.name) {
    case.approvers.push(owner.name)
    case.story.push("{owner} approved")
  }

  @hear(at, owner.name)
}

fn Model.act(edit self, action: Action) {
  match action {
    :propose(plan, some(owner)) => @propose(plan, [owner])
    :propose(plan, none) => @propose(plan, [])
    :land(plan) => @propose(plan, Owner.all)
    :approve(pick, owner) => @approve(pick, owner, 0)
    :approve_old(pick, owner) => @approve(pick, owner, 1)
    :approve_late(pick, owner, older) => @approve(pick, owner, 0, older + 1)
    :revise(pick, plan) => {
      at = picked(@cases.size, pick) else return
      request = @edit_for(plan) else return
      Case { id, revision, story: told, .. } = copy @cases[at]
      if not @cases[at].is_editable(revise(id, request.draft())) { return }
      @cases[at] = Case { id, request, revision: revision + 1, story: told + ["eve revised"] }
      @hear(at, "eve")
    }
    :withdraw(pick) => {
      at = picked(@cases.size, pick) else return
      if @cases[at].is_editable(withdraw(@cases[at].id)) { @conclude(at, "eve", "withdrawn") }
    }
    :decline(pick, owner) => {
      at = picked(@cases.size, pick) else return
      reply = decline(owner.name, @cases[at].id, @cases[at].revision)
      if @cases[at].accepts(owner, @cases[at].revision, reply) {
        @conclude(at, owner.name, "declined")
      }
    }
    :crash => {
      kill()
      start([])
    }
  }
}

fn Line.expect_at(self, reply: Reply, path: Str) {
  expect reply.text_at("{path}.id") == @id
  expect reply.text_at("{path}.action") == if @sketch.is_block { "block" } else { "allow" }
  expect reply.text_at("{path}.destination") == if @sketch.is_to_web { web } else { outside }
  expect reply.text_at("{path}.ports") == @sketch.ports.text
}

fn Model.expect_shown(self) {
  listed = person("aud").get("/rules")
  expect listed.int_at("version") == @landed.size and listed.int_at("rules.size") == @lines.size
  for at, line in @lines { line.expect_at(listed, "rules.{at}") }

  for case in @cases {
    shown = look_up(case.id)
    expect shown.text_at("status") == case.status and shown.int_at("revision") == case.revision
    expect story(case.id) == case.story.join(", ")
    expect List.filled_by(shown.int_at("approvals.size"), at => shown.text_at("approvals.{at}.by"))
      == case.approvers

    // What an owner reads is the change that was sent.
    sent = json.parse(case.request.draft())
    expect shown.text_at("change.kind") == sent.at("change").at("kind").text()
    case.request.line.expect_at(shown, "change.rule")
    if case.request.place != "" {
      expect shown.json_at("change.place") == sent.at("change").at("place").json()
    }
  }
}

test "the server agrees with a plain model" (actions: Actions) with scenarios {
  set_time_limit(5m)
  with_server(() => {
    // Two rules to move and to name, and a half-approved proposal whose approval can lapse.
    var model = Model {}
    model.act(:land(:add(Sketch { is_to_web: true, ports: :low, is_block: true }, :last)))
    model.act(:land(:add(Sketch { is_to_web: false, ports: :both, is_block: false }, :last)))
    model.act(
      :propose(:add(Sketch { is_to_web: true, ports: :both, is_block: false }, :after(0)), :walt)
    )
    for action in actions {
      model.act(action)
      model.expect_shown()
    }
  })
}
