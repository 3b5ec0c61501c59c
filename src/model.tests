// Runs generated requests on the server and on a plain model, which shares no code with it. Proofs
// stop at the saved data, so this is what compares what was sent with what callers are shown.
import json
import server/scenarios { Reply, kill, start }
import ./scenes {
  after, allowing, approve, before, blocking, decline, land, look_up, moving, office, outside,
  person, propose, removing, reopen, revise, story, together, web, with_server, withdraw,
}

table Ports | first: Int | last: Int | text: Str {
  low       | 1          | 1         | "1"
  high      | 2          | 2         | "2"
  both      | 1          | 2         | "1-2"
  wide      | 1          | 3         | "1-3"
}

// Every rule is from Olga's office, and one that goes to the web zone needs Walt too.
data Sketch { is_to_web: Bool, ports: Ports, is_block: Bool }

// Counts back from the newest proposal, or from the end of the list, and wraps around.
type Pick = Int where 0 <= it <= 2

type Spot = first | last | before(Pick) | after(Pick)
type Plan = add(Sketch, Spot) | move(Pick, Spot) | remove(Pick)
type Wish = one(Plan) | several(Plan, Plan?, Plan?)
type Owner = olga | walt

// A proposal is followed by some approvals, since few would land by chance.
type Action =
  | propose(Wish, Owner?)
  | land(Wish)
  | revise(Pick, Wish)
  | withdraw(Pick)
  | reopen(Pick)
  | shelve(Pick, Wish?, Owner?)  // Any wish lands, and any owner declines, while it's withdrawn.
  | approve(Pick, Owner)
  | approve_old(Pick, Owner)
  | approve_late(Pick, Owner, Pick)  // The last is which of the older versions they read.
  | decline(Pick, Owner)
  | crash

type Actions = List<Action> where it.size <= 14

data Line { id: Text, sketch: Sketch }

// `place` is "first", "last", "before" or "after", or "" for a removal.
data Edit { line: Line, is_new: Bool, place: Text, neighbor: Text = "" }

// Until the server has given them ids, the rules that it adds are called "#1", "#2" and so on.
data Request { edits: List<Edit>, is_list: Bool }

data Case {
  id: Text,
  request: Request,
  revision: Int = 1,
  status: Text = "pending",
  approvers: List<Text> = [],
  is_declined: Bool = false,  // at this revision
  is_outdated: Bool = false,  // A related change has landed since its approvers approved.
  story: List<Text> = [],
}

// `landed` has the rules of each proposal that has landed, so its size is the version.
data Model { lines: List<Line> = [], landed: List<List<Line>> = [], cases: List<Case> = [] }

fn Sketch.catches(self, is_to_web: Bool, port: Int) -> Bool {
  @is_to_web == is_to_web and @ports.first <= port <= @ports.last
}

fn Request.owners(self) -> List<Text> {
  if @edits.any(it => it.line.sketch.is_to_web) { ["olga", "walt"] } else { ["olga"] }
}

fn has_shadow(lines: [Line]) -> Bool {
  var winners = Set<Text>()
  for is_to_web in [true, false] {
    for port in 1..=3 {
      if lines.first_where(it => it.sketch.catches(is_to_web, port)) is some(it) {
        winners.add(it.id)
      }
    }
  }

  winners.size < lines.size
}

fn Edit.done_to(self, lines: [Line]) -> List<Line>? {
  if not @is_new and not lines.has(@line) { return none }
  var rest = lines.filter(it => it != @line)
  match @place {
    "first" => rest.insert(0, @line)
    "last" => rest.push(@line)
    "before" => rest.insert(try rest.find_where(it => it.id == @neighbor), @line)
    "after" => rest.insert((try rest.find_where(it => it.id == @neighbor)) + 1, @line)
    else => {}
  }

  rest
}

fn Edit.rests_on(self, landed: Line) -> Bool {
  mine = @line.sketch
  @neighbor == landed.id or [1, 2, 3].any(port => {
    mine.catches(mine.is_to_web, port) and landed.sketch.catches(mine.is_to_web, port)
  })
}

fn Edit.draft(self) -> Text {
  if @place == "" { return removing(@line.id) }
  place = if @neighbor == "" {
    json.quote(@place)
  } else {
    json.object().put(@place, @neighbor).finish()
  }

  if not @is_new { return moving(@line.id, place) }
  Sketch { is_to_web, ports, is_block } = @line.sketch
  destination = if is_to_web { web } else { outside }
  if is_block {
    blocking(office, destination, ports.text, place)
  } else {
    allowing(office, destination, ports.text, place)
  }
}

fn Request.done_to(self, lines: [Line]) -> List<Line>? {
  var done = copy lines
  for it in @edits { done = try it.done_to(done) }
  done
}

fn Request.rests_on(self, landed: [Line]) -> Bool {
  landed.any(line => @edits.any(it => it.rests_on(line)))
}

fn Request.draft(self) -> Text {
  if @is_list { together(@edits.map(it => it.draft())) } else { @edits[0].draft() }
}

// Where a reply shows this edit.
fn Request.path(self, at: Int) -> Text {
  if @is_list { "changes.{at}" } else { "change" }
}

// Gives each new rule the id that the reply shows, which no other rule may have had.
fn Model.with_ids(self, take request: Request, reply: Reply) -> Request {
  for at in 0..request.edits.size {
    if not request.edits[at].is_new { continue }
    id = reply.text_at(if request.is_list { "changes.{at}.rule.id" } else { "id" })
    expect @landed.all(lines => lines.all(line => line.id != id))
    expect request.edits.all(it => it.line.id != id)
    request.edits[at].line.id = id
    for edit later in request.edits {
      if later.neighbor == "#{at + 1}" { later.neighbor = id }
    }
  }

  request
}

fn picked(size: Int, pick: Pick) -> Int? {
  if size == 0 { none } else { size - 1 - pick % size }
}

// Returns none if the list has no rule for the plan to name.
fn Model.edit_for(self, plan: Plan, so_far: Request) -> Edit? {
  unchanged = @lines.filter(line => so_far.edits.all(it => it.line != line))
  (line, spot) = match plan {
    :add(sketch, spot) => (Line { id: "#{so_far.edits.size + 1}", sketch }, spot)
    :move(pick, spot) => (copy unchanged[try picked(unchanged.size, pick)], spot)
    :remove(pick) => return Edit {
      line: unchanged[try picked(unchanged.size, pick)],
      is_new: false,
      place: "",
    }
  }

  others = (try so_far.done_to(@lines)).filter(it => it != line)
  (place, neighbor) = match spot {
    :first => ("first", "")
    :last => ("last", "")
    :before(pick) => ("before", others[try picked(others.size, pick)].id[..])
    :after(pick) => ("after", others[try picked(others.size, pick)].id[..])
  }

  Edit { line, is_new: plan is :add(_, _), place, neighbor }
}

fn Model.request_for(self, wish: Wish) -> Request? {
  plans: List<Plan> = match wish {
    :one(plan) => [plan]
    :several(first, second, third) => [some(first), second, third].filter_map(it => it)
  }

  var request = Request { edits: [], is_list: wish is not :one(_) }
  for plan in plans {
    next = try @edit_for(plan, request)
    request.edits.push(next)
  }

  request
}

fn Model.conclude(edit self, at: Int, by: Str, status: Str) {
  @cases[at].status = status
  @cases[at].story.push("{by} {status}")
}

fn Model.hear(edit self, at: Int, by: Str) {
  Case { request, approvers, .. } = copy @cases[at]
  lines = request.done_to(@lines) else return @conclude(at, by, "rejected")
  if has_shadow(lines) { return @conclude(at, by, "rejected") }
  if not request.owners().all(owner => approvers.has(owner)) { return }

  @lines = lines
  changed = request.edits.map(it => copy it.line)
  @landed.push(changed)
  @conclude(at, by, "applied")
  for edit other in @cases {
    if other.approvers.size > 0 and other.request.rests_on(changed) { other.is_outdated = true }
    if other.status == "pending" { other.lapse_if_outdated(by) }
  }
}

fn Case.lapse_if_outdated(edit self, by: Str) {
  if not @is_outdated { return }
  @is_outdated = false
  @approvers.clear()
  @story.push("{by} approvals_lapsed")
}

// Checks the status of an owner's reply, and returns whether their answer counts.
fn Case.accepts(self, owner: Owner, reply: Reply, is_in_time: Bool) -> Bool {
  has_say = @request.owners().has(owner.name)
  counts = has_say and is_in_time
  expect reply.status() == if counts { 200 } else if has_say { 409 } else { 403 }
  counts
}

// The same for its author's revision or withdrawal.
fn Case.is_editable(self, reply: Reply) -> Bool {
  is_final = @status == "applied" or @status == "withdrawn"
  expect reply.status() == if is_final { 409 } else { 200 }
  not is_final
}

fn Model.propose(edit self, wish: Wish, approvers: [Owner]) {
  request = @request_for(wish) else return
  reply = propose(request.draft())
  @cases.push(Case {
    id: reply.text_at("id"),
    request: @with_ids(request, reply),
    story: ["eve proposed"],
  })

  @hear(@cases.size - 1, "eve")
  for owner in approvers { @approve(0, owner, 0) }
}

fn Model.approve(
  edit self,
  pick: Pick,
  owner: Owner,
  revisions_behind: Int,
  versions_behind: Int = 0,
) {
  at = picked(@cases.size, pick) else return
  edit case = @cases[at]
  revision = case.revision - revisions_behind
  version = @landed.size - versions_behind
  reply = approve(owner.name, case.id, revision, version)
  if version < 0 {
    expect reply.status() == 400
    return
  }

  is_stale = @landed[version..].any(lines => case.request.rests_on(lines))
  is_in_time = case.status == "pending" and revision == case.revision and not is_stale
  if not case.accepts(owner, reply, is_in_time) { return }
  if not case.approvers.has(owner.name) {
    case.approvers.push(owner.name)
    case.story.push("{owner} approved")
  }

  @hear(at, owner.name)
}

fn Model.decline(edit self, at: Int, owner: Owner) {
  edit case = @cases[at]
  reply = decline(owner.name, case.id, case.revision)
  if not case.accepts(owner, reply, case.status != "applied" and not case.is_declined) { return }
  case.is_declined = true
  case.story.push("{owner} declined")
  if case.status != "withdrawn" { case.status = "declined" }
}

fn Model.withdraw(edit self, at: Int) {
  if @cases[at].is_editable(withdraw(@cases[at].id)) { @conclude(at, "eve", "withdrawn") }
}

fn Model.reopen(edit self, at: Int) {
  edit case = @cases[at]
  expect reopen(case.id).status() == if case.status == "withdrawn" { 200 } else { 409 }
  if case.status != "withdrawn" { return }
  case.story.push("eve reopened")
  case.status = if case.is_declined { "declined" } else { "pending" }
  if case.is_declined { return }
  case.lapse_if_outdated("eve")
  @hear(at, "eve")
}

fn Model.act(edit self, action: Action) {
  match action {
    :propose(wish, some(owner)) => @propose(wish, [owner])
    :propose(wish, none) => @propose(wish, [])
    :land(wish) => @propose(wish, Owner.all)
    :approve(pick, owner) => @approve(pick, owner, 0)
    :approve_old(pick, owner) => @approve(pick, owner, 1)
    :approve_late(pick, owner, older) => @approve(pick, owner, 0, older + 1)
    :revise(pick, wish) => {
      at = picked(@cases.size, pick) else return
      request = @request_for(wish) else return
      Case { id, revision, story: told, .. } = copy @cases[at]
      reply = revise(id, request.draft())
      if not @cases[at].is_editable(reply) { return }
      @cases[at] = Case {
        id,
        request: @with_ids(request, reply),
        revision: revision + 1,
        story: told + ["eve revised"],
      }

      @hear(at, "eve")
    }
    :withdraw(pick) => @withdraw(picked(@cases.size, pick) else return)
    :reopen(pick) => @reopen(picked(@cases.size, pick) else return)
    :shelve(pick, meanwhile, decliner) => {
      at = picked(@cases.size, pick) else return
      @withdraw(at)
      if meanwhile is some(wish) { @propose(wish, Owner.all) }
      if decliner is some(owner) { @decline(at, owner) }
      @reopen(at)
    }
    :decline(pick, owner) => @decline(picked(@cases.size, pick) else return, owner)
    :crash => {
      kill()
      start([])
    }
  }
}

fn Line.expect_at(self, reply: Reply, path: Str) {
  expect reply.text_at("{path}.id") == @id
  expect reply.text_at("{path}.action") == if @sketch.is_block { "block" } else { "allow" }
  expect reply.text_at("{path}.destination") == if @sketch.is_to_web { web } else { outside }
  expect reply.text_at("{path}.ports") == @sketch.ports.text
}

fn Model.expect_shown(self) {
  listed = person("aud").get("/rules")
  expect listed.int_at("version") == @landed.size and listed.int_at("rules.size") == @lines.size
  for at, line in @lines { line.expect_at(listed, "rules.{at}") }

  for case in @cases {
    shown = look_up(case.id)
    expect shown.text_at("status") == case.status and shown.int_at("revision") == case.revision
    expect story(case.id) == case.story.join(", ")
    expect List.filled_by(shown.int_at("approvals.size"), at => shown.text_at("approvals.{at}.by"))
      == case.approvers

    // What an owner reads is the changes that were sent.
    if case.request.is_list {
      expect shown.int_at("changes.size") == case.request.edits.size
    }

    for at, it in case.request.edits {
      (sent, path) = (json.parse(it.draft()), case.request.path(at))
      expect shown.text_at("{path}.kind") == sent.at("change").at("kind").text()
      it.line.expect_at(shown, "{path}.rule")
      if it.place != "" {
        expect shown.json_at("{path}.place") == sent.at("change").at("place").json()
      }
    }
  }
}

test "the server agrees with a plain model" (actions: Actions) with scenarios {
  set_time_limit(5m)
  with_server(() => {
    // Two rules to move and to name, and a half-approved proposal whose approval can lapse.
    var model = Model {}
    model.act(:land(:one(:add(Sketch { is_to_web: true, ports: :low, is_block: true }, :last))))
    model.act(:land(:one(:add(Sketch { is_to_web: false, ports: :both, is_block: false }, :last))))
    model.act(
      :propose(
        :one(:add(Sketch { is_to_web: true, ports: :both, is_block: false }, :after(0))),
        :walt,
      )
    )
    for action in actions {
      model.act(action)
      model.expect_shown()
    }
  })
}
