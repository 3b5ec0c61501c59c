// These tests break each rule that `State.rules` runs, on purpose. The routes never do, so nothing
// else would notice if a rule were weakened or removed.
import json
import ./audit { Consent, Event, Grounds, Lapse, Remark, Subject, Version, ZoneList }
import ./proposal { Refusal, Status }
import ./small_store {
  adding, broken, eve_reopens, half_approved, removing, shelved, tx_of, walt_approves, with_rival,
  with_rival_landed,
}
import ./tribunal
import ./zones { Approval }

fn append(edit state: State, entry: Entry) { state.log.insert(state.log.size() + 1, entry) }

// Logs this about "p", whether or not it happened.
fn tell(edit state: State, by: Str, event: Event, revision: Int = 1) {
  subject = Subject { proposal: "p", revision, bundle: adding(80) }
  append(edit state, Entry { at: Moment.epoch(), by, subject, event })
}

// Edits "p" and logs something about it, as a route with a bug might.
fn tamper(edit state: State, change: fn(edit Proposal)) {
  _ = state.proposals.update("p", change)
  tell(edit state, "", :revised(Remark { reason: "" }))
}

test "the list changes only by what every owner approved" {
  expect broken("walt", state => walt_approves(edit state)) == ""
  expect broken("eve", state => state.rules.push(adding(80).changes[0].rule))
    .contains("only when a proposal lands")

  too_soon = broken("olga", state => {
    tamper(edit state, it => it.status = :applied(1))
    state.rules.push(adding(80).changes[0].rule)
  })

  expect too_soon.contains("every owner approved")

  swapped = broken("walt", state => {
    walt_approves(edit state)
    state.rules[0].action = :block
  })

  expect swapped.contains("every owner approved")
}

// Lands "p" by hand, whatever its status and its approvals.
fn force_landing(edit state: State) {
  state.version += 1
  version = state.version
  tamper(edit state, it => it.status = :applied(version))
  state.rules.push(adding(80).changes[0].rule)
}

test "a change that touches no zone doesn't land" {
  var zoneless = half_approved()
  zoneless.zones.clear()
  expect broken("eve", state => force_landing(edit state), zoneless).contains("touches a zone")

  without_walt = broken("", state => {
    _ = state.zones.pop()
    force_landing(edit state)
  })

  expect without_walt.contains("touches a zone")
}

test "an approval can't be forged, or carried over to another change" {
  expect broken("eve", state => walt_approves(edit state)).contains("comes from its giver")
  expect broken("eve", state => tamper(edit state, it => it.bundle = adding(22)))
    .contains("this very change")
  expect broken("eve", state => tamper(edit state, it => it.revision = 2))
    .contains("this very change")
}

test "only its author writes or withdraws a proposal" {
  expect broken("eve", state => tribunal.withdraw(edit state, tx_of("eve"), "p")) == ""
  expect broken("ed", state => tribunal.withdraw(edit state, tx_of("eve"), "p"))
    .contains("its author")
  expect broken("ed", state => tribunal.revise(edit state, tx_of("eve"), "p", adding(22), ""))
    .contains("its author")
  expect broken("ed", state => tamper(edit state, it => it.author = "ed")).contains("its author")
}

test "a proposal is never deleted, or edited once it's applied" {
  expect broken("eve", state => state.proposals.remove("p")).contains("never deleted")
  var landed = half_approved()
  walt_approves(edit landed)
  expect broken("eve", state => tamper(edit state, it => it.status = :pending), landed)
    .contains("once it's applied")
}

test "only its author reopens a proposal, and only as it was" {
  start = some(shelved(half_approved()))
  expect broken("eve", state => eve_reopens(edit state), start) == ""
  expect broken("ed", state => eve_reopens(edit state), start).contains("its author")
  expect broken("eve", state => tamper(edit state, it => it.reason = "x"), start)
    .contains("only reopened")

  revised = broken("eve", start: start, make_edit: state => {
    eve_reopens(edit state)
    tribunal.revise(edit state, tx_of("eve"), "p", adding(22), "")
  })

  expect revised.contains("as it was")
}

// Edits "p", and drops its approvals so that they aren't what's wrong.
fn rewrite(edit state: State, change: fn(edit Proposal)) {
  tamper(edit state, it => {
    it.approvals.clear()
    change(edit it)
  })
}

test "a revision's number stands for one text" {
  expect broken("eve", state => tribunal.revise(edit state, tx_of("eve"), "p", adding(22), ""))
    == ""
  expect broken("eve", state => rewrite(edit state, it => it.bundle = adding(22)))
    .contains("next revision")
  expect broken("eve", state => rewrite(edit state, it => it.reason = "x"))
    .contains("next revision")
  expect broken("eve", state => rewrite(edit state, it => it.revision = each(0, 3)))
    .contains("next revision")
}

// Both owners have approved "p", but it has this status.
fn stopped_as(status: Status) -> State {
  var state = half_approved()
  _ = state.proposals.update("p", it => {
    it.approvals.push(Approval { by: "walt", zones: ["b"], at: Moment.epoch() })
    it.status = status
  })

  state
}

test "a declined or rejected proposal waits for its author to revise or withdraw it" {
  status = each(Status.declined(Refusal { by: "walt", reason: "" }), :rejected(:list_full))
  start = some(stopped_as(status))
  expect broken("olga", state => force_landing(edit state), start).contains("waits for its author")
  for name in ["olga", "eve"] {
    expect broken(name, state => tamper(edit state, it => it.status = :pending), start)
      .contains("waits for its author")
  }

  revised_by_olga = broken("olga", start: start, make_edit: state => {
    tribunal.revise(edit state, tx_of("eve"), "p", adding(80), "")
  })

  expect revised_by_olga.contains("only its author")
  expect broken(
    "eve",
    state => tribunal.revise(edit state, tx_of("eve"), "p", adding(80), ""),
    start,
  ) == ""
  expect broken("eve", state => tribunal.withdraw(edit state, tx_of("eve"), "p"), start) == ""
}

test "a reopening neither undoes a decline nor makes one" {
  var state = half_approved()
  tribunal.decline(edit state, tx_of("walt"), "p", 1, "no")
  start = some(shelved(state))
  expect broken("eve", it => eve_reopens(edit it), start) == ""

  status = each(Status.pending, :declined(Refusal { by: "olga", reason: "no" }))
  expect broken("eve", it => tamper(edit it, proposal => proposal.status = status), start)
    .contains("undoes a decline")
  expect broken("eve", it => decline_as(edit it, "walt"), shelved(half_approved()))
    .contains("nor makes one")

  as_her_own = broken("eve", start: start, make_edit: it => {
    eve_reopens(edit it)
    tell(edit it, "eve", :declined(Remark { reason: "no" }))
  })

  expect as_her_own.contains("only of what happened")
}

// Logs that "p" was declined, and does nothing else.
fn log_decline(edit state: State, by: Str, revision: Int = 1) {
  tell(edit state, by, :declined(Remark { reason: "" }), revision)
}

test "an entry alone declines only a withdrawn revision, once, for an owner with a say" {
  start = shelved(half_approved())
  expect broken("walt", it => log_decline(edit it, "walt"), copy start) == ""
  expect broken("walt", it => for _ in 0..2 { log_decline(edit it, "walt") }, copy start)
    .contains("once")

  var declined = copy start
  log_decline(edit declined, "olga")
  refusals = [
    broken("walt", it => log_decline(edit it, "walt"), declined),
    broken("walt", it => log_decline(edit it, "walt"), half_approved()),
    broken("walt", it => log_decline(edit it, "walt"), stopped_as(:rejected(:list_full))),
    broken("walt", it => log_decline(edit it, "walt", 2), copy start),
    broken("nina", it => log_decline(edit it, "nina"), copy start),
    broken("eve", it => log_decline(edit it, "eve"), copy start),
  ]

  expect refusals.all(refusal => refusal.contains("only of what happened"))
}

test "a declined proposal isn't declined again" {
  start = stopped_as(:declined(Refusal { by: "walt", reason: "" }))
  expect broken("olga", it => decline_as(edit it, "olga"), start).contains("waits for its author")
}

fn approve_for(edit state: State, by: Str, zones: [Text]) {
  tamper(edit state, it => it.approvals.push(Approval { by, zones, at: Moment.epoch() }))
}

fn decline_as(edit state: State, by: Str) {
  tamper(edit state, it => it.status = :declined(Refusal { by, reason: "" }))
}

test "only a touched zone's owner approves or declines, and never the author" {
  var state = half_approved()
  state.zones += json.decode<List<Zone>>(
    `[{"name":"far","addresses":"9.9.9.9","owner":"nina"},{"name":"own","addresses":"0.0.0.0","owner":"eve"}]`
  )
  start = some(state)
  expect broken("walt", it => walt_approves(edit it), start) == ""
  expect broken("walt", it => tribunal.decline(edit it, tx_of("walt"), "p", 1, ""), start) == ""

  approvals: List<(Str, List<Text>)> = [
    ("walt", ["b", "a"]),
    ("walt", []),
    ("nina", ["far"]),
    ("eve", ["own"]),
  ]
  for (name, zones) in approvals {
    expect broken(name, it => approve_for(edit it, name, zones), start).contains("owner decides")
  }

  for (name, signed) in [("nina", "nina"), ("eve", "eve"), ("olga", "walt")] {
    expect broken(name, it => decline_as(edit it, signed), start).contains("owner decides")
  }
}

test "each landing makes the list's next version, and nothing else does" {
  expect broken("eve", state => state.version += 1).contains("next version")
  for (version, made) in [(0, 0), (2, 2), (1, 0), (1, 2)] {
    miscounted = broken("walt", state => {
      walt_approves(edit state)
      state.version = version
      _ = state.proposals.update("p", it => it.status = :applied(made))
    })

    expect miscounted.contains("next version")
  }
}

test "approvals don't outlast a landing that they rest on" {
  start = with_rival(adding(80, "q"))
  rival = start.proposals.get("q") else panic("it was proposed")
  expect broken("walt", state => walt_approves(edit state), copy start) == ""

  kept = broken("walt", start: start, make_edit: state => {
    walt_approves(edit state)
    state.proposals.put("q", rival)
  })

  expect kept.contains("approvals lapse")
}

test "an added rule takes its proposal's id" {
  expect broken("eve", state => tribunal.propose(edit state, tx_of("eve"), "q", adding(22), ""))
    .contains("its proposal's id")
}

fn together(first: Bundle, second: Bundle) -> Bundle {
  Bundle { changes: first.changes + second.changes, form: :list }
}

test "each rule that a list of changes adds takes its own number too" {
  for id in ["q-2", "q-1", "q", "p-2"] {
    bundle = together(adding(22, "q-1"), adding(23, id))
    refusal = broken("eve", state => tribunal.propose(edit state, tx_of("eve"), "q", bundle, ""))
    expect if id == "q-2" { refusal == "" } else { refusal.contains("its proposal's id") }
  }
}

test "a proposal doesn't land in part, or leave an approval that rests on any part" {
  start = some(with_rival(together(adding(22, "q-1"), adding(80, "q-2"))))
  expect broken("walt", it => tribunal.approve(edit it, tx_of("walt"), "q", 1, 0), start) == ""

  in_part = broken("walt", start: start, make_edit: state => {
    tribunal.approve(edit state, tx_of("walt"), "q", 1, 0)
    _ = state.rules.remove(each(0, 1))
  })

  expect in_part.contains("every owner approved")

  kept = broken("walt", start: start, make_edit: state => {
    waiting = state.proposals.get("p") else panic("it was proposed")
    tribunal.approve(edit state, tx_of("walt"), "q", 1, 0)
    state.proposals.put("p", waiting)
  })

  expect kept.contains("approvals lapse")
}

test "the log misses nothing, and is only added to" {
  expect broken("aud", state => state.log.remove(2)).contains("only added to")
  expect broken("aud", state => { _ = state.log.update(2, it => it.by = "walt") })
    .contains("only added to")
  expect broken("eve", state => {
    _ = state.proposals.update("p", it => it.status = :withdrawn)
  }).contains("in the log")

  unlogged = Approval { by: "walt", zones: ["b"], at: Moment.epoch() }
  expect broken("walt", state => {
    _ = state.proposals.update("p", it => it.approvals.push(unlogged))
  }).contains("in the log")
}

// Each kind of act, by the person who may do it to `with_rival`'s proposals, and what it logs.
table Act   | by: Str | entries: Int {
  set_zones | ""      | 1
  propose   | "eve"   | 1
  reject    | "eve"   | 2
  revise    | "eve"   | 1
  withdraw  | "eve"   | 1
  reopen    | "eve"   | 1
  outdate   | "eve"   | 3
  decline   | "walt"  | 1
  overrule  | "walt"  | 1
  land      | "walt"  | 3
}

fn Act.start(self) -> State {
  state = with_rival(adding(80, "q"))
  match self {
    :reopen => shelved(state)
    :overrule => stopped_as(:rejected(:list_full))
    :outdate => with_rival_landed(shelved(state))
    else => state
  }
}

fn Act.run(self, edit state: State) {
  tx = tx_of(@by)
  match self {
    :set_zones => tribunal.set_zones(edit state, tx, [])
    :propose => tribunal.propose(edit state, tx, "r", adding(22, "r"), "why")
    :reject => tribunal.propose(edit state, tx, "r", removing(22), "why")
    :revise => tribunal.revise(edit state, tx, "p", adding(22), "why")
    :withdraw => tribunal.withdraw(edit state, tx, "p")
    :reopen => eve_reopens(edit state)
    :outdate => eve_reopens(edit state)  // Its approval lapses, and then it's rejected.
    :decline | :overrule => tribunal.decline(edit state, tx, "p", 1, "why")
    :land => tribunal.approve(edit state, tx, "p", 1, 0)  // The rival's approval lapses too.
  }
}

// Does the act, and then rewrites the entries that it logged. Returns the rule that refuses that.
fn Act.broken_by(self, rewrite_log: fn(edit List<Entry>)) -> Text {
  broken(@by, start: @start(), make_edit: state => {
    size = state.log.size()
    @run(edit state)
    var entries = state.log.all().after(size).values()
    for number in state.log.all().after(size).keys() { state.log.remove(number) }
    rewrite_log(edit entries)
    for entry in entries { append(edit state, entry) }
  })
}

test "each act's own entries pass" {
  expect each(Act.all).broken_by(_ => {}) == ""
}

test "no entry of an act can be left out" {
  for act in Act.all {
    for at in 0..act.entries {
      expect act.broken_by(entries => { _ = entries.remove(at) }).contains("is in the log")
    }
  }
}

test "no entry is repeated, or comes before its cause" {
  for act in Act.all.filter(it => it != :set_zones) {
    for at in 0..act.entries {
      expect act.broken_by(entries => entries.insert(at, copy entries[at])).contains("once")
    }
  }

  for act in [Act.reject, :land, :outdate] {
    expect act.broken_by(entries => entries.swap(0, 1)).contains("in order")
  }
}

test "an approval isn't dropped in silence" {
  dropped = broken("walt", state => {
    _ = state.proposals.update("p", it => it.approvals.clear())
    walt_approves(edit state)
  })

  expect dropped.contains("is in the log")
}

test "an entry isn't under another name, time or number" {
  act = each(Act.all)
  expect act.broken_by(entries => entries[0].by = "olga").contains("its caller")
  expect act.broken_by(entries => entries[0].at += 1ms).contains("its time")

  misnumbered = broken("eve", state => {
    tribunal.withdraw(edit state, tx_of("eve"), "p")
    last = state.log.size()
    entry = state.log.get(last) else panic("it was logged")
    state.log.remove(last)
    state.log.insert(each(0, last + 1), entry)
  })

  expect misnumbered.contains("next number")
}

test "an entry isn't about another proposal, revision or change" {
  act = each(Act.all.filter(it => it != :set_zones))
  for wrong in 0..4 {
    expect act
      .broken_by(entries => {
        edit subject = entries[0].subject else panic("it's about a proposal")
        match wrong {
          0 => subject.proposal = "q"
          1 => subject.proposal = "nothing"
          2 => subject.revision += 1
          else => subject.bundle.changes[0].rule.action = :block
        }
      })
      .contains("only of what happened")
  }
}

// These differ from what the acts log by one detail each.
const false_events: List<Event> = [
  :zones_set(ZoneList {
    zones: json.decode<List<Zone>>(`[{"name":"a","addresses":"::1","owner":"x"}]`),
  }),
  :proposed(Remark { reason: "other" }),
  :revised(Remark { reason: "other" }),
  :declined(Remark { reason: "other" }),
  :approved(Consent { zones: ["a"], version: 0 }),
  :approved(Consent { zones: ["b"], version: 1 }),
  :approved(Consent { zones: ["b"], version: none }),
  :approvals_lapsed(Lapse { owners: ["walt"], because_of: "p" }),
  :approvals_lapsed(Lapse { owners: ["olga"], because_of: "q" }),
  :rejected(Grounds { rejection: :no_zone }),
  :applied(Version { version: 2 }),
]

test "an entry doesn't tell of something that didn't happen" {
  (act, event) = (each(Act.all), each(false_events))
  if act == :outdate and event == :approvals_lapsed(Lapse { owners: ["olga"], because_of: "q" }) {
    return  // That's just what happens there.
  }

  expect act
    .broken_by(entries => entries.push(Entry { ..entries[entries.size - 1], event }))
    .contains("only of what happened")
  expect act
    .broken_by(entries => entries.push(Entry { ..entries[0], event }))
    .contains("only of what happened")
}

test "a reopening doesn't lapse approvals for an unrelated change, or one that their owners read" {
  (port, version) = each((22, 0), (80, 1))
  var start = with_rival_landed(shelved(with_rival(adding(port, "q"))))
  _ = start.proposals.update("p", it => it.approvals[0].version = version)
  expect broken("eve", state => eve_reopens(edit state), copy start) == ""

  lapsed = broken("eve", start: start, make_edit: state => {
    eve_reopens(edit state)
    _ = state.proposals.update("p", it => it.approvals.clear())
    tell(edit state, "eve", :approvals_lapsed(Lapse { owners: ["olga"], because_of: "q" }))
  })

  expect lapsed.contains("only of what happened")
}

test "the log doesn't have a reopening that didn't happen" {
  act = each(Act.all.filter(it => it is not :reopen | :outdate))
  expect act.broken_by(entries => entries[0].event = :reopened).contains("only of what happened")
}

test "the log doesn't have an approval that nobody gave, or an old one as new" {
  (by, zone) = each(("walt", "b"), ("olga", "a"))
  expect broken(by, state => tell(edit state, by, :approved(Consent { zones: [zone], version: 0 })))
    .contains("only of what happened")
}

test "no caller changes the zones" {
  expect broken("", state => tribunal.set_zones(edit state, tx_of(""), [])) == ""
  expect broken("olga", state => state.zones.clear()).contains("zones")
}

test "an owner's approval isn't added again" {
  var start = half_approved()
  _ = start.proposals.update("p", it => it.approvals[0].at += 1s)
  earlier = start.proposals.get("p")?.approvals else panic("it was proposed")
  again = broken("olga", start: start, make_edit: state => {
    _ = state.proposals.update("p", it => it.approvals.clear())
    tribunal.approve(edit state, tx_of("olga"), "p", 1, 0)
    _ = state.proposals.update("p", it => it.approvals += earlier)
  })

  expect again.contains("twice adds nothing")
}

fn propose_more(edit state: State, count: Int) {
  for n in 0..count {
    tribunal.propose(edit state, tx_of("eve"), "{n}", adding(80, "{n}"), "")
  }
}

test "an engineer has at most 1,000 pending proposals" {
  expect broken("eve", state => propose_more(edit state, 999)) == ""
  expect broken("eve", state => propose_more(edit state, 1_000)).contains("too many")
}

test "a reopened proposal counts among the 1,000" {
  for (others, is_refused) in [(999, false), (1_000, true)] {
    var start = shelved(half_approved())
    propose_more(edit start, others)
    refusal = broken("eve", state => eve_reopens(edit state), start)
    expect if is_refused { refusal.contains("too many") } else { refusal == "" }
  }
}
