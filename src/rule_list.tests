import ./small_world { SmallTraffic, all_packets, matches, port_rule }

fn named(id: Str) -> Rule { port_rule(id, 0, 0) }

// Makes the change to the list a, b, c, and returns the ids that result.
fn order_after(id: Str, step: Step) -> Text? {
  changed = try Change { rule: named(id), step }.applied_to([named("a"), named("b"), named("c")])
  changed.map(rule => copy rule.id).join("")
}

test "a rule is added at the chosen place" {
  expect order_after("x", :add(:first)) == "xabc"
  expect order_after("x", :add(:last)) == "abcx"
  expect order_after("x", :add(:before("b"))) == "axbc"
  expect order_after("x", :add(:after("c"))) == "abcx"
}

test "a rule moves up, down or nowhere" {
  expect order_after("c", :move(:first)) == "cab"
  expect order_after("a", :move(:last)) == "bca"
  expect order_after("a", :move(:before("c"))) == "bac"
  expect order_after("c", :move(:after("a"))) == "acb"
  expect order_after("b", :move(:after("a"))) == "abc"
}

test "a rule is removed" { expect order_after("b", :remove) == "ac" }

test "a change that names a missing rule can't be made" {
  expect order_after("x", :remove) is none
  expect order_after("x", :move(:first)) is none
  expect order_after("x", :add(:before("y"))) is none
  expect order_after("a", :move(:after("a"))) is none
}

fn order_after_all(steps: [(Str, Step)]) -> Text? {
  changes = steps.map(((id, step)) => Change { rule: named(id), step })
  changed = try Bundle { changes, form: :list }.applied_to([named("a"), named("b"), named("c")])
  changed.map(rule => copy rule.id).join("")
}

test "each of a bundle's changes is made to the list as the earlier ones left it" {
  expect order_after_all([("x", :add(:first)), ("c", :move(:after("x")))]) == "xcab"
  expect order_after_all([("x", :add(:before("b"))), ("b", :move(:last))]) == "axcb"
  expect order_after_all([("b", :move(:last)), ("x", :add(:before("b")))]) == "acxb"
  expect order_after_all([("x", :add(:before("b"))), ("b", :remove)]) == "axc"
  expect order_after_all([("b", :remove), ("x", :add(:before("b")))]) is none
}

type Id = a | b | c | d
type Spot = first | last | before(Id) | after(Id)
type Plan = add(SmallTraffic, Spot) | move(Id, Spot) | remove(Id)

fn Spot.place(self) -> Place {
  match self {
    :first => :first
    :last => :last
    :before(id) => :before(id.name)
    :after(id) => :after(id.name)
  }
}

fn Plan.change(self, rules: [Rule], new_id: Str) -> Change {
  match self {
    :add(small, spot) => Change {
      rule: Rule { id: new_id, action: :block, traffic: small.traffic() },
      step: :add(spot.place()),
    }
    :move(id, spot) => Change { rule: rules[Int(id)], step: :move(spot.place()) }
    :remove(id) => Change { rule: rules[Int(id)], step: :remove }
  }
}

// The rules that each packet of the change's traffic would meet, before and after the change.
fn effect(change: Change, rules: [Rule]) -> List<(List<Rule>, List<Rule>)>? {
  changed = try change.applied_to(rules)
  all_packets().filter(packet => matches(change.rule.traffic, packet)).map(packet => {
    (
      rules.filter(rule => matches(rule.traffic, packet)),
      changed.filter(rule => matches(rule.traffic, packet)),
    )
  })
}

test "a change does just the same after one that it doesn't depend on" (
  smalls: [SmallTraffic; 4],
  mine: Plan,
  theirs: Plan,
) {
  rules = Id.all.map(id => Rule { id: id.name, action: :allow, traffic: smalls[Int(id)].traffic() })
  (change, other) = (mine.change(rules, "mine"), theirs.change(rules, "theirs"))
  if not change.depends_on(other) and other.applied_to(rules) is some(newer) {
    expect effect(change, newer) == effect(change, rules)
  }
}

fn bundle_of(plans: [Plan], rules: [Rule], name: Str) -> Bundle {
  changes = List.filled_by(plans.size, at => plans[at].change(rules, "{name} {at}"))
  Bundle { changes, form: :list }
}

test "a bundle does just the same after one that it doesn't depend on" (
  smalls: [SmallTraffic; 4],
  mine: [Plan; 2],
  theirs: [Plan; 2],
) {
  rules = Id.all.map(id => Rule { id: id.name, action: :allow, traffic: smalls[Int(id)].traffic() })
  (bundle, other) = (bundle_of(mine, rules, "mine"), bundle_of(theirs, rules, "theirs"))
  if not bundle.depends_on(other) and other.applied_to(rules) is some(newer) {
    (approved, landed) = (bundle.applied_to(rules), bundle.applied_to(newer))
    for packet in all_packets() {
      if not bundle.changes.any(change => matches(change.rule.traffic, packet)) { continue }
      expect landed.map(it => it.filter(rule => matches(rule.traffic, packet)))
        == approved.map(it => it.filter(rule => matches(rule.traffic, packet)))
    }
  }
}
