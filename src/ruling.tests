import ./large_world { HardList, quickly }
import ./notation { WrittenRule }
import ./rule_list { Change, Place, Step }
import ./shadows { Shadow }
import ./small_world { SmallTraffic, all_packets, matches }
import ./traffic { Traffic }

fn rule(id: Str, source: Str, destination: Str, ports: Str = "any") -> Rule {
  written = json.object()
    .put("action", "allow")
    .put("source", source)
    .put("destination", destination)
    .put("protocol", "tcp")
    .put("ports", ports)
  json.decode<WrittenRule>(written.finish()).to_rule(id)
}

// The database is inside the servers' zone.
fn nested_zones() -> List<Zone> {
  json.decode<List<Zone>>(
    `[{"name":"office","addresses":"10.1.0.0/16","owner":"olga"},`
      + `{"name":"servers","addresses":"10.2.0.0/16","owner":"sam"},`
      + `{"name":"database","addresses":"10.2.0.10-10.2.0.19","owner":"dana"}]`
  )
}

fn approval(by: Str, zone: Str) -> Approval { Approval { by, zones: [zone], at: Moment.epoch() } }

fn alone(changed: Rule, step: Step) -> Bundle { Bundle.single(Change { rule: changed, step }) }

fn together(parts: [Bundle]) -> Bundle {
  Bundle { changes: parts.flat_map(part => copy part.changes), form: :list }
}

fn add(source: Str, destination: Str) -> Bundle {
  alone(rule("new", source, destination), :add(:last))
}

fn owners_needed(source: Str, destination: Str) -> List<Text> {
  awaited(nested_zones(), add(source, destination), []).map(zone => copy zone.owner)
}

test "a change touches each zone that shares an address with either of its ends" {
  expect owners_needed("10.1.0.1", "8.8.8.8") == ["olga"]
  expect owners_needed("8.8.8.8", "10.2.0.20") == ["sam"]
  expect owners_needed("8.8.8.8", "10.2.0.19-10.2.0.20") == ["sam", "dana"]
  expect owners_needed("0.0.0.0/0", "8.8.8.8") == ["olga", "sam", "dana"]
  expect owners_needed("::/0", "::/0").is_empty()
}

test "a change lands only once the owner of each zone has approved for it" {
  (bundle, olga) = (add("10.1.0.1", "10.2.0.1"), approval("olga", "office"))
  expect rule_on(bundle, [olga], [], nested_zones()) == :wait
  expect rule_on(bundle, [olga, approval("olga", "servers")], [], nested_zones()) == :wait
  expect rule_on(bundle, [olga, approval("sam", "other")], [], nested_zones()) == :wait
  expect rule_on(bundle, [olga, approval("sam", "servers")], [], nested_zones())
    == :land([bundle.changes[0].rule])
}

test "a change that nobody could approve is rejected" {
  expect rule_on(add("8.8.8.8", "9.9.9.9"), [], [], nested_zones()) == :reject(:no_zone)
  expect rule_on(add("10.1.0.1", "10.2.0.1"), [], [], []) == :reject(:no_zone)
}

test "each change of a bundle needs a zone, and the owners that it would need alone" {
  (office, servers) = (add("10.1.0.1", "8.8.8.8"), add("8.8.8.8", "10.2.0.1"))
  (olga, sam) = (approval("olga", "office"), approval("sam", "servers"))
  expect rule_on(together([office, servers]), [each(olga, sam)], [], nested_zones()) == :wait
  expect rule_on(together([office, servers]), [olga, sam], [], nested_zones()) is :land(_)
  expect rule_on(together([office, add("8.8.8.8", "9.9.9.9")]), [olga], [], nested_zones())
    == :reject(:no_zone)
}

test "approvals don't save a change that leaves a shadow or names a missing rule" {
  (wide, olga) = (rule("wide", "10.1.0.0/24", "8.8.8.8"), approval("olga", "office"))
  expect rule_on(add("10.1.0.1", "8.8.8.8"), [olga], [wide], nested_zones())
    is :reject(:shadowed(_))
  expect rule_on(alone(wide, :remove), [olga], [], nested_zones()) == :reject(:missing_rule)
}

test "a full list takes no more rules, but they can still be moved" {
  set_time_limit(120s)
  full = List.filled_by(5_000, n => rule("{n}", "10.1.{n / 256}.{n % 256}", "8.8.8.8"))
  expect rule_on(add("10.1.0.1", "9.9.9.9"), [], full, nested_zones()) == :reject(:list_full)
  expect rule_on(alone(full[0], :move(:last)), [], full, nested_zones()) == :wait

  swap = together([add("10.1.0.1", "9.9.9.9"), alone(full[0], :remove)])
  expect rule_on(swap, [], full, nested_zones()) == :wait
  expect rule_on(together([add("10.1.0.2", "9.9.9.9"), swap]), [], full, nested_zones())
    == :reject(:list_full)
}

test "a rule that's shadowed port by port is rejected quickly, though blocked networks cross it" {
  rules = List.filled_by(120, n => rule("from {n}", "10.1.{2 * n}.0/24", "0.0.0.0/0"))
    + List.filled_by(120, n => rule("to {n}", "0.0.0.0/0", "10.2.{2 * n}.0/24"))
    + List.filled_by(1_024, n => rule("port {n}", "10.0.0.0/8", "10.0.0.0/8", "{n}"))
  bundle = alone(rule("new", "10.1.0.0/16", "10.2.0.0/16", "0-1023"), :add(:last))
  shadow = Shadow { rule: "new", caught_by: rules.map(it => copy it.id) }
  expect quickly(() => rule_on(bundle, [], rules, nested_zones()))
    == :reject(:shadowed(Report { count: 1, shadows: [shadow] }))
}

test "a broad rule in the middle of a long list is rejected quickly, naming all that it shadows" {
  above = List.filled_by(800, n => rule("dns {n}", "10.1.{n / 256}.{n % 256}", "8.8.8.8", "53"))
  below = List.filled_by(800, n => {
    host = "10.2.{n / 256}.{n % 256}"
    if n % 2 == 0 {
      rule("from {n}", host, "0.0.0.0/0", "443")
    } else {
      rule("to {n}", "0.0.0.0/0", host, "443")
    }
  })

  bundle = alone(rule("new", "0.0.0.0/0", "0.0.0.0/0"), :add(:before("from 0")))
  rules = above + below
  shadows = below.map(it => Shadow { rule: it.id, caught_by: ["new"] })
  expect quickly(() => rule_on(bundle, [], rules, nested_zones()))
    == :reject(:shadowed(Report { count: 800, shadows }))
}

// Every address is in one of these.
fn wide_zones() -> List<Zone> {
  json.decode<List<Zone>>(
    `[{"name":"v4","addresses":"0.0.0.0/0","owner":"olga"},{"name":"v6","addresses":"::/0","owner":"olga"}]`
  )
}

fn numbered(traffics: [Traffic]) -> List<Rule> {
  List.filled_by(traffics.size, at => Rule { id: "{at}", action: :block, traffic: traffics[at] })
}

type Spot = first | last | near_the_end
type Depth = Int where 0 <= it <= 60
type Harmless = add(Spot) | move(Spot) | remove(Depth)
type HarmlessChanges = List<Harmless> where 1 <= it.size <= 50

// It shares no traffic with any other.
fn lone_rule(port: Int) -> Rule { rule("lone {port}", "10.1.0.1", "8.8.8.8", "{port}") }

test "removals, and rules that share no traffic, are checked quickly on the hardest lists" (
  list: HardList,
  plans: HarmlessChanges,
) {
  set_time_limit(5m)
  rules = numbered(list.traffics()) + List.filled_by(50, n => lone_rule(n))
  bundle = together(List.filled_by(plans.size, at => {
    (changed, spot) = match plans[at] {
      :add(spot) => (lone_rule(50 + at), spot)
      :move(spot) => (lone_rule(at), spot)
      :remove(depth) => return alone(rules[50 * depth + at], :remove)
    }

    place: Place = match spot {
      :first => :first
      :last => :last
      :near_the_end => :before("3333")
    }

    alone(changed, if plans[at] is :add(_) { :add(place) } else { :move(place) })
  }))

  expect quickly(() => rule_on(bundle, [], rules, wide_zones())) == :wait
}

// The shadows that are found by sending every packet of the small world down the list.
fn shadows_by_trial(rules: [Rule]) -> List<Shadow> {
  rules.filter_map(victim => {
    winners = all_packets()
      .filter(packet => matches(victim.traffic, packet))
      .filter_map(packet => rules.first_where(it => matches(it.traffic, packet))?.id)
    caught_by = rules.map(it => copy it.id).filter(id => winners.has(id))
    if caught_by.has(victim.id) { none } else { Shadow { rule: victim.id, caught_by } }
  })
}

// `to` is the rule that it goes before, or last if there's none.
type SmallChange = add(SmallTraffic, to: u8) | move(u8, to: u8) | remove(u8)

test "any changes to a sound list are rejected for exactly the shadows that they leave" (
  smalls: List<SmallTraffic>,
  plans: List<SmallChange>,
) {
  drawn = numbered(smalls.map(it => it.traffic()))
  shadowed = shadows_by_trial(drawn).map(it => copy it.rule)
  rules = drawn.filter(it => not shadowed.has(it.id))

  var changed = copy rules, parts = List<Bundle>()
  for number, plan in plans.first_items(4) {
    if changed.is_empty() and plan is not :add(_, _) { continue }
    subject = match plan {
      :add(small, _) => Rule { id: "new {number}", action: :allow, traffic: small.traffic() }
      :move(from, _) | :remove(from) => changed.remove(from % changed.size)
    }

    match plan {
      :add(_, to) | :move(_, to) => {
        at = to % (changed.size + 1)
        place: Place = if changed.get(at) is some(next) { :before(next.id) } else { :last }
        parts.push(alone(subject, if plan is :add(_, _) { :add(place) } else { :move(place) }))
        changed.insert(at, subject)
      }
      :remove(_) => parts.push(alone(subject, :remove))
    }
  }

  if parts.is_empty() { return }
  shadows = shadows_by_trial(changed)
  expect rule_on(together(parts), [], rules, wide_zones())
    == if shadows.is_empty() {
      :wait
    } else {
      :reject(:shadowed(Report { count: shadows.size, shadows }))
    }
}
