import ./large_world { Band, Direction, all_traffic, quickly }
import ./small_world { SmallTraffic, all_packets, matches, port_rule }
import ./span { Span }

fn find_all(rules: [Rule]) -> Report? { find_shadows(rules, rules.map(rule => rule.traffic)) }

test "a rule that's only partly caught isn't shadowed" {
  expect find_all([]) is none
  expect find_all([port_rule("a", 0, 10), port_rule("b", 12, 20), port_rule("c", 0, 20)]) is none
}

test "only the rules that take the traffic are named" {
  rules = [
    port_rule("low", 0, 10),
    port_rule("elsewhere", 50, 60),
    port_rule("high", 11, 20),
    port_rule("too late", 0, 30),
    port_rule("victim", 5, 15),
  ]

  expect find_all(rules)
    == Report { count: 1, shadows: [Shadow { rule: "victim", caught_by: ["low", "high"] }] }
}

test "a report that would be huge stops early, but counts every shadow" {
  rules = List.filled_by(400, n => if n < 200 {
    port_rule("{n}", n, n)
  } else {
    port_rule("{n}", 0, 199)
  })

  report = find_all(rules) else panic("there are shadows")
  expect report.count == 200 and report.shadows.size == 50
  expect report.shadows.all(shadow => shadow.caught_by.size == 200)
}

test "the report agrees with sending every packet down the list" (smalls: List<SmallTraffic>) {
  rules = List.filled_by(smalls.size, at => Rule {
    id: "{at}",
    action: :block,
    traffic: smalls[at].traffic(),
  })

  var expected = List<Shadow>()
  for at, rule in rules {
    var winners = all_packets()
      .filter(packet => matches(rule.traffic, packet))
      .filter_map(packet => rules.find_where(it => matches(it.traffic, packet)))
      .sorted()
    winners.dedup()
    if not winners.has(at) {
      expected.push(Shadow { rule: rule.id, caught_by: winners.map(winner => "{winner}") })
    }
  }

  match find_all(rules) {
    some(report) => expect report.count > 0
      and report == Report { count: expected.size, shadows: expected }
    none => expect expected.is_empty()
  }
}

test "the rules responsible are found quickly, whatever lies above and below them" (
  direction: Direction,
  bands: [Band; 3],
  is_in_halves: Bool,
) {
  unrelated = List.filled_by(600, n => Traffic {
    ..all_traffic,
    family: :ipv6,
    ports: Span { first: n, last: n },
  })

  (low, high) = all_traffic.split(:port, 1_000)
  cover: List<Traffic> = if is_in_halves { [low, high] } else { [all_traffic] }
  below = [0, 1, 2].flat_map(at => bands[at].along((direction + at) % 3, 1))
  traffics = unrelated + cover + below
  rules =
    List.filled_by(traffics.size, at => Rule { id: "{at}", action: :block, traffic: traffics[at] })

  report = quickly(() => find_all(rules)) else panic("the cover shadows all below it")
  expect report.count == below.size and report.shadows.size == below.size
  for at, shadow in report.shadows {
    expect shadow.caught_by
      == rules[600..600 + cover.size]
        .filter(it => it.traffic.overlaps(below[at]))
        .map(it => copy it.id)
  }
}
