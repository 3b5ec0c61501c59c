// A world with three values on each axis, where a test can try every packet.
import ./addresses { Family }
import ./rule_list { Rule }
import ./span { Span }
import ./traffic { Packet, Traffic }

// `whole` comes up often, so that rules overlap.
pub table SmallSpan | first: Int | last: Int {
  whole             | 0          | 2
  whole_again       | 0          | 2
  low_two           | 0          | 1
  high_two          | 1          | 2
  low               | 0          | 0
  mid               | 1          | 1
  high              | 2          | 2
}

fn SmallSpan.span(self) -> Span { Span { first: @first, last: @last } }

pub data SmallTraffic { family: Family, spans: [SmallSpan; 4] }

pub fn SmallTraffic.traffic(self) -> Traffic {
  Traffic {
    family: @family,
    sources: @spans[0].span(),
    destinations: @spans[1].span(),
    protocols: @spans[2].span(),
    ports: @spans[3].span(),
  }
}

pub fn all_packets() -> List<Packet> {
  var packets = List<Packet>()
  for family in Family.all {
    for n in 0..81 {
      packets.push(Packet {
        family,
        source: n % 3,
        destination: n / 3 % 3,
        protocol: n / 9 % 3,
        port: n / 27,
      })
    }
  }

  packets
}

// The tests' own idea of a match, which shares nothing with the code.
pub fn matches(traffic: Traffic, packet: Packet) -> Bool {
  pairs = [
    (traffic.sources, packet.source),
    (traffic.destinations, packet.destination),
    (traffic.protocols, packet.protocol),
    (traffic.ports, packet.port),
  ]

  traffic.family == packet.family and pairs.all(((span, n)) => n >= span.first and n <= span.last)
}

// For examples: a rule that differs from the others only in its ports.
pub fn port_rule(id: Str, first: Int, last: Int) -> Rule {
  others = SmallTraffic { family: :ipv4, spans: [:whole, :whole, :whole, :whole] }.traffic()
  Rule { id, action: :allow, traffic: Traffic { ..others, ports: Span { first, last } } }
}
