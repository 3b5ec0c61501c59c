import ./large_world { Band, Direction, Reach, all_traffic, quickly }
import ./small_world { SmallTraffic, all_packets, matches }
import ./span { Span }

const widest = Span { first: i128.min_value(), last: i128.max_value() }

const everything = Traffic {
  family: :ipv6,
  sources: widest,
  destinations: widest,
  protocols: Span { first: 0, last: 255 },
  ports: Span { first: 0, last: 65_535 },
}

fn ports(first: Int, last: Int) -> Traffic { Traffic { ..everything, ports: Span { first, last } } }

test "rules catch together what none catches alone" {
  expect find_uncaught(ports(10, 30), [ports(0, 19), ports(20, 30)]) is none
  expect find_uncaught(ports(10, 30), [ports(0, 11), ports(13, 30)])?.port == 12
}

test "a single packet that gets through is found, at either end of the address space" {
  (low, high) = (widest.first, widest.last)
  (hole, rest) =
    each((low, Span { ..widest, first: low + 1 }), (high, Span { ..widest, last: high - 1 }))
  catchers = [
    Traffic { ..everything, sources: rest },
    Traffic { ..everything, destinations: rest },
    Traffic { ..everything, protocols: Span { first: 1, last: 255 } },
    ports(0, 65_534),
  ]

  expect find_uncaught(everything, catchers)
    == Packet { family: :ipv6, source: hole, destination: hole, protocol: 0, port: 65_535 }
}

test "thousands of slivers cover a range, unless one is missing" {
  var slivers = List.filled_by(5_000, port => ports(port, port))
  expect find_uncaught(ports(0, 4_999), slivers) is none
  _ = slivers.remove(4_321)
  expect find_uncaught(ports(0, 4_999), slivers)?.port == 4_321
}

test "the search agrees with trying every packet" (
  small: SmallTraffic,
  others: List<SmallTraffic>,
) {
  (traffic, catchers) = (small.traffic(), others.map(other => other.traffic()))
  uncaught = all_packets()
    .filter(packet => matches(traffic, packet) and not catchers.any(it => matches(it, packet)))
  match find_uncaught(traffic, catchers) {
    some(packet) => expect uncaught.has(packet)
    none => expect uncaught.is_empty()
  }
}

test "the search ends without a panic, whatever the ranges" (
  traffic: Traffic,
  catchers: List<Traffic>,
) {
  if find_uncaught(traffic, catchers) is some(packet) {
    expect matches(traffic, packet) and not catchers.any(it => matches(it, packet))
  }
}

test "a cover, or the one gap in it, is found quickly whatever bands cross it" (
  direction: Direction,
  others: [Band; 2],
  is_in_halves: Bool,
  has_gap: Bool,
) {
  reaches: List<Reach> = if is_in_halves { [:low_half, :high_half] } else { [:whole] }
  var cover =
    reaches.flat_map(reach => Band { count: :many, reaches: [reach, :whole] }.along(direction, 0))
  if has_gap { _ = cover.pop() }

  // These leave gaps, so they can't fill one in the cover.
  catchers =
    others[0].along((direction + 1) % 3, 1) + others[1].along((direction + 2) % 3, 1) + cover
  expect (quickly(() => find_uncaught(all_traffic, catchers)) is not none) == has_gap
}
