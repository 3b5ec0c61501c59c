// Decides whether some rules, alone or together, catch all of another's traffic.
//
// There are too many packets to try, so the search cuts the traffic in two along the rules' edges,
// until each piece is caught or has a packet that no rule catches.
//
// A *slab* is a rule that takes all of a piece on every axis but one, as a rule for one port does.
// Slabs are settled without a cut, by sweeping along each axis. Cutting at their edges would make a
// piece for each way that they cross, which is millions for a few hundred rules.
import ./traffic { Axis, Packet, Traffic }

pub spec fn is_caught(packet: Packet, catchers: [Traffic]) -> Bool {
  any catcher in catchers { catcher.has(packet) }
}

// Returns a packet of `traffic` that gets past all of `catchers`, or none if there isn't one.
pub fn find_uncaught(traffic: Traffic, catchers: [Traffic]) -> Packet? {
  claim if result is some(packet) { traffic.has(packet) and not is_caught(packet, catchers) }
  claim if result is none {
    every packet: Packet {
      if traffic.has(packet) { is_caught(packet, catchers) }
    }
  }

  claim terminates
  decreases traffic.extent()

  // In a real list nearly any packet gets through, so one guess usually settles it.
  guess = traffic.middle()
  if not catchers.any(catcher => catcher.has(guess)) { return guess }
  if catchers.any(catcher => catcher.contains(traffic)) { return none }

  near = catchers.filter(catcher => catcher.overlaps(traffic))
  past_slabs = Packet {
    family: traffic.family,
    source: try gap_in_slabs(traffic, near, :source),
    destination: try gap_in_slabs(traffic, near, :destination),
    protocol: try gap_in_slabs(traffic, near, :protocol),
    port: try gap_in_slabs(traffic, near, :port),
  }

  if not near.any(catcher => catcher.has(past_slabs)) { return past_slabs }

  (axis, at) = choose_cut(traffic, near)
  (lower, upper) = traffic.split(axis, at)

  // allow(deep-input): each cut halves the edges on one axis, so the depth is logarithmic.
  find_uncaught(lower, near) else find_uncaught(upper, near)
}

fn is_slab(catcher: Traffic, traffic: Traffic, axis: Axis) -> Bool {
  catcher.contains(traffic.with_span(axis, catcher.along(axis)))
}

// Returns a value on this axis that its slabs leave out, or none if they catch all of `traffic`.
fn gap_in_slabs(traffic: Traffic, near: [Traffic], axis: Axis) -> i128? {
  claim if result is some(gap) { traffic.along(axis).has(gap) }
  claim if result is none {
    every packet: Packet {
      if traffic.has(packet) { is_caught(packet, near) }
    }
  }

  slabs = near.filter(catcher => is_slab(catcher, traffic, axis))
  spans = slabs.map(slab => slab.along(axis))
  prove every packet: Packet {
    if traffic.has(packet) {
      traffic.along(axis).has(packet.along(axis)) and every at in 0..spans.size {
        if spans[at].has(packet.along(axis)) { slabs[at].has(packet) and is_caught(packet, near) }
      }
    }
  }

  traffic.along(axis).find_outside(spans)
}

// Halves the edges on the axis that has the most, leaving out the slabs'. That changes the search's
// speed, but not its answer.
fn choose_cut(traffic: Traffic, near: [Traffic]) -> (Axis, i128) {
  others = near.filter(catcher => not Axis.all.any(axis => is_slab(catcher, traffic, axis)))
  axis = Axis.all.max_by(it => edges_on(it, traffic, others).size) else panic("there are four axes")
  edges = edges_on(axis, traffic, others).sorted()
  (axis, edges[edges.size / 2])
}

// The places inside `traffic` where a catcher begins, or has just ended.
fn edges_on(axis: Axis, traffic: Traffic, catchers: [Traffic]) -> List<i128> {
  whole = traffic.along(axis)
  var edges = List<i128>()
  for catcher in catchers {
    part = catcher.along(axis)
    if part.first > whole.first { edges.push(part.first) }
    if part.last < whole.last { edges.push(part.last + 1) }
  }

  edges
}
