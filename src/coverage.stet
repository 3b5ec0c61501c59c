// Decides whether some rules, alone or together, catch all of another's traffic.
//
// There are too many packets to try, so the search cuts the traffic in two along the rules' edges,
// until each piece is inside one rule or has a packet that no rule catches.
import ./span { Span }
import ./traffic { Axis, Packet, Traffic }

pub spec fn is_caught(packet: Packet, catchers: [Traffic]) -> Bool {
  any catcher in catchers { catcher.has(packet) }
}

// Returns a packet of `traffic` that gets past all of `catchers`, or none if there isn't one.
pub fn find_uncaught(traffic: Traffic, catchers: [Traffic]) -> Packet? {
  claim if result is some(packet) { traffic.has(packet) and not is_caught(packet, catchers) }
  claim if result is none {
    every packet: Packet {
      if traffic.has(packet) { is_caught(packet, catchers) }
    }
  }

  claim terminates
  decreases traffic.extent()

  // In a real list nearly any packet gets through, so one guess usually settles it.
  guess = traffic.middle()
  if not catchers.any(catcher => catcher.has(guess)) { return guess }
  if catchers.any(catcher => catcher.contains(traffic)) { return none }

  near = catchers.filter(catcher => catcher.overlaps(traffic))
  axis = axis_to_cut(traffic, near)
  (lower, upper) = traffic.split(axis, median_edge(traffic, near, axis))

  // allow(deep-input): each cut halves the edges on one axis, so the depth is logarithmic.
  find_uncaught(lower, near) else find_uncaught(upper, near)
}

// The functions below choose where to cut. That changes the search's speed, but not its answer.

// Cuts across the catcher that takes the most, so that small ones don't shred a piece that a few
// large ones would cover.
fn axis_to_cut(traffic: Traffic, near: [Traffic]) -> Axis {
  largest = near.max_by(catcher => share_caught(traffic, catcher)) else panic("one has the guess")
  Axis.all.first_where(axis => not largest.along(axis).contains(traffic.along(axis)))
    else panic("none contains the traffic")
}

fn share_caught(traffic: Traffic, catcher: Traffic) -> F64 {
  var share = 1.0
  for axis in Axis.all {
    (whole, part) = (traffic.along(axis), catcher.along(axis))
    share *= width(max(whole.first, part.first), min(whole.last, part.last))
      / width(whole.first, whole.last)
  }

  share
}

// A span may be too wide for an i128, and too far from zero to subtract as floats.
fn width(first: i128, last: i128) -> F64 {
  (last.checked_sub(first).map(gap => F64(gap)) else F64(last) - F64(first)) + 1.0
}

// Each piece gets at most half of the edges on this axis, so the search is never deep.
fn median_edge(traffic: Traffic, near: [Traffic], axis: Axis) -> i128 {
  whole = traffic.along(axis)
  var edges = List<i128>()
  for catcher in near {
    part = catcher.along(axis)
    if part.first > whole.first { edges.push(part.first) }
    if part.last < whole.last { edges.push(part.last + 1) }
  }

  edges.sort()
  edges[edges.size / 2]
}
