// The set of packets that a rule matches.
import ./addresses { Family }
import ./span { Span }

// What a firewall sees of a packet. `port` is the destination port.
pub data Packet { family: Family, source: i128, destination: i128, protocol: i128, port: i128 }

// A box with four axes, which is never empty.
pub data Traffic { family: Family, sources: Span, destinations: Span, protocols: Span, ports: Span }

pub type Axis = source | destination | protocol | port

pub spec fn Packet.along(self, axis: Axis) -> i128 {
  match axis {
    :source => @source
    :destination => @destination
    :protocol => @protocol
    :port => @port
  }
}

pub fn Traffic.has(self, packet: Packet) -> Bool {
  @family == packet.family
    and @sources.has(packet.source)
    and @destinations.has(packet.destination)
    and @protocols.has(packet.protocol)
    and @ports.has(packet.port)
}

pub fn Traffic.overlaps(self, other: Traffic) -> Bool {
  @family == other.family
    and @sources.overlaps(other.sources)
    and @destinations.overlaps(other.destinations)
    and @protocols.overlaps(other.protocols)
    and @ports.overlaps(other.ports)
}

pub fn Traffic.contains(self, other: Traffic) -> Bool {
  @family == other.family
    and @sources.contains(other.sources)
    and @destinations.contains(other.destinations)
    and @protocols.contains(other.protocols)
    and @ports.contains(other.ports)
}

pub fn Traffic.shared_with(self, other: Traffic) -> Traffic {
  require @overlaps(other)
  claim every packet: Packet { result.has(packet) == (@has(packet) and other.has(packet)) }

  Traffic {
    family: @family,
    sources: @sources.shared_with(other.sources),
    destinations: @destinations.shared_with(other.destinations),
    protocols: @protocols.shared_with(other.protocols),
    ports: @ports.shared_with(other.ports),
  }
}

pub fn Traffic.middle(self) -> Packet {
  claim @has(result)

  Packet {
    family: @family,
    source: @sources.middle(),
    destination: @destinations.middle(),
    protocol: @protocols.middle(),
    port: @ports.middle(),
  }
}

pub fn Traffic.along(self, axis: Axis) -> Span {
  match axis {
    :source => @sources
    :destination => @destinations
    :protocol => @protocols
    :port => @ports
  }
}

// The sum of the box's sides, which gets smaller with each split.
pub spec fn Traffic.extent(self) -> Int {
  [@sources, @destinations, @protocols, @ports].sum(span => span.last - span.first)
}

// Returns the packets that are below `at` on this axis, and the rest.
pub fn Traffic.split(self, axis: Axis, at: i128) -> (Traffic, Traffic) {
  require @along(axis).first < at <= @along(axis).last
  claim every packet: Packet {
    @has(packet) == (result.0.has(packet) or result.1.has(packet))
  }

  whole = @along(axis)
  (@with_span(axis, Span { ..whole, last: at - 1 }), @with_span(axis, Span { ..whole, first: at }))
}

pub fn Traffic.with_span(self, axis: Axis, span: Span) -> Traffic {
  match axis {
    :source => Traffic { ..self, sources: span }
    :destination => Traffic { ..self, destinations: span }
    :protocol => Traffic { ..self, protocols: span }
    :port => Traffic { ..self, ports: span }
  }
}
