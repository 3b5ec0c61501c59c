// How callers write a rule, and how they're shown one.
import error
import format
import json { Json }
import ./addresses { Addresses }
import ./rule_list { Action, Rule }
import ./span { Span }
import ./traffic { Traffic }

// One IP protocol, or all 256.
pub data Protocols { span: Span }

const all_protocols = Span { first: 0, last: 255 }

table Named | number: u8 | has_ports: Bool {
  icmp      | 1          | false
  tcp       | 6          | true
  udp       | 17         | true
  icmpv6    | 58         | false
  sctp      | 132        | true
}

fn Protocols.named(self) -> Named? {
  Named.all.first_where(it => @span == Span { first: it.number, last: it.number })
}

pub Protocols is FromText {
  is_number = true
  misfit = "must be tcp, udp, sctp, icmp, icmpv6, any, or a number from 0 to 255"

  fn read(text: Str) -> Protocols? {
    if text == "any" { return Protocols { span: all_protocols } }
    number = Named.from_name(text)?.number else try u8.of(try text.to_u64())
    Protocols { span: Span { first: number, last: number } }
  }
}

pub Protocols is Shown {
  fn text(self) -> Text {
    if @span == all_protocols { return "any" }
    if @named() is some(known) { "{known.name}" } else { "{@span.first}" }
  }
}

pub data Ports { span: Span }

const all_ports = Ports { span: Span { first: 0, last: 65_535 } }

pub Ports is FromText {
  is_number = true
  misfit = "must be a port from 0 to 65535, a range such as 8000-8099, or any"

  fn read(text: Str) -> Ports? {
    if text == "any" { return all_ports }
    (start, end) = text.cut('-')
    first = try u16.of(try start.to_u64())
    last = try u16.of(try (end else start).to_u64())
    if first <= last { Ports { span: Span { first, last } } } else { none }
  }
}

pub Ports is Shown {
  fn text(self) -> Text {
    if self == all_ports { return "any" }
    if @span.first == @span.last { "{@span.first}" } else { "{@span.first}-{@span.last}" }
  }
}

pub data WrittenRule is Json {
  action: Action,
  source: Addresses,
  destination: Addresses,
  protocol: Protocols,
  ports: Ports = all_ports,
}

// Refuses a rule that describes packets which don't exist, since nothing could shadow those.
pub fn WrittenRule.to_rule(self, id: Str) -> Rule {
  if @source.family != @destination.family {
    fail error.bad_request("A rule can't mix IPv4 and IPv6.", code: "mixed_families")
  }

  if @ports != all_ports and @protocol.named()?.has_ports != true {
    fail error.bad_request("Only tcp, udp and sctp have ports.", code: "no_ports")
  }

  traffic = Traffic {
    family: @source.family,
    sources: @source.span,
    destinations: @destination.span,
    protocols: @protocol.span,
    ports: @ports.span,
  }

  Rule { id, action: @action, traffic }
}

pub data ShownRule is Json { id: Text, written: format.Flat<WrittenRule> }

pub fn show_rule(rule: Rule) -> ShownRule {
  Traffic { family, sources, destinations, protocols, ports } = rule.traffic
  written = WrittenRule {
    action: rule.action,
    source: Addresses { family, span: sources },
    destination: Addresses { family, span: destinations },
    protocol: Protocols { span: protocols },
    ports: Ports { span: ports },
  }

  ShownRule { id: rule.id, written: format.Flat(written) }
}
