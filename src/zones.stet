// Zones are named ranges of addresses, each with an owner. They may overlap.
import json { Json }
import ./addresses { Addresses }
import ./rule_list { Bundle }
import ./traffic { Packet, Traffic }

pub type ZoneName = Text where 1 <= it.size <= 200

pub data Zone is Json { name: ZoneName, addresses: Addresses, owner: Text }

// The packet comes from this zone, or goes to it.
pub spec fn Zone.is_involved_in(self, packet: Packet) -> Bool {
  @addresses.family == packet.family
    and (@addresses.span.has(packet.source) or @addresses.span.has(packet.destination))
}

pub fn Zone.is_touched_by(self, traffic: Traffic) -> Bool {
  @addresses.overlaps(Addresses { family: traffic.family, span: traffic.sources })
    or @addresses.overlaps(Addresses { family: traffic.family, span: traffic.destinations })
}

// A change counts even if a later one offsets it.
pub fn Zone.is_touched_by_any(self, bundle: Bundle) -> Bool {
  bundle.changes.any(change => @is_touched_by(change.rule.traffic))
}

// Who has a say rests on `is_touched_by`, both in the code and in the store's rules.
pub proof fn is_touched_only_by_its_packets(zone: Zone, traffic: Traffic) {
  claim zone.is_touched_by(traffic)
    == any packet: Packet { traffic.has(packet) and zone.is_involved_in(packet) }

  // If any packet is the zone's, then this one is, since each of its ends is as near as can be.
  first = zone.addresses.span.first
  nearest = Packet {
    ..traffic.middle(),
    source: min(max(first, traffic.sources.first), traffic.sources.last),
    destination: min(max(first, traffic.destinations.first), traffic.destinations.last),
  }

  prove traffic.has(nearest)
}

// One person's approval, for the zones of theirs that the proposal touched at the time.
pub data Approval is Json {
  by: Text,
  zones: List<Text>,
  at: Moment,
  // The version of the list that they read. It's none if this was saved before owners had to say.
  version: Int? = none,
}

pub fn has_approved_for(person: Str, zone_name: Text, approvals: [Approval]) -> Bool {
  approvals.any(approval => approval.by == person and approval.zones.has(zone_name))
}

// An approval stops counting for a zone that gets another owner, and doesn't extend to a zone that
// its giver is handed later.
pub fn Zone.has_approved(self, approvals: [Approval]) -> Bool {
  has_approved_for(@owner, @name, approvals)
}

// The zones whose owners have yet to approve these changes.
pub fn awaited(zones: [Zone], bundle: Bundle, approvals: [Approval]) -> List<Zone> {
  zones.filter(zone => zone.is_touched_by_any(bundle) and not zone.has_approved(approvals))
}
