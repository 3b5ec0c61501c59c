// A range of addresses, protocol numbers or ports.

// Both ends are included, so a span is never empty. An i128 has room for an IPv6 address.
pub data Span { first: i128, last: i128 } where first <= last

pub fn Span.has(self, number: i128) -> Bool { @first <= number <= @last }

pub fn Span.overlaps(self, other: Span) -> Bool { @first <= other.last and other.first <= @last }
