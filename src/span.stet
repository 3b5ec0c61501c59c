// A range of addresses, protocol numbers or ports.

// Both ends are included, so a span is never empty. An i128 has room for an IPv6 address.
pub data Span { first: i128, last: i128 } where first <= last

pub fn Span.has(self, number: i128) -> Bool { @first <= number <= @last }

pub fn Span.overlaps(self, other: Span) -> Bool { @first <= other.last and other.first <= @last }

pub fn Span.contains(self, other: Span) -> Bool { @first <= other.first and other.last <= @last }

// Rounds up, and doesn't overflow.
pub fn Span.middle(self) -> i128 {
  claim @has(result)

  if @first == @last { @first } else { (@first >> 1) + (@last >> 1) + 1 }
}

pub fn Span.shared_with(self, other: Span) -> Span {
  require @overlaps(other)

  Span { first: max(@first, other.first), last: min(@last, other.last) }
}
