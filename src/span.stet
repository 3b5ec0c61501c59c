// A range of addresses, protocol numbers or ports.

// Both ends are included, so a span is never empty. An i128 has room for an IPv6 address.
pub data Span { first: i128, last: i128 } where first <= last

pub fn Span.has(self, number: i128) -> Bool { @first <= number <= @last }

pub fn Span.overlaps(self, other: Span) -> Bool { @first <= other.last and other.first <= @last }

pub fn Span.contains(self, other: Span) -> Bool { @first <= other.first and other.last <= @last }

// Rounds up, and doesn't overflow.
pub fn Span.middle(self) -> i128 {
  claim @has(result)

  if @first == @last { @first } else { (@first >> 1) + (@last >> 1) + 1 }
}

pub fn Span.shared_with(self, other: Span) -> Span {
  require @overlaps(other)

  Span { first: max(@first, other.first), last: min(@last, other.last) }
}

// Returns one of these numbers that none of `spans` has, if there is one.
pub fn Span.find_outside(self, spans: [Span]) -> i128? {
  claim if result is some(number) { @has(number) and not spans.any(span => span.has(number)) }
  claim if result is none {
    every number: i128 {
      if @has(number) {
        any span in spans { span.has(number) }
      }
    }
  }

  var next = @first
  in_order = spans.sorted_by(it => it.first)
  for at, span in in_order {
    invariant every done in 0..at { in_order[done].last < next }
    invariant @has(next) and every number: i128 {
      if @first <= number < next {
        any it in spans { it.has(number) }
      }
    }

    if span.first > next { break }
    if span.last >= @last { return none }
    next = max(next, span.last + 1)
  }

  next
}
