// Ranges of IP addresses, and how people write them.
import addr { Addr, Net }
import u128 { U128 }
import ./span { Span }

pub type Family = ipv4 | ipv6

// `span` holds the addresses as numbers, in their usual order (see `number_of`).
pub data Addresses { family: Family, span: Span }

pub fn Addresses.overlaps(self, other: Addresses) -> Bool {
  @family == other.family and @span.overlaps(other.span)
}

pub Addresses is FromText {
  misfit = "must be an address, a network such as 10.0.0.0/8, or a range such as 10.0.0.5-10.0.0.9"

  fn read(text: Str) -> Addresses? {
    (start, rest) = text.cut('-')
    if rest is some(end) { return between(try addr.parse(start), try addr.parse(end)) }
    network = try addr.parse_net(text)
    between(network.first, network.last())
  }
}

pub Addresses is Shown {
  fn text(self) -> Text {
    (first, last) = (address_of(@family, @span.first), address_of(@family, @span.last))
    if first == last { return "{first}" }
    for bits in 0..128 {
      network = Net.new(first, bits) else break
      if network.first == first and network.last() == last { return "{network}" }
    }

    "{first}-{last}"
  }
}

fn between(first: Addr, last: Addr) -> Addresses? {
  // ::ffff:10.0.0.1 is another spelling of 10.0.0.1, which would get past the owner of its zone.
  if first.unmapped() != first or last.unmapped() != last { return none }
  (low, high) = (number_of(first), number_of(last))
  if family_of(first) != family_of(last) or low > high { return none }
  Addresses { family: family_of(first), span: Span { first: low, last: high } }
}

fn family_of(address: Addr) -> Family {
  match address {
    :v4(_) => :ipv4
    :v6(_, _) => :ipv6
  }
}

// An i128 is signed, so flipping an IPv6 address's top bit keeps the addresses in order.
const top_bit: u64 = 1 << 63

fn number_of(address: Addr) -> i128 {
  match address {
    :v4(number) => i128(number)
    :v6(high, low) => U128 { high: high ^ top_bit, low }.wrap_to_i128()
  }
}

fn address_of(family: Family, number: i128) -> Addr {
  match family {
    :ipv4 => :v4(u32(number))
    :ipv6 => {
      bits = u128.wrap(number)
      :v6(bits.high ^ top_bit, bits.low)
    }
  }
}
