fn read(text: Str) -> Addresses { Addresses.read(text) else panic("not a range of addresses") }

test "a range is shown in its shortest form" {
  same = each("10.0.0.1", "10.0.0.0/8", "0.0.0.0/0", "10.0.0.5-10.0.0.9", "::/0", "fd00::/8", "::1")
  expect "{read(same)}" == same
  expect "{read("10.0.0.0-10.0.0.255")}" == "10.0.0.0/24"
  expect "{read("10.0.0.1/32")}" == "10.0.0.1"
}

test "a range that's malformed or ambiguous is refused" {
  text = each(
    "",
    "any",
    "10.0.0",
    "010.0.0.1",
    "10.0.0.1/8",
    "10.0.0.0/33",
    "10.0.0.9-10.0.0.5",
    "10.0.0.1-",
    "10.0.0.1-fd00::1",
    "::ffff:10.0.0.1",
    "::ffff:10.0.0.0/104",
  )

  expect Addresses.read(text) is none
}

test "ranges overlap only if they share an address" {
  expect read("10.0.0.0/24").overlaps(read("10.0.0.255-10.0.1.5"))
  expect not read("10.0.0.0/24").overlaps(read("10.0.1.0/24"))
  expect read("7000::-9000::").overlaps(read("8000::1"))
  expect not read("::/0").overlaps(read("0.0.0.0/0"))
}

test "numbers keep the order of addresses, and a range reads back" (a: Addr, b: Addr) {
  if family_of(a) == family_of(b) { expect (number_of(a) < number_of(b)) == a.is_before(b) }
  if between(a, b) is some(range) { expect read("{range}") == range }
}
