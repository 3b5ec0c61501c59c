fn parse(fields: Str, destination: Str = "10.2.0.0/16") -> Rule {
  text =
    "\{\"action\":\"block\",\"source\":\"10.1.0.1\",\"destination\":\"{destination}\",{fields}}"
  json.decode<WrittenRule>(text).to_rule("r")
}

test "a rule is shown as it was written" {
  expect json.encode(show_rule(parse(`"protocol":"udp","ports":"53-54"`)))
    == `{"id":"r","action":"block","source":"10.1.0.1","destination":"10.2.0.0/16",`
      + `"protocol":"udp","ports":"53-54"}`
}

test "each protocol's name stands for its own numbers, and is shown again" {
  (name, first, last) = each(
    ("icmp", 1, 1),
    ("tcp", 6, 6),
    ("udp", 17, 17),
    ("icmpv6", 58, 58),
    ("sctp", 132, 132),
    ("0", 0, 0),
    ("any", 0, 255),
  )

  rule = parse(`"protocol":` + json.quote(name))
  expect rule.traffic.protocols == Span { first, last }
  expect json.parse(json.encode(show_rule(rule))).at("protocol").text() == name
}

test "different spellings give the same rule" {
  expect parse(`"protocol":6,"ports":443`) == parse(`"protocol":"tcp","ports":"443-443"`)
  expect parse(`"protocol":"tcp"`) == parse(`"protocol":"tcp","ports":"0-65535"`)
  expect parse(`"protocol":"any"`) == parse(`"protocol":"any","ports":"any"`)
}

test "protocols and ports read back" (number: u8, a: u16, b: u16) {
  protocols = Protocols { span: Span { first: number, last: number } }
  ports = Ports { span: Span { first: min(a, b), last: max(a, b) } }
  expect Protocols.read("{protocols}") == protocols and Ports.read("{ports}") == ports
}

test "protocols and ports that are out of range are refused" {
  for text in ["", "256", "-1", "http", "6-17"] { expect Protocols.read(text) is none }
  for text in ["", "65536", "-1", "1-", "9-8", "1-2-3", "1-65536"] {
    expect Ports.read(text) is none
  }
}

test "a rule for packets that don't exist is refused" {
  expect parse(`"protocol":"icmp","ports":"80"`) fails error.Error { status: 400, .. }
  expect parse(`"protocol":"any","ports":"80"`) fails error.Error { status: 400, .. }
  expect parse(`"protocol":"tcp"`, "fd00::1") fails error.Error { status: 400, .. }
}
