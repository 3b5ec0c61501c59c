# Notes

## Open questions about the spec
- **Who sets up people and zones?** The spec has no administrator, so the operator does, in
  settings that are read at startup. No request can change a role or a zone.
- **Who approves a change that touches no zone?** Read literally, nobody has to, and an engineer
  could change the firewall alone. We take the safer reading, and reject it.
- **Which rules are "responsible" for a shadow?** We name every earlier rule that's the first match
  for some of the shadowed rule's traffic, and not just the fewest that would be enough.

## Rules that must always hold
1. No rule in the list is ever shadowed, however approvals race.
2. A proposal is rejected for a shadow only if there really is one, and the rules that it names
   are the ones that take the traffic.
3. Nothing changes what happens to my zone's traffic unless I approved it.
4. My approval counts only for the change that I saw, and nobody can give it for me.
5. A change lands once, at the place that was asked for, and leaves the other rules as they were.
6. An auditor can always see who approved what. Nothing in the record is edited or lost.

## Other rules
- An address range may not begin or end with an IPv4-mapped IPv6 address, such as `::ffff:10.0.0.1`,
  and a network may not have bits set after its prefix, as `10.0.0.1/8` does.
- Protocol `any` is all 256 IP protocols, so rules for tcp, udp and icmp don't shadow it.
