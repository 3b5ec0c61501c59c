# Notes

## Open questions about the spec
None.

## Rules that must always hold
1. No rule in the list is ever shadowed, however approvals race.
2. A proposal is rejected for a shadow only if there really is one, and the rules that it names
   are the ones that take the traffic.
3. Nothing changes what happens to my zone's traffic unless I approved it.
4. My approval counts only for the revision that I named, and nobody can give it for me. Until a
   revision lands, I can decline it if it touches my zone, and then it never lands.
5. A change lands once, at the place that was asked for, and leaves the other rules as they were.
   Its proposal makes the list's next version, and no two rules in the list share an id.
6. An auditor can always see who approved what. All that happens is in the record, all that's in the
   record happened, and nothing in it is edited or lost.
7. My approval never counts if a related change landed after the version that I read, whether it
   landed before or after my approval arrived. A change is related if its rule shares traffic with
   any of the proposal's changes, or is the neighbor that gives one of them its place.
8. No engineer saves more in a UTC day than the limits allow, and reaching them stops nobody else.
   A draft is saved only while its author has saved fewer than 10,000 that day, and their rejections
   have fewer than 100,000 ids in `caught_by`. Each of a draft's changes counts as one draft, and a
   reopening counts as a revision with its changes would.
9. A proposal lands whole, as one version, or not at all. Nobody ever reads a list with only some of
   its changes, even after a crash.
10. Bundling gets nothing past an owner. Each change needs every approval that it would need alone,
    and those approvals lapse or are refused when a change related to any part lands.
11. Only its author can reopen a proposal, and reopening never alters what it asks for. An applied
    proposal is final for good.
12. The log shows every withdrawal and every reopening, in order.
13. My decline or withdrawal waits its turn, however long that takes, and no approval that arrives
    after it lands the proposal meanwhile. README.md lists the overloads that can still lose one.
14. No filter that I send is silently ignored.

## Other rules
The owner has decided these eight:
- The firewall keeps IPv4 and IPv6 apart. So an IPv6 range that has the IPv4-mapped addresses inside
  it, such as `::/0`, touches no IPv4 zone and shadows no IPv4 rule.
- The operator sets people and zones, in settings that are read at startup. No request changes them.
- A change that touches no zone is rejected.
- A rejection names every earlier rule that's the first match for some of a shadowed rule's traffic,
  and not just the fewest that would be enough.
- Pending changes have no further limit, though a landing saves all of its lapses while other writes
  wait. Lapsing 5,000 proposals of 100 changes each took 3 s and 1 GB of memory, and 12,000 took 8 s
  and 2.5 GB. If memory runs short, the request gets 503 or 507 and saves nothing.
- Reopening doesn't undo a decline. The proposal comes back as `declined`, and can then be revised.
- A reopened proposal's approvals lapse if a related change has landed since they were given.
- An approval goes by its giver's name and its zones' names, so it stands if a zone's addresses change.

The rest:
- An address range may not begin or end with an IPv4-mapped IPv6 address, such as `::ffff:10.0.0.1`,
  and a network may not have bits set after its prefix, as `10.0.0.1/8` does.
- Protocol `any` is all 256 IP protocols, so rules for tcp, udp and icmp don't shadow it.
- A change touches each zone that shares an address with its rule's source or destination. Zones may
  overlap, and then all of their owners have to approve. A move touches only its own rule's zones.
- Each person has one role, and each zone has one owner. The server won't start if two roles share a
  name or a token, two zones share a name, or a zone's owner has no token.
- Nobody approves or declines their own proposal, even after becoming an owner.
- Approving twice adds nothing, unless the owner has since been given another touched zone, but it
  checks the proposal again. That's also how to land one whose last awaited zone the operator has
  removed.
- A repeated approval that adds nothing leaves the first one's `version` as it was.
- An approval of a version that the list has never had gets 400 `unknown_version` before its
  proposal is looked at.
- An approval counts again if its zone is handed away and then back.
- A pending proposal that another change has spoiled stays pending until its next approval or
  revision. One whose author has left stays pending until an owner decides it, and one that no
  longer touches a zone stays pending until its author revises or withdraws it.
- A draft that names a rule which isn't in the list gets 409, and isn't saved. But a revision is
  first refused if its proposal is unknown, another's or final.
- Reopening a proposal that names a rule which has gone is saved, and rejected as `missing_rule`.
- A proposal that's reopened as `declined` isn't checked against the list, and keeps its approvals
  for the record. It counts toward the daily limit on drafts.
- An approval that was saved without a version lapses at a reopening only if a related change landed
  after it was given, going by the order of the log.
- In `changes`, any name that begins with `#` and isn't exactly an earlier add's number, such as `#01`
  or `#x`, gets 400. In `change`, it's just a rule that isn't in the list. So is the real id of a rule
  that the same draft adds. A `change` or `changes` that's null gets 400.
- A proposal with several grounds for rejection gets the first of `missing_rule`, `list_full`,
  `shadowed` and `no_zone`.
- The list holds 5,000 rules, an engineer has at most 1,000 pending proposals, and a reason has at
  most 2,000 bytes. A body of over 64 KiB gets 413, whatever it holds.
- The daily counts go by an engineer's name and the server's clock. A clock that's set back to an
  earlier day finds that day's counts as they were left. If both limits are reached, the 429 names
  the one on drafts.
- A rejection counts every shadowed rule, but stops listing them once it has named 10,000 rules as
  responsible.
- The log also records each change to the zones.
