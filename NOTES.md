# Notes

## Open questions about the spec
None.

## Rules that must always hold
A change is *related* to a proposal if its rule shares traffic with any of the proposal's changes,
or is the neighbor that gives one of them its place.

1. **Shadows.** No rule in the list is ever shadowed, however approvals race.
2. **Rejections.** A proposal is rejected for a shadow only if there really is one. It names every
   earlier rule that's the first match for some of the shadowed rule's traffic, and no other.
3. **Consent.** Nothing changes what happens to my zone's traffic unless I approved it. Each change
   in a proposal needs every approval that it would need alone.
4. **Landings.** A proposal lands once and whole, as the list's next version, or not at all, and is
   never edited afterward. Each change goes to the place that was asked for, and leaves the other
   rules as they were. No two rules in the list share an id. Nobody ever reads a list with only some
   of a proposal's changes, even after a crash.
5. **Approvals.** My approval counts only for the revision that I named, and nobody can give it for
   me. It never counts if a related change landed after the version that I read, whether it landed
   before or after my approval arrived.
6. **Declines.** Until a revision lands, I can decline it if it touches my zone, and then it never
   lands. A decline or a withdrawal waits its turn, however long that takes, and no approval that
   arrives after it lands the proposal meanwhile. README.md lists the overloads that can lose one.
7. **Authors.** Only its author can revise, withdraw or reopen a proposal, and reopening never
   alters what it asks for.
8. **The log.** An auditor can always see who approved what. All that happens is in the log, in
   order, including every withdrawal and reopening. All that's in the log happened, and nothing in
   it is edited or lost.
9. **Limits.** No engineer saves more in a UTC day than the limits allow, and reaching them stops
   nobody else. A draft is saved only while its author has saved fewer than 10,000 that day, and
   their rejections have fewer than 100,000 ids in `caught_by`. Each of a draft's changes counts as
   one draft, and a reopening counts as a revision with its changes would.
10. **Filters.** No filter that I send is silently ignored.

## Other rules
### Addresses, zones and people
- An address range may not begin or end with an IPv4-mapped IPv6 address, such as `::ffff:10.0.0.1`.
  One that has them inside it, such as `::/0`, shadows no IPv4 rule.
- A network may not have bits set after its prefix, as `10.0.0.1/8` does.
- Protocol `any` is all 256 IP protocols, so rules for tcp, udp and icmp don't shadow it.
- Zones may overlap, and then all of their owners have to approve. A move touches only its own
  rule's zones.
- Each person has one role, and each zone has one owner. The server won't start if two roles share a
  name or a token, two zones share a name, or a zone's owner has no token.
- Nobody approves or declines their own proposal, even after becoming an owner.

### Drafts
- A reason has at most 2,000 bytes. A body of over 64 KiB gets 413, whatever it holds. A `change` or
  `changes` that's null gets 400.
- A draft that names a rule which isn't in the list gets 409, and isn't saved. But a revision is
  first refused if its proposal is unknown, another's, applied or withdrawn.
- In `changes`, any name that begins with `#` and isn't exactly an earlier add's number, such as `#01`
  or `#x`, gets 400. In `change`, it's just a rule that isn't in the list. So is the real id of a rule
  that the same draft adds.
- A proposal with several grounds for rejection gets the first of `missing_rule`, `list_full`,
  `shadowed` and `no_zone`.
- The daily counts go by an engineer's name and the server's clock. A clock that's set back to an
  earlier day finds that day's counts as they were left. If both limits are reached, the 429 names
  the one on drafts.

### Approvals
- An approval goes by its giver's name and its zones' names. So it stands if a zone's addresses
  change, and counts again if its zone is handed away and then back.
- Approving twice adds nothing, and keeps the first approval's `version`, unless the owner has since
  been given another touched zone. But it checks the proposal again, which is how to land one whose
  last awaited zone the operator has removed.
- A request that gets an HTTP error has no entry in the log, and nor does an approval that adds nothing.
- An approval of a version that the list has never had gets 400 `unknown_version` before its
  proposal is looked at.
- A pending proposal that another change has spoiled stays pending until its next approval or
  revision. One whose author has left stays pending until an owner decides it, and one that no
  longer touches a zone stays pending until its author revises or withdraws it.

### Reopenings
- Reopening a proposal that names a rule which has gone is saved, and rejected as `missing_rule`.
- A proposal that's reopened as `declined` isn't checked against the list, and keeps its approvals
  for the record. It counts toward the daily limit on drafts.
- An approval that was saved without a version lapses at a reopening only if a related change landed
  after it was given, going by the order of the log.
