# Reviews

## 2027-01-07, of b0a9ce0
**No bug found.** The gaps below are for the owner to decide.

### What was tried, on the built server
- About 40,000 random requests, against a separate model that tries every packet. They proposed,
  revised, approved, declined, withdrew and reopened, with lists of changes, old versions, and
  restarts that changed the zones. The replies, the list, the log and their pages all agreed.
- The edges of addresses, ports and protocols, odd JSON and text, bad cursors and settings, strangers
  and wrong roles, a repeated `Idempotency-Key` across a restart, the limits on drafts and on pending
  proposals, and README.md's examples.
- 60 races between changes that are only bad together, 12 kills under load, a second server on the
  same data, data behind a link, and each data file cut short or removed. Nothing acknowledged was
  lost, and a damaged journal stopped the server from starting.
- Full lists of several shapes, 20,000 zones, and 5,000 of the largest proposals with little memory.

### For the owner to decide
1. **An owner can't take back an approval while its proposal is rejected or withdrawn, and a
   reopening can then land at once.** In the ticket's case 5, Olga tried to decline S after it was
   rejected, and again after it was withdrawn. Both got 409 `not_pending`. Eve then reopened it, and
   it was applied with Olga's approval. The ticket asks for that landing, but approvals never expire,
   so it could come months after an owner changed their mind. Should owners be able to decline then?
2. **A check can run out of time on a list that's well under the limit.** This list was built to be
   slow. Number the /24s from 10.0.0.0 as 0, 1, 2 and so on, let N be 500, and use tcp throughout:
   - Allow ports 1-2400 from 0..N-1 to 0..N-1.
   - For each i from 0 to N-1, allow any port from 0..i to 0..N-1-i.
   - For each i from 1 to N-1, allow any port from i..N-1 to N-i..N-1.
   - For each port from 1 to 2400, block it from 0..N-1 to 0..N.

   Those 3,400 rules land. Removing the first shadows nothing, but proposing it got 503 after 60 s,
   on both tries. With N at 300 the check took 35 s. An engineer's write that only got 404 was then
   enough to make an owner's approval fail with 503. A plainer list took 4 s for every check: a rule
   for each pair of 50 /24s, and then 2,400 for single ports within 10.0.0.0/18. NOTES.md allows
   these 503s. Is that acceptable, given that such a change can't be made by trying again?
3. **"Aim for twice what it uses" may be too little memory for a landing.** With 5,000 of the largest
   proposals approved, the server used 480 MB. A landing that lapsed them all got 507 with
   `STET_MEMORY=900M`, and 503 with 1200M. It saved nothing, and landed with 2G. The lack of a limit
   is already decided, but README.md's advice doesn't mention this case, or a 503.
4. **An approval follows a zone's name to other addresses.** Olga approved a rule from 10.0.0.0/8
   while office was 10.1.0.0/16. The operator moved office to 10.128.0.0/9, and the rule landed without
   her being asked again. NOTES.md says so, but she approved with other machines in mind.
5. **README.md doesn't give the server library's limits on `Idempotency-Key`.** An owner's approval
   got 429 `too_many` after 100,000 fresh keys, though nobody else was stopped. The library's manual
   also says that a key lasts a day, so a later repeat would propose again. That wasn't tried.

## 2027-01-07, a second review, of 6c26a9a
**No bug found.** This one looked where the first didn't, and adds three gaps to its five.

### What was tried, on the built server
- **Upgrades.** 25 random histories were begun on the first build (27fce05) and carried on to this
  one, about half of them by way of 9e2c653 and df61602. All read the same after each upgrade. Then
  2,565 reopenings were judged from the log alone, and each kept or lost the right approvals, or came
  back declined. 122 of them had approvals that name no version.
- **A long history,** of 470,000 log entries and 2,000 zones. `?by=` took 0.1 s, `?waiting_for=` 3 s
  and a restart 5 s.
- **Running out of room.** Memory was filled until writes got 507, and the server was then restarted
  with the same limit, with and without new zones. Writes were refused by a limit on file size, which
  was then lifted. It was also killed just after it began to rewrite its journal. Nothing
  acknowledged was lost to those refusals or kills.
- **Slow checks,** with reads, declines, queued approvals and SIGTERM arriving during them. Reads
  weren't held up. Four random lists of 1,000 to 5,000 rules took at most 0.3 s for a check.
- Odd names in the token settings, odd zone files, repeated JSON fields, a null `ports`, and one
  `Idempotency-Key` used across callers and routes.
- In a simulated scene, the clock was set back 1,000 hours, and proposals stayed oldest first. The
  first review's gap 5 is real: a repeated reopening did nothing after 23 hours, but after 25 it
  reopened a proposal that its author had since withdrawn.

### For the owner to decide
6. **On a busy server, a decline can time out while a later approval lands.** Take the plainer list
   of gap 2, where a check took 6 s, and a proposal that Olga has approved and that waits for Walt.
   Seven engineers each propose something at once. Olga declines 1 s later, and Walt approves 5 s
   after her. She got 503 after 30 s, and he got 200 `applied` after 43 s or more, on both tries. The
   log shows her approval and no decline. She is told that it failed, but NOTES.md gives only the
   limits of 60 s and 10 s on a check. Seven drafts from one engineer didn't delay her past the first.
   Should a decline wait as long as an approval does?
7. **A wrong `DATA` gives an empty list that looks real.** With 4,900 rules saved, a restart with
   `DATA` mistyped gave 200 for `/healthz`, and version 0 with no rules for `GET /rules`. A firewall
   that's loaded from that reply would lose its rules. The server library starts this way, and warns
   in its log. With `DATA_THERE=1` it refused to start. Should README.md tell operators to set that?
8. **"Reads still work" after a 507 can take a retry.** With `STET_MEMORY=128M` filled by 1,400
   proposals of 100 changes, a few calls of `GET /proposals` got 503, "low on memory". Every page
   could be read by trying again, and none was refused with 400M filled. README.md doesn't say so.
