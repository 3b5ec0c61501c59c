# Reviews

## 2027-01-07, of b0a9ce0
**No bug found.** The gaps below are for the owner to decide.

### What was tried, on the built server
- About 40,000 random requests, against a separate model that tries every packet. They proposed,
  revised, approved, declined, withdrew and reopened, with lists of changes, old versions, and
  restarts that changed the zones. The replies, the list, the log and their pages all agreed.
- The edges of addresses, ports and protocols, odd JSON and text, bad cursors and settings, strangers
  and wrong roles, a repeated `Idempotency-Key` across a restart, the limits on drafts and on pending
  proposals, and README.md's examples.
- 60 races between changes that are only bad together, 12 kills under load, a second server on the
  same data, data behind a link, and each data file cut short or removed. Nothing acknowledged was
  lost, and a damaged journal stopped the server from starting.
- Full lists of several shapes, 20,000 zones, and 5,000 of the largest proposals with little memory.

### For the owner to decide
1. **An owner can't take back an approval while its proposal is rejected or withdrawn, and a
   reopening can then land at once.** In the ticket's case 5, Olga tried to decline S after it was
   rejected, and again after it was withdrawn. Both got 409 `not_pending`. Eve then reopened it, and
   it was applied with Olga's approval. The ticket asks for that landing, but approvals never expire,
   so it could come months after an owner changed their mind. Should owners be able to decline then?
2. **A check can run out of time on a list that's well under the limit.** This list was built to be
   slow. Number the /24s from 10.0.0.0 as 0, 1, 2 and so on, let N be 500, and use tcp throughout:
   - Allow ports 1-2400 from 0..N-1 to 0..N-1.
   - For each i from 0 to N-1, allow any port from 0..i to 0..N-1-i.
   - For each i from 1 to N-1, allow any port from i..N-1 to N-i..N-1.
   - For each port from 1 to 2400, block it from 0..N-1 to 0..N.

   Those 3,400 rules land. Removing the first shadows nothing, but proposing it got 503 after 60 s,
   on both tries. With N at 300 the check took 35 s. An engineer's write that only got 404 was then
   enough to make an owner's approval fail with 503. A plainer list took 4 s for every check: a rule
   for each pair of 50 /24s, and then 2,400 for single ports within 10.0.0.0/18. NOTES.md allows
   these 503s. Is that acceptable, given that such a change can't be made by trying again?
3. **"Aim for twice what it uses" may be too little memory for a landing.** With 5,000 of the largest
   proposals approved, the server used 480 MB. A landing that lapsed them all got 507 with
   `STET_MEMORY=900M`, and 503 with 1200M. It saved nothing, and landed with 2G. The lack of a limit
   is already decided, but README.md's advice doesn't mention this case, or a 503.
4. **An approval follows a zone's name to other addresses.** Olga approved a rule from 10.0.0.0/8
   while office was 10.1.0.0/16. The operator moved office to 10.128.0.0/9, and the rule landed without
   her being asked again. NOTES.md says so, but she approved with other machines in mind.
5. **README.md doesn't give the server library's limits on `Idempotency-Key`.** An owner's approval
   got 429 `too_many` after 100,000 fresh keys, though nobody else was stopped. The library's manual
   also says that a key lasts a day, so a later repeat would propose again. That wasn't tried.
