# Rule Change Tribunal

This is an HTTP service that keeps an ordered list of firewall rules, and lets nobody change it alone.
Engineers propose adding, moving or removing rules. A *zone* is a named range of addresses, and a
change *touches* each zone that shares an address with its rule's source or destination. A proposal
*lands* in the list once the owner of every zone that it touches has approved. It's rejected if it
would leave a rule *shadowed*, which means that earlier rules catch all of that rule's traffic.
Auditors read a log of who did what.

## An example
Eve, an engineer, wants to let the office browse. Olga owns that zone, and Aud is an auditor. Run
these in one `bash` session, from the top of a new checkout. They need `curl`, `jq` and `openssl`. Each
line that begins with `#` is what comes back.

Build the server, and start it with one zone and a token for each person. The first build takes
a few minutes.

    stet build
    echo '[{"name": "office", "addresses": "10.1.0.0/16", "owner": "olga"}]' > zones.json
    EVE=$(openssl rand -hex 16) OLGA=$(openssl rand -hex 16) AUD=$(openssl rand -hex 16)
    ENGINEER_TOKENS=eve:$EVE OWNER_TOKENS=olga:$OLGA AUDITOR_TOKENS=aud:$AUD tmp/main > server.log 2>&1 &
    curl -s --retry 5 --retry-connrefused -w '\n' 127.0.0.1:8080/healthz
    # ok

Eve proposes a rule. The reply is her proposal, and shows that it waits for Olga.

    DRAFT='{"reason": "Let the office browse", "change": {"kind": "add", "place": "last",
      "rule": {"action": "allow", "source": "10.1.0.0/16", "destination": "0.0.0.0/0",
        "protocol": "tcp", "ports": "443"}}}'
    PROPOSAL=$(curl -s 127.0.0.1:8080/proposals -H "Authorization: Bearer $EVE" --json "$DRAFT")
    ID=$(jq -r .id <<< "$PROPOSAL")
    jq -c '{status, revision, waiting_for}' <<< "$PROPOSAL"
    # {"status":"pending","revision":1,"waiting_for":[{"name":"office","addresses":"10.1.0.0/16","owner":"olga"}]}

Olga reads the list, and approves, naming the revision and the version that she read. No other owner
is needed, so the proposal lands, and the list has its rule.

    curl -s 127.0.0.1:8080/rules -H "Authorization: Bearer $OLGA" | jq -c .
    # {"version":0,"rules":[]}
    curl -s 127.0.0.1:8080/proposals/$ID/approve -H "Authorization: Bearer $OLGA" \
      --json '{"revision": 1, "version": 0}' | jq -c '{status, version}'
    # {"status":"applied","version":1}
    curl -s 127.0.0.1:8080/rules -H "Authorization: Bearer $EVE" | jq -c '.rules[] | del(.id)'
    # {"action":"allow","source":"10.1.0.0/16","destination":"0.0.0.0/0","protocol":"tcp","ports":"443"}

If Eve proposes the same rule again, the first would shadow it, so it's rejected.

    curl -s 127.0.0.1:8080/proposals -H "Authorization: Bearer $EVE" --json "$DRAFT" |
      jq -c '{status, why: .rejection.code}'
    # {"status":"rejected","why":"shadowed"}

Aud reads all of this in the log, whose first entry is the operator's. Then stop the server.

    curl -s 127.0.0.1:8080/audit -H "Authorization: Bearer $AUD" |
      jq -c '.entries[] | [.number, .by, .event.kind]'
    # [1,null,"zones_set"]
    # [2,"eve","proposed"]
    # [3,"olga","approved"]
    # [4,"olga","applied"]
    # [5,"eve","proposed"]
    # [6,"eve","rejected"]
    kill $!

Before you run it for real, read [Operating it](#operating-it).

## What's proved, and what's tested
`stet prove --thorough` checks the proofs, and `stet test --thorough --scripts` runs the tests. A change
is *related* to a proposal if its rule shares traffic with one of the proposal's changes, or is the
neighbor that gives one its place.

**These are proved of the saved data,** for every input and every route, including any added later:
- The list never has a shadowed rule, or two rules with one id.
- The list changes only when a proposal lands, and then by just that proposal's changes, each
  at its place.
- A proposal lands only if the owner of every zone that it touches has approved that revision. Only
  those owners approve or decline it, and never its author.
- An approval isn't saved if a related change has landed since the version that it names. If one lands
  later, the approval doesn't count toward a landing, even after a withdrawal and a reopening.
- A declined revision never lands.
- Only its author revises, withdraws or reopens a proposal, and only a revision alters what it asks for.
- A proposal is rejected only for the reason that's saved. For each shadowed rule that a rejection
  lists, it names exactly the earlier rules that take that rule's traffic.
- An engineer's draft is saved only while they're under both daily limits, and counts toward them.
- Each log entry is true, and all that happens to a proposal or the zones has one. No entry is ever
  edited or deleted, and nor is an applied proposal.

It's also proved that a check lets the list reach 5,000 rules and no more, and that the functions
which approve, decline, withdraw and reopen accept exactly the requests that the API allows. Such a
request can still fail on sign-in or its body, at the limit on pending proposals, for lack of disk,
memory or time, or by a panic, and it then saves nothing.

The proofs trust the store to save changes one at a time and to keep its indexes, and sign-in to name
the caller. They take `Traffic.has` and `Zone.is_involved_in` as defining which packets are a rule's
and a zone's. They're about each write, starting from an empty store, so older data isn't checked
against a newer rule.

**Two rules are checked on every write, and aren't proved.** The log tells each thing about a proposal
once and in order, and an engineer has at most 1,000 pending proposals.

**These are only tested,** partly by comparing the server with a plain model:
- Settings, sign-in and roles work, and addresses, ports and the rest of the JSON are read correctly.
- A request acts on the proposal in its path and saves what was sent. A removed rule's id isn't reused.
- Replies, errors and pages show what they should, and a bad query is refused.
- Each draft and approval is checked at once, in the times that are given below.
- A decline or a withdrawal keeps its place on a busy server.
- Races, repeats, crashes and disk faults lose nothing that was acknowledged, and show no reader part
  of a proposal.
- Older data reads the same, and an old approval that names no version lapses when it should.

## The API
Callers send their token as `Authorization: Bearer TOKEN`, and bodies are JSON.

| Route | Who | Body or filters |
|-|-|-|
| `GET /rules`, `GET /zones`, `GET /proposals/:id` | any role | |
| `GET /proposals` | any role | `?status=`, `?waiting_for=OWNER` |
| `POST /proposals` | an engineer | `change` or `changes`, optional `reason` |
| `POST /proposals/:id/revise` | its author | `change` or `changes`, optional `reason` |
| `POST /proposals/:id/withdraw` | its author | |
| `POST /proposals/:id/reopen` | its author | |
| `POST /proposals/:id/approve` | a touched zone's owner | `revision`, `version` |
| `POST /proposals/:id/decline` | a touched zone's owner | `revision`, optional `reason` |
| `GET /audit` | an auditor | `?proposal=ID`, `?by=NAME` |
| `GET /healthz` | anyone | |

Proposals and the log come in pages, oldest first. Pass `?limit=` (up to 200), and a page's `next`
as `?from=`. A page of large items may be short, so go on until `next` is null. A write that repeats
an `Idempotency-Key` header is done once. A key lasts a day, after which a repeat is done again. A
caller who has used 100,000 keys in a day gets 429 for more.

**No part of a signed-in GET's query is ignored.** These get 400 `bad_request`, with the name in
`field`: a name that the route doesn't take or that's repeated, an empty value for any but `from`,
and a `from` that isn't a page's `next` for the same route, `status` and `proposal`. An empty `from`
is the first page, and a filter that matches nothing gives an empty page. A 401 or 403 comes first.

- **A change** is `{"kind": "add", "rule": {…}, "place": …}`, `{"kind": "move", "rule": ID,
  "place": …}` or `{"kind": "remove", "rule": ID}`. A rule that `change` adds has its proposal's id.
  One that `changes` adds has that id, a hyphen and its change's number.
- **A place** is `"first"`, `"last"`, `{"before": ID}` or `{"after": ID}`.
- **A rule** has an `action` (`allow` or `block`), a `source` and a `destination` (`10.0.0.1`,
  `10.0.0.0/8` or `10.0.0.5-10.0.0.9`, both IPv4 or both IPv6), and a `protocol` (`tcp`, `udp`,
  `sctp`, `icmp`, `icmpv6`, `any` or a number). For tcp, udp and sctp it may have destination `ports`
  (`443`, `8000-8099`, or by default `any`).

**`changes` is a list of 1 to 100 changes, which land together** as one version, or not at all. So to
edit a rule, add its new form beside it and remove the old one. The new form has a new id.

    {"reason": "Widen the ports", "changes": [
      {"kind": "add", "place": {"before": ID}, "rule": {"action": "allow",
        "source": "10.1.0.0/16", "destination": "0.0.0.0/0", "protocol": "tcp", "ports": "443-444"}},
      {"kind": "remove", "rule": ID}
    ]}

- The changes are made in order, and only the list after the last is checked for shadows and size.
- A place names a rule that an earlier change adds by that change's number, from 1, as in
  `{"after": "#1"}`. Any other `#N` gets 400 `bad_reference`. Moving or removing one rule twice gets
  400 `repeated_rule`, and naming a rule that isn't in the list at that turn gets 409
  `missing_rule`. Each message gives the change's number.
- Every change has to touch a zone. Each owner of a zone that any of them touches approves or
  declines the whole.
- Replies, lists and the log show that revision's `changes` in place of `change`, with real ids for
  `#N`. A revision may switch forms.

**Every write answers with the proposal, so read its `status`:** `pending`, `applied`, `rejected`,
`declined` or `withdrawn`. A rejection is a saved decision, and not an HTTP error. Its `code` is
`shadowed`, `missing_rule`, `no_zone` or `list_full`, as in:

    "rejection": {"code": "shadowed", "count": 1, "shadows": [{"rule": ID, "caught_by": [ID, ID]}]}

`count` covers every shadowed rule, but `shadows` stops once it has named 10,000 rules as responsible.

A proposal is checked against the newest order when it's made, revised, reopened or approved. Its
author may revise or withdraw it unless it's applied or withdrawn. **Approvals have to be given again**
after any revision, and they *lapse* when a related change lands. A zone's new owner has to approve
for themselves.

**An owner can decline a revision until it lands,** even after approving it, and even while it's
rejected or withdrawn. A rejected proposal becomes `declined`. A withdrawn one stays `withdrawn`, and
only the log shows the decline until it's reopened. A proposal that's applied, or whose current
revision is already declined, gets 409 `not_pending`. Otherwise another revision gets `stale_revision`.

**Reopening a withdrawn proposal** lets it carry on with its id, revision, changes, reason and
approvals. It's checked at once, so it may be pending, be rejected, or land if no owner is awaited.
The log gets a `reopened` entry, and then any for the outcome. A proposal that isn't withdrawn gets
409 `not_withdrawn`. Reopening gets nothing past an owner:
- If a change that would lapse its approvals has landed since they were given, they lapse now, and
  the log says so.
- If an owner declined this revision, it comes back as `declined`, and has to be revised.

**An approval names the `version` of the list** that its owner read from `GET /rules`. One that's
missing, or that the list has never had, gets 400. If a change that would lapse the approval has
landed since that version, it gets 409 `stale_version` and saves nothing, even if that change was
undone or is older than the proposal. The message gives the current version and the newest such
proposal, so read the list again and decide afresh. Any other 403, 404 or 409 comes first, and an
unrelated change refuses nothing. The proposal and the log show each approval's `version`. Those that
were saved before it was needed show none, and still count.

**Each engineer has two limits in a UTC day:** 10,000 drafts, counting each change of a proposal, a
revision or a reopening as one, and 100,000 ids in the `caught_by` lists of their rejections, repeats
included. The request that reaches one is saved whole. After it, their proposals, revisions and
reopenings get 429 `daily_limit` and save nothing until 00:00 UTC, even after a restart. The message
says which limit and when it ends, and `Retry-After` gives the seconds left. A refused request, a
repeated `Idempotency-Key` and a rejection that an approval brings about cost nothing. Withdrawing,
approving, declining and reading are never limited. An engineer may also have at most 1,000 pending
proposals, and the list holds at most 5,000 rules.

## Operating it
List the zones in zones.json, and give each role its `name:token` pairs, separated by commas, as in the
example. The server reads them only when it starts, so restart it to change people or zones. `HOST`
and `PORT` default to 127.0.0.1 and 8080, `DATA` to data, and `ZONES` to zones.json. It speaks plain
HTTP, so put it behind a proxy for TLS.

**After the first start, set `DATA_THERE=1` for every later one:**

    export DATA_THERE=1

The server then refuses to start if `DATA` has no store. Without it, a mistyped `DATA` or a disk that
isn't mounted starts an empty one. `/healthz` would be fine and `GET /rules` would give 200 with no
rules, so a firewall that's loaded from it would lose them all.

**We rely on your firewall to keep IPv4 and IPv6 apart.** An IPv6 rule, even for `::/0`, needs no IPv4
zone's approval, so it must never match an IPv4 packet.

**If writes get 507,** the disk is full, or three quarters of the memory limit is in use. Reads still
work, and nothing saved is lost. Proposals and the log are kept for good, in memory too, so the daily
limits only slow their growth. Make room on `DATA`'s disk, or restart the server with more
memory, as in `STET_MEMORY=2G`. Without that setting its limit is the container's or the machine's.
Aim for twice what it uses, and don't delete anything in `DATA`. If one engineer's script is the
cause, which `GET /audit` will show, take their token out of `ENGINEER_TOKENS` until it's mended.

**A large landing needs more memory,** since it saves all of its lapses at once, while other writes
wait. Lapsing 5,000 proposals of 100 changes each took 3 s and 1 GB of memory, and 12,000 took 8 s
and 2.5 GB. If memory runs short, the request gets 503 or 507 and saves nothing. Twice the memory in
use can be too little: a landing that lapsed 5,000 of the largest proposals got 507 with
`STET_MEMORY=900M` and 503 with 1200M, and landed with 2G.

**Back up `DATA` before upgrading** from a build without `changes` or reopening. Its data opens as it
is, but that build may not open it again afterward.

### How long a check takes
Other writes wait while a proposal, a revision, a reopening or an approval is checked. A check searches
only the rules that share traffic with one that the proposal adds or moves, since no other can become
shadowed.

**So on any list it takes under a second if each change is a removal, or adds or moves a rule that
shares no traffic with any other.** On a nearly full list, one such change took 0.005 s, and 100 took
0.015 s. That leaves out waiting for other writes, and a landing's lapses.

**Other checks may still run out of time,** and then get 503 and save nothing. The limit is 60 s,
counting the wait for other writes. One of over 10 s may also get 503 if another write is waiting.
Searching all of a nearly full list took about 0.1 s for mixed rules about hosts and networks, and
about a second for broad rules that all cross each other. Thousands of rules for pairs of networks,
followed by thousands of broad ones, took 4 to 9 s, and a list that was built to be slow passed the
limit. A rule is searched once, however many changes a proposal has.

### On a busy server
**A decline or a withdrawal waits its turn, however long that takes,** even if its client leaves. An
approval or a reopening of that proposal which arrives later waits behind it. An overload can still
lose one in these ways, so send it again unless you got 200:
- The disk or memory is full, and it gets 507 or 503.
- So many requests are open that the server has no room for another. It then gets 503, at once or
  within 30 s, or its connection is closed. There's room for up to 3 waiting writes for each MiB of
  the memory limit. A few more places are kept for people who have few open, so one engineer's flood
  can lose their own withdrawal and still leave room for an owner's decline.
- The server is stopped before its turn comes.
