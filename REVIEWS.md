# Reviews

## 2027-01-07, at efcbf16
One bug was found. All of this was tried on the built server.
- About 3,000 random spacecraft and 9,000 batches, with and without `via`, against trying every sequence
  and every cut: safety, `impossible`, needless detours, the fewest parts, `temporary`, progress and close.
  All agreed.
- Cuts of up to 1,000 values (ladders, pairs, equal chains and power bands). The slowest took 3 s. Reports
  of progress weren't held up by 16 long cuts at once, and cuts and a close worked on a full store.
- Odd numbers, rule texts, offers and queries, repeated JSON keys, strangers, admins changing admins,
  repeated idempotency keys, six approvals at once, paging past a removed batch, and restarts after a kill.
- Batches with many detours, at budgets up to the largest.

### Bug: a batch that has a sequence gets 500 if it's given a large budget
Declare a spacecraft with `upload_limit` 1. Its values are `pump` 1, `tx_a` 1 and `tx_b` 0, and for each i
from 1 to 12, `hi` 20, `ai` 1 and `bi` 1. Its rules, in this order, are:

    loop1 … loop12   if hi > 0 then ai == bi
    link             tx_a + tx_b >= 1
    power            h1 + h2 + … + h12 + 1000 * pump + 1000 * tx_a + 1000 * tx_b <= 2240

Submit `tx_a` 0, `tx_b` 1 and every `ai` and `bi` 2, with `budget` 250000000. In `via`, offer `[0]` for
`pump`, and `[0, 1, …, 19]` for every `hi`.

- **Right:** 201, `proposed`. The request is within every limit, and with a budget of 50, 150 or 200
  million it gets a sequence of 52 uploads. README.md allows 250 million, and recommends a larger budget.
- **Seen:** 500 `{"error": "unsure", "message": "it failed"}` after 1.4 s, every time, and no batch is
  stored. The log has `task stopped: Overflow at src/detours.stet:99`. The server stays up.

It also fails at 225 million. With 20 loops it fails at 200 million, and with 45 loops that are each offered
only `[0, 1, 2, 3, 4]` at 250 million. (The `power` limit is 2000, and 20 for each loop.) It wasn't seen at
the default budget.

### For the owner to decide
README.md or NOTES.md names each of these, so they aren't counted as bugs. Each was seen, and could hurt.
1. **One upload with no safe cut withholds the whole way back.** With `tx == rx`, a batch sends `tx` and
   `rx`, and then `x` and `y`. The way back from 2 with `upload_limit=1` gets 422 `impossible`, though its
   first upload could be cut. The ticket has no such refusal, and the board isn't told of it when it
   approves, so the team finds out during the pass. This is the open question in NOTES.md. A cut can also
   be refused as `out_of_budget`, and that route has no larger budget to ask for.
2. **If the link weakens partway through an upload, there's no safe answer to ask for.** Take limit 5, `a`
   to `e` at 2, 0, 4, 1, 4, the rule `11 <= a + b + c + d + e <= 12`, and a batch to 3, 3, 3, 3, 0. Send part
   1 of the way back at limit 3 (`a` 2, `c` 4), and then follow the one at limit 2. After its second part
   the sum is 13. README.md says to keep the same limit, but the link may no longer carry that, and the
   reply has no warning. Nor can a place between two parts be reported, so a close there saves values that
   aren't on board.
3. **A late report can make a close save the wrong values.** After 0 to 1 and 1 to 0, a stray 0 to 1 with no
   `Idempotency-Key` is accepted. A close at 0 is then refused as `moved`, and one at 1 saves values that
   aren't on board. The closed batch has no way back.
4. **Offering more values can block a batch, and no budget helps.** The batch above with 30 loops is
   `out_of_budget` in 0.1 s, at the default budget and at the largest. It gets a sequence if each `hi` is
   offered only `[0]`. README.md gives the 32 MiB limit on the search, but only for many parameters that
   must move at once, and here only `pump` must. The reply doesn't say to offer less.

## 2027-01-07, at 0611779
A second review, which looked where the one above didn't. It found two bugs, both in closing a batch when
memory is short. All of this was tried on the built server.
- Reports and closes while other members' searches run, with `STET_MEMORY` at 400M, 1G and 2G. Stores that
  were filled with blocked batches, with proposed ones and with spacecraft, and restarts on those.
- About 80 ordinary jobs of up to 300 values (heaters under one power budget, fixed sums, equal chains,
  loops and channel swaps), most with cuts. Each that has a sequence got one. A way back of 2,500 uploads
  under almost 50,000 terms was cut in 5 s.
- Disabling the author or revising the spacecraft during a search, and four submissions at once with one key.
- Data that the first version saved, two servers on one folder, each data file cut short, changed or
  removed, and a journal that can't grow. Nothing was lost without warning.
- Misspelled fields and queries, odd titles, names that are nearly alike, another list's cursor, and an
  `ADMIN_NAME` that a member already has.

Both bugs begin the same way. Start with `STET_MEMORY=400M`, which README.md says is enough for a spacecraft
of the largest size. Below, `pi` is `p` and then i in 63 digits, for i from 0 to 999. Declare `big` with
`upload_limit` 1, each `pi` at i, and the 24,675 rules `pi < pj` for i < j <= i + 25. Submit *the raise*,
which sets each `pi` to 8000000000 + i, with `budget` 250000000. Approve it. *The close* is that batch's,
with `{"stopping_point": 0}`.

### Bug 1: once spacecraft have filled the store, an open batch can't be closed
Declare more spacecraft, each with the values of `big` and its first 1,500 rules, until one is refused.
About 265 are taken, of the 1,000 that are allowed. Then send the close, with nothing else running.

- **Right:** 200, `closed`. README.md says that a close still works when the store is full. Its exception is
  for data that's already too large, and the cure that it gives is to remove blocked batches. This version
  took all of this data at this limit, and there's no blocked batch.
- **Seen:** 507 `memory`, every time, and 500 or 507 after a restart. The batch stays open, so `big` can take
  no other batch or revision. No route removes a spacecraft, and revising one to have no rules got 500.
  Restarting with 600M let the close through. A batch on a spacecraft with one value closed as usual.

### Bug 2: other people's submissions can stop a close, and fail a report
Declare `other` just like `big`. Declare `capped` with `x` 0 and the 5,000 rules `x <= 5`, named with 64
characters each, and submit `{"x": 9}` to it until that gets 507, after about 370. Have some clients each
submit the raise to `other`, again as soon as they get a reply. Meanwhile send the close twice a second.

- **Right:** 200 for the first close, and 507 for each submission that doesn't fit. Rule 13 in NOTES.md says
  that other people's batches can't stop us from reporting on an open batch, or closing it.
- **Seen:** the close got 503 `the service is low on memory right now`, once with one client, 10 times with
  two, and 11 to 21 times with four. With eight it got that all 33 times, until they stopped. From two
  clients up, nearly every submission got 500 `unsure`, which says that it may have been saved.

Smaller batches can do it too. Sixteen clients that sent the last review's batch with 30 loops held off seven
closes. Reports fail less often, but the store needn't be full: without `capped`, and with four clients, 2 of
40 reports got 500. None of this stopped a report or a close at 1G or 2G, where the store wasn't full.

### For the owner to decide
These follow on from the four above. Each was seen, and could hurt.

5. **One engineer's proposed batches can fill the store, and the board can't make room.** At 400M, 315 batches
   that each change 1,000 values did it, and another engineer's batch of one value then got 507. The board and
   the first admin get 403 for removing them. Rejecting them frees nothing, and then even their author
   can't remove them. NOTES.md rule 12 asks for that, but it leaves more memory as the only cure.
6. **A misspelled `upload_limit` gives whole uploads, with no warning.** On the way back, `?limit=1`,
   `?upload-limit=1` and `?uploadLimit=1` each get 200 and an upload of three values. So does
   `GET /batches/:id?upload_limit=1`. A misspelled field in a body gets 400, and the list of batches does
   call its own limit `limit`. No document covers this, but the ticket doesn't rule it out.
