# Reviews

## 2027-01-07, at efcbf16
One bug was found. All of this was tried on the built server.
- About 3,000 random spacecraft and 9,000 batches, with and without `via`, against trying every sequence
  and every cut: safety, `impossible`, needless detours, the fewest parts, `temporary`, progress and close.
  All agreed.
- Cuts of up to 1,000 values (ladders, pairs, equal chains and power bands). The slowest took 3 s. Reports
  of progress weren't held up by 16 long cuts at once, and cuts and a close worked on a full store.
- Odd numbers, rule texts, offers and queries, repeated JSON keys, strangers, admins changing admins,
  repeated idempotency keys, six approvals at once, paging past a removed batch, and restarts after a kill.
- Batches with many detours, at budgets up to the largest.

### Bug: a batch that has a sequence gets 500 if it's given a large budget
Declare a spacecraft with `upload_limit` 1. Its values are `pump` 1, `tx_a` 1 and `tx_b` 0, and for each i
from 1 to 12, `hi` 20, `ai` 1 and `bi` 1. Its rules, in this order, are:

    loop1 … loop12   if hi > 0 then ai == bi
    link             tx_a + tx_b >= 1
    power            h1 + h2 + … + h12 + 1000 * pump + 1000 * tx_a + 1000 * tx_b <= 2240

Submit `tx_a` 0, `tx_b` 1 and every `ai` and `bi` 2, with `budget` 250000000. In `via`, offer `[0]` for
`pump`, and `[0, 1, …, 19]` for every `hi`.

- **Right:** 201, `proposed`. The request is within every limit, and with a budget of 50, 150 or 200
  million it gets a sequence of 52 uploads. README.md allows 250 million, and recommends a larger budget.
- **Seen:** 500 `{"error": "unsure", "message": "it failed"}` after 1.4 s, every time, and no batch is
  stored. The log has `task stopped: Overflow at src/detours.stet:99`. The server stays up.

It also fails at 225 million. With 20 loops it fails at 200 million, and with 45 loops that are each offered
only `[0, 1, 2, 3, 4]` at 250 million. (The `power` limit is 2000, and 20 for each loop.) It wasn't seen at
the default budget.

### For the owner to decide
README.md or NOTES.md names each of these, so they aren't counted as bugs. Each was seen, and could hurt.
1. **One upload with no safe cut withholds the whole way back.** With `tx == rx`, a batch sends `tx` and
   `rx`, and then `x` and `y`. The way back from 2 with `upload_limit=1` gets 422 `impossible`, though its
   first upload could be cut. The ticket has no such refusal, and the board isn't told of it when it
   approves, so the team finds out during the pass. This is the open question in NOTES.md. A cut can also
   be refused as `out_of_budget`, and that route has no larger budget to ask for.
2. **If the link weakens partway through an upload, there's no safe answer to ask for.** Take limit 5, `a`
   to `e` at 2, 0, 4, 1, 4, the rule `11 <= a + b + c + d + e <= 12`, and a batch to 3, 3, 3, 3, 0. Send part
   1 of the way back at limit 3 (`a` 2, `c` 4), and then follow the one at limit 2. After its second part
   the sum is 13. README.md says to keep the same limit, but the link may no longer carry that, and the
   reply has no warning. Nor can a place between two parts be reported, so a close there saves values that
   aren't on board.
3. **A late report can make a close save the wrong values.** After 0 to 1 and 1 to 0, a stray 0 to 1 with no
   `Idempotency-Key` is accepted. A close at 0 is then refused as `moved`, and one at 1 saves values that
   aren't on board. The closed batch has no way back.
4. **Offering more values can block a batch, and no budget helps.** The batch above with 30 loops is
   `out_of_budget` in 0.1 s, at the default budget and at the largest. It gets a sequence if each `hi` is
   offered only `[0]`. README.md gives the 32 MiB limit on the search, but only for many parameters that
   must move at once, and here only `pump` must. The reply doesn't say to offer less.
