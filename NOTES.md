# Notes

## Rules that must always hold
1. Wherever contact ends in an approved sequence, every declared rule holds.
2. No upload is over the spacecraft's size limit, on the way out or on the way back, or over a smaller
   limit that I asked for.
3. The way back from any stopping point ends exactly at the one that I asked for, and by default
   restores exactly the starting values. Each of its uploads, sent whole or as all of its parts, leads
   exactly to the stopping point that it names. Every rule holds after each upload and each part.
4. A sequence only sends starting values, new values and values that I offered. Once finished, it has
   set what I asked for, and every other parameter is as it was.
5. If no sequence is found, my batch stays blocked, and I'm told which rules are in the way.
6. Only the board approves a sequence, and only for the spacecraft as it was when that was planned.
7. While an approved sequence is open, nothing else changes that spacecraft's values or rules.
8. Only the board declares or revises a spacecraft, so nobody else can remove a rule.
9. Closing a batch leaves the spacecraft with the values at its stopping point, and with the same
   rules and upload limit. No temporary value becomes a saved one unless the board says to keep it.
10. A client that reads JSON numbers as 64-bit floats, and writes them back in their shortest form,
    never changes a value by doing so.
11. Only a first admin changes an admin. Nobody changes a first admin, and no route makes one.
12. Nobody but its author can remove a batch that has a sequence, and nobody at all can remove one that
    the board has decided on. Those are kept for good.
13. Nothing that other people store or submit can stop us from reporting on an open batch, or closing
    it.
14. A submission that's turned away for want of memory gets 503 or 507, never 500, and stores nothing.
15. A route for spacecraft or batches never silently ignores a field that I misspell in its query, or
    in its body if it takes one.

## Other rules

### Spacecraft
- A spacecraft is assumed to apply an upload whole or not at all.
- It can't be declared or revised with values that break a rule. The board has to leave the rule out
  until a batch has mended the values.
- Revising it to what it already is keeps its revision, in whatever order its values and rules are sent.

### Submissions
- A value that the spacecraft already has is left out of the batch. A batch with no other is refused.
- A submission that can be read gets the first of these that applies: 404, its first response if it's a
  repeat, 507 on a full store, 409 `batch_open`, 409 `stale` if the spacecraft changed during the search,
  and the 422s. Any other write gets its other refusals ahead of a 507.
- A batch is never planned again. To retry a blocked or stale one, submit it again.

### Sequences and obstructions
- A changed parameter that isn't in `via` goes straight to its new value, once.
- A parameter in `via` that's left with no temporary value is shown with an empty list, and may still go
  back and forth between its starting and final values. An empty `via` is the same as none.
- A sequence needn't have the fewest uploads that are possible.
- An `impossible` batch names sets of rules that each block it, with no rule that a set could do
  without. The sets share no changed value, and the rules that share none with them don't block it.
  Both are as far as the budget lasts. So with `a == b`, `b == c` and room for one value, it names one
  of the two. A parameter in `via` counts as changed here, even if it would end as it began.
- If the budget runs out before anything has been refused, all the rules being searched are named. If
  the only sequences found are too long, those that were searched for detours are.

### Decisions and open batches
- Admins are trusted not to approve a batch of their own through a second account.
- The board can't reject a blocked batch. It stays blocked until it's removed.
- While a batch is open, even after its last upload, no other can be submitted or approved for that
  spacecraft.
- A report may skip stopping points, in either direction. A late one is judged by its `from`. So after
  0 to 1 and 1 to 0, a stray 0 to 1 is accepted, unless it repeats an `Idempotency-Key`.
- A batch can be closed at any stopping point. Even at 0 that makes a new revision, so the spacecraft's
  other proposed batches go stale. Going back after a close takes a new batch and a new search.

### Ways back
- The uploads on a way back share one budget for their cuts, so one that's `out_of_budget` may be cut if
  it's asked from a nearer point.
- A `to` that's past the point that's asked from gets 400, even if the batch or that point doesn't exist.

### Members, names and sizes
- Every member sees every spacecraft and batch. Members are disabled and never removed.
- A name is a letter and up to 63 letters, digits, `_` or `.`. A spacecraft's or a rule's may also
  have `-`. A rule can't name a parameter that's called `if`, `then`, `and` or `or`.
- There may be 1,000 spacecraft, each with 1,000 parameters and 50,000 terms in its rules. The middle
  of `a < b < c` counts twice. A sum may have 2,000 terms, and a coefficient may be up to 1,000,000.
  A member may have 1,000 undecided batches. A step in `via` has the range and the places of a value.
