# Notes

## Open questions
SPEC.md is silent on these. Each has the answer that the program gives today.

- **Is an upload's size a count of values, or of bytes?** A count. Each spacecraft has one limit.
- **May a sequence pass through values that nobody asked for?** No. Each parameter in a batch goes
  straight to its new value, once, and no other is touched. So a batch that needs a detour is
  blocked, and the engineer submits the detour as batches of its own.
- **Can half of an upload arrive?** It's assumed that the spacecraft applies an upload whole or not
  at all.
- **May a board member approve a batch of their own?** No.
- **How does the service learn what's on board?** People report it. It doesn't talk to the radio.

## Rules that must always hold
1. Wherever contact ends in an approved sequence, every declared rule holds.
2. No upload is over the size limit, on the way out or on the way back.
3. The way back from any stopping point restores exactly the starting values, and every rule holds
   along it.
4. A finished sequence has set the values that I asked for, and has touched nothing else.
5. If no sequence is found, my batch stays blocked, and I'm told which rules are in the way.
6. Only the board approves a sequence, and only for the spacecraft as it was when that was planned.
7. While an approved sequence is open, nothing else changes that spacecraft's values or rules.
