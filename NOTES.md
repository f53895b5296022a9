# Notes

## Open questions
- **What do the marketplace's servers speak?** SPEC.md gives no protocol, so this project defines
  one. Real servers have to speak it, or sit behind something that does.
- **What should there be?** To say that units appeared or vanished takes a baseline. Each server
  reports how many units it has ever been stocked with, and that figure is believed.
- **Should the servers that did answer be added up when one is missing?** They aren't. A unit can
  pass through the missing server and be counted on both sides of it, and nothing would show that.
  So even "at least this many" would be a guess.

## Rules that must always hold
1. Every unit is counted once, as held, sold or in transit.
2. Pieces from different rounds are never combined.
3. A round that shows a message received but not yet sent is rejected.
4. A missing server is named, and its stock is never guessed.
5. A round that's spoiled by a crash is started again, and nothing of it is kept.
6. Units that appeared or vanished are reported at the server or link where it happened, even if
   they cancel out, and nothing is reported where the books balance.
7. The sale doesn't pause for a count.
