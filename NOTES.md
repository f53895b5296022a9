# Notes

## Open questions
- **What do the marketplace's servers speak?** SPEC.md gives no protocol, so this project defines
  one. Real servers have to speak it, or sit behind something that does.
- **What should there be?** To say that units appeared or vanished takes a baseline. Each server
  reports how many units it has ever been stocked with, and that figure is believed.
- **Should the servers that did answer be added up when one is missing?** They aren't. A unit can
  pass through the missing server and be counted on both sides of it, and nothing would show that.
  So even "at least this many" would be a guess.

## Rules that must always hold
1. Every unit is counted once, as held, sold or in transit.
2. Pieces from different rounds are never combined.
3. A round that shows a message received but not yet sent is rejected.
4. A missing server is named, and its stock is never guessed.
5. A round that's spoiled by a crash is started again, and nothing of it is kept.
6. Units that appeared or vanished are reported at the server or link where it happened, even if
   they cancel out, and nothing is reported where the books balance.
7. The sale doesn't pause for a count.

## Other rules
- A product's total includes its sold units, so it equals what was stocked if nothing went astray.
- A transfer that was sent before a marker but never arrived has vanished on its link. It doesn't
  spoil the round.
- A server that has a link to the fleet but isn't in the fleet file is missing.
- A round is dropped at its first trouble, so its messages may name only that server. The last round
  waits for all of them, and names every one that didn't answer. A rejection gives only the first
  misfit.
- The pause between rounds starts at up to a second, and doubles to at most ten.
- A count in a reply is a whole number from 0 to 2^63 - 1. Any other spoils the round.
- Names of products and servers are compared exactly, so "Tea" and "tea" are two products.
- The stand-in server uses `--stock` only at its first start, refuses saved books if the fleet's
  names have changed, and drops a round that's still uncollected after ten minutes.
