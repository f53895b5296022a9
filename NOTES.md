# Notes

## Open questions
None.

## Rules that must always hold
1. Every unit is counted once, as held, sold or in transit.
2. Pieces from different rounds are never combined. A round that's spoiled by a crash is started again,
   and nothing of it is kept.
3. A round that shows a message received but not yet sent is rejected.
4. Missing servers are named, and their stock is never guessed. The last round names each one, whether or
   not the fleet file lists it. Late logs alone never make a server missing: between two servers that
   answered, each stalled link is named instead. No numbers are printed from a round with a missing
   server, a stalled link or a reply that was cut off, and nothing in a saved count enters today's totals
   or stands in for a server.
5. Units that appeared or vanished are reported at the server or link where it happened, even if they
   cancel out, and nothing is reported where the books balance. With `--since`, that's so of the
   difference from the saved count. `--product` only chooses which products are shown: each has exactly
   its figures and rows of the full report, and the same rounds are accepted and the same servers named.
6. The sale doesn't pause for a count.
7. Neither the regular check nor `--product` hides a change and then saves past it. When `--since` and
   `--save` name one file, it moves only once its changes have been reported, and they aren't reported
   again. With `--product`, whatever `--since` names, it stays as it is if a product that isn't shown has
   changed, or if it has a server that today's count lacks.
8. A saved count is whole and comes from one accepted round, whatever crashes.
9. `--save` never replaces a file that isn't a saved count.
10. Two different names are never counted as one.
11. A run that gives up waiting changes nothing.

## Other rules
- A product's total includes its sold units, so it equals what was stocked if nothing went astray.
- A transfer that was sent before a marker but never arrived has vanished on its link. It doesn't
  spoil the round.
- A server that the fleet file leaves out is missing, up or down, if a state given in that round lists
  a link to or from it, even if the rest of that piece never came. It's named once in a round, after
  any listed servers.
- A server is missing if the state that comes from its address is of another round, or has another
  name. That state doesn't count as given.
- A server that this machine can't dial, as when it's out of open files, spoils the round. It's named
  as not asked, and not as missing.
- A server that hangs up, gives up, talks nonsense or passes `--max-reply` after its state, and before
  its last log, hasn't answered. It's missing, and no link to or from it is called stalled.
- Stalled links come after a round's other lines, sorted by the sender's name and then the receiver's.
- A round is dropped at its first trouble, so it may name only that server, or only some of its stalled
  links, and states that haven't been read by then don't count as given. But if a server's logs are
  late, and none of those that it waits for has given its state, the round goes on while a listed one
  still may. The last round waits for all of them. A rejection gives only the first misfit.
- A line break is LF or CR LF, and neither counts toward `--max-reply`.
- The pause between rounds starts at up to a second, and doubles to at most ten.
- Names of products and servers are compared exactly, so "Tea" and "tea" are two products, and are sorted
  byte by byte, before any quoting. A name is printed as a JSON string, such as `"tea\u200e"`, if it's
  empty, begins with a quote, has a space at either end or has an invisible character, and otherwise as it is.
- A product has a row of totals if some server lists it as held, sold, stocked or in a log, even with
  zero units. One that's only in a link's running totals has none, but can have findings.
- A name that `--product` gives and that has no totals still has its findings and changes shown, and they
  set the exit code. `no totals for` is said before the report is written, in the heading's order.
- A saved count may have fields that we don't know, which a save drops, and findings in any order or
  of zero units. It isn't one if a finding has both `at` and an end of a link, if `taken` isn't written
  as we write it, or if a number is one that no count can give: a fraction, negative units in
  transit, or a sum of 2^126 or more either way.
- A `--save` file that can't be read, or is a folder, a pipe or a device, is refused with exit code 2.
  If it's a saved count that can't be written to or locked, the report is printed, and saving fails.
- A run that saves waits for its turn before it reads the fleet file or a saved count. After 10 seconds
  of waiting for an existing file, it says so on standard error. If the file is made or changed in another
  way during the count, it's left alone, and saving fails. So of two first counts at once, only one is saved.
- A first count has no file to hold, so it only keeps others waiting while it writes one. If it's
  suspended there after another run has begun to count, that run prints its report and waits for the rest
  of its `--wait`. Then saving fails, with exit code 4.
- `--wait` has to be above zero even without `--save`.
- The stand-in server uses `--stock` only at its first start, takes the last if a product is given
  twice, and drops a round that's still uncollected after ten minutes. It skips a sale or a transfer
  that would take one of its figures past 2^63 - 1, and leaves an incoming one with its sender until
  there's room.
