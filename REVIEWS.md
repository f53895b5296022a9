# Reviews

## 2027-01-09, of fbaeb3a

Two bugs, both on unusual input. Each gives exit code 0 where units are gone.

### 1. With `--product`, one file can still move past a loss that nobody saw
West has stocked and holds 50 tea and 10 of mug, and takes a second to answer. Save that with
`--save count.json`. Then west holds only 43 tea. Run:

    ln -s count.json latest.json
    (sleep 0.3; rm latest.json) &
    stockcount fleet.json --since latest.json --save count.json --product mug
    stockcount fleet.json --since count.json --save count.json

- **Right:** the first run compared with the very file that it saves to, so it leaves that file alone and
  exits with 4, as it does if the link stays. The second has `tea  7  vanished at west`, and exits
  with 1. That's rule 9 in NOTES.md.
- **Seen:** the first run saves. Both say "Nothing appeared, vanished or fell." and exit with 0, with nothing
  on standard error. No later `--since` check has a row for the 7.

The same happens if the link is pointed at another file during the count. It also happens with no link,
when two runs overlap. Start the regular check, lose the 7 once west has recorded its state, and run
`--since /dev/stdin --save count.json --product mug < count.json` before that check ends. Both runs and
the next check exit with 0. (test/saved.py takes that form as naming one file.)

### 2. Products whose names differ in half a surrogate pair are counted as one
Python's `json.dumps` writes such names for Latin-1 bytes that were read with `surrogateescape`, here
"café" and "cafè". The fleet's one server answers:

    {"type":"state","round":"R","server":"west","stocked":{"caf\udce9":5},"held":{"caf\udce8":5},"sold":{},"sent":{},"received":{}}

- **Right:** names are compared exactly (NOTES.md), so 5 of one vanished, 5 of the other appeared, and the
  exit code is 1. It would also do to refuse the reply, as happens when those bytes are sent raw.
- **Seen:** one row, `caf�  5  0  0  5  5`, then "No units appeared or vanished." and exit code 0.
  `--save` keeps the changed name.

If east has 5 of the first and west has 7 of the second, there's one row with a total of 12. If one server
holds both, it's called missing, because a name "appears twice".

### For the owner to decide
README.md or NOTES.md admits each of these, so they aren't bugs. I saw each one.
- **Should `--save` without `--since` replace a count that has unreported changes?** After 3 more tea
  vanished, `--save count.json --product mug` exited with 0, and so did the next regular check. Even a
  plain `--save` hides a fall in `stocked` or `sold`: 6 mugs that were written off were in no report.
- **Should the wait for another run have a limit?** One suspended run holds up every later check. With
  `--timeout 1s`, the next was still waiting after 30 s. It says so on standard error, but there's no exit
  code to raise the alarm. `flock count.json stockcount … --save count.json` waits for itself.
- **Should README.md warn against piping the regular check?** If the reader, such as a mailer, fails after
  the report has gone into the pipe, the file still moves, and that change is never reported again.
- **Should a round have a limit on memory?** Eight endless replies at once took 2 GB, so 30 could take 8 GB.

### What I tried, and found right
- 3,000 drawn counts against a model of my own, mixing `--product`, `--since` and `--save`, with figures up
  to 2^63 - 1: rows, their order, the lines around them, exit codes and when the file moves.
- 28,000 counts of four trading stand-ins, four runs at a time, through 44 kills and some freezes. Every
  count that was taken balanced.
- Replies that drip, stop halfway, repeat a key, nest 100,000 deep, have odd numbers, are of another round,
  or are one byte either side of `--max-reply`. Links that stall, have one end, or lead to their own server.
- Saved counts that are cut short, doubled, linked, removed or replaced in use. A full disk for standard
  error, a closed standard output, a limit on file size, signals, and 60 checks at once on one file.
- Odd product names, paths, options and fleet files, and too few open files with host names.
- A ring of 2,000 servers, 300 all linked, and 2 million transfers of 500,000 products: under 2 s each.

Not tried: file permissions, as I ran as root, and real power cuts.
