# Reviews

Each entry is of the program as it was. Both bugs below have since been fixed, and the questions about
`--save` with `--product`, the wait, retiring a server and `null` are settled in README.md.

## 2027-01-09, of fbaeb3a

Two bugs, both on unusual input. Each gives exit code 0 where units are gone.

### 1. With `--product`, one file can still move past a loss that nobody saw
West has stocked and holds 50 tea and 10 of mug, and takes a second to answer. Save that with
`--save count.json`. Then west holds only 43 tea. Run:

    ln -s count.json latest.json
    (sleep 0.3; rm latest.json) &
    stockcount fleet.json --since latest.json --save count.json --product mug
    stockcount fleet.json --since count.json --save count.json

- **Right:** the first run compared with the very file that it saves to, so it leaves that file alone and
  exits with 4, as it does if the link stays. The second has `tea  7  vanished at west`, and exits
  with 1. That's rule 9 in NOTES.md.
- **Seen:** the first run saves. Both say "Nothing appeared, vanished or fell." and exit with 0, with nothing
  on standard error. No later `--since` check has a row for the 7.

The same happens if the link is pointed at another file during the count. It also happens with no link,
when two runs overlap. Start the regular check, lose the 7 once west has recorded its state, and run
`--since /dev/stdin --save count.json --product mug < count.json` before that check ends. Both runs and
the next check exit with 0. (test/saved.py takes that form as naming one file.)

### 2. Products whose names differ in half a surrogate pair are counted as one
Python's `json.dumps` writes such names for Latin-1 bytes that were read with `surrogateescape`, here
"café" and "cafè". The fleet's one server answers:

    {"type":"state","round":"R","server":"west","stocked":{"caf\udce9":5},"held":{"caf\udce8":5},"sold":{},"sent":{},"received":{}}

- **Right:** names are compared exactly (NOTES.md), so 5 of one vanished, 5 of the other appeared, and the
  exit code is 1. It would also do to refuse the reply, as happens when those bytes are sent raw.
- **Seen:** one row, `caf�  5  0  0  5  5`, then "No units appeared or vanished." and exit code 0.
  `--save` keeps the changed name.

If east has 5 of the first and west has 7 of the second, there's one row with a total of 12. If one server
holds both, it's called missing, because a name "appears twice".

### For the owner to decide
README.md or NOTES.md admits each of these, so they aren't bugs. I saw each one.
- **Should `--save` without `--since` replace a count that has unreported changes?** After 3 more tea
  vanished, `--save count.json --product mug` exited with 0, and so did the next regular check. Even a
  plain `--save` hides a fall in `stocked` or `sold`: 6 mugs that were written off were in no report.
- **Should the wait for another run have a limit?** One suspended run holds up every later check. With
  `--timeout 1s`, the next was still waiting after 30 s. It says so on standard error, but there's no exit
  code to raise the alarm. `flock count.json stockcount … --save count.json` waits for itself.
- **Should README.md warn against piping the regular check?** If the reader, such as a mailer, fails after
  the report has gone into the pipe, the file still moves, and that change is never reported again.
- **Should a round have a limit on memory?** Eight endless replies at once took 2 GB, so 30 could take 8 GB.

### What I tried, and found right
- 3,000 drawn counts against a model of my own, mixing `--product`, `--since` and `--save`, with figures up
  to 2^63 - 1: rows, their order, the lines around them, exit codes and when the file moves.
- 28,000 counts of four trading stand-ins, four runs at a time, through 44 kills and some freezes. Every
  count that was taken balanced.
- Replies that drip, stop halfway, repeat a key, nest 100,000 deep, have odd numbers, are of another round,
  or are one byte either side of `--max-reply`. Links that stall, have one end, or lead to their own server.
- Saved counts that are cut short, doubled, linked, removed or replaced in use. A full disk for standard
  error, a closed standard output, a limit on file size, signals, and 60 checks at once on one file.
- Odd product names, paths, options and fleet files, and too few open files with host names.
- A ring of 2,000 servers, 300 all linked, and 2 million transfers of 500,000 products: under 2 s each.

Not tried: file permissions, as I ran as root, and real power cuts.

## 2027-01-09, of 63147d5

A second look at the same code, where the review above didn't go. I found no new bug. Its two bugs and
four questions are still open.

### For the owner to decide
I saw each of these. None breaks a rule in SPEC.md, README.md or NOTES.md.
- **What should the other servers do with their links to a retired one?** README.md says to begin again
  with `--save` alone, but that isn't enough. East stocked 100 tea and passed 30 to north, which sold them
  and was retired. While east lists the link, north is missing and no count is taken (exit code 3). Once
  east drops it, a plain count says `tea  30  vanished at east`, though nothing was lost. A stand-in
  won't start with the smaller fleet file.
- **Should `null` count as an empty list or map?** Go writes one that way unless it's told not to. A server
  that sends `"transfers":null` for a quiet link, or `"sold":null`, is called missing. The message has
  advice for a Stet programmer, which a user can't follow: "give the field an empty default".
- **Should README.md say that nothing is read after a server's last log?** West had one incoming link,
  and split its log over two lines, with 3 tea in the second. That's against the protocol, but the round
  was accepted, with `tea  3  vanished on the way from east to west`.
- **Should a stand-in forget the rounds that it missed?** It joins them all when it comes back. With 20,000
  products and 1,000 missed rounds, which is 200 checks, it went from 23 MB to 2.8 GB. The next count
  was right.
- **More on piping the regular check:** a large report is no protection. With 20,000 products (980 KB),
  `| (sleep 1; head -1)` showed one line, and the file still moved.

### What I tried, and found right
- File permissions, with root's power to override them dropped: a saved count that's read-only or
  unreadable, and folders that can't be written, listed or entered. The file keeps its mode.
- 600 real checks with `kill -9` at a random moment. The file was always whole, and never moved without a
  whole report. The next save cleared away what a kill had left.
- A report to a terminal or a socket that's read late, closed or interrupted. Closed standard input and error.
- Saving through a linked folder and a dangling link, `--since` on a hard link, a fleet file from a pipe,
  IPv6, and 2,000 servers at `localhost`.
- Saved counts and single replies of over 1 GiB, 300 servers with 20,000 products, and 4.5 million
  findings: 15 s at most, and up to 10 GB. No server was blamed when the command had one core and
  `--timeout 1s`, or was itself suspended past its timeout.
- 8,000 missing servers, all named to a slow reader. A reset just after a whole piece. Numbers that are
  nearly whole, and one name given twice with different escapes.
- Stand-ins: one alone, 40 all linked, and one put back from a backup. Its rounds were rejected until its
  transfer numbers caught up, and then the difference was reported on its links.
- Two admitted gaps, which act as described. A transfer number that's used again gives false findings on its
  link. One name of 100 KB among 20,000 makes a report of 2 GB.

Not tried: real power cuts, network file systems, files of other users, and a healthy server whose name
needs a slow name server.
