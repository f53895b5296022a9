import ./audit { Audit }
import ./helpers/samples { sample_with }
import ./selection { Selection }
import ./snapshot { Piece }

fn report_after(change: fn(edit Map<Text, Piece>)) -> Text {
  sample = sample_with(change)
  render("r", 2, totals.add_up(sample), Audit(sample).findings(), Selection([]))
}

test "a count that balances" {
  expect report_after(_ => {}) == """
    Counted 2 servers in round r.

    product  held  sold  in transit  total  stocked
    mug         3     0           0      3        3
    tea        76    12          12    100      100

    No units appeared or vanished.

    """
}

test "a count in which units appeared and vanished" {
  report = report_after(pieces => {
    pieces["west"].state.held["mug"] += 2
    _ = pieces["west"].logs["east"].transfers.pop()
  })

  expect report == """
    Counted 2 servers in round r.

    product  held  sold  in transit  total  stocked
    mug         5     0           0      5        3
    tea        76    12           5     93      100

    product  units  what happened
    mug          2  appeared at west
    tea          7  vanished on the way from east to west

    """
}

test "a product's name can't forge a row or drive the terminal" {
  report = report_after(pieces => pieces["east"].state.held["x\ntea 9\u{1b}[2J"] = 1)
  expect not report.contains("\ntea 9") and not report.contains("\u{1b}")
}

test "products whose names differ by an invisible mark have a row each" {
  report = report_after(pieces => pieces["east"].state.held["tea\u{200e}"] = 1)
  expect report.contains("""
    tea            76    12          12    100      100
    "tea\\u200e"     1     0           0      1        0
    """)
}

test "units that moved to a name with a stray space or mark aren't shown as tea's" {
  (name, shown) = each(("tea ", `"tea "`), ("tea\u{200e}", `"tea\u200e"`))
  report = report_after(pieces => {
    pieces["east"].state.held["tea"] -= 1
    pieces["east"].state.held[name] = 1
  })

  findings = report.lines().filter(line => line.ends_with("at east"))
  expect findings.size == 2 and findings[0].starts_with("tea ") and findings[1].starts_with(shown)
}

test "a product with only zeros has a row, and one that's only in a link's total has none" {
  report = report_after(pieces => {
    pieces["east"].state.sold["cup"] = 0
    pieces["east"].state.sent["west"].units["pot"] = 1
  })

  expect report.lines().filter(line => line.starts_with("cup") or line.starts_with("pot")) == [
    "cup         0     0           0      0        0",
    "pot          1  appeared at east",
    "pot          1  vanished on the way from east to west",
  ]
}
