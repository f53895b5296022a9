// Prints either report, and gives its exit code. report.stet lays it out.
import io
import ./audit { Audit, Finding, are_findings_of, books_balance, gain_at }
import ./changes { shown_are_unchanged }
import ./names { show }
import ./outcome { Exit, say }
import ./report
import ./saved { SavedCount }
import ./selection { Selection }
import ./snapshot { Snapshot }
import ./totals { Totals }

pub fn print_count(snapshot: Snapshot, take findings: List<Finding>, selection: Selection) -> Exit {
  proved require findings == Audit(snapshot).findings()
  proved require are_findings_of(findings, snapshot)
  claim never uses Stdout except [io.write_stdout]
  claim before io.write_stdout(bytes) {
    bytes
      == report.render(
        snapshot.round,
        snapshot.pieces.size,
        totals.add_up(snapshot),
        Audit(snapshot).findings().filter(finding => selection.shows(finding.product)),
        selection,
      ).bytes
  }

  claim io.write_stdout called and io.write_stdout.calls.size <= 1
  claim result.code
    == if io.write_stdout failed _ { 4 } else if books_balance(snapshot, selection) { 0 } else { 1 }

  findings.retain(finding => selection.shows(finding.product))

  // Any one finding shows that the books don't balance.
  prove findings.is_empty() == books_balance(snapshot, selection) by {
    prove if findings.first() is some(first) { gain_at(snapshot, first.place, first.product) != 0 }
  }

  sums = totals.add_up(snapshot)
  name_absent(sums, selection)
  text = report.render(snapshot.round, snapshot.pieces.size, sums, findings, selection)
  print(text, is_all_well: findings.is_empty())
}

pub fn print_changes(
  snapshot: Snapshot,
  today: SavedCount,
  earlier: SavedCount,
  selection: Selection,
) -> Exit {
  proved require today.is_of(snapshot)
  proved require every server, _ in earlier.servers { snapshot.pieces.has(server) }
  claim never uses Stdout except [io.write_stdout]

  // The totals are the snapshot's alone.
  claim before io.write_stdout(bytes) {
    bytes
      == report.render_since(
        today,
        totals.add_up(snapshot),
        earlier,
        changes.between(earlier, today).filter(change => selection.shows(change.product)),
        selection,
      ).bytes
  }

  claim io.write_stdout called and io.write_stdout.calls.size <= 1
  claim result.code
    == if io.write_stdout failed _ {
      4
    } else if shown_are_unchanged(earlier, today, selection) {
      0
    } else {
      1
    }

  var rows = changes.between(earlier, today)
  rows.retain(change => selection.shows(change.product))

  // Any one row shows that there's a change.
  prove rows.is_empty() == shown_are_unchanged(earlier, today, selection) by {
    prove if rows.first() is some(first) {
      changes.change_in(earlier, today, first.measure, first.product) != 0
    }
  }

  sums = totals.add_up(snapshot)
  name_absent(sums, selection)
  print(report.render_since(today, sums, earlier, rows, selection), rows.is_empty())
}

// A slip in spelling would otherwise look like a product with no findings.
fn name_absent(sums: Totals, selection: Selection) {
  for name in sums.absent(selection) { say("no totals for {show(name)}") }
}

fn print(text: Str, is_all_well: Bool) -> Exit {
  io.write_stdout(text) catch e {
    say("the report is incomplete: {e}")
    return :output_lost
  }

  if is_all_well { :balanced } else { :unbalanced }
}
