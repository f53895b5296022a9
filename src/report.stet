// Lays out a finished count for a person to read.
import unicode
import ./audit { Finding, Place }
import ./changes { Change }
import ./names { show }
import ./saved { SavedCount }
import ./selection { Selection }
import ./totals { Totals }

type Row = List<Text>

const totals_header: Row = ["product", "held", "sold", "in transit", "total", "stocked"]
const findings_header: Row = ["product", "units", "what happened"]
const all_is_well = "No units appeared or vanished.\n"
const no_changes = "Nothing appeared, vanished or fell.\n"

// `findings` are those of the selected products.
pub fn render(
  round: Str,
  server_count: Int,
  totals: Totals,
  findings: [Finding],
  selection: Selection,
) -> Text {
  // The report is a heading and then the two whole tables.
  claim result.ends_with("\n\n{totals_table(totals, selection)}\n{findings_table(findings)}")

  top = heading(round, server_count, selection)
  "{top}\n\n{totals_table(totals, selection)}\n{findings_table(findings)}"
}

// The changes since an earlier count take the place of today's findings. `rows` are those of the
// selected products.
pub fn render_since(
  today: SavedCount,
  totals: Totals,
  earlier: SavedCount,
  rows: [Change],
  selection: Selection,
) -> Text {
  // The report has the two whole tables.
  claim result.ends_with(
    "\n\n{totals_table(totals, selection)}\n{since_line(earlier)}\n\n{changes_table(rows)}\n{last_line(today, selection)}\n"
  )

  top = heading(today.round, today.servers.size, selection)
  since = since_line(earlier)
  last = last_line(today, selection)
  "{top}\n\n{totals_table(totals, selection)}\n{since}\n\n{changes_table(rows)}\n{last}\n"
}

fn heading(round: Str, server_count: Int, selection: Selection) -> Text {
  counted = "Counted {server_count.with_noun("server", "servers")} in round {round}."
  if selection.names.is_empty() { return counted }
  "{counted}\nShowing only: {selection.sorted_names().map(name => show(name)).join(", ")}"
}

fn since_line(earlier: SavedCount) -> Text {
  "Since round {show(earlier.round)}, taken {earlier.taken}:"
}

fn last_line(today: SavedCount, selection: Selection) -> Text {
  "Findings in all: {today.gains.count((spot, _) => selection.shows(spot.product))}"
}

fn totals_table(totals: Totals, selection: Selection) -> Text {
  claim any unicode.format_table(rows, _) returned table {
    result == table and lists_totals(rows, totals, selection)
  }

  unicode.format_table(totals_rows(totals, selection), [
    :left,
    :right,
    :right,
    :right,
    :right,
    :right,
  ])
}

fn findings_table(findings: [Finding]) -> Text {
  claim if findings.is_empty() {
    result == all_is_well
  } else {
    any unicode.format_table(rows, _) returned table {
      result == table and lists_findings(rows, findings)
    }
  }

  if findings.is_empty() { return all_is_well }
  unicode.format_table(findings_rows(findings), [:left, :right, :left])
}

fn changes_table(changes: [Change]) -> Text {
  claim if changes.is_empty() {
    result == no_changes
  } else {
    any unicode.format_table(rows, _) returned table {
      result == table and lists_changes(rows, changes)
    }
  }

  if changes.is_empty() { return no_changes }
  unicode.format_table(changes_rows(changes), [:left, :right, :left])
}

spec fn shows_totals(row: Row, totals: Totals, product: Str) -> Bool {
  [name, held, sold, in_transit, total, stocked] = row else return false
  name == show(product)
    and held == signed_decimal(totals.held.units(product))
    and sold == signed_decimal(totals.sold.units(product))
    and in_transit == signed_decimal(totals.in_transit.units(product))
    and stocked == signed_decimal(totals.stocked.units(product))
    and total == signed_decimal(
      totals.held.units(product) + totals.sold.units(product) + totals.in_transit.units(product)
    )
}

// Below the header, each selected product has one row, in order.
spec fn lists_totals(rows: [Row], totals: Totals, selection: Selection) -> Bool {
  products = totals.products(selection)
  rows.size == products.size + 1
    and rows[0] == totals_header
    and every i, product in products { shows_totals(rows[i + 1], totals, product) }
    and every i in 1..products.size { products[i - 1] < products[i] }
    and every product: Text {
      products.has(product) == (totals.has(product) and selection.shows(product))
    }
}

fn totals_rows(totals: Totals, selection: Selection) -> List<Row> {
  claim lists_totals(result, totals, selection)

  [totals_header] + totals.products(selection).map(product => totals_row(totals, product))
}

fn totals_row(totals: Totals, product: Str) -> Row {
  claim shows_totals(result, totals, product)

  [
    show(product),
    "{totals.held.units(product)}",
    "{totals.sold.units(product)}",
    "{totals.in_transit.units(product)}",
    "{totals.total(product)}",
    "{totals.stocked.units(product)}",
  ]
}

spec fn shows_finding(row: Row, finding: Finding) -> Bool {
  [product, units, what] = row else return false
  verb = if finding.gain > 0 { "appeared" } else { "vanished" }
  product == show(finding.product)
    and units == signed_decimal(max(finding.gain, -finding.gain))
    and match finding.place {
      :server(server) => what == "{verb} at {show(server)}"
      :link(link) => what == "{verb} on the way from {show(link.from)} to {show(link.to)}"
    }
}

// Below the header, each finding has one row, in order.
spec fn lists_findings(rows: [Row], findings: [Finding]) -> Bool {
  rows.size == findings.size + 1
    and rows[0] == findings_header
    and every i, finding in findings { shows_finding(rows[i + 1], finding) }
}

fn findings_rows(findings: [Finding]) -> List<Row> {
  claim lists_findings(result, findings)

  [findings_header] + findings.map(finding => finding_row(finding))
}

fn finding_row(finding: Finding) -> Row {
  claim shows_finding(result, finding)

  gain = finding.gain
  (units, verb) = if gain > 0 { (gain, "appeared") } else { (-gain, "vanished") }
  [show(finding.product), "{units}", "{verb} {describe(finding.place)}"]
}

spec fn shows_change(row: Row, change: Change) -> Bool {
  match change.measure {
    :gain(place) =>
      shows_finding(row, Finding { product: change.product, place, gain: change.units })
    :fall(server, figure) => row is [product, units, what]
      and product == show(change.product)
      and units == signed_decimal(-change.units)
      and what == "fewer {if figure is :sold { "sold" } else { "stocked" }} at {show(server)}"
  }
}

// Below the header, each change has one row, in order.
spec fn lists_changes(rows: [Row], changes: [Change]) -> Bool {
  rows.size == changes.size + 1
    and rows[0] == findings_header
    and every i, change in changes { shows_change(rows[i + 1], change) }
}

fn changes_rows(changes: [Change]) -> List<Row> {
  claim lists_changes(result, changes)

  [findings_header] + changes.map(change => change_row(change))
}

fn change_row(change: Change) -> Row {
  claim shows_change(result, change)

  Change { product, measure, units } = change
  match measure {
    :gain(place) => finding_row(Finding { product, place, gain: units })
    :fall(server, figure) => [show(product), "{-units}", "fewer {figure.name} at {show(server)}"]
  }
}

fn describe(place: Place) -> Text {
  match place {
    :server(server) => "at {show(server)}"
    :link(link) => "on the way from {show(link.from)} to {show(link.to)}"
  }
}
