// Lays out a finished count for a person to read.
import unicode
import ./audit { Finding, Place }
import ./totals { Totals }

pub fn render(round: Str, server_count: Int, totals: Totals, findings: [Finding]) -> Text {
  heading = "Counted {server_count.with_noun("server", "servers")} in round {round}."
  "{heading}\n\n{totals_table(totals)}\n{findings_table(findings)}"
}

fn totals_table(totals: Totals) -> Text {
  var rows: List<List<Text>> = [["product", "held", "sold", "in transit", "total", "stocked"]]
  for product in totals.products() {
    rows.push([
      product,
      "{totals.held.units(product)}",
      "{totals.sold.units(product)}",
      "{totals.in_transit.units(product)}",
      "{totals.total(product)}",
      "{totals.stocked.units(product)}",
    ])
  }

  unicode.format_table(rows, [:left, :right, :right, :right, :right, :right])
}

fn findings_table(findings: [Finding]) -> Text {
  if findings.is_empty() { return "No units appeared or vanished.\n" }

  var rows: List<List<Text>> = [["product", "units", "what happened"]]
  for Finding { product, place, gain } in findings {
    (units, verb) = if gain > 0 { (gain, "appeared") } else { (-gain, "vanished") }
    rows.push([product, "{units}", "{verb} {describe(place)}"])
  }

  unicode.format_table(rows, [:left, :right, :left])
}

fn describe(place: Place) -> Text {
  match place {
    :server(server) => "at {server}"
    :link(link) => "on the way from {link.from} to {link.to}"
  }
}
