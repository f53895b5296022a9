// Checks that a reader can tell from what's printed exactly which name is meant.
import json
import time { Timestamp }
import unicode
import ./audit { Finding }
import ./changes { Change }
import ./problems
import ./report
import ./saved { SavedCount }
import ./selection { Selection }
import ./snapshot { Link }
import ./tally { Tally }
import ./totals { Totals }

table Glyph    | text: Str {
  letter       | "a"
  ideograph    | "茶"
  space        | " "
  hard_space   | "\u{a0}"
  tab          | "\t"
  delete       | "\u{7f}"
  quote        | "\""
  backslash    | "\\"
  direction    | "\u{200e}"
  zero_width   | "\u{200b}"
  filler       | "\u{3164}"
  language_tag | "\u{e0001}"
}

type Glyphs = List<Glyph> where it.size <= 6

// Spaces at the ends can't be seen, and nor can characters that draw nothing.
fn as_read(printed: Str) -> Text? {
  var seen = ""
  for c in printed.trim().chars {
    if unicode.is_printable(c) and not unicode.is_default_ignorable(c) { seen.push_char(c) }
  }

  if seen.is_empty() { none } else if seen.starts_with("\"") { json.unquote(seen) } else { seen }
}

fn between(text: Str, before: Str, after: Str) -> Str {
  rest = text.cut_text(before).1 else panic("it isn't there")
  rest.cut_text(after).0
}

fn report_of(findings: [Finding], held: Tally = Tally(), products: [Text] = []) -> Text {
  report.render(
    "r",
    1,
    Totals { held, sold: Tally(), in_transit: Tally(), stocked: Tally() },
    findings,
    Selection(products),
  )
}

fn report_since(round: Str, change: Change) -> Text {
  taken = Timestamp.from_nanos(0)
  count = SavedCount { round, taken, servers: Map(), in_transit: Map(), gains: Map() }
  totals = Totals { held: Tally(), sold: Tally(), in_transit: Tally(), stocked: Tally() }
  report.render_since(SavedCount { ..count, round: "r" }, totals, count, [change], Selection([]))
}

test "a name can be read back from wherever it's printed" (glyphs: Glyphs) {
  name = glyphs.map(glyph => glyph.text).join("")
  var held = Tally()
  held.add(Map.of_pairs([(name, 99)]))
  link = Link { from: name, to: name }

  at_server = report_of([Finding { product: name, place: :server(name), gain: 99 }])
  on_link = report_of([Finding { product: "tea", place: :link(link), gain: 99 }])
  fall = report_since(name, Change { product: name, measure: :fall(name, :sold), units: -99 })
  for printed in [
    between(report_of([], held), "stocked\n", " 99"),
    between(report_of([], products: [name]), "Showing only: ", "\n"),
    between(at_server, "happened\n", " 99"),
    between(at_server, " at ", "\n"),
    between(on_link, " from ", " to "),
    between(on_link, " to ", "\n"),
    between(fall, "Since round ", ", taken"),
    between(fall, "happened\n", " 99"),
    between(fall, " at ", "\n"),
    between(problems.describe(:unlisted(name)), "", " is missing"),
    between(problems.describe(:missing(name, :silent)), "", " is missing"),
    between(problems.describe(:missing("east", :impostor(name))), "missing: ", " answered"),
    between(problems.describe(:stalled(link)), " from ", " to "),
    between(problems.describe(:stalled(link)), " to ", " is stalled"),
    between(problems.describe(:rejected(:one_ended(link))), " from ", " to "),
    between(problems.describe(:rejected(:one_ended(link))), " to ", "\n"),
  ] {
    expect as_read(printed) == name
  }
}
