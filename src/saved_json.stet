// Writes a saved count as JSON, and reads one back.
import json { Json }
import time { Timestamp }
import /share/exact_json
import ./audit { Place }
import ./json_errors { units_in_transit, units_of_finding }
import ./names { show }
import ./saved { Figures, SavedCount, Spot, Sum, to_the_second }
import ./snapshot { Link }

// The file's own shape. Sums are Numbers, since an i128 would be written in quotes.
data Document {
  round: Text,
  taken: Text,
  servers: Map<Text, Figures>,
  in_transit: Map<Text, json.Number>,
  findings: List<Entry>,
}

data Entry {
  product: Text,
  at: Text? = none,
  from: Text? = none,
  to: Text? = none,
  units: json.Number,
}

Document is Json { is_saved = true }

pub fn encode(count: SavedCount) -> Text {
  document = Document {
    round: count.round,
    taken: count.taken.text(),
    servers: count.servers,
    in_transit: Map.of_pairs(count.in_transit.map((product, units) => (product, number(units)))),
    findings: count.gains.map((spot, gain) => entry_of(spot, gain)),
  }

  "{json.encode(document)}\n"
}

fn entry_of(spot: Spot, gain: Sum) -> Entry {
  match spot.place {
    :server(server) => Entry { product: spot.product, at: server, units: number(gain) }
    :link(link) => Entry {
      product: spot.product,
      from: link.from,
      to: link.to,
      units: number(gain),
    }
  }
}

fn number(sum: Sum) -> json.Number {
  json.Number.of("{sum}") else panic("an integer is a JSON number")
}

pub data NotACount { reason: Text }

pub fn decode(bytes: [u8]) -> SavedCount fails NotACount {
  Document { round, taken, servers, in_transit, findings } = exact_json.decode<Document>(
    bytes
  ) catch e {
    fail NotACount { reason: json_errors.explain(bytes, e) else e.public_message() }
  }

  var moving = Map<Text, Sum>()
  for product, units in in_transit {
    sum = sum_of(units) else fail impossible(units_in_transit(product), units)
    if sum < 0 {
      fail NotACount { reason: "{units_in_transit(product)}: must be at least 0" }
    }

    moving[product] = sum
  }

  var gains = Map<Spot, Sum>()
  for entry in findings {
    spot = Spot { product: entry.product, place: place_of(entry, servers) }
    if gains.has(spot) {
      fail NotACount { reason: "a finding of {show(entry.product)} is listed twice" }
    }

    gains[spot] = sum_of(entry.units)
      else fail impossible(units_of_finding(spot.product, spot.place), entry.units)
  }

  SavedCount { round, taken: time_of(taken), servers, in_transit: moving, gains }
}

fn place_of(entry: Entry, servers: Map<Text, Figures>) -> Place fails NotACount {
  match (entry.at, entry.from, entry.to) {
    (some(at), none, none) => :server(listed(at, servers))
    (none, some(from), some(to)) =>
      :link(Link { from: listed(from, servers), to: listed(to, servers) })
    else => fail NotACount { reason: `a finding needs either "at", or "from" and "to"` }
  }
}

fn listed(server: Str, servers: Map<Text, Figures>) -> Text fails NotACount {
  if servers.has(server) { return server }
  fail NotACount { reason: "it has a finding about {show(server)}, but doesn't list that server" }
}

fn sum_of(units: json.Number) -> Sum? {
  Sum.of(i128.parse(units.source) catch _ { return none })
}

fn impossible(subject: Str, units: json.Number) -> NotACount {
  NotACount { reason: "{subject}: no count has {units.source} units" }
}

fn time_of(text: Str) -> Timestamp fails NotACount {
  if time.parse(text) is some(moment) and to_the_second(moment).text() == text {
    return to_the_second(moment)
  }

  fail NotACount { reason: `"taken" isn't a time in UTC, to the second` }
}
