// A count as it's kept for later counts and other programs, and the JSON that it's kept in.
import json { Json }
import time { Timestamp }
import /share/exact_json
import /share/protocol { Counts }
import ./audit { Finding, Place, are_findings_of, gain_at, times_listed }
import ./mending
import ./names { show }
import ./snapshot { Link, Snapshot }
import ./tally { Tally }
import ./totals { fleet_sum, units_logged }

// No fleet that fits in memory has a sum near this bound. It lets one be subtracted from another.
pub type Sum = i128 where -max_sum <= it <= max_sum
const max_sum: i128 = 0x3fff_ffff_ffff_ffff_ffff_ffff_ffff_ffff

pub data Figures { stocked: Counts, held: Counts, sold: Counts }

// What a finding is about.
pub data Spot { product: Text, place: Place }

pub data SavedCount {
  round: Text,
  taken: Timestamp,
  servers: Map<Text, Figures>,
  in_transit: Map<Text, Sum>,
  gains: Map<Spot, Sum>,  // The findings, in their order.
}

spec fn are_figures_of(figures: Figures, snapshot: Snapshot, server: Str) -> Bool {
  piece = snapshot.pieces.get(server) else return false
  identical(figures.stocked, piece.state.stocked)
    and identical(figures.held, piece.state.held)
    and identical(figures.sold, piece.state.sold)
}

// All of the count but its time is this snapshot's, and it leaves out no server or finding.
pub spec fn SavedCount.is_of(self, snapshot: Snapshot) -> Bool {
  @round == snapshot.round
    and @servers.size == snapshot.pieces.size
    and every server: Text { @servers.has(server) == snapshot.pieces.has(server) }
    and every server, figures in @servers { are_figures_of(figures, snapshot, server) }
    and every product: Text {
      (@in_transit.get(product) else 0) == fleet_sum(snapshot, p => units_logged(p, product))
    }
    and every spot: Spot { @gain(spot) == gain_at(snapshot, spot.place, spot.product) }
    and every _, gain in @gains { gain != 0 }
}

// `began` is when the snapshot's round began.
pub fn SavedCount.new(snapshot: Snapshot, findings: [Finding], began: Moment) -> SavedCount {
  proved require are_findings_of(findings, snapshot)
  claim result.is_of(snapshot) and result.gains.size == findings.size

  SavedCount {
    round: snapshot.round,
    taken: to_the_second(began),
    servers: figures_by_server(snapshot),
    in_transit: sums_of(totals.add_up(snapshot).in_transit),
    gains: gains_by_spot(snapshot, findings),
  }
}

fn figures_by_server(snapshot: Snapshot) -> Map<Text, Figures> {
  claim result.size == snapshot.pieces.size
  claim every server: Text { result.has(server) == snapshot.pieces.has(server) }
  claim every server, figures in result { are_figures_of(figures, snapshot, server) }

  var servers = Map<Text, Figures>()
  for server, piece in snapshot.pieces {
    state = piece.state
    servers[server] = Figures { stocked: state.stocked, held: state.held, sold: state.sold }
  }

  servers
}

fn sums_of(tally: Tally) -> Map<Text, Sum> {
  claim every product: Text { (result.get(product) else 0) == tally.units(product) }

  var sums = Map<Text, Sum>()
  for product, units in tally.sums { sums[product] = units }
  sums
}

fn gains_by_spot(snapshot: Snapshot, findings: [Finding]) -> Map<Spot, Sum> {
  proved require are_findings_of(findings, snapshot)
  claim every spot: Spot {
    (result.get(spot) else 0) == gain_at(snapshot, spot.place, spot.product)
  }

  claim every _, gain in result { gain != 0 }
  claim result.size == findings.size

  var gains = Map<Spot, Sum>()
  for index, Finding { product, place, gain } in findings {
    invariant gains.size == index
    invariant every spot, units in gains {
      units != 0 and units == gain_at(snapshot, spot.place, spot.product)
    }

    invariant every spot: Spot {
      gains.has(spot) == (times_listed(findings[..index], spot.place, spot.product) > 0)
    }

    gains[Spot { product, place }] = gain
  }

  gains
}

pub fn SavedCount.gain(self, spot: Spot) -> Sum { @gains.get(spot) else 0 }

fn to_the_second(moment: Moment) -> Timestamp {
  Timestamp.of(Moment.from_seconds(moment.seconds()))
}

// The file's own shape. Sums are Numbers, since an i128 would be written in quotes.
data Document {
  round: Text,
  taken: Text,
  servers: Map<Text, Figures>,
  in_transit: Map<Text, json.Number>,
  findings: List<Entry>,
}

data Entry {
  product: Text,
  at: Text? = none,
  from: Text? = none,
  to: Text? = none,
  units: json.Number,
}

Document is Json { is_saved = true }

pub fn encode(count: SavedCount) -> Text {
  document = Document {
    round: count.round,
    taken: count.taken.text(),
    servers: count.servers,
    in_transit: Map.of_pairs(count.in_transit.map((product, units) => (product, number(units)))),
    findings: count.gains.map((spot, gain) => entry_of(spot, gain)),
  }

  "{json.encode(document)}\n"
}

fn entry_of(spot: Spot, gain: Sum) -> Entry {
  match spot.place {
    :server(server) => Entry { product: spot.product, at: server, units: number(gain) }
    :link(link) => Entry {
      product: spot.product,
      from: link.from,
      to: link.to,
      units: number(gain),
    }
  }
}

fn number(sum: Sum) -> json.Number {
  json.Number.of("{sum}") else panic("an integer is a JSON number")
}

pub data NotACount { reason: Text }

pub fn decode(bytes: [u8]) -> SavedCount fails NotACount {
  Document { round, taken, servers, in_transit, findings } = exact_json.decode<Document>(
    bytes
  ) catch e {
    fail NotACount { reason: mending.explain(bytes, e) else e.public_message() }
  }

  var moving = Map<Text, Sum>()
  for product, units in in_transit {
    sum = sum_of(units) else fail impossible(mending.subject("in_transit", of: product), units)
    if sum < 0 {
      fail NotACount { reason: "{mending.subject("in_transit", of: product)}: must be at least 0" }
    }

    moving[product] = sum
  }

  var gains = Map<Spot, Sum>()
  for entry in findings {
    spot = Spot { product: entry.product, place: place_of(entry, servers) }
    if gains.has(spot) {
      fail NotACount { reason: "a finding of {show(entry.product)} is listed twice" }
    }

    gains[spot] = sum_of(entry.units) else fail impossible(
      mending.subject("units", entry.product, "findings", entry.at, entry.from, entry.to),
      entry.units,
    )
  }

  SavedCount { round, taken: time_of(taken), servers, in_transit: moving, gains }
}

fn place_of(entry: Entry, servers: Map<Text, Figures>) -> Place fails NotACount {
  match (entry.at, entry.from, entry.to) {
    (some(at), none, none) => :server(listed(at, servers))
    (none, some(from), some(to)) =>
      :link(Link { from: listed(from, servers), to: listed(to, servers) })
    else => fail NotACount { reason: `a finding needs either "at", or "from" and "to"` }
  }
}

fn listed(server: Str, servers: Map<Text, Figures>) -> Text fails NotACount {
  if servers.has(server) { return server }
  fail NotACount { reason: "it has a finding about {show(server)}, but doesn't list that server" }
}

fn sum_of(units: json.Number) -> Sum? {
  Sum.of(i128.parse(units.source) catch _ { return none })
}

fn impossible(subject: Str, units: json.Number) -> NotACount {
  NotACount { reason: "{subject}: no count has {units.source} units" }
}

fn time_of(text: Str) -> Timestamp fails NotACount {
  if time.parse(text) is some(moment) and to_the_second(moment).text() == text {
    return to_the_second(moment)
  }

  fail NotACount { reason: `"taken" isn't a time in UTC, to the second` }
}
