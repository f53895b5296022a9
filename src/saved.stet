// A count as it's kept for later counts and other programs. saved_json.stet has the file's format.
import time { Timestamp }
import /share/protocol { Counts }
import ./audit { Finding, Place, are_findings_of, gain_at, times_listed }
import ./snapshot { Snapshot }
import ./tally { Tally }
import ./totals { fleet_sum, units_logged }

// No fleet that fits in memory has a sum near this bound. It lets one be subtracted from another.
pub type Sum = i128 where -max_sum <= it <= max_sum
const max_sum: i128 = 0x3fff_ffff_ffff_ffff_ffff_ffff_ffff_ffff

pub data Figures { stocked: Counts, held: Counts, sold: Counts }

// What a finding is about.
pub data Spot { product: Text, place: Place }

pub data SavedCount {
  round: Text,
  taken: Timestamp,
  servers: Map<Text, Figures>,
  in_transit: Map<Text, Sum>,
  gains: Map<Spot, Sum>,  // The findings, in their order.
}

spec fn are_figures_of(figures: Figures, snapshot: Snapshot, server: Str) -> Bool {
  piece = snapshot.pieces.get(server) else return false
  identical(figures.stocked, piece.state.stocked)
    and identical(figures.held, piece.state.held)
    and identical(figures.sold, piece.state.sold)
}

// All of the count but its time is this snapshot's, and it leaves out no server or finding.
pub spec fn SavedCount.is_of(self, snapshot: Snapshot) -> Bool {
  @round == snapshot.round
    and @servers.size == snapshot.pieces.size
    and every server: Text { @servers.has(server) == snapshot.pieces.has(server) }
    and every server, figures in @servers { are_figures_of(figures, snapshot, server) }
    and every product: Text {
      (@in_transit.get(product) else 0) == fleet_sum(snapshot, p => units_logged(p, product))
    }
    and every spot: Spot { @gain(spot) == gain_at(snapshot, spot.place, spot.product) }
    and every _, gain in @gains { gain != 0 }
}

// `began` is when the snapshot's round began.
pub fn SavedCount.new(snapshot: Snapshot, findings: [Finding], began: Moment) -> SavedCount {
  proved require are_findings_of(findings, snapshot)
  claim result.is_of(snapshot) and result.gains.size == findings.size

  SavedCount {
    round: snapshot.round,
    taken: to_the_second(began),
    servers: figures_by_server(snapshot),
    in_transit: sums_of(totals.add_up(snapshot).in_transit),
    gains: gains_by_spot(snapshot, findings),
  }
}

fn figures_by_server(snapshot: Snapshot) -> Map<Text, Figures> {
  claim result.size == snapshot.pieces.size
  claim every server: Text { result.has(server) == snapshot.pieces.has(server) }
  claim every server, figures in result { are_figures_of(figures, snapshot, server) }

  var servers = Map<Text, Figures>()
  for server, piece in snapshot.pieces {
    state = piece.state
    servers[server] = Figures { stocked: state.stocked, held: state.held, sold: state.sold }
  }

  servers
}

fn sums_of(tally: Tally) -> Map<Text, Sum> {
  claim every product: Text { (result.get(product) else 0) == tally.units(product) }

  var sums = Map<Text, Sum>()
  for product, units in tally.sums { sums[product] = units }
  sums
}

fn gains_by_spot(snapshot: Snapshot, findings: [Finding]) -> Map<Spot, Sum> {
  proved require are_findings_of(findings, snapshot)
  claim every spot: Spot {
    (result.get(spot) else 0) == gain_at(snapshot, spot.place, spot.product)
  }

  claim every _, gain in result { gain != 0 }
  claim result.size == findings.size

  var gains = Map<Spot, Sum>()
  for index, Finding { product, place, gain } in findings {
    invariant gains.size == index
    invariant every spot, units in gains {
      units != 0 and units == gain_at(snapshot, spot.place, spot.product)
    }

    invariant every spot: Spot {
      gains.has(spot) == (times_listed(findings[..index], spot.place, spot.product) > 0)
    }

    gains[Spot { product, place }] = gain
  }

  gains
}

pub fn SavedCount.gain(self, spot: Spot) -> Sum { @gains.get(spot) else 0 }

pub fn to_the_second(moment: Moment) -> Timestamp {
  Timestamp.of(Moment.from_seconds(moment.seconds()))
}
