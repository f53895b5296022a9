// Proves that a count neither makes up nor drops a unit: a product's total is what was stocked,
// plus the gains of every server and every link. None of this runs.
import ./audit { Audit, Place, gain_at, link_gain, server_gain, units_arrived, units_sent }
import ./snapshot { Link, Piece, Snapshot }
import ./tally { units_carried, units_in }
import ./totals { add_up, fleet_sum, units_logged }

spec fn gains_on_links(pieces: Map<Text, Piece>, product: Str) -> Int {
  pieces.keys().sum(to => pieces.keys().sum(from => link_gain(pieces, from, to, product)))
}

pub proof fn every_unit_is_explained(snapshot: Snapshot, product: Str) {
  claim fleet_sum(snapshot, piece => units_in(piece.state.held, product))
      + fleet_sum(snapshot, piece => units_in(piece.state.sold, product))
      + fleet_sum(snapshot, piece => units_logged(piece, product))
    == fleet_sum(snapshot, piece => units_in(piece.state.stocked, product))
      + fleet_sum(snapshot, piece => server_gain(piece, product))
      + gains_on_links(snapshot.pieces, product)

  links_add_up(snapshot, product)
}

// The same, of the figures that the code works out.
pub proof fn a_total_is_what_was_stocked_plus_the_gains(snapshot: Snapshot, product: Str) {
  claim if add_up(snapshot) returns totals {
    totals.total(product)
      == totals.stocked.units(product)
        + fleet_sum(snapshot, piece => server_gain(piece, product))
        + gains_on_links(snapshot.pieces, product)
  }

  every_unit_is_explained(snapshot, product)
}

// Nobody is told that all is well while a total differs from what was stocked.
pub proof fn no_findings_means_no_difference(snapshot: Snapshot, product: Text) {
  claim if add_up(snapshot) returns totals and Audit(snapshot).findings() returns findings {
    if findings.is_empty() { totals.total(product) == totals.stocked.units(product) }
  }

  every_unit_is_explained(snapshot, product)
  if every place: Place { gain_at(snapshot, place, product) == 0 } { no_gains(snapshot, product) }
}

proof fn no_gains(snapshot: Snapshot, product: Str) {
  require every place: Place { gain_at(snapshot, place, product) == 0 }
  claim fleet_sum(snapshot, piece => server_gain(piece, product)) == 0
  claim gains_on_links(snapshot.pieces, product) == 0

  prove every server, piece in snapshot.pieces {
    gain_at(snapshot, :server(server), product) == server_gain(piece, product)
  }

  names = snapshot.pieces.keys()
  prove every to in names {
    every from in names {
      gain_at(snapshot, :link(Link { from, to }), product)
        == link_gain(snapshot.pieces, from, to, product)
    }
  }

  prove every to in names {
    names.sum(from => link_gain(snapshot.pieces, from, to, product)) == 0
  }
}

proof fn links_add_up(snapshot: Snapshot, product: Str) {
  claim gains_on_links(snapshot.pieces, product)
    == fleet_sum(snapshot, piece => all_received(piece, product))
      + fleet_sum(snapshot, piece => units_logged(piece, product))
      - fleet_sum(snapshot, piece => all_sent(piece, product))

  pieces = snapshot.pieces
  names = pieces.keys()

  // All that was sent is the same, whether it's added up by sender or by receiver.
  prove every from in names {
    all_sent(pieces[from], product) == names.sum(to => units_sent(pieces, from, to, product))
  } by {
    sent_by_link(snapshot, from, product)
  }

  sum_by_rows_or_columns(
    names,
    names,
    (from, to) => units_sent(pieces, from, to, product),
    from => all_sent(pieces[from], product),
    to => names.sum(from => units_sent(pieces, from, to, product)),
  )

  prove every to in names {
    names.sum(from => link_gain(pieces, from, to, product))
      == all_received(pieces[to], product)
        + units_logged(pieces[to], product)
        - names.sum(from => units_sent(pieces, from, to, product))
  } by {
    arrived_by_link(snapshot, to, product)
  }

  prove gains_on_links(pieces, product)
    == names.sum(to => all_received(pieces[to], product))
      + names.sum(to => units_logged(pieces[to], product))
      - names.sum(to => names.sum(from => units_sent(pieces, from, to, product)))

  sum_by_key(pieces, piece => all_sent(piece, product))
  sum_by_key(pieces, piece => all_received(piece, product))
  sum_by_key(pieces, piece => units_logged(piece, product))
}

proof fn sum_by_key(pieces: Map<Text, Piece>, f: fn(Piece) -> Int) {
  claim pieces.values().sum(f) == pieces.keys().sum(name => f(pieces[name]))
}

spec fn all_sent(piece: Piece, product: Str) -> Int {
  piece.state.sent.values().sum(flow => units_in(flow.units, product))
}

spec fn all_received(piece: Piece, product: Str) -> Int {
  piece.state.received.values().sum(flow => units_in(flow.units, product))
}

proof fn sent_by_link(snapshot: Snapshot, from: Str, product: Str) {
  require snapshot.pieces.has(from)
  claim all_sent(snapshot.pieces[from], product)
    == snapshot.pieces.keys().sum(to => units_sent(snapshot.pieces, from, to, product))

  sum_by_name(
    snapshot.pieces[from].state.sent,
    snapshot.pieces.keys(),
    flow => units_in(flow.units, product),
  )
}

proof fn arrived_by_link(snapshot: Snapshot, to: Str, product: Str) {
  require snapshot.pieces.has(to)
  claim all_received(snapshot.pieces[to], product) + units_logged(snapshot.pieces[to], product)
    == snapshot.pieces.keys().sum(from => units_arrived(snapshot.pieces[to], from, product))

  piece = snapshot.pieces[to]
  sum_by_name(piece.state.received, snapshot.pieces.keys(), flow => units_in(flow.units, product))
  sum_by_name(piece.logs, snapshot.pieces.keys(), log => units_carried(log.transfers, product))
}

// A Map can be added up by looking up each name of a list that has all of its keys.
proof fn sum_by_name<V: Copy>(map: Map<Text, V>, names: [Text], f: fn(V) -> Int) {
  require every i in 0..names.size {
    every j in 0..i { names[i] != names[j] }
  }

  require every name, _ in map { names.has(name) }
  claim map.values().sum(f)
    == names.sum(name => if map.get(name) is some(value) { f(value) } else { 0 })

  sum_by_rows_or_columns(
    map.entry_list(),
    names,
    (entry, name) => if entry.key == name { f(entry.value) } else { 0 },
    entry => f(entry.value),
    name => if map.get(name) is some(value) { f(value) } else { 0 },
  )
}
