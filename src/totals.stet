// Adds up a snapshot, product by product.
import ./selection { Selection }
import ./snapshot { Piece, Snapshot }
import ./tally { Tally, carries, units_carried, units_in }

pub data Totals { held: Tally, sold: Tally, in_transit: Tally, stocked: Tally }

pub spec fn fleet_sum(snapshot: Snapshot, units: fn(Piece) -> Int) -> Int {
  snapshot.pieces.values().sum(units)
}

pub spec fn units_logged(piece: Piece, product: Str) -> Int {
  piece.logs.values().sum(log => units_carried(log.transfers, product))
}

spec fn logs_name(piece: Piece, product: Str) -> Bool {
  any _, log in piece.logs { carries(log.transfers, product) }
}

// Some server has a figure for the product, even if that's zero.
pub spec fn is_reported(snapshot: Snapshot, product: Str) -> Bool {
  any _, piece in snapshot.pieces {
    piece.state.held.has(product)
      or piece.state.sold.has(product)
      or piece.state.stocked.has(product)
      or logs_name(piece, product)
  }
}

pub spec fn Totals.has(self, product: Str) -> Bool {
  @held.has(product) or @sold.has(product) or @in_transit.has(product) or @stocked.has(product)
}

pub fn add_up(snapshot: Snapshot) -> Totals {
  claim every product: Text {
    result.held.units(product) == fleet_sum(snapshot, p => units_in(p.state.held, product))
      and result.sold.units(product) == fleet_sum(snapshot, p => units_in(p.state.sold, product))
      and result.in_transit.units(product) == fleet_sum(snapshot, p => units_logged(p, product))
      and result.stocked.units(product)
        == fleet_sum(snapshot, p => units_in(p.state.stocked, product))
  }

  claim every product: Text { result.has(product) == is_reported(snapshot, product) }

  var totals = Totals { held: Tally(), sold: Tally(), in_transit: Tally(), stocked: Tally() }
  for _, piece in snapshot.pieces {
    totals.held.add(piece.state.held)
    totals.sold.add(piece.state.sold)
    totals.stocked.add(piece.state.stocked)
    add_logs(edit totals.in_transit, piece)
  }

  totals
}

fn add_logs(edit tally: Tally, piece: Piece) {
  claim every product: Text {
    tally.units(product) == (old tally).units(product) + units_logged(piece, product)
  }

  claim every product: Text {
    tally.has(product) == ((old tally).has(product) or logs_name(piece, product))
  }

  for _, log in piece.logs { tally.add_transfers(log.transfers) }
}

// All the units of a product that exist.
pub fn Totals.total(self, product: Str) -> i128 {
  @held.units(product) + @sold.units(product) + @in_transit.units(product)
}

// Lists the names that were asked for and that no server has a figure for, in order.
pub fn Totals.absent(self, selection: Selection) -> List<Text> {
  claim every name: Text {
    result.count_of(name) == Int(selection.names.has(name) and not @has(name))
  }

  selection.sorted_names().filter(name => {
    not (@held.sums.has(name)
      or @sold.sums.has(name)
      or @in_transit.sums.has(name)
      or @stocked.sums.has(name))
  })
}

// Lists every selected product that's held, sold, in transit or stocked, in order.
pub fn Totals.products(self, selection: Selection) -> List<Text> {
  claim every product: Text {
    result.has(product) == (@has(product) and selection.shows(product))
  }

  claim every i in 1..result.size { result[i - 1] < result[i] }  // So none is listed twice.

  var products = Set.of(@stocked.sums.keys())
  products.extend(@held.sums.keys())
  products.extend(@sold.sums.keys())
  products.extend(@in_transit.sums.keys())
  prove every product: Text { products.has(product) == @has(product) }
  products.retain(product => selection.shows(product))
  prove every product: Text { products.keys().has(product) == products.has(product) }
  products.keys().sorted()
}
