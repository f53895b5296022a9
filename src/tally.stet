// Exact sums of units, by product.
import /share/protocol { Counts, Transfer }

// The sums are wider than any one count, so that no fleet's counts can overflow them.
pub type Tally { pub readonly sums: Map<Text, i128> }

pub spec fn units_in(counts: Counts, product: Str) -> Int { counts.get(product) else 0 }

pub spec fn units_carried(transfers: [Transfer], product: Str) -> Int {
  transfers.sum(transfer => if transfer.product == product { transfer.units } else { 0 })
}

pub spec fn carries(transfers: [Transfer], product: Str) -> Bool {
  any transfer in transfers { transfer.product == product }
}

pub fn Tally.new() -> Tally { Tally { sums: Map() } }

pub fn Tally.units(self, product: Str) -> i128 { @sums.get(product) else 0 }

pub spec fn Tally.has(self, product: Str) -> Bool { @sums.has(product) }

pub fn Tally.add(edit self, counts: Counts) {
  claim every product: Text {
    @units(product) == (old self).units(product) + units_in(counts, product)
  }

  claim every product: Text {
    @has(product) == ((old self).has(product) or counts.has(product))
  }

  for product, units in counts { @sums.get_or_insert(product, 0) += units }
}

pub fn Tally.subtract(edit self, counts: Counts) {
  claim every product: Text {
    @units(product) == (old self).units(product) - units_in(counts, product)
  }

  for product, units in counts { @sums.get_or_insert(product, 0) -= units }
}

pub fn Tally.add_transfers(edit self, transfers: [Transfer]) {
  claim every product: Text {
    @units(product) == (old self).units(product) + units_carried(transfers, product)
  }

  claim every product: Text {
    @has(product) == ((old self).has(product) or carries(transfers, product))
  }

  for transfer in transfers { @sums.get_or_insert(transfer.product, 0) += transfer.units }
}

pub spec fn Tally.has_no_zeros(self) -> Bool {
  every _, units in @sums { units != 0 }
}

pub fn Tally.without_zeros(self) -> Tally {
  claim every product: Text { result.units(product) == @units(product) }
  claim result.has_no_zeros()

  var sums = Map<Text, i128>()
  for product, units in @sums {
    if units != 0 { sums[product] = units }
  }

  Tally { sums }
}
