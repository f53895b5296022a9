// Finds what has changed between a saved count and today's.
import /share/protocol { Counts }
import ./audit { Finding, Place }
import ./saved { Figures, SavedCount, Spot }

// What a server reports that should never fall.
pub type Figure = sold | stocked

pub type Measure = gain(Place) | fall(server: Text, Figure)

// `units` is today's number less the saved one, so it's below zero for a fall.
pub data Change { product: Text, measure: Measure, units: i128 }

pub fn between(before: SavedCount, today: SavedCount) -> List<Change> {
  var changes = gain_changes(before, today)
  for server, figures in before.servers {
    changes.append(falls(server, :sold, figures, today))
    changes.append(falls(server, :stocked, figures, today))
  }

  changes.sort_by(change => position(change))
  changes
}

fn gain_changes(before: SavedCount, today: SavedCount) -> List<Change> {
  var spots = Set.of(today.gains.keys())
  spots.extend(before.gains.keys())
  spots
    .map(spot => Change {
      product: spot.product,
      measure: :gain(spot.place),
      units: today.gain(spot) - before.gain(spot),
    })
    .filter(change => change.units != 0)
}

fn falls(server: Str, figure: Figure, before: Figures, today: SavedCount) -> List<Change> {
  now = counts_of(today.servers[server], figure)
  counts_of(before, figure).filter_map((product, was) => {
    units = (now.get(product) else 0) - was
    if units < 0 { Change { product, measure: :fall(server, figure), units } } else { none }
  })
}

fn counts_of(figures: Figures, figure: Figure) -> read Counts {
  match figure {
    :sold => figures.sold
    :stocked => figures.stocked
  }
}

// Each product has its servers' gains, then its links', and then its falls.
fn position(change: Change) -> (Str, Int, Str, Str) {
  match change.measure {
    :gain(:server(server)) => (change.product, 0, server, "")
    :gain(:link(link)) => (change.product, 1, link.from, link.to)
    :fall(server, figure) => (change.product, 2, server, figure.name)
  }
}
