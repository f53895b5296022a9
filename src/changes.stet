// Finds what has changed between a saved count and today's.
import /share/protocol { Counts }
import ./audit { Place, server_gain }
import ./saved { Figures, SavedCount, Spot }
import ./selection { Selection }
import ./snapshot { Snapshot }
import ./tally { units_in }

// What a server reports that should never fall.
pub type Figure = sold | stocked

pub type Measure = gain(Place) | fall(server: Text, Figure)

// `units` is today's number less the saved one, so it's below zero for a fall.
pub data Change { product: Text, measure: Measure, units: i128 }

// A product or a server that a count doesn't list has zeros there.
spec fn figure_in(count: SavedCount, server: Str, figure: Figure, product: Str) -> Int {
  figures = count.servers.get(server) else return 0
  units_in(if figure is :sold { figures.sold } else { figures.stocked }, product)
}

spec fn gain_in(count: SavedCount, place: Place, product: Text) -> Int {
  count.gains.get(Spot { product, place }) else 0
}

pub spec fn change_in(
  before: SavedCount,
  today: SavedCount,
  measure: Measure,
  product: Text,
) -> Int {
  match measure {
    :gain(place) => gain_in(today, place, product) - gain_in(before, place, product)
    :fall(server, figure) =>
      min(figure_in(today, server, figure, product) - figure_in(before, server, figure, product), 0)
  }
}

spec fn times_listed(changes: [Change], measure: Measure, product: Str) -> Int {
  changes.count(change => change.measure == measure and change.product == product)
}

// Each change is listed once, with its exact units, and nothing else is.
pub spec fn are_changes(changes: [Change], before: SavedCount, today: SavedCount) -> Bool {
  every change in changes {
    change.units != 0 and change.units == change_in(before, today, change.measure, change.product)
  }
    and every measure: Measure {
      every product: Text {
        times_listed(changes, measure, product)
          == Int(change_in(before, today, measure, product) != 0)
      }
    }
}

// No finding is any different, and no server has sold or been stocked with less.
pub spec fn is_unchanged(before: SavedCount, today: SavedCount) -> Bool {
  every measure: Measure {
    every product: Text { change_in(before, today, measure, product) == 0 }
  }
}

// The same, of just the products that are shown.
pub spec fn shown_are_unchanged(
  before: SavedCount,
  today: SavedCount,
  selection: Selection,
) -> Bool {
  every measure: Measure {
    every product: Text {
      if selection.shows(product) { change_in(before, today, measure, product) == 0 }
    }
  }
}

// The same, of all the others.
spec fn hidden_are_unchanged(before: SavedCount, today: SavedCount, selection: Selection) -> Bool {
  every measure: Measure {
    every product: Text {
      if not selection.shows(product) { change_in(before, today, measure, product) == 0 }
    }
  }
}

// A report of only some products leaves out nothing that a check against `before` would bring up.
pub spec fn hides_nothing(before: SavedCount, today: SavedCount, selection: Selection) -> Bool {
  selection.names.is_empty()
    or (every server, _ in before.servers { today.servers.has(server) }
      and hidden_are_unchanged(before, today, selection))
}

// What a report of only some products would leave out.
pub type Hidden = servers(List<Text>) | change

pub fn hidden(before: SavedCount, today: SavedCount, selection: Selection) -> Hidden? {
  claim (result is none) == hides_nothing(before, today, selection)

  if selection.names.is_empty() { return none }
  gone = before.servers.keys().filter(server => not today.servers.has(server))
  if not gone.is_empty() { return :servers(gone) }
  if between(before, today).any(change => not selection.shows(change.product)) { return :change }
  none
}

pub fn between(before: SavedCount, today: SavedCount) -> List<Change> {
  proved require every server, _ in before.servers { today.servers.has(server) }
  claim are_changes(result, before, today)
  claim result.is_empty() == is_unchanged(before, today)

  var changes = gain_changes(before, today)
  for server, _ in before.servers {
    invariant every change in changes {
      change.units != 0 and change.units == change_in(before, today, change.measure, change.product)
    }

    invariant every measure: Measure {
      every product: Text {
        times_listed(changes, measure, product) == Int(
          not (measure is :fall(name, _) and _rest.has(name))
            and change_in(before, today, measure, product) != 0
        )
      }
    }

    changes.append(falls(before, today, server, :sold))
    changes.append(falls(before, today, server, :stocked))
  }

  changes.sort_by(change => position(change))
  changes
}

fn gain_changes(before: SavedCount, today: SavedCount) -> List<Change> {
  claim every change in result {
    change.units != 0 and change.units == change_in(before, today, change.measure, change.product)
  }

  claim every measure: Measure {
    every product: Text {
      times_listed(result, measure, product)
        == Int(measure is :gain(_) and change_in(before, today, measure, product) != 0)
    }
  }

  var spots = Set.of(today.gains.keys())
  spots.extend(before.gains.keys())

  var changes = List<Change>()
  for spot in spots {
    invariant every measure: Measure {
      every product: Text {
        times_listed(changes, measure, product) == Int(
          measure is :gain(place)
            and spots.has(Spot { product, place })
            and not _rest.has(Spot { product, place })
            and change_in(before, today, measure, product) != 0
        )
      }
    }

    units = today.gain(spot) - before.gain(spot)
    if units != 0 {
      changes.push(Change { product: spot.product, measure: :gain(spot.place), units })
    }
  }

  changes
}

fn falls(before: SavedCount, today: SavedCount, server: Text, figure: Figure) -> List<Change> {
  claim every change in result {
    change.units != 0 and change.units == change_in(before, today, change.measure, change.product)
  }

  claim every measure: Measure {
    every product: Text {
      times_listed(result, measure, product)
        == Int(measure == :fall(server, figure) and change_in(before, today, measure, product) != 0)
    }
  }

  saved_counts = counts_of(before.servers[server], figure)
  now = counts_of(today.servers[server], figure)
  var changes = List<Change>()
  for product, was in saved_counts {
    invariant every measure: Measure {
      every other: Text {
        times_listed(changes, measure, other) == Int(
          measure == :fall(server, figure)
            and not _rest.has(other)
            and change_in(before, today, measure, other) != 0
        )
      }
    }

    units = (now.get(product) else 0) - was
    if units < 0 {
      changes.push(Change { product, measure: :fall(server, figure), units })
    }
  }

  changes
}

fn counts_of(figures: Figures, figure: Figure) -> read Counts {
  match figure {
    :sold => figures.sold
    :stocked => figures.stocked
  }
}

// Each product has its servers' gains, then its links', and then its falls.
fn position(change: Change) -> (Str, Int, Str, Str) {
  match change.measure {
    :gain(:server(server)) => (change.product, 0, server, "")
    :gain(:link(link)) => (change.product, 1, link.from, link.to)
    :fall(server, figure) => (change.product, 2, server, figure.name)
  }
}

// Once a count has been saved, what it found is never reported again.
pub proof fn the_same_books_show_no_change(
  before: SavedCount,
  today: SavedCount,
  snapshot: Snapshot,
) {
  require before.is_of(snapshot), today.is_of(snapshot)
  claim is_unchanged(before, today)
}

// Nobody is told that nothing changed while a server's books are further out than they were, or its
// stock has been written off.
pub proof fn no_loss_is_hidden(
  before: SavedCount,
  today: SavedCount,
  was: Snapshot,
  now: Snapshot,
  server: Text,
  product: Text,
) {
  require before.is_of(was), today.is_of(now), is_unchanged(before, today)
  require was.pieces.has(server), now.pieces.has(server)
  claim server_gain(now.pieces[server], product) == server_gain(was.pieces[server], product)
  claim units_in(now.pieces[server].state.stocked, product)
    >= units_in(was.pieces[server].state.stocked, product)

  prove change_in(before, today, :gain(:server(server)), product) == 0
  prove change_in(before, today, :fall(server, :stocked), product) == 0
}
