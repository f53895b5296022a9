// Compares drawn pairs of counts, and checks the report against a model of the rules.
import time { Timestamp }
import ./report
import ./selection { Selection }
import ./snapshot { Link }
import ./tally { Tally }
import ./totals { Totals }

// Both are in the order that the report sorts them.
type Name = east | north | west
type Product = mug | tea

// These are small, so that the two counts often agree.
type Amount = Int where 0 <= it <= 2
type Gain = Int where -2 <= it <= 2

type Fact =
  | stocked(Name, Amount)
  | held(Name, Amount)
  | sold(Name, Amount)
  | at(Name, Gain)
  | link(from: Name, to: Name, Gain)

type Facts = List<(Product, Fact)> where it.size <= 40

// A server is only listed if it's in `fleet`, or has a fact. A later fact replaces an earlier one.
fn count_of(facts: [(Product, Fact)], fleet: [Name] = []) -> SavedCount {
  empty = Figures { stocked: Map(), held: Map(), sold: Map() }
  var servers = Map.of(fleet, name => ("{name.name}", empty)), gains = Map<Spot, saved.Sum>()
  for (kind, fact) in facts {
    product = kind.name
    match fact {
      :stocked(name, units) => servers.get_or_insert(name.name, empty).stocked[product] = units
      :held(name, units) => servers.get_or_insert(name.name, empty).held[product] = units
      :sold(name, units) => servers.get_or_insert(name.name, empty).sold[product] = units
      :at(name, gain) => gains[Spot { product, place: :server(name.name) }] = gain
      :link(from, to, gain) =>
        gains[Spot { product, place: :link(Link { from: from.name, to: to.name }) }] = gain
    }
  }

  SavedCount { round: "R", taken: Timestamp.from_nanos(0), servers, in_transit: Map(), gains }
}

fn worded(fact: Fact) -> (Text, Int) {
  match fact {
    :stocked(name, units) => ("stocked at {name.name}", units)
    :held(name, units) => ("held at {name.name}", units)
    :sold(name, units) => ("sold at {name.name}", units)
    :at(name, gain) => ("at {name.name}", gain)
    :link(from, to, gain) => ("on the way from {from.name} to {to.name}", gain)
  }
}

fn look_up(facts: [(Product, Fact)], product: Product, words: Str) -> Int {
  var units = 0
  for (kind, fact) in facts {
    if kind == product and worded(fact).0 == words { units = worded(fact).1 }
  }

  units
}

// The rows that are due, with one space between columns.
fn model(before: [(Product, Fact)], today: [(Product, Fact)]) -> List<Text> {
  places = Name.all.map(name => "at {name.name}")
    + Name.all.flat_map(from => Name.all.map(to => "on the way from {from.name} to {to.name}"))
  figures = Name.all.flat_map(name => ["sold", "stocked"].map(word => "{word} at {name.name}"))

  var rows = List<Text>()
  for product in Product.all {
    for place in places {
      more = look_up(today, product, place) - look_up(before, product, place)
      if more > 0 { rows.push("{product.name} {more} appeared {place}") }
      if more < 0 { rows.push("{product.name} {-more} vanished {place}") }
    }

    for figure in figures {
      fewer = look_up(before, product, figure) - look_up(today, product, figure)
      if fewer > 0 { rows.push("{product.name} {fewer} fewer {figure}") }
    }
  }

  rows
}

// Returns the part of the report that's between the "Since" line and the last.
fn printed(before: SavedCount, today: SavedCount) -> List<Text> {
  totals = Totals { held: Tally(), sold: Tally(), in_transit: Tally(), stocked: Tally() }
  text = report.render_since(today, totals, before, between(before, today), Selection([]))
  table = text.split_text("\n\n").get(3) else panic("there's no table")
  table.lines().map(line => line.words().list().join(" "))
}

test "the rows are those of the model" (before: Facts, today: Facts) {
  rows = model(before, today)
  due: List<Text> = if rows.is_empty() {
    ["Nothing appeared, vanished or fell."]
  } else {
    ["product units what happened"] + rows
  }

  expect printed(count_of(before), count_of(today, Name.all.reversed())) == due
}

test "a change is hidden if the model has a row for a product that isn't shown" (
  before: Facts,
  today: Facts,
) {
  names: List<Text> = each([], ["mug"], ["tea", "pot"], ["tea", "mug"])
  rows = model(before, today).filter(row => not names.is_empty() and not names.has(row.cut(' ').0))
  expect hidden(count_of(before), count_of(today, Name.all), Selection(names))
    == if rows.is_empty() { none } else { some(Hidden.change) }
}

test "each kind of row has its place in the order" {
  before: List<(Product, Fact)> = [
    (:tea, :stocked(:west, 2)),
    (:tea, :sold(:west, 1)),
    (:tea, :stocked(:east, 1)),
    (:tea, :link(:west, :east, -1)),
    (:tea, :at(:east, 1)),
    (:mug, :sold(:west, 2)),
  ]

  today = count_of([(:tea, :link(:east, :west, -2)), (:tea, :at(:west, 1))], Name.all)
  expect printed(count_of(before), today)[1..] == [
    "mug 2 fewer sold at west",
    "tea 1 vanished at east",
    "tea 1 appeared at west",
    "tea 2 vanished on the way from east to west",
    "tea 1 appeared on the way from west to east",
    "tea 1 fewer stocked at east",
    "tea 1 fewer sold at west",
    "tea 2 fewer stocked at west",
  ]
}

test "the widest difference is exact" {
  widest: saved.Sum = 0x3fff_ffff_ffff_ffff_ffff_ffff_ffff_ffff
  var before = count_of([(:tea, :at(:west, 1))]), today = copy before
  for _, edit gain in before.gains { gain = widest }
  for _, edit gain in today.gains { gain = -widest }
  expect printed(before, today)[1] == "tea 170141183460469231731687303715884105726 vanished at west"
}
