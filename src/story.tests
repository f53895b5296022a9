// Runs the real command on drawn sales in which units go astray, and checks all that it prints.
// What's due comes from what happened in the sale, and not from balancing the servers' books.
import server/scenarios { run_command }
import /share/protocol { Counts, Flow, LinkLog, State, Transfer }
import ./helpers/scripted { set_piece, with_servers }
import ./snapshot { Piece }

// Both are in the order that the report sorts them.
type Name = east | north | west

table Product | label: Str {
  capital_tea | "Tea"
  mug         | "mug"
  tea         | "tea"
}

// These are small, so that mishaps often cancel out.
type Amount = Int where 0 <= it <= 3
type Error = Int where -3 <= it <= 3

type Fate = received | in_transit | lost | received_twice

type Event = sell(Name, Amount) | miscount(Name, Error) | pass(from: Name, to: Name, Amount, Fate)

data Step { product: Product, event: Event }
type Steps = List<Step> where it.size <= 30
type Chosen = List<Product> where 1 <= it.size <= 4

const stock = 100  // Each server starts with this much of each product, so none can run out.

fn each_product(units: Int) -> Counts { Map.of(Product.all, each => ("{each.label}", units)) }

// Every server has a link to each, and even one to itself. The fleet is listed out of order.
fn unused_piece(name: Name) -> Piece {
  peers = Name.all.reversed().map(peer => "{peer.name}")
  flows = Map.of(peers, peer => (peer, Flow { last: 0, units: each_product(0) }))
  state = State {
    round: "ROUND",
    server: name.name,
    stocked: each_product(stock),
    held: each_product(stock),
    sold: each_product(0),
    sent: flows,
    received: flows,
  }

  logs =
    Map.of(peers, from => (from, LinkLog { round: "ROUND", from, last_sent: 0, transfers: [] }))
  Piece { state, logs }
}

fn pieces_after(steps: [Step]) -> List<Piece> {
  var pieces = Name.all.map(name => unused_piece(name))

  // A link keeps its order, so what's still in transit was sent last.
  for Step { product, event } in steps.sorted_by(
    step => step.event is :pass(_, _, _, :in_transit)
  ) {
    label = product.label
    match event {
      :sell(at, units) => {
        pieces[Int(at)].state.held[label] -= units
        pieces[Int(at)].state.sold[label] += units
      }
      :miscount(at, units) => pieces[Int(at)].state.held[label] += units
      :pass(from, to, units, fate) => {
        transfer = send(edit pieces[Int(from)].state, to, label, units)
        arrive(edit pieces[Int(to)], from, transfer, fate)
      }
    }
  }

  pieces
}

fn send(edit state: State, to: Name, product: Str, units: Amount) -> Transfer {
  state.held[product] -= units
  edit flow = state.sent[to.name]
  flow.last += 1
  flow.units[product] += units
  Transfer { number: flow.last, product, units }
}

fn arrive(edit piece: Piece, from: Name, transfer: Transfer, fate: Fate) {
  piece.logs[from.name].last_sent = transfer.number
  match fate {
    :lost => {}
    :in_transit => piece.logs[from.name].transfers.push(transfer)
    :received | :received_twice => {
      units = if fate is :received { transfer.units } else { 2 * transfer.units }
      piece.state.held[transfer.product] += units
      piece.state.received[from.name].last = transfer.number
      piece.state.received[from.name].units[transfer.product] += units
    }
  }
}

// The rest says what the command should print, with one space between columns.

fn miscounted_at(events: [Event], server: Name) -> Int {
  events.sum(event => if event is :miscount(at, units) and at == server { units } else { 0 })
}

fn gained_on_the_way(event: Event) -> Int {
  match event {
    :pass(_, _, units, :lost) => -units
    :pass(_, _, units, :received_twice) => units
    else => 0
  }
}

fn events_of(steps: [Step], product: Product) -> List<Event> {
  steps.filter(step => step.product == product).map(step => step.event)
}

fn totals_line(steps: [Step], product: Product) -> Text {
  events = events_of(steps, product)
  stocked = stock * Name.all.size
  total =
    stocked + Name.all.sum(name => miscounted_at(events, name)) + events.sum(gained_on_the_way)
  sold = events.sum(event => if event is :sell(_, units) { units } else { 0 })
  moving = events.sum(event => if event is :pass(_, _, units, :in_transit) { units } else { 0 })
  "{product.label} {total - sold - moving} {sold} {moving} {total} {stocked}"
}

fn finding_lines(steps: [Step], product: Product) -> List<Text> {
  events = events_of(steps, product)
  var gains = Name.all.map(name => ("at {name.name}", miscounted_at(events, name)))
  for from in Name.all {
    for to in Name.all {
      passes = events.filter(event => event is :pass(a, b, _, _) and a == from and b == to)
      gains.push(("on the way from {from.name} to {to.name}", passes.sum(gained_on_the_way)))
    }
  }

  gains.filter(((_, gain)) => gain != 0).map(((place, gain)) => {
    "{product.label} {gain.abs()} {if gain < 0 { "vanished" } else { "appeared" }} {place}"
  })
}

fn expect_report_of(steps: [Step], chosen: [Product] = []) {
  shown = Product.all.filter(product => chosen.is_empty() or chosen.has(product))
  findings = shown.flat_map(product => finding_lines(steps, product))
  var due: List<Text> = ["", "product held sold in transit total stocked"]
  if not chosen.is_empty() {
    due.insert(0, "Showing only: {shown.map(product => product.label).join(", ")}")
  }

  for product in shown { due.push(totals_line(steps, product)) }
  due.push("")
  due.push(
    if findings.is_empty() {
      "No units appeared or vanished."
    } else {
      "product units what happened"
    }
  )
  due.append(findings)

  with_servers(["west", "east", "north"], () => {
    for piece in pieces_after(steps) { set_piece(piece) }
    options = chosen.map(product => " --product {product.label}").join("")
    count = run_command("fleet --rounds 1{options}")
    expect count.stderr == "" and count.exit_code == Int(not findings.is_empty())
    lines = count.stdout.lines().map(line => line.words().list().join(" "))
    expect lines[0].starts_with("Counted 3 servers in round ")
    expect lines[1..] == due
  })
}

test "the report tells what happened in the sale, and nothing else" (steps: Steps) with scenarios {
  expect_report_of(steps)
}

test "chosen products have their own part of the story, and no more" (steps: Steps, chosen: Chosen)
    with scenarios {
  expect_report_of(steps, chosen)
}

test "mishaps only cancel out at one place, and for one product" with scenarios {
  undoing = each(
    Step { product: :tea, event: :pass(:east, :west, 2, :received_twice) },
    Step { product: :capital_tea, event: :pass(:east, :west, 2, :received_twice) },
    Step { product: :tea, event: :pass(:west, :east, 2, :received_twice) },
    Step { product: :tea, event: :miscount(:west, 2) },
  )

  expect_report_of([Step { product: :tea, event: :pass(:east, :west, 2, :lost) }, undoing])
}
