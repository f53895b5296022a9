// Plays a sale on three servers one event at a time, in any order, and counts it meanwhile.
import /src/audit { Audit }
import /src/snapshot { Piece }
import /src/totals

type Name = east | west | north
type Product = tea | mug
type Round = first | second
type Amount = Int where 1 <= it <= 9

type Event =
  | sell(Name, Product)
  | pass(from: Name, to: Name, Product, Amount)
  | deliver(from: Name, to: Name)
  | deliver_unconfirmed(from: Name, to: Name)  // The whole outbox arrives, and will again.
  | start(Name, Round)

type Node { books: Books, recorder: Recorder }
type World { nodes: List<Node> }

const names: List<Text> = Name.all.map(name => "{name.name}")
const now = Moment.epoch()

fn World.new() -> World {
  stock: protocol.Counts = Map.of_pairs([("tea", 20), ("mug", 5)])
  nodes = names.map(name => {
    Node { books: Books(name, names.filter(peer => peer != name), stock), recorder: Recorder() }
  })

  World { nodes }
}

fn World.deliver(edit self, from: Name, to: Name, is_confirmed: Bool) {
  outbox = copy (@nodes[Int(from)].books.outboxes.get(to.name) else return)
  batch = if is_confirmed { outbox.first_items(1) } else { outbox[..] }
  edit node = @nodes[Int(to)]
  for message in batch {
    node.recorder.deliver(edit node.books, from.name, message, now)
  }

  if is_confirmed { @nodes[Int(from)].books.confirm(to.name, batch.size) }
}

fn World.play(edit self, events: [Event]) {
  for event in events {
    match event {
      :sell(at, product) => @nodes[Int(at)].books.sell(product.name)
      :pass(from, to, product, units) => if from != to {
        @nodes[Int(from)].books.pass_on(to.name, product.name, units)
      }
      :deliver(from, to) => @deliver(from, to, true)
      :deliver_unconfirmed(from, to) => @deliver(from, to, false)
      :start(at, round) => {
        edit node = @nodes[Int(at)]
        node.recorder.join(edit node.books, round.name, now)
      }
    }
  }
}

// Starts the round wherever it hasn't begun, lets every message arrive, and takes the pieces.
fn World.collect(edit self, round: Round) -> Map<Text, Piece> {
  @play(Name.all.map(name => Event.start(name, round)))
  for from in Name.all {
    for to in Name.all { @deliver(from, to, false) }
  }

  Map.of(@nodes, node => {
    recording = node.recorder.recordings[round.name]
    logs = Map.of(recording.closed, log => (log.from, log))
    (node.books.name, Piece { state: recording.state, logs })
  })
}

fn expect_true_count(round: Round, pieces: Map<Text, Piece>) {
  taken = snapshot.assemble(round.name, names, pieces)
  sums = totals.add_up(taken)
  expect sums.total("tea") == 60 and sums.total("mug") == 15
  expect Audit(taken).findings().is_empty()
}

test "overlapping rounds count every unit once, however events are ordered" (events: List<Event>) {
  var world = World()
  world.play(events)
  for round in Round.all { expect_true_count(round, world.collect(round)) }
}

test "a transfer that crosses the cut is in transit, and one behind the marker isn't" {
  var world = World()
  world.play([
    :pass(:east, :west, :tea, 4),
    :start(:west, :first),
    :start(:east, :first),
    :pass(:east, :west, :tea, 9),
    :sell(:west, :tea),
  ])

  sums = totals.add_up(snapshot.assemble("first", names, world.collect(:first)))
  expect sums.in_transit.units("tea") == 4 and sums.held.units("tea") == 56
}

test "a round that a server forgot and joined again is right or rejected" (
  before: List<Event>,
  crashed: Name,
  after: List<Event>,
) {
  var world = World()
  world.play([Event.start(crashed, :first)] + before)
  world.nodes[Int(crashed)].recorder = Recorder()
  world.play(after)

  pieces = world.collect(:first)
  _ = snapshot.assemble("first", names, pieces) catch _ { return }
  expect_true_count(:first, pieces)
}

test "an old round is dropped, and its late marker doesn't bring it back" {
  var world = World()
  world.play([:start(:east, :first), :start(:west, :first)])
  world.nodes[0].recorder.drop_older_than(now + 1s)
  world.play([:deliver(:west, :east)])
  expect world.nodes[0].recorder.recordings.is_empty()
}
