// A stand-in server's stock and links. All of this is saved, and so outlasts a crash.
must only panic explicitly

import error
import json { Json }
import /share/protocol { Counts, Flow, State, Transfer, Units }

// What travels on a link, in order.
pub type Message = transfer(Transfer) | marker(Marker)
pub data Marker { round: Text, last_sent: Int }

pub Message is Json { tag = :member("type") }

pub type Books {
  pub readonly name: Text,
  stocked: Counts,
  pub readonly held: Counts,
  sold: Counts,
  sent: Map<Text, Flow>,
  received: Map<Text, Flow>,
  pub readonly outboxes: Map<Text, List<Message>>,  // What each peer has yet to confirm.
}
  // Each peer has a link each way, and an outbox. Saved books are tested for this as they're read.
  claim every peer, _ in @outboxes { @sent.has(peer) and @received.has(peer) }
  claim every peer, _ in @sent { @outboxes.has(peer) }
  claim every peer, _ in @received { @outboxes.has(peer) }

  // Trading neither makes nor loses a unit. Books that were edited by hand keep their difference.
  claim every method {
    every product: Text { @gain(product) == (old self).gain(product) }
  }

pub Books is Json { is_saved = true }

spec fn units_in(counts: Counts, product: Str) -> Int { counts.get(product) else 0 }

// What it has or has passed on, less all that it was given.
spec fn Books.gain(self, product: Str) -> Int {
  units_in(@held, product)
    + units_in(@sold, product)
    + @sent.values().sum(flow => units_in(flow.units, product))
    - @received.values().sum(flow => units_in(flow.units, product))
    - units_in(@stocked, product)
}

// There's a link to each peer, and one back.
pub fn Books.new(name: Str, peers: [Text], stock: Counts) -> Books {
  unused = Map.of(peers, peer => (peer, Flow { last: 0, units: Map() }))
  outboxes = Map.of(peers, peer => (peer, List<Message>()))
  Books { name, stocked: stock, held: stock, sold: Map(), sent: unused, received: unused, outboxes }
}

// Returns none if the count has no room for that many more.
fn count_plus(counts: Counts, product: Str, units: Units) -> Units? {
  Units.of(try (counts.get(product) else 0).checked_add(units))
}

// Sells one unit, if there is one and the books have room to record it.
pub fn Books.sell(edit self, product: Str) {
  sold = count_plus(@sold, product, 1) else return
  if withdraw(edit @held, product, 1) { @sold[product] = sold }
}

// Passes an allowance to a peer, if that many units are held and the books have room to record it.
pub fn Books.pass_on(edit self, to: Str, product: Str, units: Units) {
  require @outboxes.has(to)

  edit flow = @sent[to]
  number = flow.last.checked_add(1) else return
  sent = count_plus(flow.units, product, units) else return
  if not withdraw(edit @held, product, units) { return }

  flow.last = number
  flow.units[product] = sent
  @outboxes[to].push(:transfer(Transfer { number, product, units }))
}

fn withdraw(edit counts: Counts, product: Str, units: Units) -> Bool {
  edit held = counts.get(product) else return false
  if held < units { return false }
  held -= units
  true
}

// Returns false for a transfer that it already has, and fails if it has no room for it. One is sent
// again until it's confirmed.
pub fn Books.receive(edit self, from: Str, transfer: Transfer) -> Bool {
  require @outboxes.has(from)

  edit flow = @received[from]
  if transfer.number <= flow.last { return false }

  product = transfer.product
  (some(received), some(held)) = (
    count_plus(flow.units, product, transfer.units),
    count_plus(@held, product, transfer.units),
  ) else fail error.other("the books have no room for a transfer")

  flow.last = transfer.number
  flow.units[product] = received
  @held[product] = held
  true
}

// The peer has saved the first `count` messages of its outbox.
pub fn Books.confirm(edit self, to: Str, count: Size) {
  require @outboxes.has(to) and count <= @outboxes[to].size

  @outboxes[to].remove_range(0, count)
}

// Records the state and queues a marker on every link, in one step, so nothing comes between them.
pub fn Books.cut(edit self, round: Str) -> State {
  for to, flow in @sent {
    @outboxes[to].push(:marker(Marker { round, last_sent: flow.last }))
  }

  State {
    round,
    server: @name,
    stocked: @stocked,
    held: @held,
    sold: @sold,
    sent: @sent,
    received: @received,
  }
}
