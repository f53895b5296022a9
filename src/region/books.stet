// A stand-in server's stock and links. All of this is saved, and so outlasts a crash.
must only panic explicitly

import json { Json }
import /share/protocol { Counts, Flow, State, Transfer, Units }

// What travels on a link, in order.
pub type Message = transfer(Transfer) | marker(Marker)
pub data Marker { round: Text, last_sent: Int }

pub Message is Json { tag = :member("type") }

pub type Books {
  pub readonly name: Text,
  stocked: Counts,
  pub readonly held: Counts,
  sold: Counts,
  sent: Map<Text, Flow>,
  received: Map<Text, Flow>,
  pub readonly outboxes: Map<Text, List<Message>>,  // What each peer has yet to confirm.
}
  // Trading neither makes nor loses a unit. Books that were edited by hand keep their difference.
  claim every method {
    every product: Text { @gain(product) == (old self).gain(product) }
  }

pub Books is Json { is_saved = true }

spec fn units_in(counts: Counts, product: Str) -> Int { counts.get(product) else 0 }

// What it has or has passed on, less all that it was given.
spec fn Books.gain(self, product: Str) -> Int {
  units_in(@held, product)
    + units_in(@sold, product)
    + @sent.values().sum(flow => units_in(flow.units, product))
    - @received.values().sum(flow => units_in(flow.units, product))
    - units_in(@stocked, product)
}

// There's a link to each peer, and one back.
pub fn Books.new(name: Str, peers: [Text], stock: Counts) -> Books {
  unused = Map.of(peers, peer => (peer, Flow { last: 0, units: Map() }))
  outboxes = Map.of(peers, peer => (peer, List<Message>()))
  Books { name, stocked: stock, held: stock, sold: Map(), sent: unused, received: unused, outboxes }
}

// Sells one unit, if there is one.
pub fn Books.sell(edit self, product: Str) {
  if withdraw(edit @held, product, 1) { @sold.get_or_insert(product, 0) += 1 }
}

// Passes an allowance to a peer, if that many units are held.
pub fn Books.pass_on(edit self, to: Str, product: Str, units: Units) {
  if not withdraw(edit @held, product, units) { return }

  edit flow = @sent[to]
  flow.last += 1
  flow.units.get_or_insert(product, 0) += units
  @outboxes[to].push(:transfer(Transfer { number: flow.last, product, units }))
}

fn withdraw(edit counts: Counts, product: Str, units: Units) -> Bool {
  edit held = counts.get(product) else return false
  if held < units { return false }
  held -= units
  true
}

// Returns false for a transfer that it already has. One is sent again until it's confirmed.
pub fn Books.receive(edit self, from: Str, transfer: Transfer) -> Bool {
  edit flow = @received[from]
  if transfer.number <= flow.last { return false }

  flow.last = transfer.number
  flow.units.get_or_insert(transfer.product, 0) += transfer.units
  @held.get_or_insert(transfer.product, 0) += transfer.units
  true
}

// The peer has saved the first `count` messages of its outbox.
pub fn Books.confirm(edit self, to: Str, count: Size) { @outboxes[to].remove_range(0, count) }

// Records the state and queues a marker on every link, in one step, so nothing comes between them.
pub fn Books.cut(edit self, round: Str) -> State {
  for to, flow in @sent {
    @outboxes[to].push(:marker(Marker { round, last_sent: flow.last }))
  }

  State {
    round,
    server: @name,
    stocked: @stocked,
    held: @held,
    sold: @sold,
    sent: @sent,
    received: @received,
  }
}
