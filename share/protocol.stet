// What the command and a regional server say to each other in one round, as lines of JSON.
import json { Json }

// The command opens a new connection for each round, and sends only this.
pub type Request = start(Start)
pub data Start { round: Text }

pub Request is Json { tag = :member("type") }

pub type Units = Int where 0 <= it

// Units by product. A product that's left out has none.
pub type Counts = Map<Text, Units>

// An allowance that one server passes to another. Each link numbers its transfers from 1.
pub data Transfer { number: Int, product: Text, units: Units }

// All that has ever passed one end of a link. `last` is the highest transfer number among it.
pub data Flow { last: Int, units: Counts } where 0 <= last

// A server's books at the moment that it joined a round. `stocked` is all that has ever come to it
// from outside the fleet. `sent` and `received` have every link, by the server at its other end.
pub data State {
  round: Text,
  server: Text,
  stocked: Counts,
  held: Counts,
  sold: Counts,
  sent: Map<Text, Flow>,
  received: Map<Text, Flow>,
}

// The transfers that arrived on one link after the state was recorded, and before the marker.
// `last_sent` comes from the marker. It's the sender's `last` for the link when it joined the
// round.
pub data LinkLog { round: Text, from: Text, last_sent: Int, transfers: List<Transfer> }

// A server sends its state, and then a log for each link in `received`. If it can't finish the
// round, it gives up in place of any of those.
pub type Reply = state(State) | log(LinkLog) | gave_up(GaveUp)
pub data GaveUp { reason: Text }

pub Reply is Json {
  tag = :member("type")
  gave_up as "spoiled"
}
