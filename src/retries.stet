// Starts a spoiled round again, until one is accepted.
import backoff
import uuid
import /share/fleet { Server }
import ./outcome { say }
import ./problems
import ./round
import ./session { Limits }
import ./snapshot { Snapshot }

pub type Rounds = Int where 1 <= it

// An accepted round, and when it began.
pub data Taken { snapshot: Snapshot, began: Moment }

// Tries rounds until one is good. The pauses give a server that crashed time to come back.
pub fn take_snapshot(servers: [Server], rounds: Rounds, limits: Limits) -> Taken? {
  claim if result is some(taken) {
    every server in servers { taken.snapshot.pieces.has(server.name) }
  }

  // A good round is never passed over.
  claim round.run called
  claim if round.run returned _ { result is not none }

  // The snapshot is just what the last round gave, so nothing of a spoiled one is kept.
  claim if result is some(taken) {
    last round.run returned last_taken and identical(last_taken, taken.snapshot)
  }

  var retries = backoff.Backoff.new(max_attempts: rounds, first_delay: 1s, max_delay: 10s)
  for number in 1..=rounds {
    // A random name can't be mistaken for a round of an earlier run, or of another operator's.
    name = "{uuid.v4(Random.bytes(16))}"
    began = Clock.now()
    snapshot = round.run(servers, name, limits, is_last: number == rounds) catch spoiled {
      for problem in spoiled.problems { say("round {number}: {problems.describe(problem)}") }
      if retries.wait() { continue }
      break
    }

    return Taken { snapshot, began }
  }

  none
}
