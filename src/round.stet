// Runs one round at all the servers at once.
import tasks
import /share/fleet { Server }
import /share/protocol { State }
import ./session { Trouble }
import ./snapshot { Misfit, Piece, Snapshot }

// Something that spoils a round. An unlisted server has a link to the fleet, but isn't in its file.
pub type Problem = missing(server: Text, Trouble) | unlisted(server: Text) | rejected(Misfit)
pub data Spoiled { problems: List<Problem> }

type Outcome = piece(Piece) | trouble(Trouble)

// Each server that has given its state in this round, with the other ends of its links.
type Peers = Map<Text, List<Text>>
type StatesHeard { peers: Peers = Map() }

shared port Heard = StatesHeard { record, has, so_far }

fn StatesHeard.record(edit self, server: Str, state: State) {
  claim @peers.get(server) is some(others) and every other: Text {
    others.has(other) == (state.sent.has(other) or state.received.has(other))
  }

  @peers[server] = state.sent.keys() + state.received.keys()
}

fn StatesHeard.has(self, server: Str) -> Bool { @peers.has(server) }

fn StatesHeard.so_far(self) -> Peers { @peers }

// Unless the round `is_last`, it's dropped at the first trouble that shows who is missing, so that
// the next can start. The last one hears every server out, so that all the missing ones are named.
pub fn run(servers: [Server], round: Str, timeout: Duration, is_last: Bool) -> Snapshot
    fails Spoiled {
  claim if succeeds { result.round == round }
  claim if succeeds {
    every server in servers { result.pieces.has(server.name) }
  }

  // A round with nobody missing is judged by its pieces alone.
  claim any missing_servers(_, _) returned missing {
    any unlisted_servers(_, _) returned unlisted {
      if missing.size + unlisted.size == 0 {
        if succeeds {
          last snapshot.assemble returned taken and identical(taken, result)
        } else {
          snapshot.assemble failed _
        }
      }
    }
  }

  // Only a server's own state, given in this round, has a say in who is missing.
  claim before Heard.record(server, state) { state.server == server and state.round == round }

  // Every server that's found to be missing is in the failure.
  claim every missing_servers(_, _) returned missing {
    every unlisted_servers(_, _) returned unlisted {
      if missing.size + unlisted.size > 0 {
        fails spoiled and spoiled.problems == missing + unlisted
      }
    }
  }

  names = servers.map(server => server.name)
  (outcomes, peers) = with Heard = StatesHeard {} {
    answers = tasks.map(servers, server => {
      Outcome.piece(collect(server, round, timeout)) catch trouble {
        if not is_last and shows_who_is_missing(trouble, names) { tasks.cancel_siblings() }
        Outcome.trouble(trouble)
      }
    })

    (answers, Heard.so_far())
  }

  var pieces = Map<Text, Piece>(), troubles = Map<Text, Trouble>()
  for index, outcome in take outcomes {
    match take outcome {
      :piece(piece) => pieces[servers[index].name] = piece
      :trouble(:canceled) => {}  // Another server's trouble ended the round.
      :trouble(trouble) => troubles[servers[index].name] = trouble
    }
  }

  problems = missing_servers(troubles, peers) + unlisted_servers(names, peers)
  if not problems.is_empty() { fail Spoiled { problems } }
  snapshot.assemble(round, names, pieces) catch misfit {
    fail Spoiled { problems: [:rejected(misfit)] }
  }
}

fn collect(server: Server, round: Str, timeout: Duration) -> Piece fails Trouble {
  session.collect(server, round, timeout, state => Heard.record(server.name, state))
}

// A wait for a listed server that hasn't answered yet may be the fault of either. That server's own
// timeout has to decide which.
fn shows_who_is_missing(trouble: Trouble, names: [Text]) -> Bool {
  :no_logs(senders) = trouble else return true
  senders.any(sender => Heard.has(sender)) or not senders.any(sender => names.has(sender))
}

// The server gave its state, and then had no trouble but waiting.
spec fn has_answered(troubles: Map<Text, Trouble>, peers: Peers, server: Str) -> Bool {
  peers.has(server) and (not troubles.has(server) or troubles[server] is :no_logs(_))
}

spec fn times_named(problems: [Problem], server: Str) -> Int {
  problems.count(problem => problem is :missing(name, _) and name == server)
}

// When one server is missing, the others all wait for its marker. So a wait is only blamed on a
// server if it's waiting for one that answered.
fn missing_servers(troubles: Map<Text, Trouble>, peers: Peers) -> List<Problem> {
  claim every problem in result {
    problem is :missing(server, trouble) and troubles.get(server) == trouble
  }

  claim every server, trouble in troubles {
    times_named(result, server) == match trouble {
      :no_logs(senders) => Int(any sender in senders { has_answered(troubles, peers, sender) })
      else => 1
    }
  }

  var problems = List<Problem>()
  for server, trouble in troubles {
    if trouble is :no_logs(senders)
        and senders.all(sender => not peers.has(sender) or is_down(troubles, sender)) {
      continue
    }

    problems.push(:missing(server, trouble))
  }

  problems
}

fn is_down(troubles: Map<Text, Trouble>, server: Str) -> Bool {
  troubles.get(server) is some(trouble) and trouble is not :no_logs(_)
}

spec fn is_linked(names: [Text], peers: Peers, server: Str) -> Bool {
  any name in names { peers.get(name) is some(others) and others.has(server) }
}

// These come in the order of `names`, and not in the order that the states arrived.
fn unlisted_servers(names: [Text], peers: Peers) -> List<Problem> {
  claim every problem in result { problem is :unlisted(_) }
  claim every server: Text {
    result.count_of(:unlisted(server))
      == Int(not names.has(server) and is_linked(names, peers, server))
  }

  var linked = Set<Text>()
  for index, name in names {
    invariant every server: Text {
      linked.has(server) == is_linked(names[..index], peers, server)
    }

    if peers.get(name) is some(others) { linked.extend(others) }
  }

  left_out = linked.difference(Set.of(names)).keys()
  prove every server: Text {
    left_out.count_of(server) == Int(not names.has(server) and linked.has(server))
  }

  left_out.map(server => Problem.unlisted(server))
}
