// Runs one round at all the servers at once.
import tasks
import /share/fleet { Server }
import /share/protocol { State }
import ./problems { Problem }
import ./session { LateLogs, Limits, Trouble }
import ./snapshot { Link, Piece, Snapshot }

pub data Spoiled { problems: List<Problem> }

type Outcome = piece(Piece) | late(senders: List<Text>) | trouble(Trouble)

// Each server that has given its state in this round, with the other ends of its links.
type Peers = Map<Text, List<Text>>
type StatesHeard { peers: Peers = Map() }

shared port Heard = StatesHeard { record, has, so_far }

fn StatesHeard.record(edit self, server: Str, state: State) {
  claim @peers.get(server) is some(others) and every other: Text {
    others.has(other) == (state.sent.has(other) or state.received.has(other))
  }

  @peers[server] = state.sent.keys() + state.received.keys()
}

fn StatesHeard.has(self, server: Str) -> Bool { @peers.has(server) }

fn StatesHeard.so_far(self) -> Peers { @peers }

// Unless the round `is_last`, it's dropped at the first outcome that shows what's wrong, so that
// the next can start. The last one hears every server out, so that all its problems are named.
pub fn run(servers: [Server], round: Str, limits: Limits, is_last: Bool) -> Snapshot fails Spoiled {
  claim if succeeds { result.round == round }
  claim if succeeds {
    every server in servers { result.pieces.has(server.name) }
  }

  // A round with nobody missing and no stalled link is judged by its pieces alone.
  claim any missing_servers(_) returned missing {
    any unlisted_servers(_, _) returned unlisted {
      any stalled_links(_, _, _) returned stalled {
        if missing.size + unlisted.size + stalled.size == 0 {
          if succeeds {
            last snapshot.assemble returned taken and identical(taken, result)
          } else {
            snapshot.assemble failed _
          }
        }
      }
    }
  }

  // Only a server's own state, given in this round, has a say in who is missing.
  claim before Heard.record(server, state) { state.server == server and state.round == round }

  // Every missing server and stalled link that's found is in the failure, with the links last.
  claim every missing_servers(_) returned missing {
    every unlisted_servers(_, _) returned unlisted {
      every stalled_links(_, _, _) returned stalled {
        if missing.size + unlisted.size + stalled.size > 0 {
          fails spoiled and spoiled.problems == missing + unlisted + stalled
        }
      }
    }
  }

  names = servers.map(server => server.name)
  (outcomes, peers) = with Heard = StatesHeard {} {
    answers = tasks.map(servers, server => {
      outcome = Outcome.piece(collect(server, round, limits)) catch e {
        match e {
          LateLogs(late) => Outcome.late(late.senders)
          Trouble(trouble) => Outcome.trouble(trouble)
        }
      }

      if not is_last and shows_what_is_wrong(outcome, names) { tasks.cancel_siblings() }
      outcome
    })

    (answers, Heard.so_far())
  }

  var pieces = Map<Text, Piece>(), troubles = Map<Text, Trouble>(), late = List<Link>()
  for index, outcome in take outcomes {
    name = names[index]
    match take outcome {
      :piece(piece) => pieces[name] = piece
      :late(senders) => late.append(senders.map(from => Link { from, to: name }))
      :trouble(:canceled) => {}  // Another server's outcome ended the round.
      :trouble(trouble) => troubles[name] = trouble
    }
  }

  problems = missing_servers(troubles)
    + unlisted_servers(names, peers)
    + stalled_links(late, troubles, peers)
  if not problems.is_empty() { fail Spoiled { problems } }
  snapshot.assemble(round, names, pieces) catch misfit {
    fail Spoiled { problems: [:rejected(misfit)] }
  }
}

fn collect(server: Server, round: Str, limits: Limits) -> Piece fails Trouble | LateLogs {
  session.collect(server, round, limits, state => Heard.record(server.name, state))
}

// A wait for a listed server that hasn't answered yet may be for a missing server or a stalled
// link. That server's own timeout has to decide which.
fn shows_what_is_wrong(outcome: Outcome, names: [Text]) -> Bool {
  :late(senders) = outcome else return outcome is :trouble(_)
  senders.any(sender => Heard.has(sender)) or not senders.any(sender => names.has(sender))
}

spec fn times_named(problems: [Problem], server: Str) -> Int {
  problems.count(problem => problem is :missing(name, _) and name == server)
}

fn missing_servers(troubles: Map<Text, Trouble>) -> List<Problem> {
  claim every problem in result {
    problem is :missing(server, trouble) and troubles.get(server) == trouble
  }

  claim every server, _ in troubles { times_named(result, server) == 1 }

  troubles.map((server, trouble) => Problem.missing(server, trouble))
}

// The server gave its state, and then had no trouble, though its own logs may have been late.
spec fn has_answered(troubles: Map<Text, Trouble>, peers: Peers, server: Str) -> Bool {
  peers.has(server) and not troubles.has(server)
}

// `late` has the links whose logs were late. When a server is missing, the others all wait for its
// marker, so its links aren't named.
fn stalled_links(late: [Link], troubles: Map<Text, Trouble>, peers: Peers) -> List<Problem> {
  claim every problem in result { problem is :stalled(_) }
  claim every link: Link {
    result.count_of(:stalled(link))
      == if has_answered(troubles, peers, link.from) { late.count_of(link) } else { 0 }
  }

  claim every i in 1..result.size {
    result[i - 1] is :stalled(a)
      and result[i] is :stalled(b)
      and (a.from < b.from or (a.from == b.from and a.to <= b.to))
  }

  late
    .filter(link => peers.has(link.from) and not troubles.has(link.from))
    .sorted_by(link => (link.from[..], link.to[..]))
    .map(link => Problem.stalled(link))
}

spec fn is_linked(names: [Text], peers: Peers, server: Str) -> Bool {
  any name in names { peers.get(name) is some(others) and others.has(server) }
}

// These come in the order of `names`, and not in the order that the states arrived.
fn unlisted_servers(names: [Text], peers: Peers) -> List<Problem> {
  claim every problem in result { problem is :unlisted(_) }
  claim every server: Text {
    result.count_of(:unlisted(server))
      == Int(not names.has(server) and is_linked(names, peers, server))
  }

  var linked = Set<Text>()
  for index, name in names {
    invariant every server: Text {
      linked.has(server) == is_linked(names[..index], peers, server)
    }

    if peers.get(name) is some(others) { linked.extend(others) }
  }

  left_out = linked.difference(Set.of(names)).keys()
  prove every server: Text {
    left_out.count_of(server) == Int(not names.has(server) and linked.has(server))
  }

  left_out.map(server => Problem.unlisted(server))
}
