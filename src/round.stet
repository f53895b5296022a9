// Runs one round at all the servers at once.
import tasks
import /share/fleet { Server }
import ./session { Trouble }
import ./snapshot { Misfit, Piece, Snapshot }

// Something that spoils a round. An unlisted server has a link to the fleet, but isn't in its file.
pub type Problem = missing(server: Text, Trouble) | unlisted(server: Text) | rejected(Misfit)
pub data Spoiled { problems: List<Problem> }

type Outcome = piece(Piece) | trouble(Trouble)

// Unless the round `is_last`, it's dropped at the first trouble, so that the next can start. The
// last one hears every server out, so that all the missing ones are named.
pub fn run(servers: [Server], round: Str, timeout: Duration, is_last: Bool) -> Snapshot
    fails Spoiled {
  claim if succeeds { result.round == round }
  claim if succeeds {
    every server in servers { result.pieces.has(server.name) }
  }

  outcomes = tasks.map(servers, server => {
    Outcome.piece(session.collect(server, round, timeout)) catch trouble {
      if not is_last { tasks.cancel_siblings() }
      Outcome.trouble(trouble)
    }
  })

  var pieces = Map<Text, Piece>(), troubles = Map<Text, Trouble>()
  for index, outcome in take outcomes {
    match take outcome {
      :piece(piece) => pieces[servers[index].name] = piece
      :trouble(:canceled) => {}  // Another server's trouble ended the round.
      :trouble(trouble) => troubles[servers[index].name] = trouble
    }
  }

  names = servers.map(server => server.name)
  problems = missing_servers(troubles) + unlisted_servers(names, pieces)
  if not problems.is_empty() { fail Spoiled { problems } }
  snapshot.assemble(round, names, pieces) catch misfit {
    fail Spoiled { problems: [:rejected(misfit)] }
  }
}

// When one server is down, the others all wait for its marker. They aren't blamed for that.
fn missing_servers(troubles: Map<Text, Trouble>) -> List<Problem> {
  var problems = List<Problem>()
  for server, trouble in troubles {
    if trouble is :no_logs(senders) and senders.all(sender => is_down(troubles, sender)) {
      continue
    }

    problems.push(:missing(server, trouble))
  }

  problems
}

fn is_down(troubles: Map<Text, Trouble>, server: Str) -> Bool {
  troubles.get(server) is some(trouble) and trouble is not :no_logs(_)
}

fn unlisted_servers(names: [Text], pieces: Map<Text, Piece>) -> List<Problem> {
  var linked = Set<Text>()
  for _, piece in pieces {
    linked.extend(piece.state.sent.keys())
    linked.extend(piece.state.received.keys())
  }

  linked.difference(Set.of(names)).map(server => Problem.unlisted(server))
}
