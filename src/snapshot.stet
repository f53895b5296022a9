// Decides whether the pieces of a round fit together into one consistent snapshot.
import /share/protocol { LinkLog, State, Transfer }

// One server's part of a round. Its logs are kept by the server that each link comes from.
pub data Piece { state: State, logs: Map<Text, LinkLog> }

pub data Link { from: Text, to: Text }

pub type Misfit =
  | no_piece(server: Text)
  | not_in_fleet(server: Text)
  | wrong_server(asked: Text, answered: Text)
  | wrong_round(server: Text)
  | one_ended(Link)
  | no_log(Link)
  | wrong_marker(Link)
  | received_before_sent(Link, number: Int, last_sent: Int)
  | out_of_order(Link, number: Int)

// Only `assemble` makes one, so whatever is counted has passed its checks.
pub type Snapshot { pub readonly round: Text, pub readonly pieces: Map<Text, Piece> }
  claim every server, piece in @pieces { piece_fits(@round, @pieces, server, piece) }

spec fn is_of_round(piece: Piece, round: Str) -> Bool {
  piece.state.round == round and every _, log in piece.logs { log.round == round }
}

// Each transfer in the log left before the sender's cut and arrived after the receiver's, once.
spec fn crosses_the_cut(transfers: [Transfer], last_received: Int, last_sent: Int) -> Bool {
  last_received <= last_sent
    and every transfer in transfers { last_received < transfer.number <= last_sent }
    and every i in 1..transfers.size { transfers[i - 1].number < transfers[i].number }
}

spec fn link_fits(pieces: Map<Text, Piece>, from: Str, to: Str) -> Bool {
  sender = pieces.get(from) else return false
  receiver = pieces.get(to) else return false
  sent = sender.state.sent.get(to) else return false
  received = receiver.state.received.get(from) else return false
  log = receiver.logs.get(from) else return false
  log.last_sent == sent.last and crosses_the_cut(log.transfers, received.last, sent.last)
}

spec fn piece_fits(round: Str, pieces: Map<Text, Piece>, server: Str, piece: Piece) -> Bool {
  piece.state.server == server
    and is_of_round(piece, round)
    and every to, _ in piece.state.sent { link_fits(pieces, server, to) }
    and every from, _ in piece.state.received { link_fits(pieces, from, server) }
    and every from, _ in piece.logs { link_fits(pieces, from, server) }
}

// Fails with the first Misfit that it finds. `pieces` are kept by the server that was asked.
pub fn assemble(round: Str, servers: [Text], take pieces: Map<Text, Piece>) -> Snapshot {
  claim succeeds
    == (every server in servers { (old pieces).has(server) } and every server, piece in old pieces {
      servers.has(server) and piece_fits(round, old pieces, server, piece)
    })

  claim if succeeds {
    result.round == round and identical(result.pieces, old pieces)
  }

  for server in servers {
    if not pieces.has(server) { fail Misfit.no_piece(server) }
  }

  // A stray piece also breaks its links, so look for one first, to blame the right server.
  for server, piece in pieces {
    if not servers.has(server) { fail Misfit.not_in_fleet(server) }
    check_origin(round, server, piece)
  }

  for server, piece in pieces { check_links(pieces, server, piece) }

  Snapshot { round, pieces }
}

// `session.collect` has refused a state of another server or round already, to name its server as
// missing. This is what lets a Snapshot's claim hold wherever its pieces came from, and it's the
// only check of a log's round.
fn check_origin(round: Str, server: Str, piece: Piece) {
  claim succeeds == (piece.state.server == server and is_of_round(piece, round))

  if piece.state.server != server { fail Misfit.wrong_server(server, piece.state.server) }
  if piece.state.round != round or piece.logs.any((_, log) => log.round != round) {
    fail Misfit.wrong_round(server)
  }
}

fn check_links(pieces: Map<Text, Piece>, server: Str, piece: Piece) {
  claim succeeds
    == (every to, _ in piece.state.sent { link_fits(pieces, server, to) }
      and every from, _ in piece.state.received { link_fits(pieces, from, server) }
      and every from, _ in piece.logs { link_fits(pieces, from, server) })

  for to, _ in piece.state.sent { check_link(pieces, server, to) }
  for from, _ in piece.state.received { check_link(pieces, from, server) }
  for from, _ in piece.logs { check_link(pieces, from, server) }
}

// A gap in a link's numbers is no misfit. That transfer was lost, and the count will say so.
fn check_link(pieces: Map<Text, Piece>, from: Str, to: Str) {
  claim succeeds == link_fits(pieces, from, to)

  link = Link { from, to }
  sender = pieces.get(from) else fail Misfit.no_piece(from)
  receiver = pieces.get(to) else fail Misfit.no_piece(to)
  sent = sender.state.sent.get(to) else fail Misfit.one_ended(link)
  received = receiver.state.received.get(from) else fail Misfit.one_ended(link)
  log = receiver.logs.get(from) else fail Misfit.no_log(link)
  if received.last > sent.last {
    fail Misfit.received_before_sent(link, received.last, sent.last)
  }

  var previous = received.last
  for transfer in log.transfers {
    number = transfer.number
    if number > sent.last { fail Misfit.received_before_sent(link, number, sent.last) }
    if number <= previous { fail Misfit.out_of_order(link, number) }
    previous = number
  }

  // A sender that crashed may have joined the round twice. What it sent between its first marker
  // and its second state isn't in the log, and would seem to have vanished.
  if log.last_sent != sent.last { fail Misfit.wrong_marker(link) }
}
