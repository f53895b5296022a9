// A fleet of east and west, whose books a test sets.
import server/scenarios { write_file }
import /share/protocol { Flow, LinkLog, State, Transfer }
import ../snapshot { Piece }
import ./samples { saved_sample, tea }
import ./scripted { rounds_asked_at, set_delay_at, set_piece, with_servers }

// A server's stocked, held and sold tea.
pub type Books = (Int, Int, Int)

// What has become of the 3 tea that east sent to west. With `unsent`, west logs a transfer
// that east hasn't made.
pub type Fate = in_transit | arrived | lost | unsent

fn piece_of(server: Str, peer: Str, books: Books) -> Piece {
  unused = Map.of_pairs([("{peer}", Flow { last: 0, units: Map() })])
  state = State {
    round: "ROUND",
    server,
    stocked: tea(books.0),
    held: tea(books.1),
    sold: tea(books.2),
    sent: unused,
    received: unused,
  }

  log = LinkLog { round: "ROUND", from: peer, last_sent: 0, transfers: [] }
  Piece { state, logs: Map.of_pairs([("{peer}", log)]) }
}

// `others` are west's other products.
pub fn set_books(east: Books, west: Books, fate: Fate, others: [(Str, Books)] = []) {
  var sender = piece_of("east", "west", east), receiver = piece_of("west", "east", west)
  for (product, (stocked, held, sold)) in others {
    receiver.state.stocked[product] = stocked
    receiver.state.held[product] = held
    receiver.state.sold[product] = sold
  }

  sender.state.sent["west"] = Flow { last: 1, units: tea(3) }
  receiver.logs["east"].last_sent = 1
  match fate {
    :in_transit =>
      receiver.logs["east"].transfers.push(Transfer { number: 1, product: "tea", units: 3 })
    :arrived => receiver.state.received["east"] = Flow { last: 1, units: tea(3) }
    :lost => {}
    :unsent =>
      receiver.logs["east"].transfers.push(Transfer { number: 2, product: "tea", units: 3 })
  }

  set_piece(sender)
  set_piece(receiver)
}

pub fn set_delay(delay: Duration) {
  for server in ["east", "west"] { set_delay_at(server, delay) }
}

pub fn rounds_asked() -> List<Text> { rounds_asked_at("east") }

// The scene begins with the books of `saved_sample`.
pub fn with_pair(scene: fn()) {
  with_servers(["east", "west"], () => {
    set_books((100, 77, 20), (50, 38, 5), :in_transit)
    set_delay(10ms)
    scene()
  })
}

pub const new_loss = "2  vanished at west\n"

// West has lost 2 more since the count that's in count.json.
pub fn with_new_loss(scene: fn()) {
  with_pair(() => {
    write_file("count.json", saved_sample)
    set_books((100, 77, 20), (50, 35, 9), :arrived)
    scene()
  })
}
