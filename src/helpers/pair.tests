// Two servers that give whatever pieces a test sets, for tests of the real command's saved counts.
import io
import json
import net
import streams
import tasks
import server/scenarios { CommandResult, host, run_command }
import /share/protocol { Flow, LinkLog, Reply, Request, State, Transfer }
import ../main
import ./samples { tea }
import ../snapshot { Piece }

// A server's stocked, held and sold tea.
pub type Books = (Int, Int, Int)

// What has become of the 3 tea that east sent to west. With `unsent`, west logs a transfer
// that east hasn't made.
pub type Fate = in_transit | arrived | lost | unsent

fn piece_of(server: Str, peer: Str, books: Books) -> Piece {
  unused = Map.of_pairs([("{peer}", Flow { last: 0, units: Map() })])
  state = State {
    round: "ROUND",
    server,
    stocked: tea(books.0),
    held: tea(books.1),
    sold: tea(books.2),
    sent: unused,
    received: unused,
  }

  log = LinkLog { round: "ROUND", from: peer, last_sent: 0, transfers: [] }
  Piece { state, logs: Map.of_pairs([("{peer}", log)]) }
}

// `others` are west's other products.
pub fn set_books(east: Books, west: Books, fate: Fate, others: [(Str, Books)] = []) {
  var sender = piece_of("east", "west", east), receiver = piece_of("west", "east", west)
  for (product, (stocked, held, sold)) in others {
    receiver.state.stocked[product] = stocked
    receiver.state.held[product] = held
    receiver.state.sold[product] = sold
  }

  sender.state.sent["west"] = Flow { last: 1, units: tea(3) }
  receiver.logs["east"].last_sent = 1
  match fate {
    :in_transit =>
      receiver.logs["east"].transfers.push(Transfer { number: 1, product: "tea", units: 3 })
    :arrived => receiver.state.received["east"] = Flow { last: 1, units: tea(3) }
    :lost => {}
    :unsent =>
      receiver.logs["east"].transfers.push(Transfer { number: 2, product: "tea", units: 3 })
  }

  for piece in [sender, receiver] {
    replies = [Reply.state(piece.state)] + piece.logs.values().map(log => Reply.log(log))
    lines = replies.map(reply => "{json.encode(reply)}\n").join("")
    host(piece.state.server).write_file("replies", lines)
  }
}

// The servers take this long to answer, with their books as they were when they were asked.
pub fn set_delay(delay: Duration) {
  for name in ["east", "west"] { host(name).write_file("delay", "{delay.ms()}") }
}

fn answer(connection: net.Conn) {
  var lines = streams.LineReader.new(1000)
  if not connection.next_line(edit lines) { return }
  :start(start) = json.decode<Request>(lines.line())
  replies = io.read_text("replies").replace("ROUND", start.round)
  delay = io.read_text("delay").to_int() else panic("no delay")
  io.append_lines("rounds", "{start.round}\n")
  _ = tasks.sleep(Duration.from_ms(delay))
  connection.add(replies)
}

fn pair_server() -> u8 {
  listener = net.listen("0.0.0.0", 7000) catch e { panic("{e}") }
  _ = tasks.workers(
    () => listener.next_client(),
    connection => {
      answer(connection) catch _ {}  // The command may hang up first.
    },
  )
  0
}

// The rounds that east has been asked for.
pub fn rounds_asked() -> List<Text> {
  (host("east").read_file("rounds") else "").lines().map(line => "{line}")
}

pub const fleet = `{"east": "east:7000", "west": "west:7000"}`

// The scene begins with the books of `samples.saved_sample`.
pub fn with_pair(scene: fn()) {
  scenarios.run(
    main.main,
    autostart: false,
    files: [("fleet", fleet)],
    other_programs: _ => pair_server(),
    () => {
      set_books((100, 77, 20), (50, 38, 5), :in_transit)
      set_delay(10ms)
      for name in ["east", "west"] { host(name).start_service("", program: "pair") }
      scene()
    },
  )
}

// Nobody reads this run's standard output.
pub fn run_unread(arguments: Str) -> CommandResult {
  process = scenarios.start_command(arguments, has_piped_output: true)
  process.close_output()
  exit_code = process.wait_for_exit(10s) else panic("it's still running")
  CommandResult { exit_code, stderr: process.stderr() }
}

// The report without its first line, which names the round.
pub fn below_heading(count: CommandResult) -> Text { count.stdout.cut('\n').1 else "" }
