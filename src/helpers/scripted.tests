// Runs the real command against servers that send whatever a test has written out for them.
import io
import json { Json }
import net
import streams
import tasks
import server/scenarios { host }
import /share/protocol { Reply, Request }
import ../main
import ../snapshot { Piece }

// What a server sends in one round. In `text`, ROUND stands for the round that it's asked for.
pub data Answer { text: Text, hangs_up: Bool = true }

Answer is Json

pub fn lines_of(replies: [Reply]) -> Text {
  replies.map(reply => "{json.encode(reply)}\n").join("")
}

pub fn replies_of(piece: Piece) -> List<Reply> {
  [Reply.state(piece.state)] + piece.logs.values().map(log => Reply.log(log))
}

// The server has an answer for each round that it's asked for, and repeats the last after that.
pub fn set_answers(server: Str, answers: List<Answer>) {
  host(server).write_file("answers", json.encode(answers))
}

pub fn set_piece(piece: Piece) {
  set_answers(piece.state.server, [Answer { text: lines_of(replies_of(piece)) }])
}

// The server waits this long, and then gives the answer that it had when it was asked.
pub fn set_delay_at(server: Str, delay: Duration) {
  host(server).write_file("delay", "{delay.ms()}")
}

pub fn rounds_asked_at(server: Str) -> List<Text> {
  (host(server).read_file("rounds") else "").lines().map(line => "{line}")
}

pub fn fleet_file(servers: [Str]) -> Text {
  json.encode(Map.of(servers, server => ("{server}", "{server}:7000")))
}

// The scene begins with these servers listening, and listed in the file `fleet`.
pub fn with_servers(servers: [Str], scene: fn()) {
  scenarios.run(
    main.main,
    autostart: false,
    files: [("fleet", fleet_file(servers))],
    other_programs: _ => serve(),
    () => {
      for server in servers {
        set_delay_at(server, 0s)
        host(server).write_file("rounds", "")
        host(server).start_service("", program: "scripted")
      }

      scene()
    },
  )
}

fn serve() -> u8 {
  listener = net.listen("0.0.0.0", 7000) catch e { panic("{e}") }
  _ = tasks.workers(
    () => listener.next_client(),
    connection => {
      answer_round(connection) catch _ {}  // The command may hang up at any time.
    },
  )
  0
}

fn answer_round(connection: net.Conn) {
  var lines = streams.LineReader.new(1000)
  if not connection.next_line(edit lines) { return }
  :start(start) = json.decode<Request>(lines.line())

  answers = json.decode<List<Answer>>(io.read("answers"))
  answer = answers[min(io.read_text("rounds").lines().size, answers.size - 1)]
  delay = io.read_text("delay").to_int() else panic("no delay")
  io.append_lines("rounds", "{start.round}\n")

  _ = tasks.sleep(Duration.from_ms(delay))
  connection.add(answer.text.replace("ROUND", start.round))
  if not answer.hangs_up { _ = Net.wait_for_close(connection) }
}
