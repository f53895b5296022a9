// Runs the real command against a server with one long line, on each side of `--max-reply`.
import json
import net
import streams
import server/scenarios { CommandResult, host, run_command, wait, write_file }
import /share/protocol { Reply, Request }
import ./main
import ./helpers/samples { sample_pieces }

const mib = 1_048_576

type LineSize = Int where 0 <= it <= 3 * mib

// What follows the long line. After `silence` and `hang_up`, nothing more is sent.
table Ending | line_break: Str {
  lf         | "\n"
  cr_lf      | "\r\n"
  silence    | ""
  hang_up    | ""
}

// Gives its piece of the sample round, with the line at `padded` filled with spaces to `size`.
fn play(connection: net.Conn, name: Str, padded: Int, size: LineSize, ending: Ending) {
  var lines = streams.LineReader.new(1000)
  if not connection.next_line(edit lines) { return }
  :start(start) = json.decode<Request>(lines.line())

  piece = copy sample_pieces(start.round)[name]
  for index, reply in [Reply.state(piece.state)] + piece.logs.values().map(log => Reply.log(log)) {
    line = json.encode(reply)
    if index != padded {
      connection.add("{line}\n")
      continue
    }

    connection.add("{line.pad_end(size)}{ending.line_break}")
    if ending.line_break.is_empty() { break }
  }

  if ending is not :hang_up { _ = Net.wait_for_close(connection) }
}

fn padding_server() -> u8 {
  words = Env.args()
  padded = words[1].to_int() else panic("no such line")
  size = LineSize.of(words[2].to_int() else -1) else panic("no such size")
  ending = Ending.from_name(words[3]) else panic("no such ending")
  listener = net.listen("0.0.0.0", 7000) catch e { panic("{e}") }
  if listener.next_client() is :ok(connection) {
    play(connection, words[0], padded, size, ending) catch _ {}  // The command may hang up first.
  }

  0
}

fn with_tool(scene: fn()) {
  scenarios.run(
    main.main,
    autostart: false,
    files: [("fleet", `{"east": "east:7000", "west": "west:7000"}`)],
    other_programs: _ => padding_server(),
    scene,
  )
}

// West's line 0 is its state, and its line 1 is its log.
fn count_with(max_reply: Int, padded: Int, size: LineSize, ending: Ending) -> CommandResult {
  _ = host("east").start_command("east 0 0 lf", program: "padding")
  _ = host("west").start_command("west {padded} {size} {ending.name}", program: "padding")
  wait(100ms)
  run_command("fleet --rounds 1 --timeout 1h --max-reply {max_reply}")
}

test "a line of exactly the limit is read" with scenarios {
  (max_reply, padded, ending) = (each(1, 2), each(0, 1), each(Ending.lf, Ending.cr_lf))
  with_tool(() => {
    count = count_with(max_reply, padded, max_reply * mib, ending)
    expect count.exit_code == 0 and count.stderr == ""
    expect count.stdout.ends_with("No units appeared or vanished.\n")
  })
}

test "a server is named as soon as a line passes the limit, however it ends" with scenarios {
  (max_reply, padded, ending) = (each(1, 2), each(0, 1), each(Ending.all))
  with_tool(() => {
    began = Clock.monotonic()
    expect count_with(max_reply, padded, max_reply * mib + 1, ending) == CommandResult {
      exit_code: 3,
      stderr: "stockcount: round 1: west is missing: "
        + "its reply is longer than {max_reply} MiB (see --max-reply)\n"
        + "stockcount: no count was taken\n",
    }

    expect Clock.monotonic() - began < 10s
  })
}

test "the limit is a whole number from 1 to 100000" with scenarios {
  with_tool(() => {
    write_file("fleet", `{"east": "127.0.0.1:1"}`)
    for limit in ["1", "100000"] {
      count = run_command("fleet --rounds 1 --timeout 1s --max-reply {limit}")
      expect count.exit_code == 3 and count.stdout == ""
      expect count.stderr.contains("east is missing: connection refused")
    }

    for limit in ["0", "100001", "1.5", "-1", "1MiB", "99999999999999999999", ""] {
      refusal = run_command("fleet --max-reply={limit}")
      expect refusal.exit_code == 2 and refusal.stdout == ""
      expect refusal.stderr.lines()[0].contains("--max-reply")
    }
  })
}
