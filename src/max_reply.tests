// Runs the real command against a server with one long line, on each side of `--max-reply`.
import server/scenarios { CommandResult, run_command, write_file }
import ./helpers/command { no_count }
import ./helpers/samples { sample_pieces }
import ./helpers/scripted { Answer, lines_of, replies_of, set_answers, set_piece, with_servers }

const mib = 1_048_576
const round_size = 36  // A round's name is a UUID.

type LineSize = Int where 0 <= it <= 3 * mib

// What follows the long line. After `silence` and `hang_up`, nothing more is sent.
table Ending | line_break: Str {
  lf         | "\n"
  cr_lf      | "\r\n"
  silence    | ""
  hang_up    | ""
}

// West's piece of the sample round, with the line at `padded` filled with spaces to `size`. Line 0
// is its state, and line 1 is its log.
fn long_answer(padded: Int, size: LineSize, ending: Ending) -> Answer {
  replies = replies_of(sample_pieces("ROUND")["west"])
  line = lines_of([replies[padded]]).trim_end().pad_end(size - (round_size - "ROUND".size))
  var text = "{lines_of(replies[..padded])}{line}{ending.line_break}"
  if not ending.line_break.is_empty() { text.add(lines_of(replies[padded + 1..])) }
  Answer { text, hangs_up: ending is :hang_up }
}

fn count_with(max_reply: Int, padded: Int, size: LineSize, ending: Ending) -> CommandResult {
  set_piece(sample_pieces("ROUND")["east"])
  set_answers("west", [long_answer(padded, size, ending)])
  run_command("fleet --rounds 1 --timeout 1h --max-reply {max_reply}")
}

test "a line of exactly the limit is read" with scenarios {
  (max_reply, padded, ending) = (each(1, 2), each(0, 1), each(Ending.lf, Ending.cr_lf))
  with_servers(["east", "west"], () => {
    count = count_with(max_reply, padded, max_reply * mib, ending)
    expect count.exit_code == 0 and count.stderr == ""
    expect count.stdout.ends_with("No units appeared or vanished.\n")
  })
}

test "a server is named as soon as a line passes the limit, however it ends" with scenarios {
  (max_reply, padded, ending) = (each(1, 2), each(0, 1), each(Ending.all))
  with_servers(["east", "west"], () => {
    began = Clock.monotonic()
    expect count_with(max_reply, padded, max_reply * mib + 1, ending) == no_count([
      "round 1: west is missing: its reply is longer than {max_reply} MiB (see --max-reply)",
    ])

    expect Clock.monotonic() - began < 10s
  })
}

test "the limit is a whole number from 1 to 100000" with scenarios {
  with_servers([], () => {
    write_file("fleet", `{"east": "127.0.0.1:1"}`)
    for limit in ["1", "100000"] {
      count = run_command("fleet --rounds 1 --timeout 1s --max-reply {limit}")
      expect count.exit_code == 3 and count.stdout == ""
      expect count.stderr.contains("east is missing: connection refused")
    }

    for limit in ["0", "100001", "1.5", "-1", "1MiB", "99999999999999999999", ""] {
      refusal = run_command("fleet --max-reply={limit}")
      expect refusal.exit_code == 2 and refusal.stdout == ""
      expect refusal.stderr.lines()[0].contains("--max-reply")
    }
  })
}
