// Runs the real command against servers that follow a script.
import json
import net
import streams
import tasks
import server/scenarios { CommandResult, host, run_command, wait, write_file }
import /share/protocol { Reply, Request, Spoiled }
import ./samples { sample_pieces }

// What a scripted server does in one round. All but `ok` go wrong in some way.
type Act =
  | ok
  | slow
  | leak
  | crash
  | crash_mid_line
  | hang
  | stall
  | stale
  | stale_log
  | early
  | babble
  | repeat
  | give_up

fn line_of(reply: Reply) -> Text { "{json.encode(reply)}\n" }

fn play(connection: net.Conn, name: Str, act: Act) {
  var lines = streams.LineReader.new(1000)
  if not connection.next_line(edit lines) { return }
  :start(start) = json.decode<Request>(lines.line())
  Console.print(start.round)

  var piece = copy sample_pieces(if act is :stale { "old" } else { start.round })[name]
  if act is :leak { piece.state.held["tea"] -= 1 }
  if act is :early { piece.state.received["east"].last = 4 }
  if act is :stale_log { piece.logs["east"].round = "old" }
  state = line_of(:state(piece.state))
  logs = piece.logs.values().map(log => line_of(:log(log))).join("")

  if act is :slow { _ = tasks.sleep(8s) }
  connection.add(match act {
    :ok | :slow | :leak | :stale | :stale_log | :early => state + logs
    :crash | :stall => state
    :crash_mid_line => state + logs.trim_end()
    :hang => ""
    :babble => "hello\n"
    :repeat => state + state
    :give_up => state + line_of(:spoiled(Spoiled { reason: "busy\nforged" }))
  })

  if act is :hang | :stall { _ = Net.wait_for_close(connection) }
}

// Takes its name, and then an Act for each round.
fn scripted_server() -> u8 {
  words = Env.args()
  listener = net.listen("0.0.0.0", 7000) catch e { panic("{e}") }
  for word in words[1..] {
    :ok(connection) = listener.next_client() else break
    play(connection, words[0], Act.from_name(word) else panic("no such act")) catch _ {}
  }

  0
}

fn with_tool(scene: fn()) {
  scenarios.run(
    main,
    autostart: false,
    files: [("fleet", `{"east": "east:7000", "west": "west:7000"}`)],
    other_programs: _ => scripted_server(),
    scene,
  )
}

// A server with no acts is down.
fn count_with(east: Str, west: Str, rounds: Int = 1) -> CommandResult {
  for (name, acts) in [("east", east), ("west", west)] {
    machine = host(name)
    if not acts.is_empty() {
      _ = machine.start_command("{name} {acts}", program: "scripted")
    }
  }

  wait(100ms)
  run_command("fleet --rounds {rounds}")
}

fn no_count(problems: [Str]) -> CommandResult {
  lines = problems.map(problem => "stockcount: round 1: {problem}\n").join("")
  CommandResult { exit_code: 3, stderr: "{lines}stockcount: no count was taken\n" }
}

const balanced = """

  product  held  sold  in transit  total  stocked
  mug         3     0           0      3        3
  tea        76    12          12    100      100

  No units appeared or vanished.

  """

test "a good round is reported" with scenarios {
  with_tool(() => {
    count = count_with("ok", "ok")
    expect count.exit_code == 0 and count.stderr == ""
    expect count.stdout.starts_with("Counted 2 servers in round ")
    expect count.stdout.cut('\n').1 == balanced
  })
}

test "vanished units are reported, with exit code 1" with scenarios {
  with_tool(() => {
    count = count_with("ok", "leak")
    expect count.exit_code == 1 and count.stdout.ends_with("tea          1  vanished at west\n")
  })
}

test "servers are asked at the same time" with scenarios {
  with_tool(() => {
    began = Clock.monotonic()
    expect count_with("slow", "slow").exit_code == 0
    expect Clock.monotonic() - began < 9s
  })
}

table Failure    | act: Str         | problem: Str {
  down           | ""               | "west is missing: connection refused"
  crash          | "crash"          | "west is missing: it hung up before its piece was complete"
  crash_mid_line | "crash_mid_line" | "west is missing: it hung up before its piece was complete"
  hang           | "hang"           | "west is missing: it didn't answer in time"
  stall          | "stall"          | "west is missing: no log came in time for what it gets from east"
  babble         | "babble"         | "west is missing: its reply made no sense (must be JSON, but has a syntax error at byte 0)"
  repeat         | "repeat"         | "west is missing: its reply made no sense (the state came twice)"
  give_up        | "give_up"        | `west is missing: it gave up the round (busy\x0aforged)`
  stale          | "stale"          | "rejected: west sent a piece of another round"
  stale_log      | "stale_log"      | "rejected: west sent a piece of another round"
  early          | "early"          | "rejected: west received transfer 4 from east, which had only sent 3"
}

test "a spoiled round says what went wrong, and gives no numbers" with scenarios {
  failure = each(Failure.all)
  with_tool(() => {
    expect count_with("ok", failure.act) == no_count([failure.problem])
  })
}

// East's piece of the spoiled round is a unit short, so the count would show it if it were kept.
test "a spoiled round is started again, and nothing of it is kept" with scenarios {
  failure = each(Failure.all.filter(kind => kind is not :down))
  with_tool(() => {
    count = count_with("leak ok", "{failure.act} ok", rounds: 2)
    expect count.exit_code == 0 and count.stdout.cut('\n').1 == balanced
    expect count.stderr == "stockcount: round 1: {failure.problem}\n"
  })
}

test "a crash ends a round without waiting for the other servers" with scenarios {
  with_tool(() => {
    began = Clock.monotonic()
    count = count_with("hang ok", "crash ok", rounds: 2)
    expect count.exit_code == 0 and not count.stderr.contains("east")
    expect Clock.monotonic() - began < 2s
  })
}

test "each round has a new name, and the last one names every missing server" with scenarios {
  with_tool(() => {
    east = host("east").start_command("east hang hang hang hang", program: "scripted")
    count = count_with("", "stall stall crash", rounds: 3)
    expect count.exit_code == 3 and count.stdout == ""
    expect count.stderr.ends_with("""
      stockcount: round 3: east is missing: it didn't answer in time
      stockcount: round 3: west is missing: it hung up before its piece was complete
      stockcount: no count was taken

      """)
    names = east.stdout().lines().map(line => "{line}")
    expect names.size == 3 and Set.of(names).size == 3
  })
}

test "every missing server is named, but not one that's only waiting for them" with scenarios {
  (west, named) = each(("", ["west is missing: connection refused"]), ("stall", List<Text>()))
  with_tool(() => {
    expect count_with("hang", west)
      == no_count(["east is missing: it didn't answer in time"] + named.map(line => line[..]))
  })
}

test "a server that the fleet file leaves out is named" with scenarios {
  with_tool(() => {
    write_file("fleet", `{"east": "east:7000"}`)
    expect count_with("ok", "ok")
      == no_count(["west is missing: it has links to the fleet, but isn't in the fleet file"])
  })
}

test "servers that can't be reached are all named" with scenarios {
  with_tool(() => {
    write_file("two", `{"east": "127.0.0.1:1", "west": "127.0.0.1:2"}`)
    expect run_command("two --rounds 1 --timeout 1s")
      == no_count(["east is missing: connection refused", "west is missing: connection refused"])

    write_file("one", `{"north": "127.0.0.1:1"}`)
    count = run_command("one --rounds 2 --timeout 1s")
    expect count.exit_code == 3 and count.stdout == ""
    expect count.stderr.contains("round 2: north is missing")
  })
}

test "an empty fleet is refused" with scenarios {
  with_tool(() => {
    write_file("fleet", `{}`)
    refusal = run_command("fleet")
    expect refusal.exit_code == 2 and refusal.stdout == "" and refusal.stderr.contains("no servers")
  })
}

test "a bad fleet file or option is refused" with scenarios {
  with_tool(() => {
    for fleet in ["", `{}`, `{"a": "nowhere"}`, `{"": "a:1"}`, `{"a": "a:1", "a": "b:1"}`] {
      write_file("bad", fleet)
      refusal = run_command("bad")
      expect refusal.exit_code == 2 and refusal.stdout == "" and refusal.stderr != ""
    }

    expect run_command("fleet --rounds 0").exit_code == 2
    expect run_command("absent").exit_code == 2
    expect run_command("fleet --timeout 0s").exit_code == 2
  })
}
