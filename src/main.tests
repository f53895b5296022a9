// Runs the real command against servers that follow a script.
import server/scenarios {
  CommandResult, becomes_true, heal_network, host, main_host, run_command, wait, write_file,
}
import /share/protocol { Flow, GaveUp }
import ./helpers/command { below_heading, no_count }
import ./helpers/samples { sample_pieces }
import ./helpers/scripted {
  Answer, lines_of, replies_of, rounds_asked_at, set_answers, set_delay_at, with_servers,
}

// What a scripted server does in one round. All but `ok` go wrong in some way.
type Act =
  | ok
  | leak
  | crash
  | crash_mid_line
  | hang
  | stall
  | stale
  | stale_log
  | early
  | babble
  | flood
  | repeat
  | give_up
  | refuse
  | log_first
  | stray_log
  | impostor
  | one_ended
  | wrong_marker
  | logged_twice

fn answer_of(name: Str, act: Act) -> Answer {
  var piece = copy sample_pieces(if act is :stale { "old" } else { "ROUND" })[name]
  if act is :leak { piece.state.held["tea"] -= 1 }
  if act is :early { piece.state.received["east"].last = 4 }
  if act is :stale_log { piece.logs["east"].round = "old" }
  if act is :stray_log { piece.logs["east"].from = "north" }
  if act is :impostor { piece.state.server = "north" }
  if act is :one_ended { piece.state.sent["east"] = Flow { last: 0, units: Map() } }
  if act is :wrong_marker { piece.logs["east"].last_sent = 4 }
  if act is :logged_twice { piece.logs["east"].transfers[1].number = 2 }
  replies = replies_of(piece)
  (state, logs) = (lines_of(replies[..1]), lines_of(replies[1..]))

  text = match act {
    :ok | :leak | :stale | :stale_log | :early => state + logs
    :stray_log | :impostor | :one_ended | :wrong_marker | :logged_twice => state + logs
    :log_first => logs + state
    :refuse => lines_of([:gave_up(GaveUp { reason: "busy" })])
    :crash | :stall => state
    :crash_mid_line => state + logs.trim_end()
    :hang => ""
    :babble => "hello\n"
    :flood => state + "x".repeat(1_048_577)
    :repeat => state + state
    :give_up => state + lines_of([:gave_up(GaveUp { reason: "busy\nforged" })])
  }

  Answer { text, hangs_up: act is not :hang | :stall }
}

// `acts` has a word for each round. A server with none is down.
fn set_acts(name: Str, acts: Str) {
  if acts.is_empty() { return host(name).kill() }
  set_answers(name, acts.words().map(word => {
    answer_of(name, Act.from_name(word) else panic("no such act"))
  }))
}

// Both servers give their pieces of the sample round, unless the scene changes that.
fn with_sample(scene: fn()) {
  with_servers(["east", "west"], () => {
    for name in ["east", "west"] { set_acts(name, "ok") }
    scene()
  })
}

fn count_with(east: Str, west: Str, rounds: Int = 1, options: Str = "") -> CommandResult {
  set_acts("east", east)
  set_acts("west", west)
  run_command("fleet --rounds {rounds} --max-reply 1 {options}")
}

const balanced = """

  product  held  sold  in transit  total  stocked
  mug         3     0           0      3        3
  tea        76    12          12    100      100

  No units appeared or vanished.

  """

test "a good round is reported" with scenarios {
  with_sample(() => {
    count = count_with("ok", "ok")
    expect count.exit_code == 0 and count.stderr == ""
    expect count.stdout.starts_with("Counted 2 servers in round ")
    expect below_heading(count) == balanced
  })
}

test "vanished units are reported, with exit code 1" with scenarios {
  with_sample(() => {
    count = count_with("ok", "leak")
    expect count.exit_code == 1 and count.stdout.ends_with("tea          1  vanished at west\n")
  })
}

test "a report that can't be written gives exit code 4" with scenarios {
  with_sample(() => {
    for name in ["east", "west"] { set_delay_at(name, 8s) }
    count = main_host().start_command("fleet", has_piped_output: true)
    count.close_output()
    expect count.wait_for_exit(10s) == 4
    expect count.stderr().starts_with("stockcount: the report is incomplete: ")
  })
}

test "servers are asked at the same time" with scenarios {
  with_sample(() => {
    for name in ["east", "west"] { set_delay_at(name, 8s) }
    began = Clock.monotonic()
    expect count_with("ok", "ok").exit_code == 0
    expect Clock.monotonic() - began < 9s
  })
}

test "a server has all of the timeout to be reached, and no more" with scenarios {
  (outage, due) =
    each((15s, ""), (45s, no_count(["round 1: west is missing: it didn't answer in time"]).stderr))
  with_sample(() => {
    host("west").block_traffic_to(main_host())
    count = main_host().start_command("fleet --rounds 1 --timeout 40s")
    wait(outage)
    heal_network()
    expect count.wait_for_exit(20s) == if due.is_empty() { 0 } else { 3 }
    expect count.stderr() == due
  })
}

table Failure    | act: Str         | problem: Str {
  down           | ""               | "west is missing: connection refused"
  crash          | "crash"          | "west is missing: it hung up before its piece was complete"
  crash_mid_line | "crash_mid_line" | "west is missing: it hung up before its piece was complete"
  hang           | "hang"           | "west is missing: it didn't answer in time"
  stall          | "stall"          | "the link from east to west is stalled: either server may have stopped, or the link may be blocked"
  babble         | "babble"         | "west is missing: its reply made no sense (must be JSON, but has a syntax error at byte 0)"
  flood          | "flood"          | "west is missing: its reply is longer than 1 MiB (see --max-reply)"
  repeat         | "repeat"         | "west is missing: its reply made no sense (the state came twice)"
  give_up        | "give_up"        | `west is missing: it gave up the round (busy\x0aforged)`
  stale          | "stale"          | "west is missing: it answered for another round"
  stale_log      | "stale_log"      | "rejected: west sent a piece of another round"
  early          | "early"          | "rejected: west received transfer 4 from east, which had only sent 3"
  refuse         | "refuse"         | "west is missing: it gave up the round (busy)"
  log_first      | "log_first"      | "west is missing: its reply made no sense (a log came before the state)"
  stray_log      | "stray_log"      | "west is missing: its reply made no sense (a log for the link from north wasn't expected)"
  impostor       | "impostor"       | "west is missing: north answered at its address"
  one_ended      | "one_ended"      | "rejected: only one end knows of the link from west to east"
  wrong_marker   | "wrong_marker"   | "rejected: the marker on the link from east to west doesn't match its sender's state"
  logged_twice   | "logged_twice"   | "rejected: transfer 2 is repeated or out of order on the link from east to west"
}

test "a spoiled round says what went wrong, and gives no numbers" with scenarios {
  failure = each(Failure.all)
  with_sample(() => {
    expect count_with("ok", failure.act) == no_count(["round 1: {failure.problem}"])
  })
}

// Only west has mugs, and no link has carried any.
test "choosing products doesn't change what's wrong with a round" with scenarios {
  failure = each(Failure.all)
  with_sample(() => {
    expect count_with("ok", failure.act, options: "--product mug --product absent")
      == no_count(["round 1: {failure.problem}"])
  })
}

// East's piece of the spoiled round is a unit short, so the count would show it if it were kept.
test "a spoiled round is started again, and nothing of it is kept" with scenarios {
  failure = each(Failure.all.filter(kind => kind is not :down))
  with_sample(() => {
    count = count_with("leak ok", "{failure.act} ok", rounds: 2)
    expect count.exit_code == 0 and below_heading(count) == balanced
    expect count.stderr == "stockcount: round 1: {failure.problem}\n"
  })
}

test "a crash ends a round without waiting for the other servers" with scenarios {
  with_sample(() => {
    began = Clock.monotonic()
    count = count_with("hang ok", "crash ok", rounds: 2)
    expect count.exit_code == 0 and not count.stderr.contains("east")
    expect Clock.monotonic() - began < 2s
  })
}

test "each round has a new name, and the last one names every missing server" with scenarios {
  with_sample(() => {
    count = count_with("hang", "stall stall crash", rounds: 3)
    expect count.exit_code == 3 and count.stdout == ""
    expect count.stderr.ends_with("""
      stockcount: round 3: east is missing: it didn't answer in time
      stockcount: round 3: west is missing: it hung up before its piece was complete
      stockcount: no count was taken

      """)
    names = rounds_asked_at("east")
    expect names.size == 3 and Set.of(names).size == 3
  })
}

// The 11 pauses are of up to 1, 2, 4 and 8 seconds, and then of up to 10.
test "every round is tried, with pauses that grow to ten seconds at most" with scenarios {
  with_sample(() => {
    for name in ["east", "west"] { host(name).kill() }
    count = main_host().start_command("fleet --rounds 12")
    var began = Clock.monotonic(), longest = 0s
    expect becomes_true(1s, () => count.stderr().contains("round 1: "))
    for number in 2..=12 {
      limit = min(1s * 2.pow(number - 2), 10s)
      expect becomes_true(limit + 100ms, () => count.stderr().contains("round {number}: "))
      longest = max(longest, Clock.monotonic() - began)
      began = Clock.monotonic()
    }

    expect longest > 4s
    expect count.wait_for_exit(100ms) == 3 and not count.stderr().contains("round 13: ")
  })
}

test "every missing server is named, but not one that's only waiting for them" with scenarios {
  (west, named) =
    each(("", ["round 1: west is missing: connection refused"]), ("stall", List<Text>()))
  with_sample(() => {
    expect count_with("hang", west) == no_count(
      ["round 1: east is missing: it didn't answer in time"] + named.map(line => line[..])
    )
  })
}

// East never joined this round, so west waits for its marker in vain.
test "a state of another round or server doesn't get the blame put on a peer" with scenarios {
  (east, problem) = each(
    ("stale", "east is missing: it answered for another round"),
    ("impostor", "east is missing: north answered at its address"),
  )
  with_sample(() => {
    expect count_with(east, "stall") == no_count(["round 1: {problem}"])
  })
}

test "a server that the fleet file leaves out is named" with scenarios {
  with_sample(() => {
    write_file("fleet", `{"east": "east:7000"}`)
    expect count_with("ok", "ok") == no_count([
      "round 1: west is missing: it has links to the fleet, but isn't in the fleet file",
    ])
  })
}

test "servers that can't be reached are all named" with scenarios {
  with_sample(() => {
    write_file("two", `{"east": "127.0.0.1:1", "west": "127.0.0.1:2"}`)
    expect run_command("two --rounds 1 --timeout 1s") == no_count([
      "round 1: east is missing: connection refused",
      "round 1: west is missing: connection refused",
    ])

    write_file("one", `{"north": "127.0.0.1:1"}`)
    count = run_command("one --rounds 2 --timeout 1s")
    expect count.exit_code == 3 and count.stdout == ""
    expect count.stderr.contains("round 2: north is missing")
  })
}

test "an empty fleet is refused" with scenarios {
  with_sample(() => {
    write_file("fleet", `{}`)
    refusal = run_command("fleet")
    expect refusal.exit_code == 2 and refusal.stdout == "" and refusal.stderr.contains("no servers")
  })
}

test "a bad fleet file or option is refused" with scenarios {
  with_sample(() => {
    for fleet in ["", `{}`, `{"a": "nowhere"}`, `{"": "a:1"}`, `{"a": "a:1", "a": "b:1"}`] {
      write_file("bad", fleet)
      refusal = run_command("bad")
      expect refusal.exit_code == 2 and refusal.stdout == "" and refusal.stderr != ""
    }

    expect run_command("fleet --rounds 0").exit_code == 2
    expect run_command("absent").exit_code == 2
    expect run_command("fleet --timeout 0s").exit_code == 2
  })
}
