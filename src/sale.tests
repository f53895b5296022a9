// Runs the real command against three stand-in servers, on simulated machines, during their sale.
import json
import net
import sim { FaultKind, Sim }
import streams
import system
import tasks
import server/scenarios {
  CommandResult, heal_network, host, main_host, run_command, wait, write_file,
}
import /share/protocol
import ./helpers/command { no_count, stalled }
import ./main
import ./region/main as region

const fleet = `{"east": "east:7000", "west": "west:7000", "north": "north:7000"}`

const names: List<Text> = ["east", "west", "north"]
const busy_tick = 50ms
const slow_tick = 1s

// Some other program at a server's port, which answers every line with its argument.
fn stranger() -> u8 {
  listener = net.listen("0.0.0.0", 7000) catch e { panic("{e}") }
  _ = tasks.workers(
    () => listener.next_client(),
    connection => {
      answer_each_line(connection, Env.args().first() else "") catch _ {}  // Its peer may hang up.
    },
  )
  0
}

fn answer_each_line(connection: net.Conn, answer: Str) {
  var lines = streams.LineReader.new(system.no_limit)
  while connection.next_line(edit lines) { connection.add("{answer}\n") }
}

// Another, which starts a line that it never ends, and says when it's hung up on.
fn babbler() -> u8 {
  listener = net.listen("0.0.0.0", 7000) catch e { panic("{e}") }
  _ = tasks.workers(
    () => listener.next_client(),
    connection => {
      connection.add("okay, and") catch _ {}  // Its peer may hang up.
      _ = Net.wait_for_close(connection)
      Console.print("hung up")
    },
  )
  0
}

// The scene begins when the sale has run for a second, since a service takes that long to start.
fn with_sale(tick: Duration = busy_tick, scene: fn()) {
  scenarios.run(
    main.main,
    autostart: false,
    files: [("fleet", fleet)],
    other_programs: program => match program {
      "stranger" => stranger()
      "babbler" => babbler()
      else => region.main()
    },
    () => {
      for name in names { host(name).write_file("fleet", fleet) }
      _ = tasks.map(
        names,
        name => host(name).start_service(
          "fleet {name} --listen 0.0.0.0:7000 --data books --stock tea=1000 --stock mug=500 --tick {tick}",
          program: "region",
        ),
      )

      scene()
    },
  )
}

// Returns a product's held, sold, in transit, total and stocked.
fn row(count: CommandResult, product: Str) -> List<Int> {
  line = count.stdout.lines().first_where(each => each.starts_with(product)) else panic("no row")
  line.words().filter_map(word => word.to_int())
}

fn expect_true_count(count: CommandResult) {
  expect count.exit_code == 0 and count.stdout.ends_with("No units appeared or vanished.\n")
  for (product, stocked) in [("tea", 3000), ("mug", 1500)] {
    numbers = row(count, product)
    expect numbers[..3].sum() == stocked and numbers[3..] == [stocked, stocked]
  }
}

test "counts that overlap are each true" with scenarios {
  with_sale(() => {
    for count in tasks.map_index(4, _ => run_command("fleet --rounds 1")) {
      expect_true_count(count)
    }
  })
}

test "the sale goes on while a count waits for a slow server" with scenarios {
  with_sale(() => {
    began = Clock.monotonic()
    ((count, time), _, (early, late)) = tasks.all(
      () => (run_command("fleet --rounds 1"), Clock.monotonic() - began),
      () => host("west").pause(3s),
      () => (trade_at_east_after(500ms), trade_at_east_after(2s)),
    )

    expect_true_count(count)
    expect time > 2500ms  // So the round was open all that while.
    expect early.sold < late.sold and early.sent < late.sent and early.received < late.received
  })
}

// The units that east has sold, and the transfers that it has sent to north and had from it.
data Trade { sold: Int, sent: Int, received: Int }

fn trade_at_east_after(time: Duration) -> Trade {
  wait(time)
  saved = host("east").read_file("books/books.json") else panic("east has saved its books")
  books = json.parse(saved)
  Trade {
    sold: books.at("sold").decode<protocol.Counts>().values().sum(),
    sent: books.at("sent").at("north").at("last").decode<Int>(),
    received: books.at("received").at("north").at("last").decode<Int>(),
  }
}

test "transfers that are held up on a link are counted as in transit" with scenarios {
  with_sale(() => {
    host("east").block_traffic_to(host("west"))
    wait(1s)
    (count, _) = tasks.all(
      () => run_command("fleet --rounds 1"),
      () => {
        wait(1s)
        heal_network()
      },
    )
    expect_true_count(count)
    expect row(count, "tea")[2] + row(count, "mug")[2] > 0
  })
}

test "a round that a power cut spoils is started again" with scenarios {
  with_sale(() => {
    host("east").block_traffic_to(host("west"))  // This keeps the first round open.

    // `power_loss` doesn't return while a command is running, so the restart has its own task.
    (count, _, _) = tasks.all(
      () => run_command("fleet"),
      () => {
        wait(500ms)
        host("west").power_loss()
      },
      () => {
        wait(1500ms)
        heal_network()
        host("west").start()
      },
    )

    expect_true_count(count)
    expect count.stderr.starts_with("stockcount: round 1: ") and count.stderr.contains("west")
  })
}

test "a server that stays down is named, and the others aren't blamed" with scenarios {
  with_sale(() => {
    host("north").kill()
    expect run_command("fleet --rounds 1 --timeout 1s")
      == no_count(["round 1: north is missing: connection refused"])
  })
}

fn count_only(listed: [Str], rounds: Int = 1) -> CommandResult {
  write_file("fleet", json.encode(Map.of(listed, name => ("{name}", "{name}:7000"))))
  run_command("fleet --rounds {rounds} --timeout 1s")
}

const left_out = "is missing: it has links to the fleet, but isn't in the fleet file"

test "a server that's left out is named in every round, up or down" with scenarios {
  is_stopped = each(true, false)
  with_sale(() => {
    if is_stopped { host("north").kill() }
    expect count_only(["east", "west"]) == no_count(["round 1: north {left_out}"])
    expect count_only(["east", "west"], rounds: 3) == no_count([
      "round 1: north {left_out}",
      "round 2: north {left_out}",
      "round 3: north {left_out}",
    ])
  })
}

test "a server that's left out is named after a listed one" with scenarios {
  with_sale(() => {
    host("west").kill()
    host("north").kill()
    expect count_only(["east", "west"])
      == no_count(["round 1: west is missing: connection refused", "round 1: north {left_out}"])
  })
}

test "a server that waits for one that's left out still shows who else is" with scenarios {
  with_sale(() => {
    host("north").kill()
    expect count_only(["east"])
      == no_count(["round 1: west {left_out}", "round 1: north {left_out}"])
  })
}

test "a blocked link is named, and neither of its ends is called missing" with scenarios {
  with_sale(() => {
    host("east").block_traffic_to(host("west"))
    expect count_only(["east", "west", "north"]) == no_count(["round 1: {stalled("east", "west")}"])
  })
}

test "a stalled link comes after a missing server, whose own links get no line" with scenarios {
  with_sale(() => {
    host("north").kill()
    host("east").block_traffic_to(host("west"))
    expect count_only(["east", "west", "north"]) == no_count([
      "round 1: north is missing: connection refused",
      "round 1: {stalled("east", "west")}",
    ])
  })
}

// Takes a count in which east gives its whole piece, and dies before its markers leave. It begins
// between two ticks, so that no marker for east is behind a transfer that east can't confirm.
fn count_as_east_dies(rounds: Int, check: fn(CommandResult)) {
  with_sale(slow_tick, () => {
    wait(500ms)
    for peer in ["west", "north"] { host("east").block_traffic_to(host(peer)) }
    (count, _) = tasks.all(
      () => count_only(["east", "west", "north"], rounds),
      () => {
        wait(200ms)
        host("east").kill()
      },
    )

    check(count)
  })
}

test "a server that dies after its whole piece gets nobody called missing" with scenarios {
  count_as_east_dies(1, count => {
    expect count
      == no_count(["round 1: {stalled("east", "north")}", "round 1: {stalled("east", "west")}"])
  })
}

test "a server that dies after its whole piece is named in the next round" with scenarios {
  count_as_east_dies(2, count => {
    (first, second) = count.stderr.cut_text("stockcount: round 2: ")
    expect count.exit_code == 3 and count.stdout == ""
    expect first.contains(" is stalled: ") and not first.contains("missing")
    expect second == "east is missing: connection refused\nstockcount: no count was taken\n"
  })
}

// North's links stay blocked, since its machine would send the markers that it had already written.
test "a server that freezes after its state is an end of each stalled link" with scenarios {
  with_sale(() => {
    for peer in ["east", "west"] {
      host("north").block_traffic_to(host(peer))
      host(peer).block_traffic_to(host("north"))
    }

    (count, _) = tasks.all(
      () => count_only(["east", "west", "north"]),
      () => {
        wait(200ms)
        host("north").pause(5s)
      },
    )

    expect count == no_count([
      "round 1: {stalled("east", "north")}",
      "round 1: {stalled("north", "east")}",
      "round 1: {stalled("north", "west")}",
      "round 1: {stalled("west", "north")}",
    ])
  })
}

// North is reached late, so the others' time for its marker runs out before its own time does.
test "an early round names a frozen server, and not those that wait for it" with scenarios {
  with_sale(() => {
    host("north").pause(60s)
    host("north").block_traffic_to(main_host())
    (count, _) = tasks.all(
      () => run_command("fleet --rounds 2"),
      () => {
        wait(500ms)
        heal_network()
      },
    )

    expect count == no_count([
      "round 1: north is missing: it didn't answer in time",
      "round 2: north is missing: it didn't answer in time",
    ])
  })
}

// The count comes between two ticks, so joining the round is the first thing that west can't save.
test "a stand-in whose disk hangs is named, and its peers aren't" with scenarios {
  with_sale(slow_tick, () => {
    wait(500ms)
    host("west").set_disk_fault(:stalled("books"))
    count = run_command("fleet --rounds 1 --timeout 1s")
    host("west").set_disk_fault(:ok)
    expect count == no_count(["round 1: west is missing: it didn't answer in time"])
  })
}

test "a stand-in drops a round after ten minutes" with scenarios {
  with_sale(slow_tick, () => {
    host("east").block_traffic_to(host("west"))
    began = Clock.monotonic()
    expect run_command("fleet --rounds 1 --timeout 1h")
      == no_count(["round 1: west is missing: it gave up the round (it was dropped)"])
    expect 10m <= Clock.monotonic() - began < 10m + 5s
  })
}

test "a stand-in that starts again takes no new stock, and no other fleet" with scenarios {
  with_sale(() => {
    west = host("west")
    west.kill()
    west.write_file("smaller", `{"east": "east:7000", "west": "west:7000"}`)
    options = "--listen 0.0.0.0:7000 --data books --stock tea=7"
    for fleet_and_name in ["smaller west", "fleet east"] {
      refusal = west.run_command("{fleet_and_name} {options}", program: "region")
      expect refusal.exit_code == 1
        and refusal.stderr.contains("another server's, or another fleet's")
    }

    _ = west.start_command("fleet west {options}", program: "region")
    expect_true_count(run_command("fleet"))
  })
}

test "a stand-in refuses saved books that lack one part of a link" with scenarios {
  part = each("sent", "received", "outboxes")
  with_sale(() => {
    west = host("west")
    west.kill()
    books = west.read_file("books/books.json") else panic("west has saved its books")
    west.write_file("books/books.json", books.replace("\"{part}\":\{\"east", "\"{part}\":\{\"x"))
    process = west.start_command("fleet west --listen 0.0.0.0:7000 --data books", program: "region")
    expect process.wait_for_exit(5s) == 1 and process.stderr().starts_with("region: ")
  })
}

test "a stand-in refuses saved books with half a surrogate pair in a name" with scenarios {
  with_sale(() => {
    west = host("west")
    west.kill()
    books = west.read_file("books/books.json") else panic("west has saved its books")
    west.write_file("books/books.json", books.replace("tea", `caf\udce9`))
    process = west.start_command("fleet west --listen 0.0.0.0:7000 --data books", program: "region")
    expect process.wait_for_exit(5s) == 1 and process.stderr().contains("surrogate")
  })
}

test "stand-ins with the largest stock that there is go on running" with scenarios {
  with_sale(() => {
    for name in names { host(name).kill() }
    options = "--listen 0.0.0.0:7000 --data full --stock tea={Int.max_value()} --tick {busy_tick}"
    processes =
      names.map(name => host(name).start_command("fleet {name} {options}", program: "region"))
    wait(5s)
    expect processes.all(process => process.exit_code() is none)
    expect run_command("fleet").exit_code == 0
  })
}

// While west is down, this command has its port. The others go on passing stock to it.
fn expect_no_loss_to(program: Str, arguments: Str) {
  with_sale(() => {
    west = host("west")
    west.kill()
    _ = west.start_command(arguments, program: program)
    wait(1s)
    west.kill()
    west.start()
    expect_true_count(run_command("fleet"))
  })
}

test "no stock is lost to a web server that has a stand-in's port" with scenarios {
  expect_no_loss_to("stranger", "HTTP/1.0_400")
}

test "a transfer is kept until the server that it's for has confirmed it" with scenarios {
  (program, arguments) = each(
    ("region", "fleet north --listen 0.0.0.0:7000 --data other --tick 1h"),
    ("stranger", ""),
    ("stranger", "okay"),
  )
  expect_no_loss_to(program, arguments)
}

test "a stand-in stops reading an answer that's too long to be a confirmation" with scenarios {
  with_sale(() => {
    host("west").kill()
    process = host("west").start_command("", program: "babbler")
    wait(1s)  // That's well before the wait for a confirmation times out.
    expect process.stdout().starts_with("hung up\n")
  })
}

// The scene begins just after a tick, while that tick's transfers are on their way.
fn with_transfers_on_the_way(tick: Duration, scene: fn()) {
  with_sale(tick, () => {
    wait(1s + 15ms)
    scene()
  })
}

test "the count that gets the faults has units in transit" with scenarios {
  with_transfers_on_the_way(each(busy_tick, slow_tick), () => {
    count = run_command("fleet --rounds 2 --timeout 1s")
    expect_true_count(count)
    expect row(count, "tea")[2] + row(count, "mug")[2] > 0
  })
}

// Whatever failed, the count is true or isn't given, and the next one is true.
fn expect_no_false_count(count: CommandResult) {
  if count.stderr.contains("the report is incomplete") {
    expect count.exit_code == 4
  } else if count.stderr.contains(`"fleet" can't be read`) {
    expect count.exit_code == 2 and count.stdout == ""
  } else if count.stderr.ends_with("no count was taken\n") {
    expect count.exit_code == 3 and count.stdout == ""
  } else if count.exit_code is not 137 | 143 {  // The faults may kill or stop the command itself.
    expect_true_count(count)
  }

  expect_true_count(run_command("fleet"))
}

fn count_with_faults(tick: Duration, kinds: [FaultKind] = FaultKind.all, except: [FaultKind] = []) {
  with_transfers_on_the_way(tick, () => {
    count = simulate(kinds, except, () => run_command("fleet --rounds 2 --timeout 1s"))
    expect_no_false_count(count)
  })
}

// Each test has its own budget of runs, so three share out the faults, to try every single one.
const disk_faults: List<FaultKind> = [:error]
const message_faults: List<FaultKind> = [:lost_request, :lost_reply]

// The simulator lets a minute pass after a disk error, and a busy minute would use up the budget.
test "a count survives a full or failing disk" with scenarios {
  set_time_limit(120s)
  count_with_faults(slow_tick, disk_faults)
}

test "a count survives a lost message" with scenarios {
  set_time_limit(120s)
  count_with_faults(busy_tick, message_faults)
}

test "a count survives a crash, a power cut or any other fault" with scenarios {
  set_time_limit(120s)
  count_with_faults(busy_tick, except: disk_faults + message_faults)
}

// This has the budget for only a sample of the faults, but its runs may mix any kinds.
test "a count survives all the kinds of fault together" with scenarios {
  set_time_limit(120s)
  count_with_faults(busy_tick)
}

// That sample is too small to be sure of these pairs, so here every run has the crash.
test "a count survives a disk error or a lost message along with a crash" with scenarios {
  set_time_limit(120s)
  with_transfers_on_the_way(slow_tick, () => {
    (count, is_varied) = simulate(disk_faults + message_faults, () => {
      tasks.all(
        () => run_command("fleet --rounds 2 --timeout 1s"),
        () => {
          wait(15ms)
          host("west").kill()
          Sim.is_varied()
        },
      )
    })

    // The plain run shows that the crash comes during the count.
    if not is_varied {
      expect count == no_count([
        "round 1: {stalled("west", "east")}",
        "round 2: west is missing: connection refused",
      ])
    }

    host("west").start()
    expect_no_false_count(count)
  })
}
