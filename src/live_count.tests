// Counts three stand-in servers during their sale, while servers stop and links are blocked.
import json
import tasks
import server/scenarios {
  CommandResult, heal_network, host, main_host, run_command, wait, write_file,
}
import /share/protocol
import ./helpers/command { no_count, stalled }
import ./helpers/sale { expect_true_count, row, slow_tick, with_sale }

test "counts that overlap are each true" with scenarios {
  with_sale(() => {
    for count in tasks.map_index(4, _ => run_command("fleet --rounds 1")) {
      expect_true_count(count)
    }
  })
}

test "the sale goes on while a count waits for a slow server" with scenarios {
  with_sale(() => {
    began = Clock.monotonic()
    ((count, time), _, (early, late)) = tasks.all(
      () => (run_command("fleet --rounds 1"), Clock.monotonic() - began),
      () => host("west").pause(3s),
      () => (trade_at_east_after(500ms), trade_at_east_after(2s)),
    )

    expect_true_count(count)
    expect time > 2500ms  // So the round was open all that while.
    expect early.sold < late.sold and early.sent < late.sent and early.received < late.received
  })
}

// The units that east has sold, and the transfers that it has sent to north and had from it.
data Trade { sold: Int, sent: Int, received: Int }

fn trade_at_east_after(time: Duration) -> Trade {
  wait(time)
  saved = host("east").read_file("books/books.json") else panic("east has saved its books")
  books = json.parse(saved)
  Trade {
    sold: books.at("sold").decode<protocol.Counts>().values().sum(),
    sent: books.at("sent").at("north").at("last").decode<Int>(),
    received: books.at("received").at("north").at("last").decode<Int>(),
  }
}

test "transfers that are held up on a link are counted as in transit" with scenarios {
  with_sale(() => {
    host("east").block_traffic_to(host("west"))
    wait(1s)
    (count, _) = tasks.all(
      () => run_command("fleet --rounds 1"),
      () => {
        wait(1s)
        heal_network()
      },
    )
    expect_true_count(count)
    expect row(count, "tea")[2] + row(count, "mug")[2] > 0
  })
}

test "a round that a power cut spoils is started again" with scenarios {
  with_sale(() => {
    host("east").block_traffic_to(host("west"))  // This keeps the first round open.

    // `power_loss` doesn't return while a command is running, so the restart has its own task.
    (count, _, _) = tasks.all(
      () => run_command("fleet"),
      () => {
        wait(500ms)
        host("west").power_loss()
      },
      () => {
        wait(1500ms)
        heal_network()
        host("west").start()
      },
    )

    expect_true_count(count)
    expect count.stderr.starts_with("stockcount: round 1: ") and count.stderr.contains("west")
  })
}

test "a server that stays down is named, and the others aren't blamed" with scenarios {
  with_sale(() => {
    host("north").kill()
    expect run_command("fleet --rounds 1 --timeout 1s")
      == no_count(["round 1: north is missing: connection refused"])
  })
}

fn count_only(listed: [Str], rounds: Int = 1) -> CommandResult {
  write_file("fleet", json.encode(Map.of(listed, name => ("{name}", "{name}:7000"))))
  run_command("fleet --rounds {rounds} --timeout 1s")
}

const left_out = "is missing: it has links to the fleet, but isn't in the fleet file"

test "a server that's left out is named in every round, up or down" with scenarios {
  is_stopped = each(true, false)
  with_sale(() => {
    if is_stopped { host("north").kill() }
    expect count_only(["east", "west"]) == no_count(["round 1: north {left_out}"])
    expect count_only(["east", "west"], rounds: 3) == no_count([
      "round 1: north {left_out}",
      "round 2: north {left_out}",
      "round 3: north {left_out}",
    ])
  })
}

test "a server that's left out is named after a listed one" with scenarios {
  with_sale(() => {
    host("west").kill()
    host("north").kill()
    expect count_only(["east", "west"])
      == no_count(["round 1: west is missing: connection refused", "round 1: north {left_out}"])
  })
}

test "a server that waits for one that's left out still shows who else is" with scenarios {
  with_sale(() => {
    host("north").kill()
    expect count_only(["east"])
      == no_count(["round 1: west {left_out}", "round 1: north {left_out}"])
  })
}

test "a blocked link is named, and neither of its ends is called missing" with scenarios {
  with_sale(() => {
    host("east").block_traffic_to(host("west"))
    expect count_only(["east", "west", "north"]) == no_count(["round 1: {stalled("east", "west")}"])
  })
}

test "a stalled link comes after a missing server, whose own links get no line" with scenarios {
  with_sale(() => {
    host("north").kill()
    host("east").block_traffic_to(host("west"))
    expect count_only(["east", "west", "north"]) == no_count([
      "round 1: north is missing: connection refused",
      "round 1: {stalled("east", "west")}",
    ])
  })
}

// Takes a count in which east gives its whole piece, and dies before its markers leave. It begins
// between two ticks, so that no marker for east is behind a transfer that east can't confirm.
fn count_as_east_dies(rounds: Int, check: fn(CommandResult)) {
  with_sale(slow_tick, () => {
    wait(500ms)
    for peer in ["west", "north"] { host("east").block_traffic_to(host(peer)) }
    (count, _) = tasks.all(
      () => count_only(["east", "west", "north"], rounds),
      () => {
        wait(200ms)
        host("east").kill()
      },
    )

    check(count)
  })
}

test "a server that dies after its whole piece gets nobody called missing" with scenarios {
  count_as_east_dies(1, count => {
    expect count
      == no_count(["round 1: {stalled("east", "north")}", "round 1: {stalled("east", "west")}"])
  })
}

test "a server that dies after its whole piece is named in the next round" with scenarios {
  count_as_east_dies(2, count => {
    (first, second) = count.stderr.cut_text("stockcount: round 2: ")
    expect count.exit_code == 3 and count.stdout == ""
    expect first.contains(" is stalled: ") and not first.contains("missing")
    expect second == "east is missing: connection refused\nstockcount: no count was taken\n"
  })
}

// North's links stay blocked, since its machine would send the markers that it had already written.
test "a server that freezes after its state is an end of each stalled link" with scenarios {
  with_sale(() => {
    for peer in ["east", "west"] {
      host("north").block_traffic_to(host(peer))
      host(peer).block_traffic_to(host("north"))
    }

    (count, _) = tasks.all(
      () => count_only(["east", "west", "north"]),
      () => {
        wait(200ms)
        host("north").pause(5s)
      },
    )

    expect count == no_count([
      "round 1: {stalled("east", "north")}",
      "round 1: {stalled("north", "east")}",
      "round 1: {stalled("north", "west")}",
      "round 1: {stalled("west", "north")}",
    ])
  })
}

// North is reached late, so the others' time for its marker runs out before its own time does.
test "an early round names a frozen server, and not those that wait for it" with scenarios {
  with_sale(() => {
    host("north").pause(60s)
    host("north").block_traffic_to(main_host())
    (count, _) = tasks.all(
      () => run_command("fleet --rounds 2"),
      () => {
        wait(500ms)
        heal_network()
      },
    )

    expect count == no_count([
      "round 1: north is missing: it didn't answer in time",
      "round 2: north is missing: it didn't answer in time",
    ])
  })
}

// The count comes between two ticks, so joining the round is the first thing that west can't save.
test "a stand-in whose disk hangs is named, and its peers aren't" with scenarios {
  with_sale(slow_tick, () => {
    wait(500ms)
    host("west").set_disk_fault(:stalled("books"))
    count = run_command("fleet --rounds 1 --timeout 1s")
    host("west").set_disk_fault(:ok)
    expect count == no_count(["round 1: west is missing: it didn't answer in time"])
  })
}
