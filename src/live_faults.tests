// Checks that no fault in the command or in a stand-in server gives a false count.
import sim { FaultKind, Sim }
import tasks
import server/scenarios { CommandResult, host, run_command, wait }
import ./helpers/command { no_count, stalled }
import ./helpers/sale { busy_tick, expect_true_count, row, slow_tick, with_sale }

// The scene begins just after a tick, while that tick's transfers are on their way.
fn with_transfers_on_the_way(tick: Duration, scene: fn()) {
  with_sale(tick, () => {
    wait(1s + 15ms)
    scene()
  })
}

test "the count that gets the faults has units in transit" with scenarios {
  with_transfers_on_the_way(each(busy_tick, slow_tick), () => {
    count = run_command("fleet --rounds 2 --timeout 1s")
    expect_true_count(count)
    expect row(count, "tea")[2] + row(count, "mug")[2] > 0
  })
}

// Whatever failed, the count is true or isn't given, and the next one is true.
fn expect_no_false_count(count: CommandResult) {
  if count.stderr.contains("the report is incomplete") {
    expect count.exit_code == 4
  } else if count.stderr.contains(`"fleet" can't be read`) {
    expect count.exit_code == 2 and count.stdout == ""
  } else if count.stderr.ends_with("no count was taken\n") {
    expect count.exit_code == 3 and count.stdout == ""
  } else if count.exit_code is not 137 | 143 {  // The faults may kill or stop the command itself.
    expect_true_count(count)
  }

  expect_true_count(run_command("fleet"))
}

fn count_with_faults(tick: Duration, kinds: [FaultKind] = FaultKind.all, except: [FaultKind] = []) {
  with_transfers_on_the_way(tick, () => {
    count = simulate(kinds, except, () => run_command("fleet --rounds 2 --timeout 1s"))
    expect_no_false_count(count)
  })
}

// Each test has its own budget of runs, so three share out the faults, to try every single one.
const disk_faults: List<FaultKind> = [:error]
const message_faults: List<FaultKind> = [:lost_request, :lost_reply]

// The simulator lets a minute pass after a disk error, and a busy minute would use up the budget.
test "a count survives a full or failing disk" with scenarios {
  set_time_limit(120s)
  count_with_faults(slow_tick, disk_faults)
}

test "a count survives a lost message" with scenarios {
  set_time_limit(120s)
  count_with_faults(busy_tick, message_faults)
}

test "a count survives a crash, a power cut or any other fault" with scenarios {
  set_time_limit(120s)
  count_with_faults(busy_tick, except: disk_faults + message_faults)
}

// This has the budget for only a sample of the faults, but its runs may mix any kinds.
test "a count survives all the kinds of fault together" with scenarios {
  set_time_limit(120s)
  count_with_faults(busy_tick)
}

// That sample is too small to be sure of these pairs, so here every run has the crash.
test "a count survives a disk error or a lost message along with a crash" with scenarios {
  set_time_limit(120s)
  with_transfers_on_the_way(slow_tick, () => {
    (count, is_varied) = simulate(disk_faults + message_faults, () => {
      tasks.all(
        () => run_command("fleet --rounds 2 --timeout 1s"),
        () => {
          wait(15ms)
          host("west").kill()
          Sim.is_varied()
        },
      )
    })

    // The plain run shows that the crash comes during the count.
    if not is_varied {
      expect count == no_count([
        "round 1: {stalled("west", "east")}",
        "round 2: west is missing: connection refused",
      ])
    }

    host("west").start()
    expect_no_false_count(count)
  })
}
