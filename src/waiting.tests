// Checks that no other run can hold up a run that saves for longer than `--wait`.
import server/scenarios { HostProcess, read_file, run_command, start_command, wait }
import ./lone { regular_check, set_figures, times_asked, with_west }
import ./pair { set_delay }

const gave_up = "stockcount: another run has count.json, so no count was taken (see --wait)\n"

// It has its turn at count.json, and has asked west.
fn suspended_check() -> HostProcess {
  set_delay(500ms)
  check = start_command("{regular_check} --timeout 24h")
  wait(200ms)
  check.signal(:stop)
  set_delay(10ms)
  check
}

test "a check gives up waiting for a suspended run, and changes nothing" with scenarios {
  (option, limit) = each(("", 10m), ("--wait 1s", 1s))
  with_west(() => {
    before = read_file("count.json")
    _ = suspended_check()
    check = start_command("{regular_check} {option}")
    expect check.wait_for_exit(limit - 100ms) is none
    expect check.wait_for_exit(200ms) == 3 and check.stdout() == ""
    expect check.stderr().ends_with(gave_up)
    expect times_asked() == 2 and read_file("count.json") == before
  })
}

test "a check goes ahead if the other run ends within the wait" with scenarios {
  is_killed = each(false, true)
  with_west(() => {
    other = suspended_check()
    set_figures(held: `{"tea":43,"mug":10}`)
    check = start_command("{regular_check} --wait 1s")
    wait(600ms)
    other.signal(if is_killed { :kill } else { :cont })
    expect check.wait_for_exit(1s) == 1 and check.stderr() == ""
    expect check.stdout().contains("tea          7  vanished at west\n")
  })
}

test "--wait limits only the wait for a turn" with scenarios {
  limit = each("1ms", "10m", "100000000h")
  with_west(() => {
    set_delay(2s)
    before = read_file("count.json")
    expect run_command("{regular_check} --wait {limit}").exit_code == 0
    expect read_file("count.json") != before

    _ = suspended_check()
    expect run_command("fleet --since count.json --wait {limit}").exit_code == 0
  })
}

test "--wait is a time above zero" with scenarios {
  limit = each("0s", "-1s", "5", "soon", "")
  with_west(() => {
    refusal = run_command("{regular_check} --wait={limit}")
    expect refusal.exit_code == 2 and refusal.stdout == "" and times_asked() == 1
    expect refusal.stderr.lines()[0].contains("--wait")
  })
}
