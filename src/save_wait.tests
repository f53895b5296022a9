// Checks that no other run can hold up a run that saves for longer than `--wait`.
import io
import tasks
import server/scenarios {
  CommandResult, HostProcess, main_host, read_file, remove_file, run_command, set_disk_fault,
  start_command, wait, write_file,
}
import ./helpers/command { regular_check }
import ./helpers/scripted { set_delay_at }
import ./helpers/west { set_figures, times_asked, with_west }

const gave_up = "stockcount: another run has count.json, so no count was taken (see --wait)\n"

// It has its turn at count.json, and has asked west.
fn suspended_check() -> HostProcess {
  set_delay_at("west", 500ms)
  check = start_command("{regular_check} --timeout 24h")
  wait(200ms)
  check.signal(:stop)
  set_delay_at("west", 10ms)
  check
}

test "a check gives up waiting for a suspended run, and changes nothing" with scenarios {
  (option, limit) = each(("", 10m), ("--wait 1s", 1s))
  with_west(() => {
    before = read_file("count.json")
    _ = suspended_check()
    check = start_command("{regular_check} {option}")
    expect check.wait_for_exit(limit - 100ms) is none
    expect check.wait_for_exit(200ms) == 3 and check.stdout() == ""
    expect check.stderr().ends_with(gave_up)
    expect times_asked() == 2 and read_file("count.json") == before
  })
}

test "a check goes ahead if the other run ends within the wait" with scenarios {
  is_killed = each(false, true)
  with_west(() => {
    other = suspended_check()
    set_figures(held: `{"tea":43,"mug":10}`)
    check = start_command("{regular_check} --wait 1s")
    wait(600ms)
    other.signal(if is_killed { :kill } else { :cont })
    expect check.wait_for_exit(1s) == 1 and check.stderr() == ""
    expect check.stdout().contains("tea          7  vanished at west\n")
  })
}

test "--wait limits only the wait for a turn" with scenarios {
  limit = each("1ms", "10m", "100000000h")
  with_west(() => {
    set_delay_at("west", 2s)
    before = read_file("count.json")
    expect run_command("{regular_check} --wait {limit}").exit_code == 0
    expect read_file("count.json") != before

    _ = suspended_check()
    expect run_command("fleet --since count.json --wait {limit}").exit_code == 0
  })
}

test "with --wait, a server that's down is still what's named" with scenarios {
  options = each("--since count.json --save count.json --wait 1s", "--wait 10m")
  with_west(() => {
    write_file("fleet", `{"west": "127.0.0.1:1"}`)
    count = run_command("fleet --rounds 1 --timeout 1s {options}")
    expect count.exit_code == 3 and count.stdout == "" and count.stderr.contains("west is missing")
  })
}

test "--wait is a time above zero" with scenarios {
  limit = each("0s", "-1s", "5", "soon", "")
  with_west(() => {
    refusal = run_command("{regular_check} --wait={limit}")
    expect refusal.exit_code == 2 and refusal.stdout == "" and times_asked() == 1
    expect refusal.stderr.lines()[0].contains("--wait")
  })
}

// A run takes 100 ms to be answered, and as long for each sync, so these cover all of its stages.
type Stage = Int where 0 <= it <= 8

fn suspend_save_at(stage: Stage) {
  set_delay_at("west", 100ms)
  set_disk_fault(:slow(100ms), optional: true)
  other = start_command("fleet --save count.json")
  wait(25ms + 50ms * stage)
  other.signal(:stop)
  set_disk_fault(:ok, optional: true)
  wait(100ms)
  if stage == 8 { expect other.exit_code() == 0 }
}

test "wherever another run is suspended, a run saves or gives up before it asks" with scenarios {
  (has_file, stage) = (each(true, false), each(0..=8))
  with_west(() => {
    if not has_file { remove_file("count.json") }
    suspend_save_at(stage)
    (before, asked) = (read_file("count.json"), times_asked())
    run = start_command("fleet --save count.json --wait 1s")
    exit_code = run.wait_for_exit(1200ms)
    if exit_code == 0 {
      expect read_file("count.json") != before
    } else {
      expect exit_code == 3 and run.stdout() == "" and run.stderr() == gave_up
      expect read_file("count.json") == before and times_asked() == asked
    }
  })
}

// Neither has a file to lock, so the two only meet when they save.
test "a first count doesn't wait for ever for one that's suspended after it began" with scenarios {
  stage = each(0..=8)
  with_west(() => {
    remove_file("count.json")
    set_delay_at("west", 2s)
    slow = start_command("fleet --save count.json --wait 1s")
    wait(100ms)
    suspend_save_at(stage)
    before = read_file("count.json")
    exit_code = slow.wait_for_exit(3s)
    expect exit_code == if read_file("count.json") == before { 4 } else { 0 }
    if exit_code == 4 and before is none {
      expect slow.stderr().contains("in count.json: another run has it")
    }
  })
}

// The update plays a first count that began before the file was made, and so has no lock on it.
test "a check gives up before it asks, behind a save that has no lock on the file" with scenarios {
  with_west(() => {
    set_disk_fault(:slow(10s))
    (_, check) = tasks.all(
      () => main_host().run_function(() => io.update("count.json", _ => copy "slow".bytes)),
      () => {
        wait(100ms)
        run_command("{regular_check} --wait 1s")
      },
    )

    expect check == CommandResult { exit_code: 3, stderr: gave_up } and times_asked() == 1
  })
}

test "the wait doesn't begin again when the file passes to a third run" with scenarios {
  with_west(() => {
    check = main_host().run_function(() => {
      first = io.lock("count.json")
      waiting = start_command("{regular_check} --wait 1s")
      wait(600ms)
      io.save("count.json", io.read("count.json"))
      _second = io.lock("count.json")
      _ = take first
      waiting.wait_for_exit(600ms)
    })

    expect check == 3 and times_asked() == 1
  })
}
