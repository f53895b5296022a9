// Checks how one file moves when both options name it, while runs overlap and things fail.
import file_details
import io
import tasks
import server/scenarios { main_host, read_file, run_command, start_command, wait, write_file }
import ./helpers/command { make_link, regular_check, saved_count }
import ./helpers/pair { rounds_asked, set_books, set_delay, with_pair }
import ./helpers/samples { saved_sample }
import ./saved { SavedCount }

const loss = "2  vanished at west\n"

// West has lost 2 more since the count that's in the file.
fn with_new_loss(scene: fn()) {
  with_pair(() => {
    write_file("count.json", saved_sample)
    set_books((100, 77, 20), (50, 35, 9), :arrived)
    scene()
  })
}

test "runs at the same time report a change once between them" with scenarios {
  with_new_loss(() => {
    counts = simulate([], () => tasks.map_index(3, _ => run_command(regular_check)))
    expect counts.map(count => count.exit_code).sorted() == [0, 0, 1]
    expect counts.count(count => count.stdout.contains(loss)) == 1
    expect saved_count().round == rounds_asked().last()
  })
}

// The third run comes after the file has been replaced, while the second is still counting.
test "a slow run doesn't put back an older count" with scenarios {
  slow = each(regular_check, "fleet --save count.json", "fleet --since count.json --save link.json")
  with_pair(() => {
    write_file("count.json", saved_sample)
    make_link("count.json", "link.json")
    set_delay(3s)
    first = start_command(slow)
    wait(1s)
    set_books((100, 77, 20), (50, 35, 9), :arrived)
    set_delay(2500ms)
    second = start_command(regular_check)
    wait(3s)
    set_delay(10ms)
    third = run_command(regular_check)

    expect first.wait_for_exit(1s) == Int(not slow.contains("--since"))
    expect second.wait_for_exit(1s) == 1 and second.stdout().contains(loss)
    expect third.exit_code == 0 and saved_count().round == rounds_asked().last()
  })
}

test "a slow first count doesn't replace one that was saved meanwhile" with scenarios {
  with_pair(() => {
    set_delay(3s)
    slow = start_command("fleet --save count.json")
    wait(1s)
    set_delay(10ms)
    expect run_command("fleet --save count.json").exit_code == 1
    expect slow.wait_for_exit(5s) == 4 and saved_count().round == rounds_asked()[1]
  })
}

test "a file that can't be locked is reported on, and isn't replaced" with scenarios {
  is_read_only = each(true, false)
  with_new_loss(() => {
    main_host().edit_disk(disk => disk.has_flock = is_read_only)
    if is_read_only {
      main_host().run_function(() => {
        file_details.set_metadata(io.open_to_write("count.json"), mode: 0o444) catch e {
          panic("{e}")
        }
      })
    }

    count = run_command(regular_check)
    expect count.exit_code == 4 and count.stdout.contains(loss)
    expect count.stderr.contains("count.json") and read_file("count.json") == saved_sample
  })
}

// Whatever failed, the file has the old count or the whole of a new one, which has been reported.
test "no fault loses a change, or repeats one that the file is past" with scenarios {
  set_time_limit(120s)
  with_new_loss(() => {
    count = simulate(() => run_command("{regular_check} --rounds 2 --timeout 1s"))

    // Only what's on the disk after a power cut counts.
    main_host().power_loss()
    has_moved = read_file("count.json") != saved_sample
    expect count.exit_code != 0 and (has_moved or count.exit_code != 1)
    if has_moved {
      expect count.stdout.starts_with("Counted 2 servers in round {saved_count().round}.\n")
      expect count.stdout.ends_with("{loss}\nFindings in all: 1\n")
    }

    next = run_command(regular_check)
    expect next.exit_code == Int(not has_moved) and next.stdout.contains(loss) == not has_moved
  })
}

test "a first count is saved whole or not at all, whatever fails" with scenarios {
  set_time_limit(120s)
  with_pair(() => {
    count = simulate(() => run_command("fleet --save count.json --rounds 2 --timeout 1s"))
    main_host().power_loss()
    if read_file("count.json") is some(text) {
      kept = saved.decode(text)
      expect kept
        == SavedCount { ..saved.decode(saved_sample), round: kept.round, taken: kept.taken }
      expect count.stdout.starts_with("Counted 2 servers in round {kept.round}.\n")
      expect count.stdout.ends_with("7  vanished at west\n")
    } else {
      expect count.exit_code is not 0 | 1
    }
  })
}
