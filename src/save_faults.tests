// Checks that no fault tears a saved count, or moves it past a change that wasn't reported.
import file_details
import io
import server/scenarios { main_host, read_file, run_command }
import ./helpers/command { regular_check, saved_count }
import ./helpers/pair { new_loss, with_new_loss, with_pair }
import ./helpers/samples { saved_sample }
import ./saved { SavedCount }
import ./saved_json

test "a file that can't be locked is reported on, and isn't replaced" with scenarios {
  is_read_only = each(true, false)
  with_new_loss(() => {
    main_host().edit_disk(disk => disk.has_flock = is_read_only)
    if is_read_only {
      main_host().run_function(() => {
        file_details.set_metadata(io.open_to_write("count.json"), mode: 0o444) catch e {
          panic("{e}")
        }
      })
    }

    count = run_command(regular_check)
    expect count.exit_code == 4 and count.stdout.contains(new_loss)
    expect count.stderr.contains("count.json") and read_file("count.json") == saved_sample
  })
}

// Whatever failed, the file has the old count or the whole of a new one, which has been reported.
test "no fault loses a change, or repeats one that the file is past" with scenarios {
  set_time_limit(120s)
  with_new_loss(() => {
    count = simulate(() => run_command("{regular_check} --rounds 2 --timeout 1s"))

    // Only what's on the disk after a power cut counts.
    main_host().power_loss()
    has_moved = read_file("count.json") != saved_sample
    expect count.exit_code != 0 and (has_moved or count.exit_code != 1)
    if has_moved {
      expect count.stdout.starts_with("Counted 2 servers in round {saved_count().round}.\n")
      expect count.stdout.ends_with("{new_loss}\nFindings in all: 1\n")
    }

    next = run_command(regular_check)
    expect next.exit_code == Int(not has_moved) and next.stdout.contains(new_loss) == not has_moved
  })
}

test "a first count is saved whole or not at all, whatever fails" with scenarios {
  set_time_limit(120s)
  with_pair(() => {
    count = simulate(() => run_command("fleet --save count.json --rounds 2 --timeout 1s"))
    main_host().power_loss()
    if read_file("count.json") is some(text) {
      kept = saved_json.decode(text)
      expect kept
        == SavedCount { ..saved_json.decode(saved_sample), round: kept.round, taken: kept.taken }
      expect count.stdout.starts_with("Counted 2 servers in round {kept.round}.\n")
      expect count.stdout.ends_with("7  vanished at west\n")
    } else {
      expect count.exit_code is not 0 | 1
    }
  })
}
