// Checks how one file moves when both options name it, while runs overlap and things fail.
import file_details
import io
import tasks
import server/scenarios {
  CommandResult, main_host, read_file, run_command, start_command, wait, write_file,
}
import ./pair { rounds_asked, set_books, set_delay, with_pair }
import ./samples { saved_sample }
import ./saved

const both = "fleet --since count.json --save count.json"
const loss = "2  vanished at west\n"

// West has lost 2 more since the count that's in the file.
fn with_new_loss(scene: fn()) {
  with_pair(() => {
    write_file("count.json", saved_sample)
    set_books((100, 77, 20), (50, 35, 9), :arrived)
    scene()
  })
}

fn saved_round() -> Text { saved.decode(read_file("count.json") else "").round }

test "runs at the same time report a change once between them" with scenarios {
  with_new_loss(() => {
    counts = simulate([], () => tasks.map_index(3, _ => run_command(both)))
    expect counts.map(count => count.exit_code).sorted() == [0, 0, 1]
    expect counts.count(count => count.stdout.contains(loss)) == 1
    expect saved_round() == rounds_asked().last()
  })
}

// The third run comes after the file has been replaced, while the second is still counting.
test "a slow run doesn't put back an older count" with scenarios {
  slow = each(both, "fleet --save count.json", "fleet --since count.json --save link.json")
  with_pair(() => {
    write_file("count.json", saved_sample)
    main_host().run_function(() => {
      file_details.make_symlink("count.json", "link.json") catch e { panic("{e}") }
    })

    set_delay(3s)
    first = start_command(slow)
    wait(1s)
    set_books((100, 77, 20), (50, 35, 9), :arrived)
    set_delay(2500ms)
    second = start_command(both)
    wait(3s)
    set_delay(10ms)
    third = run_command(both)

    expect first.wait_for_exit(1s) == Int(not slow.contains("--since"))
    expect second.wait_for_exit(1s) == 1 and second.stdout().contains(loss)
    expect third.exit_code == 0 and saved_round() == rounds_asked().last()
  })
}

test "a slow first count doesn't replace one that was saved meanwhile" with scenarios {
  with_pair(() => {
    set_delay(3s)
    slow = start_command("fleet --save count.json")
    wait(1s)
    set_delay(10ms)
    expect run_command("fleet --save count.json").exit_code == 1
    expect slow.wait_for_exit(5s) == 4 and saved_round() == rounds_asked()[1]
  })
}

test "a file that can't be locked is reported on, and isn't replaced" with scenarios {
  is_read_only = each(true, false)
  with_new_loss(() => {
    main_host().edit_disk(disk => disk.has_flock = is_read_only)
    if is_read_only {
      main_host().run_function(() => {
        file_details.set_metadata(io.open_to_write("count.json"), mode: 0o444) catch e {
          panic("{e}")
        }
      })
    }

    count = run_command(both)
    expect count.exit_code == 4 and count.stdout.contains(loss)
    expect count.stderr.contains("count.json") and read_file("count.json") == saved_sample
  })
}
