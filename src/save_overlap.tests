// Checks that runs which save to one file at the same time neither lose a change nor repeat one.
import tasks
import server/scenarios { run_command, start_command, wait, write_file }
import ./helpers/command { make_link, regular_check, saved_count }
import ./helpers/pair { new_loss, rounds_asked, set_books, set_delay, with_new_loss, with_pair }
import ./helpers/samples { saved_sample }

test "runs at the same time report a change once between them" with scenarios {
  with_new_loss(() => {
    counts = simulate([], () => tasks.map_index(3, _ => run_command(regular_check)))
    expect counts.map(count => count.exit_code).sorted() == [0, 0, 1]
    expect counts.count(count => count.stdout.contains(new_loss)) == 1
    expect saved_count().round == rounds_asked().last()
  })
}

// The third run comes after the file has been replaced, while the second is still counting.
test "a slow run doesn't put back an older count" with scenarios {
  slow = each(regular_check, "fleet --save count.json", "fleet --since count.json --save link.json")
  with_pair(() => {
    write_file("count.json", saved_sample)
    make_link("count.json", "link.json")
    set_delay(3s)
    first = start_command(slow)
    wait(1s)
    set_books((100, 77, 20), (50, 35, 9), :arrived)
    set_delay(2500ms)
    second = start_command(regular_check)
    wait(3s)
    set_delay(10ms)
    third = run_command(regular_check)

    expect first.wait_for_exit(1s) == Int(not slow.contains("--since"))
    expect second.wait_for_exit(1s) == 1 and second.stdout().contains(new_loss)
    expect third.exit_code == 0 and saved_count().round == rounds_asked().last()
  })
}

test "a slow first count doesn't replace one that was saved meanwhile" with scenarios {
  with_pair(() => {
    set_delay(3s)
    slow = start_command("fleet --save count.json")
    wait(1s)
    set_delay(10ms)
    expect run_command("fleet --save count.json").exit_code == 1
    expect slow.wait_for_exit(5s) == 4 and saved_count().round == rounds_asked()[1]
  })
}
