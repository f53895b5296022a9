// Runs the real command with `--save`.
import json
import server/scenarios { host, read_file, run_command, start_command, wait, write_file }
import ./helpers/command { below_heading, run_unread, saved_count, saved_text }
import ./helpers/pair { rounds_asked, set_delay, with_pair }
import ./helpers/samples { saved_sample }

test "a saved count is reported as a plain one is, and has its figures and findings"
    with scenarios {
  has_file = each(false, true)
  with_pair(() => {
    if has_file { write_file("count.json", saved_sample.replace("-7", "4")) }
    plain = run_command("fleet")
    count = run_command("fleet --save count.json")
    expect count.exit_code == 1 and count.stderr == ""
    expect below_heading(count) == below_heading(plain)

    round = copy rounds_asked()[1]
    taken = saved_count().taken
    due = saved_sample.replace(`"R"`, json.quote(round)).replace("2027-01-09T10:00:00Z", "{taken}")
    expect count.stdout.starts_with("Counted 2 servers in round {round}.\n")
    expect json.sort_keys(saved_text()) == json.sort_keys(due)
  })
}

// The first round times out after 20 s, and the second starts within a second and takes 10 s.
test "the saved round and time are those at which the accepted round began" with scenarios {
  with_pair(() => {
    set_delay(1h)
    began = Clock.now()
    count = start_command("fleet --timeout 20s --save count.json")
    wait(5s)
    set_delay(10s)
    expect count.wait_for_exit(1m) == 1

    kept = saved_count()
    expect kept.round == rounds_asked()[1]
    expect began + 19s < kept.taken.moment() <= began + 21s + 100ms
  })
}

test "with no count or no report, the file is left as it was" with scenarios {
  before = each(none, some(saved_sample))
  with_pair(() => {
    if before is some(text) { write_file("count.json", text) }
    expect run_unread("fleet --save count.json").exit_code == 4
    expect read_file("count.json") == before

    host("east").kill()
    count = run_command("fleet --rounds 1 --timeout 1s --save count.json")
    expect count.exit_code == 3 and count.stdout == "" and count.stderr.contains("east is missing")
    expect read_file("count.json") == before
  })
}

test "a count that can't be saved is still reported, with exit code 4" with scenarios {
  path = each("nowhere/count.json", "fleet/count.json")
  with_pair(() => {
    count = run_command("fleet --save {path}")
    expect count.exit_code == 4
    expect count.stderr.starts_with("stockcount: the count couldn't be saved in {path}: ")
    expect below_heading(count) == below_heading(run_command("fleet"))
  })
}

test "a file that isn't a saved count is refused before any server is asked" with scenarios {
  path = each("fleet", "empty", "torn", "folder")
  with_pair(() => {
    fleet = read_file("fleet")
    write_file("empty", "")
    write_file("torn", saved_sample[..100])
    write_file("folder/count.json", saved_sample)
    refusal = run_command("fleet --rounds 1 --timeout 1s --save {path}")
    expect refusal.exit_code == 2 and refusal.stdout == "" and rounds_asked().is_empty()
    expect refusal.stderr.starts_with("stockcount: {path} isn't a saved count")
    expect read_file("fleet") == fleet and read_file("empty") == ""
    expect read_file("torn") == saved_sample[..100]
  })
}

test "a file that's written during the count isn't replaced" with scenarios {
  has_file = each(false, true)
  with_pair(() => {
    if has_file { write_file("count.json", saved_sample) }
    set_delay(2s)
    count = start_command("fleet --save count.json")
    wait(1s)
    fleet = read_file("fleet") else panic("it's given")
    write_file("count.json", fleet)
    expect count.wait_for_exit(5s) == 4 and count.stderr().contains("count.json")
    expect read_file("count.json") == fleet
  })
}
