// Runs the real command with `--since`, against a count in which west has lost 7 tea.
import server/scenarios { CommandResult, host, read_file, run_command, write_file }
import ./audit { Place }
import ./helpers/command {
  below_heading, expect_changes, no_count, regular_check, run_unread, saved_count,
}
import ./helpers/pair { Books, Fate, rounds_asked, set_books, with_pair }
import ./helpers/samples { saved_sample }
import ./saved { Spot }

fn with_saved_count(scene: fn()) {
  with_pair(() => {
    write_file("count.json", saved_sample)
    scene()
  })
}

fn count_since(east: Books, west: Books, fate: Fate) -> CommandResult {
  set_books(east, west, fate)
  count = run_command("fleet --since count.json")
  expect count.stderr == "" and read_file("count.json") == saved_sample
  count
}

test "an old loss raises no alarm" with scenarios {
  with_saved_count(() => {
    count = count_since((100, 77, 20), (50, 37, 9), :arrived)
    expect count.exit_code == 0
    expect count.stdout == """
      Counted 2 servers in round {rounds_asked()[0]}.

      product  held  sold  in transit  total  stocked
      tea       114    29           0    143      150

      Since round R, taken 2027-01-09T10:00:00Z:

      Nothing appeared, vanished or fell.

      Findings in all: 1

      """
  })
}

test "only the new part of a loss is reported" with scenarios {
  with_saved_count(() => {
    count = count_since((100, 77, 20), (50, 35, 9), :arrived)
    expect_changes(count, ["tea          2  vanished at west"], findings: 1)
  })
}

test "a loss that's made good has appeared" with scenarios {
  with_saved_count(() => {
    count = count_since((100, 77, 20), (50, 44, 9), :arrived)
    expect_changes(count, ["tea          7  appeared at west"], findings: 0)
  })
}

test "changes at a server and on a link don't cancel out" with scenarios {
  with_saved_count(() => {
    expect_changes(
      count_since((100, 80, 20), (50, 34, 9), :lost),
      ["tea          3  appeared at east", "tea          3  vanished on the way from east to west"],
      findings: 3,
    )
  })
}

test "figures that fell are reported, though the books balance" with scenarios {
  with_saved_count(() => {
    expect_changes(
      count_since((90, 75, 12), (50, 37, 9), :arrived),
      ["tea          8  fewer sold at east", "tea         10  fewer stocked at east"],
      findings: 1,
    )
  })
}

test "a product that's gone has fallen to zero, and isn't in today's totals" with scenarios {
  with_pair(() => {
    write_file("count.json", saved_sample.replace(`{"tea":50}`, `{"tea":50,"mug":500}`))
    count = run_command("fleet --since count.json")
    expect_changes(count, ["mug        500  fewer stocked at west"], findings: 1)
    expect below_heading(count).cut_text("Since").0
      == below_heading(run_command("fleet")).cut_text("product  units").0
  })
}

test "a new server had zeros" with scenarios {
  with_pair(() => {
    write_file(
      "count.json",
      saved_sample
        .replace("west", "east")
        .replace(`"east":{"stocked":{"tea":100},"held":{"tea":77},"sold":{"tea":20}},`, ""),
    )
    expect_changes(
      run_command("fleet --since count.json"),
      ["tea          7  appeared at east", "tea          7  vanished at west"],
      findings: 1,
    )
  })
}

test "the regular check saves past a change when that has been reported, and only then"
    with scenarios {
  with_pair(() => {
    expect run_command("fleet --save count.json").exit_code == 1
    first = read_file("count.json")
    set_books((100, 77, 20), (50, 35, 9), :arrived)

    expect run_unread(regular_check).exit_code == 4 and read_file("count.json") == first

    expect_changes(run_command(regular_check), ["tea          2  vanished at west"], findings: 1)
    gains = saved_count().gains
    expect gains.size == 1 and gains[Spot { product: "tea", place: Place.server("west") }] == -9

    expect_changes(run_command(regular_check), [], findings: 1)
  })
}

test "the two options may name different files" with scenarios {
  with_saved_count(() => {
    set_books((100, 77, 20), (50, 35, 9), :arrived)
    count = run_command("fleet --since count.json --save next.json")
    expect_changes(count, ["tea          2  vanished at west"], findings: 1)
    expect read_file("count.json") == saved_sample
    expect_changes(run_command("fleet --since next.json"), [], findings: 1)
  })
}

test "a saved count doesn't stand in for a missing server" with scenarios {
  with_saved_count(() => {
    host("west").kill()
    count = run_command("{regular_check} --rounds 1 --timeout 1s")
    expect count.exit_code == 3 and count.stdout == "" and count.stderr.contains("west is missing")
    expect read_file("count.json") == saved_sample

    write_file("fleet", `{"east": "127.0.0.1:1", "west": "127.0.0.1:2", "north": "127.0.0.1:3"}`)
    larger = run_command("fleet --rounds 1 --timeout 1s --since count.json")
    expect larger.exit_code == 3 and larger.stdout == ""
    expect larger.stderr.contains("north is missing")
  })
}

test "a file that's absent, unreadable or not a saved count is refused" with scenarios {
  path = each("absent", "folder", "fleet", "torn", "twice", "stranger")
  save = each("", " --save {path}", " --save next.json")
  with_pair(() => {
    write_file("folder/count.json", saved_sample)
    write_file("torn", saved_sample.cut_text(`"in_transit"`).0)
    write_file("twice", saved_sample.replace("-7}", `-7},{"product":"tea","at":"west","units":-7}`))
    write_file("stranger", saved_sample.replace(`"at":"west"`, `"at":"north"`))
    refusal = run_command("fleet --rounds 1 --timeout 1s --since {path}{save}")
    expect refusal.exit_code == 2 and refusal.stdout == "" and rounds_asked().is_empty()
    expect refusal.stderr.starts_with("stockcount: {path} ")
    expect read_file("absent") is none and read_file("next.json") is none
  })
}

test "the widest finding, a finding of nothing and an unknown field aren't refused" with scenarios {
  findings = `{"product":"tea","from":"east","to":"west",`
    + `"units":-85070591730234615865843651857942052863},{"product":"mug","at":"west","units":0}`
  with_pair(() => {
    write_file(
      "count.json",
      saved_sample.replace(
        `{"product":"tea","at":"west","units":-7}]`,
        findings + `],"note":"checked"`,
      ),
    )
    host("west").kill()
    expect run_command("{regular_check} --rounds 1 --timeout 1s")
      == no_count(["round 1: west is missing: connection refused"])
  })
}

test "each saved server that the fleet file leaves out is named" with scenarios {
  (fleet, names) = each((`{"east": "east:7000"}`, "west"), (`{"north": "east:7000"}`, "east west"))
  with_saved_count(() => {
    write_file("fleet", fleet)
    lines = names.words().map(name => {
      "stockcount: count.json has {name}, which isn't in the fleet file, so its stock can't be compared\n"
    })

    expect run_command(regular_check) == CommandResult { exit_code: 2, stderr: lines.join("") }
    expect rounds_asked().is_empty() and read_file("count.json") == saved_sample
  })
}
