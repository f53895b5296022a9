// Runs the real command with `--product`, on a fleet that has lost 7 tea and gained 2 teapots.
import shlex
import tasks
import server/scenarios { read_file, run_command, write_file }
import ./audit { Place }
import ./helpers/command {
  below_heading, expect_changes, make_link, no_count, regular_check, saved_count,
}
import ./helpers/pair { Books, rounds_asked, set_books, with_pair }
import ./helpers/samples { saved_sample }
import ./names { show }
import ./saved { SavedCount, Spot }

const east: Books = (100, 77, 20)

fn set_west(tea: Books = (50, 38, 5), mug: Books = (40, 30, 10)) {
  set_books(east, tea, :in_transit, [("teapot-large", (9, 11, 0)), ("mug", mug)])
}

fn with_shop(scene: fn()) {
  with_pair(() => {
    set_west()
    scene()
  })
}

const only_mug = """
  Showing only: mug

  product  held  sold  in transit  total  stocked
  mug        30    10           0     40       40

  No units appeared or vanished.

  """

test "only the chosen product is shown, in columns as wide as it needs" with scenarios {
  with_shop(() => {
    count = run_command("fleet --product tea")
    expect count.exit_code == 1 and count.stderr == ""
    expect count.stdout == """
      Counted 2 servers in round {rounds_asked()[0]}.
      Showing only: tea

      product  held  sold  in transit  total  stocked
      tea       115    25           3    143      150

      product  units  what happened
      tea          7  vanished at west

      """
  })
}

test "other products' findings raise no alarm" with scenarios {
  with_shop(() => {
    count = run_command("fleet --product mug")
    expect count.exit_code == 0 and count.stderr == "" and below_heading(count) == only_mug
  })
}

test "names are sorted, and one that's given twice counts once" with scenarios {
  with_shop(() => {
    count = run_command("fleet --product tea --product mug --product tea")
    expect count.exit_code == 1 and count.stderr == ""
    expect below_heading(count) == """
      Showing only: mug, tea

      product  held  sold  in transit  total  stocked
      mug        30    10           0     40       40
      tea       115    25           3    143      150

      product  units  what happened
      tea          7  vanished at west

      """
  })
}

test "a slip in spelling is pointed out, and isn't a finding" with scenarios {
  with_shop(() => {
    count = run_command("fleet --product Tea")
    expect count.exit_code == 0 and count.stderr == "stockcount: no totals for Tea\n"
    expect below_heading(count) == """
      Showing only: Tea

      product  held  sold  in transit  total  stocked

      No units appeared or vanished.

      """
  })
}

test "each name without totals is said once, whole, and quoted as in the tables" with scenarios {
  long = "x".repeat(2000)
  with_shop(() => {
    names = [long[..], "tea ", "te", "tea", "", "tea ", "a\nb"]
    count = run_command("fleet {shlex.join(names.flat_map(name => ["--product", name]))}")
    absent = [`""`, `"a\nb"`, "te", `"tea "`, long[..]]
    expect count.stderr == absent.map(name => "stockcount: no totals for {name}\n").join("")
    expect count.stdout.lines()[1] == `Showing only: "", "a\nb", te, tea, "tea ", ` + long
    expect count.exit_code == 1
  })
}

test "a product can be chosen whatever its name, even if it has only zeros" with scenarios {
  name = each("", "-x", "--save", "a=b", "a, b", " tea", "茶", "tea\u{200e}", "\u{10feff}")
  with_pair(() => {
    set_books(east, (50, 38, 5), :in_transit, [(name, (0, 0, 0))])
    count = run_command(shlex.join(["fleet", "--product={name}"]))
    expect count.exit_code == 0 and count.stderr == ""
    expect count.stdout.lines()[4].starts_with("{show(name)}  ")
  })
}

test "every product is saved, whichever are shown" with scenarios {
  with_shop(() => {
    count = run_command("fleet --product mug --save count.json")
    expect count.exit_code == 0 and count.stderr == "" and below_heading(count) == only_mug

    kept = saved_count()
    west = Place.server("west")
    expect kept.servers["west"].held.keys().sorted() == ["mug", "tea", "teapot-large"]
    expect kept.gains.map((spot, gain) => (spot, Int(gain))) == [
      (Spot { product: "tea", place: west }, -7),
      (Spot { product: "teapot-large", place: west }, 2),
    ]

    expect run_command("fleet --save full.json").exit_code == 1
    expect SavedCount { ..saved_count("full.json"), round: kept.round, taken: kept.taken } == kept
  })
}

test "a misfit in a product that isn't shown still gets each round rejected" with scenarios {
  with_pair(() => {
    set_books(east, (50, 38, 5), :unsent, [("mug", (40, 30, 10))])
    count = run_command("fleet --product mug")
    expect count == run_command("fleet") and count.exit_code == 3 and count.stdout == ""
    expect count.stderr.contains("round 5: rejected: west received transfer 2 from east")
  })
}

test "servers that can't be reached are named, whatever is chosen" with scenarios {
  options = each("--product tea", "--product tea --product 'green tea' --product tea")
  with_pair(() => {
    write_file("fleet", `{"east": "127.0.0.1:1", "west": "127.0.0.1:2"}`)
    expect run_command("fleet --rounds 1 --timeout 1s {options}") == no_count([
      "round 1: east is missing: connection refused",
      "round 1: west is missing: connection refused",
    ])
  })
}

test "a forgotten name, or a file that can't be saved to, is refused" with scenarios {
  (options, problem) = each(
    ("--product", "--product"),
    ("--product --save=count.json", "--product"),
    ("--product tea --save fleet", "fleet isn't a saved count"),
  )
  with_shop(() => {
    refusal = run_command("fleet --rounds 1 --timeout 1s {options}")
    expect refusal.exit_code == 2 and refusal.stdout == "" and rounds_asked().is_empty()
    expect refusal.stderr.contains(problem)
  })
}

fn with_saved_shop(scene: fn()) {
  with_shop(() => {
    expect run_command("fleet --product mug --save count.json").exit_code == 0
    scene()
  })
}

const tea_lost = "tea          2  vanished at west"
const mugs_fell = "mug          5  fewer stocked at west"

test "changes, their exit code and the findings in all are the chosen products'" with scenarios {
  (product, rows, findings): (Str, [Str], Int) =
    each(("tea", [tea_lost], 1), ("mug", [mugs_fell], 0), ("teapot-large", [], 1))
  with_saved_shop(() => {
    set_west(tea: (50, 36, 5), mug: (35, 25, 10))
    count = run_command("fleet --since count.json --product {product}")
    expect count.stderr == ""
    expect_changes(count, rows, findings)

    // The rest of the heading, and the totals, are those of a plain count.
    expect below_heading(count).split_text("\n\n").list()[..2]
      == below_heading(run_command("fleet --product {product}")).split_text("\n\n").list()[..2]
  })
}

test "a product that's gone has no totals, and still has its changes" with scenarios {
  with_saved_shop(() => {
    set_books(east, (50, 38, 5), :in_transit, [("mug", (40, 30, 10))])
    count = run_command("fleet --since count.json --product teapot-large")
    expect count.stderr == "stockcount: no totals for teapot-large\n"
    expect_changes(
      count,
      ["teapot-large      2  vanished at west", "teapot-large      9  fewer stocked at west"],
      findings: 0,
      header: "product       units  what happened",
    )
  })
}

test "a saved count is checked whole, and stands in for nobody, whatever is chosen" with scenarios {
  with_pair(() => {
    finding = `{"product":"tea","at":"west","units":-7}`
    write_file("count.json", saved_sample)
    write_file("twice.json", saved_sample.replace(finding, "{finding},{finding}"))
    write_file("down", `{"east": "127.0.0.1:1", "west": "127.0.0.1:2"}`)
    write_file("smaller", `{"east": "127.0.0.1:1"}`)
    for (options, exit_code, problem) in [
      ("down --since count.json", 3, "west is missing"),
      ("smaller --since count.json", 2, "count.json has west"),
      ("down --since twice.json", 2, "twice.json isn't a saved count"),
    ] {
      count = run_command("{options} --rounds 1 --timeout 1s --product mug")
      expect count.exit_code == exit_code and count.stdout == "" and count.stderr.contains(problem)
    }
  })
}

test "one file doesn't move past a change that wasn't shown, under any of its names"
    with scenarios {
  (since, save) = each(
    ("count.json", "count.json"),
    ("./count.json", "count.json"),
    ("link.json", "count.json"),
    ("count.json", "link.json"),
  )

  (product, row, findings) = each(("tea", tea_lost, 1), ("mug", mugs_fell, 0))
  with_saved_shop(() => {
    make_link("count.json", "link.json")
    before = read_file("count.json")
    set_west(tea: (50, 36, 5), mug: (35, 25, 10))
    count = run_command("fleet --since {since} --save {save} --product {product}")
    expect read_file("count.json") == before
    expect_changes(count, [row], findings, exit_code: 4)
    expect count.stderr
      == "stockcount: the count couldn't be saved in {save}: "
        + "a product that isn't shown has changed, so check without --product\n"

    expect_changes(run_command(regular_check), [mugs_fell, tea_lost], findings: 2)
  })
}

// The teapots' old finding and the sale of mugs aren't changes.
test "one file moves when all its changes were shown" with scenarios {
  with_saved_shop(() => {
    set_west(tea: (50, 36, 5), mug: (40, 20, 20))
    count = run_command("{regular_check} --product tea")
    expect count.stderr == ""
    expect_changes(count, [tea_lost], findings: 1)
    expect saved_count().servers["west"].sold["mug"] == 20
    expect_changes(run_command(regular_check), [], findings: 2)
  })
}

test "another file is only saved past a change that wasn't shown if it's new" with scenarios {
  has_copy = each(false, true)
  with_saved_shop(() => {
    before = read_file("count.json") else ""
    if has_copy { write_file("next.json", before) }
    set_west(tea: (50, 36, 5))
    count = run_command("fleet --since count.json --save next.json --product mug")
    expect read_file("count.json") == before
    if has_copy {
      expect count.exit_code == 4 and read_file("next.json") == before
    } else {
      expect count.exit_code == 0 and count.stderr == ""
      expect saved_count("next.json").servers["west"].held["tea"] == 36
    }
  })
}

test "checks of different products at the same time lose no change between them" with scenarios {
  with_saved_shop(() => {
    set_west(tea: (50, 36, 5))
    (mug, tea, full) = simulate([], () => {
      tasks.all(
        () => run_command("{regular_check} --product mug"),
        () => run_command("{regular_check} --product tea"),
        () => run_command(regular_check),
      )
    })

    expect [mug, tea, full].count(count => count.stdout.contains(tea_lost)) == 1
    expect [tea.exit_code, full.exit_code].sorted() == [0, 1]
    expect mug.exit_code
      == if mug.stdout.contains("Since round {rounds_asked()[0]}") { 4 } else { 0 }
  })
}

test "no fault moves the file past a change that wasn't shown" with scenarios {
  set_time_limit(120s)
  with_saved_shop(() => {
    before = read_file("count.json")
    set_west(tea: (50, 36, 5))
    count = simulate(() => run_command("{regular_check} --product mug --rounds 1 --timeout 1s"))
    expect count.exit_code is not 0 | 1 and read_file("count.json") == before
  })
}
