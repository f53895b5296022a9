// Runs the real command with `--product`, on a fleet that has lost 7 tea and gained 2 teapots.
import shlex
import server/scenarios { CommandResult, read_file, run_command, write_file }
import ./audit { Place }
import ./names { show }
import ./pair { Books, below_heading, rounds_asked, set_books, with_pair }
import ./saved { SavedCount, Spot }

const east: Books = (100, 77, 20)

fn set_west(tea: Books = (50, 38, 5), mug: Books = (40, 30, 10)) {
  set_books(east, tea, :in_transit, [("teapot-large", (9, 11, 0)), ("mug", mug)])
}

fn with_shop(scene: fn()) {
  with_pair(() => {
    set_west()
    scene()
  })
}

fn saved_in(path: Str) -> SavedCount { saved.decode(read_file(path) else "") }

const only_mug = """
  Showing only: mug

  product  held  sold  in transit  total  stocked
  mug        30    10           0     40       40

  No units appeared or vanished.

  """

test "only the chosen product is shown, in columns as wide as it needs" with scenarios {
  with_shop(() => {
    count = run_command("fleet --product tea")
    expect count.exit_code == 1 and count.stderr == ""
    expect count.stdout == """
      Counted 2 servers in round {rounds_asked()[0]}.
      Showing only: tea

      product  held  sold  in transit  total  stocked
      tea       115    25           3    143      150

      product  units  what happened
      tea          7  vanished at west

      """
  })
}

test "other products' findings raise no alarm" with scenarios {
  with_shop(() => {
    count = run_command("fleet --product mug")
    expect count.exit_code == 0 and count.stderr == "" and below_heading(count) == only_mug
  })
}

test "names are sorted, and one that's given twice counts once" with scenarios {
  with_shop(() => {
    count = run_command("fleet --product tea --product mug --product tea")
    expect count.exit_code == 1 and count.stderr == ""
    expect below_heading(count) == """
      Showing only: mug, tea

      product  held  sold  in transit  total  stocked
      mug        30    10           0     40       40
      tea       115    25           3    143      150

      product  units  what happened
      tea          7  vanished at west

      """
  })
}

test "a slip in spelling is pointed out, and isn't a finding" with scenarios {
  with_shop(() => {
    count = run_command("fleet --product Tea")
    expect count.exit_code == 0 and count.stderr == "stockcount: no totals for Tea\n"
    expect below_heading(count) == """
      Showing only: Tea

      product  held  sold  in transit  total  stocked

      No units appeared or vanished.

      """
  })
}

test "each name without totals is said once, whole, and quoted as in the tables" with scenarios {
  long = "x".repeat(2000)
  with_shop(() => {
    names = [long[..], "tea ", "te", "tea", "", "tea ", "a\nb"]
    count = run_command("fleet {shlex.join(names.flat_map(name => ["--product", name]))}")
    absent = [`""`, `"a\nb"`, "te", `"tea "`, long[..]]
    expect count.stderr == absent.map(name => "stockcount: no totals for {name}\n").join("")
    expect count.stdout.lines()[1] == `Showing only: "", "a\nb", te, tea, "tea ", ` + long
    expect count.exit_code == 1
  })
}

test "a product can be chosen whatever its name, even if it has only zeros" with scenarios {
  name = each("", "-x", "--save", "a=b", "a, b", " tea", "茶", "tea\u{200e}", "\u{10feff}")
  with_pair(() => {
    set_books(east, (50, 38, 5), :in_transit, [(name, (0, 0, 0))])
    count = run_command(shlex.join(["fleet", "--product={name}"]))
    expect count.exit_code == 0 and count.stderr == ""
    expect count.stdout.lines()[4].starts_with("{show(name)}  ")
  })
}

test "every product is saved, whichever are shown" with scenarios {
  with_shop(() => {
    count = run_command("fleet --product mug --save count.json")
    expect count.exit_code == 0 and count.stderr == "" and below_heading(count) == only_mug

    kept = saved_in("count.json")
    west = Place.server("west")
    expect kept.servers["west"].held.keys().sorted() == ["mug", "tea", "teapot-large"]
    expect kept.gains.map((spot, gain) => (spot, Int(gain))) == [
      (Spot { product: "tea", place: west }, -7),
      (Spot { product: "teapot-large", place: west }, 2),
    ]

    expect run_command("fleet --save full.json").exit_code == 1
    expect SavedCount { ..saved_in("full.json"), round: kept.round, taken: kept.taken } == kept
  })
}

test "a misfit in a product that isn't shown still gets each round rejected" with scenarios {
  with_pair(() => {
    set_books(east, (50, 38, 5), :unsent, [("mug", (40, 30, 10))])
    count = run_command("fleet --product mug")
    expect count == run_command("fleet") and count.exit_code == 3 and count.stdout == ""
    expect count.stderr.contains("round 5: rejected: west received transfer 2 from east")
  })
}

test "servers that can't be reached are named, whatever is chosen" with scenarios {
  options = each("--product tea", "--product tea --product 'green tea' --product tea")
  with_pair(() => {
    write_file("fleet", `{"east": "127.0.0.1:1", "west": "127.0.0.1:2"}`)
    expect run_command("fleet --rounds 1 --timeout 1s {options}") == CommandResult {
      exit_code: 3,
      stderr: """
        stockcount: round 1: east is missing: connection refused
        stockcount: round 1: west is missing: connection refused
        stockcount: no count was taken

        """,
    }
  })
}

test "a forgotten name, or a file that can't be saved to, is refused" with scenarios {
  (options, problem) = each(
    ("--product", "--product"),
    ("--product --save=count.json", "--product"),
    ("--product tea --save fleet", "fleet isn't a saved count"),
  )
  with_shop(() => {
    refusal = run_command("fleet --rounds 1 --timeout 1s {options}")
    expect refusal.exit_code == 2 and refusal.stdout == "" and rounds_asked().is_empty()
    expect refusal.stderr.contains(problem)
  })
}
