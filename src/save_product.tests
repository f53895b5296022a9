// Checks what a run with `--product` saves, and that it never replaces a saved count past what it
// didn't show.
import tasks
import server/scenarios { read_file, run_command, start_command, wait, write_file }
import ./audit { Place }
import ./helpers/command {
  below_heading, expect_changes, make_link, regular_check, remove_link, saved_count, saved_text,
}
import ./helpers/pair { rounds_asked }
import ./helpers/scripted { set_delay_at }
import ./helpers/three_products {
  mugs_fell, only_mug, set_west, tea_lost, with_saved_shop, with_shop,
}
import ./helpers/west { set_figures, with_west }
import ./saved { SavedCount, Spot }

test "every product is saved, whichever are shown" with scenarios {
  with_shop(() => {
    count = run_command("fleet --product mug --save count.json")
    expect count.exit_code == 0 and count.stderr == "" and below_heading(count) == only_mug

    kept = saved_count()
    west = Place.server("west")
    expect kept.servers["west"].held.keys().sorted() == ["mug", "tea", "teapot-large"]
    expect kept.gains.map((spot, gain) => (spot, Int(gain))) == [
      (Spot { product: "tea", place: west }, -7),
      (Spot { product: "teapot-large", place: west }, 2),
    ]

    expect run_command("fleet --save full.json").exit_code == 1
    expect SavedCount { ..saved_count("full.json"), round: kept.round, taken: kept.taken } == kept
  })
}

test "a saved count isn't replaced past a hidden change, whatever --since calls it" with scenarios {
  (since, save) = each(
    ("count.json", "count.json"),
    ("./count.json", "count.json"),
    ("link.json", "count.json"),
    ("count.json", "link.json"),
  )

  (product, row, findings) = each(("tea", tea_lost, 1), ("mug", mugs_fell, 0))
  with_saved_shop(() => {
    make_link("count.json", "link.json")
    before = read_file("count.json")
    set_west(tea: (50, 36, 5), mug: (35, 25, 10))
    count = run_command("fleet --since {since} --save {save} --product {product}")
    expect read_file("count.json") == before
    expect_changes(count, [row], findings, exit_code: 4)
    expect count.stderr
      == "stockcount: the count couldn't be saved in {save}: "
        + "a product that isn't shown has changed, so check without --product\n"

    expect_changes(run_command(regular_check), [mugs_fell, tea_lost], findings: 2)
  })
}

// The teapots' old finding and the sale of mugs aren't changes.
test "a saved count is replaced when all its changes were shown" with scenarios {
  with_saved_shop(() => {
    set_west(tea: (50, 36, 5), mug: (40, 20, 20))
    count = run_command("{regular_check} --product tea")
    expect count.stderr == ""
    expect_changes(count, [tea_lost], findings: 1)
    expect saved_count().servers["west"].sold["mug"] == 20
    expect_changes(run_command(regular_check), [], findings: 2)
  })
}

test "only a new file is saved past a hidden change" with scenarios {
  has_copy = each(false, true)
  with_saved_shop(() => {
    before = read_file("count.json") else ""
    if has_copy { write_file("next.json", before) }
    set_west(tea: (50, 36, 5))
    count = run_command("fleet --since count.json --save next.json --product mug")
    expect read_file("count.json") == before
    if has_copy {
      expect count.exit_code == 4 and read_file("next.json") == before
    } else {
      expect count.exit_code == 0 and count.stderr == ""
      expect saved_count("next.json").servers["west"].held["tea"] == 36
    }
  })
}

test "checks of different products at the same time lose no change between them" with scenarios {
  with_saved_shop(() => {
    set_west(tea: (50, 36, 5))
    (mug, tea, full) = simulate([], () => {
      tasks.all(
        () => run_command("{regular_check} --product mug"),
        () => run_command("{regular_check} --product tea"),
        () => run_command(regular_check),
      )
    })

    expect [mug, tea, full].count(count => count.stdout.contains(tea_lost)) == 1
    expect [tea.exit_code, full.exit_code].sorted() == [0, 1]
    expect mug.exit_code
      == if mug.stdout.contains("Since round {rounds_asked()[0]}") { 4 } else { 0 }
  })
}

test "no fault moves the file past a change that wasn't shown" with scenarios {
  set_time_limit(120s)
  with_saved_shop(() => {
    before = read_file("count.json")
    set_west(tea: (50, 36, 5))
    count = simulate(() => run_command("{regular_check} --product mug --rounds 1 --timeout 1s"))
    expect count.exit_code is not 0 | 1 and read_file("count.json") == before
  })
}

// The rest have only west, which has saved 50 tea and 10 of mug.

const loss = "tea          7  vanished at west\n"

fn lose_tea() { set_figures(held: `{"tea":43,"mug":10}`) }

fn expect_loss_is_reported() {
  check = run_command(regular_check)
  expect check.exit_code == 1 and check.stdout.contains(loss)
}

test "a loss isn't passed over when the link that --since names changes" with scenarios {
  is_pointed_at_copy = each(false, true)
  with_west(() => {
    before = saved_text()
    write_file("copy.json", before)
    make_link("count.json", "latest.json")
    lose_tea()
    set_delay_at("west", 1s)
    count = start_command("fleet --since latest.json --save count.json --product mug")
    wait(300ms)
    remove_link("latest.json")
    if is_pointed_at_copy { make_link("copy.json", "latest.json") }

    expect count.wait_for_exit(5s) == 4 and count.stdout().contains("Showing only: mug\n")
    expect saved_text() == before
    expect_loss_is_reported()
  })
}

test "a loss isn't passed over without --since" with scenarios {
  with_west(() => {
    before = saved_text()
    lose_tea()
    count = run_command("fleet --save count.json --product mug")
    expect count.exit_code == 4 and count.stdout.contains("Showing only: mug\n")
    expect count.stderr.contains("a product that isn't shown has changed")
    expect saved_text() == before
    expect_loss_is_reported()
  })
}

test "a loss doesn't stop a save that shows it, or that makes a new file" with scenarios {
  (options, file, exit_code) = each(
    ("--product tea", "count.json", 1),
    ("--since count.json --product mug", "new.json", 0),
    ("", "count.json", 1),
  )
  with_west(() => {
    lose_tea()
    count = run_command("fleet --save {file} {options}")
    expect count.exit_code == exit_code and count.stderr == ""
    expect saved_count(file).servers["west"].held["tea"] == 43
  })
}

test "a sale of a product that isn't shown doesn't stop a save" with scenarios {
  with_west(() => {
    set_figures(held: `{"tea":46,"mug":10}`, sold: `{"tea":4}`)
    expect run_command("fleet --save count.json --product mug").exit_code == 0
    expect saved_count().servers["west"].sold["tea"] == 4
  })
}

test "a saved server that today's count lacks is named, and stops only a save with --product"
    with scenarios {
  with_west(() => {
    empty = `{"stocked":{},"held":{},"sold":{}}`
    before = saved_text().replace(`"west":`, "\"north\":{empty},\"south \":{empty},\"west\":")
    write_file("count.json", before)
    set_figures(held: `{"tea":46,"mug":10}`, sold: `{"tea":4}`)
    count = run_command("fleet --save count.json --product mug")
    expect count.exit_code == 4 and count.stdout.contains("Showing only: mug\n")
    expect count.stderr
      == "stockcount: the count couldn't be saved in count.json: "
        + "it has north, \"south \", which today's count lacks, so save without --product\n"
    expect saved_text() == before

    expect run_command("fleet --save count.json").exit_code == 0
    expect saved_count().servers.keys() == ["west"]
  })
}

test "a saved server that the fleet lacks isn't held against a run that takes no count"
    with scenarios {
  with_west(() => {
    before = saved_text().replace(`"west":`, `"north":{"stocked":{},"held":{},"sold":{}},"west":`)
    write_file("count.json", before)
    write_file("fleet", `{"west": "127.0.0.1:1"}`)
    count = run_command("fleet --rounds 1 --timeout 1s --save count.json --product mug")
    expect count.exit_code == 3 and count.stdout == "" and count.stderr.contains("west is missing")
    expect saved_text() == before
  })
}

type Figure = Int where 0 <= it <= 2
type SmallBooks = (Figure, Figure, Figure)  // A product's stocked, held and sold units.
type Product = tea | mug
type Since = nothing | same_file | newer_file

fn set_tea_and_mug(tea: SmallBooks, mug: SmallBooks) {
  set_figures(
    stocked: "\{\"tea\":{tea.0},\"mug\":{mug.0}}",
    held: "\{\"tea\":{tea.1},\"mug\":{mug.1}}",
    sold: "\{\"tea\":{tea.2},\"mug\":{mug.2}}",
  )
}

test "a file is left alone exactly when --since on it has a row that --product would hide" (
  was: (SmallBooks, SmallBooks),
  now: (SmallBooks, SmallBooks),
  shown: Product,
  since: Since,
) with scenarios {
  with_west(() => {
    set_tea_and_mug(was.0, was.1)
    expect run_command("fleet --save count.json").exit_code <= 1
    before = saved_text()

    set_tea_and_mug(now.0, now.1)
    full = run_command("fleet --since count.json --save newer.json")
    rows = (full.stdout.cut_text("what happened\n").1 else "").cut_text("\n\n").0.lines()
    has_hidden_row = rows.any(row => not row.starts_with(shown.name))

    option = match since {
      :nothing => ""
      :same_file => "--since count.json"
      :newer_file => "--since newer.json"
    }

    count = run_command("fleet --save count.json --product {shown.name} {option}")
    expect (count.exit_code == 4) == has_hidden_row and (saved_text() == before) == has_hidden_row
  })
}
