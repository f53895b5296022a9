// Checks that a count of only some products never moves a saved count past what it didn't show.
import server/scenarios { run_command, start_command, wait, write_file }
import ./helpers/command { make_link, regular_check, remove_link, saved_count, saved_text }
import ./helpers/scripted { set_delay_at }
import ./helpers/west { set_figures, with_west }

const loss = "tea          7  vanished at west\n"

fn lose_tea() { set_figures(held: `{"tea":43,"mug":10}`) }

fn expect_loss_is_heard() {
  check = run_command(regular_check)
  expect check.exit_code == 1 and check.stdout.contains(loss)
}

test "a loss isn't passed over when the link that --since names changes" with scenarios {
  is_pointed_at_copy = each(false, true)
  with_west(() => {
    before = saved_text()
    write_file("copy.json", before)
    make_link("count.json", "latest.json")
    lose_tea()
    set_delay_at("west", 1s)
    count = start_command("fleet --since latest.json --save count.json --product mug")
    wait(300ms)
    remove_link("latest.json")
    if is_pointed_at_copy { make_link("copy.json", "latest.json") }

    expect count.wait_for_exit(5s) == 4 and count.stdout().contains("Showing only: mug\n")
    expect saved_text() == before
    expect_loss_is_heard()
  })
}

test "a loss isn't passed over without --since" with scenarios {
  with_west(() => {
    before = saved_text()
    lose_tea()
    count = run_command("fleet --save count.json --product mug")
    expect count.exit_code == 4 and count.stdout.contains("Showing only: mug\n")
    expect count.stderr.contains("a product that isn't shown has changed")
    expect saved_text() == before
    expect_loss_is_heard()
  })
}

test "a loss doesn't stop a save that shows it, or that makes a new file" with scenarios {
  (options, file, exit_code) = each(
    ("--product tea", "count.json", 1),
    ("--since count.json --product mug", "new.json", 0),
    ("", "count.json", 1),
  )
  with_west(() => {
    lose_tea()
    count = run_command("fleet --save {file} {options}")
    expect count.exit_code == exit_code and count.stderr == ""
    expect saved_count(file).servers["west"].held["tea"] == 43
  })
}

test "a sale of a product that isn't shown doesn't stop a save" with scenarios {
  with_west(() => {
    set_figures(held: `{"tea":46,"mug":10}`, sold: `{"tea":4}`)
    expect run_command("fleet --save count.json --product mug").exit_code == 0
    expect saved_count().servers["west"].sold["tea"] == 4
  })
}

test "a saved server that today's count lacks is named, and stops only a save with --product"
    with scenarios {
  with_west(() => {
    empty = `{"stocked":{},"held":{},"sold":{}}`
    before = saved_text().replace(`"west":`, "\"north\":{empty},\"south \":{empty},\"west\":")
    write_file("count.json", before)
    set_figures(held: `{"tea":46,"mug":10}`, sold: `{"tea":4}`)
    count = run_command("fleet --save count.json --product mug")
    expect count.exit_code == 4 and count.stdout.contains("Showing only: mug\n")
    expect count.stderr
      == "stockcount: the count couldn't be saved in count.json: "
        + "it has north, \"south \", which today's count lacks, so save without --product\n"
    expect saved_text() == before

    expect run_command("fleet --save count.json").exit_code == 0
    expect saved_count().servers.keys() == ["west"]
  })
}

test "a saved server that the fleet lacks isn't held against a run that takes no count"
    with scenarios {
  with_west(() => {
    before = saved_text().replace(`"west":`, `"north":{"stocked":{},"held":{},"sold":{}},"west":`)
    write_file("count.json", before)
    write_file("fleet", `{"west": "127.0.0.1:1"}`)
    count = run_command("fleet --rounds 1 --timeout 1s --save count.json --product mug")
    expect count.exit_code == 3 and count.stdout == "" and count.stderr.contains("west is missing")
    expect saved_text() == before
  })
}

type Figure = Int where 0 <= it <= 2
type Books = (Figure, Figure, Figure)  // A product's stocked, held and sold units.
type Product = tea | mug
type Since = nothing | same_file | newer_file

fn set_tea_and_mug(tea: Books, mug: Books) {
  set_figures(
    stocked: "\{\"tea\":{tea.0},\"mug\":{mug.0}}",
    held: "\{\"tea\":{tea.1},\"mug\":{mug.1}}",
    sold: "\{\"tea\":{tea.2},\"mug\":{mug.2}}",
  )
}

test "a file is left alone exactly when --since on it has a row that --product would hide" (
  was: (Books, Books),
  now: (Books, Books),
  shown: Product,
  since: Since,
) with scenarios {
  with_west(() => {
    set_tea_and_mug(was.0, was.1)
    expect run_command("fleet --save count.json").exit_code <= 1
    before = saved_text()

    set_tea_and_mug(now.0, now.1)
    full = run_command("fleet --since count.json --save newer.json")
    rows = (full.stdout.cut_text("what happened\n").1 else "").cut_text("\n\n").0.lines()
    has_hidden_row = rows.any(row => not row.starts_with(shown.name))

    option = match since {
      :nothing => ""
      :same_file => "--since count.json"
      :newer_file => "--since newer.json"
    }

    count = run_command("fleet --save count.json --product {shown.name} {option}")
    expect (count.exit_code == 4) == has_hidden_row and (saved_text() == before) == has_hidden_row
  })
}
