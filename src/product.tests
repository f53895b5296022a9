// Checks what a report shows with `--product`. save_product.tests has what such a run may save.
import shlex
import server/scenarios { run_command, write_file }
import ./helpers/command { below_heading, expect_changes, no_count }
import ./helpers/pair { rounds_asked, set_books, with_pair }
import ./helpers/samples { saved_sample }
import ./helpers/three_products {
  east_books, mugs_fell, only_mug, set_west, tea_lost, with_saved_shop, with_shop,
}
import ./names { show }

test "only the chosen product is shown, in columns as wide as it needs" with scenarios {
  with_shop(() => {
    count = run_command("fleet --product tea")
    expect count.exit_code == 1 and count.stderr == ""
    expect count.stdout == """
      Counted 2 servers in round {rounds_asked()[0]}.
      Showing only: tea

      product  held  sold  in transit  total  stocked
      tea       115    25           3    143      150

      product  units  what happened
      tea          7  vanished at west

      """
  })
}

test "other products' findings raise no alarm" with scenarios {
  with_shop(() => {
    count = run_command("fleet --product mug")
    expect count.exit_code == 0 and count.stderr == "" and below_heading(count) == only_mug
  })
}

test "names are sorted, and one that's given twice counts once" with scenarios {
  with_shop(() => {
    count = run_command("fleet --product tea --product mug --product tea")
    expect count.exit_code == 1 and count.stderr == ""
    expect below_heading(count) == """
      Showing only: mug, tea

      product  held  sold  in transit  total  stocked
      mug        30    10           0     40       40
      tea       115    25           3    143      150

      product  units  what happened
      tea          7  vanished at west

      """
  })
}

test "a slip in spelling is pointed out, and isn't a finding" with scenarios {
  with_shop(() => {
    count = run_command("fleet --product Tea")
    expect count.exit_code == 0 and count.stderr == "stockcount: no totals for Tea\n"
    expect below_heading(count) == """
      Showing only: Tea

      product  held  sold  in transit  total  stocked

      No units appeared or vanished.

      """
  })
}

test "each name without totals is said once, whole, and quoted as in the tables" with scenarios {
  long = "x".repeat(2000)
  with_shop(() => {
    names = [long[..], "tea ", "te", "tea", "", "tea ", "a\nb"]
    count = run_command("fleet {shlex.join(names.flat_map(name => ["--product", name]))}")
    absent = [`""`, `"a\nb"`, "te", `"tea "`, long[..]]
    expect count.stderr == absent.map(name => "stockcount: no totals for {name}\n").join("")
    expect count.stdout.lines()[1] == `Showing only: "", "a\nb", te, tea, "tea ", ` + long
    expect count.exit_code == 1
  })
}

test "a product can be chosen whatever its name, even if it has only zeros" with scenarios {
  name = each("", "-x", "--save", "a=b", "a, b", " tea", "茶", "tea\u{200e}", "\u{10feff}")
  with_pair(() => {
    set_books(east_books, (50, 38, 5), :in_transit, [(name, (0, 0, 0))])
    count = run_command(shlex.join(["fleet", "--product={name}"]))
    expect count.exit_code == 0 and count.stderr == ""
    expect count.stdout.lines()[4].starts_with("{show(name)}  ")
  })
}

test "a misfit in a product that isn't shown still gets each round rejected" with scenarios {
  with_pair(() => {
    set_books(east_books, (50, 38, 5), :unsent, [("mug", (40, 30, 10))])
    count = run_command("fleet --product mug")
    expect count == run_command("fleet") and count.exit_code == 3 and count.stdout == ""
    expect count.stderr.contains("round 5: rejected: west received transfer 2 from east")
  })
}

test "servers that can't be reached are named, whatever is chosen" with scenarios {
  options = each("--product tea", "--product tea --product 'green tea' --product tea")
  with_pair(() => {
    write_file("fleet", `{"east": "127.0.0.1:1", "west": "127.0.0.1:2"}`)
    expect run_command("fleet --rounds 1 --timeout 1s {options}") == no_count([
      "round 1: east is missing: connection refused",
      "round 1: west is missing: connection refused",
    ])
  })
}

test "a forgotten name, or a file that can't be saved to, is refused" with scenarios {
  (options, problem) = each(
    ("--product", "--product"),
    ("--product --save=count.json", "--product"),
    ("--product tea --save fleet", "fleet isn't a saved count"),
  )
  with_shop(() => {
    refusal = run_command("fleet --rounds 1 --timeout 1s {options}")
    expect refusal.exit_code == 2 and refusal.stdout == "" and rounds_asked().is_empty()
    expect refusal.stderr.contains(problem)
  })
}

test "changes, their exit code and the findings in all are the chosen products'" with scenarios {
  (product, rows, findings): (Str, [Str], Int) =
    each(("tea", [tea_lost], 1), ("mug", [mugs_fell], 0), ("teapot-large", [], 1))
  with_saved_shop(() => {
    set_west(tea: (50, 36, 5), mug: (35, 25, 10))
    count = run_command("fleet --since count.json --product {product}")
    expect count.stderr == ""
    expect_changes(count, rows, findings)

    // The rest of the heading, and the totals, are those of a plain count.
    expect below_heading(count).split_text("\n\n").list()[..2]
      == below_heading(run_command("fleet --product {product}")).split_text("\n\n").list()[..2]
  })
}

test "a product that's gone has no totals, and still has its changes" with scenarios {
  with_saved_shop(() => {
    set_books(east_books, (50, 38, 5), :in_transit, [("mug", (40, 30, 10))])
    count = run_command("fleet --since count.json --product teapot-large")
    expect count.stderr == "stockcount: no totals for teapot-large\n"
    expect_changes(
      count,
      ["teapot-large      2  vanished at west", "teapot-large      9  fewer stocked at west"],
      findings: 0,
      header: "product       units  what happened",
    )
  })
}

test "a saved count is checked whole, and stands in for nobody, whatever is chosen" with scenarios {
  with_pair(() => {
    finding = `{"product":"tea","at":"west","units":-7}`
    write_file("count.json", saved_sample)
    write_file("twice.json", saved_sample.replace(finding, "{finding},{finding}"))
    write_file("down", `{"east": "127.0.0.1:1", "west": "127.0.0.1:2"}`)
    write_file("smaller", `{"east": "127.0.0.1:1"}`)
    for (options, exit_code, problem) in [
      ("down --since count.json", 3, "west is missing"),
      ("smaller --since count.json", 2, "count.json has west"),
      ("down --since twice.json", 2, "twice.json isn't a saved count"),
    ] {
      count = run_command("{options} --rounds 1 --timeout 1s --product mug")
      expect count.exit_code == exit_code and count.stdout == "" and count.stderr.contains(problem)
    }
  })
}
