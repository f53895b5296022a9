// Half a surrogate pair is no character, so a name that has one can't be told from others.
import server/scenarios { read_file, run_command, write_file }
import ./lone { regular_check, set_figures, times_asked, with_west }

test "a reply with half a surrogate pair is refused" with scenarios {
  with_west(() => {
    before = read_file("count.json")
    set_figures(stocked: `{"caf\udce9":5}`, held: `{"caf\udce8":5}`)
    count = run_command("{regular_check} --rounds 1")
    expect count.exit_code == 3 and count.stdout == "" and read_file("count.json") == before
    expect count.stderr.contains("west is missing") and count.stderr.contains("surrogate")
  })
}

test "a file with half a surrogate pair isn't a saved count" with scenarios {
  (option, name) = (each("--since", "--save"), each(`caf\udce9`, `caf\ud83c`))
  with_west(() => {
    before = (read_file("count.json") else "").replace("tea", name)
    write_file("count.json", before)
    refusal = run_command("fleet {option} count.json")
    expect refusal.exit_code == 2 and refusal.stdout == "" and times_asked() == 1
    expect refusal.stderr.contains("count.json isn't a saved count")
    expect read_file("count.json") == before
  })
}

test "a whole pair, a real U+FFFD and an escaped backslash are good" with scenarios {
  with_west(() => {
    names = `{"\ud83c\udf75":5,"caf\ufffd":5,"caf\\udce9":5}`
    set_figures(stocked: names, held: names)
    count = run_command("fleet")
    expect count.exit_code == 0
    expect count.stdout.lines()[3..6].map(row => row.cut(' ').0)
      == [`caf\udce9`, "caf\u{fffd}", "🍵"]

    write_file(
      "count.json",
      `{"round":"R","taken":"2027-01-09T10:00:00Z","servers":{"west":`
        + "\{\"stocked\":{names},\"held\":{names},\"sold\":\{}}},\"in_transit\":\{},\"findings\":[]}",
    )
    expect run_command(regular_check).exit_code == 0
  })
}

test "a fleet file with half a surrogate pair is refused" with scenarios {
  with_west(() => {
    write_file("fleet", `{"west\udce9": "west:7000"}`)
    expect run_command("fleet").exit_code == 2
  })
}
