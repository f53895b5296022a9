// Half a surrogate pair is no character, so a name that has one can't be told from others.
import server/scenarios { read_file, run_command, write_file }
import ./helpers/command { regular_check }
import ./helpers/west { set_figures, set_replies, times_asked, with_west }

test "a reply with half a surrogate pair is refused" with scenarios {
  with_west(() => {
    before = read_file("count.json")
    set_figures(stocked: `{"caf\udce9":5}`, held: `{"caf\udce8":5}`)
    count = run_command("{regular_check} --rounds 1")
    expect count.exit_code == 3 and count.stdout == "" and read_file("count.json") == before
    expect count.stderr.contains("west is missing") and count.stderr.contains("surrogate")
  })
}

test "a file with half a surrogate pair isn't a saved count" with scenarios {
  (option, name) = (each("--since", "--save"), each(`caf\udce9`, `caf\ud83c`))
  with_west(() => {
    before = (read_file("count.json") else "").replace("tea", name)
    write_file("count.json", before)
    refusal = run_command("fleet {option} count.json")
    expect refusal.exit_code == 2 and refusal.stdout == "" and times_asked() == 1
    expect refusal.stderr.contains("count.json isn't a saved count")
    expect read_file("count.json") == before
  })
}

test "a whole pair, a real U+FFFD and an escaped backslash are good" with scenarios {
  with_west(() => {
    names = `{"\ud83c\udf75":5,"caf\ufffd":5,"caf\\udce9":5}`
    set_figures(stocked: names, held: names)
    count = run_command("fleet")
    expect count.exit_code == 0
    expect count.stdout.lines()[3..6].map(row => row.cut(' ').0)
      == [`caf\udce9`, "caf\u{fffd}", "🍵"]

    write_file(
      "count.json",
      `{"round":"R","taken":"2027-01-09T10:00:00Z","servers":{"west":`
        + "\{\"stocked\":{names},\"held\":{names},\"sold\":\{}}},\"in_transit\":\{},\"findings\":[]}",
    )
    expect run_command(regular_check).exit_code == 0
  })
}

test "a fleet file with half a surrogate pair is refused" with scenarios {
  with_west(() => {
    write_file("fleet", `{"west\udce9": "west:7000"}`)
    expect run_command("fleet").exit_code == 2
  })
}

// Ways to write part of a JSON string, and the UTF-16 code units that each stands for.
table Piece   | written: Str | units: Str {
  high        | `\ud83c`     | "d83c "
  last_high   | `\uDBFF`     | "dbff "
  low         | `\udf75`     | "df75 "
  first_low   | `\uDC00`     | "dc00 "
  raw_pair    | "🍵"         | "d83c df75 "
  replacement | `\ufffd`     | "fffd "
  before_high | `\ud7ff`     | "d7ff "
  after_low   | `\ue000`     | "e000 "
  backslash   | `\\`         | "5c "
  quote       | `\"`         | "22 "
  letters     | "udf75"      | "75 64 66 37 35 "
}

type Name = List<Piece> where it.size <= 4

fn written(name: [Piece]) -> Text { "\"{name.map(piece => piece.written).join("")}\"" }

fn units(name: [Piece]) -> Text { name.map(piece => piece.units).join("") }

// Each high half comes just before a low one, and nothing else does.
fn is_whole(name: [Piece]) -> Bool {
  every i in 0..=name.size {
    (name.get(i - 1) is some(:high | :last_high)) == (name.get(i) is some(:low | :first_low))
  }
}

test "two names are only counted as one if they're the same" (stocked: Name, held: Name)
    with scenarios {
  with_west(() => {
    set_figures(stocked: "\{{written(stocked)}:5}", held: "\{{written(held)}:5}")
    expect run_command("fleet --rounds 1").exit_code
      == if not (is_whole(stocked) and is_whole(held)) {
        3
      } else {
        Int(units(stocked) != units(held))
      }
  })
}

test "a string is refused exactly when it has half a pair, wherever it is" (name: Name)
    with scenarios {
  with_west(() => {
    state = `{"type":"state","round":"ROUND","server":"west","stocked":{},"held":{},"sold":{},`
      + `"sent":{"west":{"last":1,"units":{}}},"received":{"west":{"last":0,"units":{}}}}`
    log = `{"type":"log","round":"ROUND","from":"west","last_sent":1,`
      + `"transfers":[{"number":1,"product":"tea","units":0}]}`
    count = read_file("count.json") else ""
    for (good, with_name) in [
      (`"tea"`, written(name)),
      (`"round"`, "\"note\":[{written(name)}],\"round\""),
      (`"held"`, "{written(name)}:0,\"held\""),
    ] {
      set_replies("{state}\n{log}".replace(good, with_name))
      expect run_command("fleet --rounds 1").exit_code == if is_whole(name) { 0 } else { 3 }

      write_file("count.json", count.replace(good, with_name))
      expect (run_command("fleet --rounds 1 --since count.json").exit_code != 2) == is_whole(name)
    }
  })
}
