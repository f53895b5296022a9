// Checks that the message for a refused reply or saved count says what to mend.
import server/scenarios { read_file, run_command, write_file }
import ./lone { set_figures, set_replies, with_west }

fn expect_refused_reply(reason: Str) {
  count = run_command("fleet --rounds 1")
  expect count.exit_code == 3 and count.stdout == ""
  expect count.stderr.lines()[0]
    == "stockcount: round 1: west is missing: its reply made no sense ({reason})"
}

fn expect_refused_count(text: Str, reason: Str) {
  write_file("count.json", text)
  refusal = run_command("fleet --since count.json")
  expect refusal.exit_code == 2 and refusal.stdout == ""
  expect refusal.stderr == "stockcount: count.json isn't a saved count: {reason}\n"
}

test "an oversold product is named" with scenarios {
  with_west(() => {
    set_figures(held: `{"tea":-2,"mug":10}`, sold: `{"tea":52}`)
    expect_refused_reply(`"held" of tea: must be at least 0`)
  })
}

test "a null in a reply is refused, with what to write for nothing" with scenarios {
  with_west(() => {
    set_figures(sold: "null")
    expect_refused_reply(`"sold": is null, so write {} if it's empty`)

    set_replies(`{"type":"log","round":"ROUND","from":"east","last_sent":0,"transfers":null}`)
    expect_refused_reply(`"transfers" from east: is null, so write [] if it's empty`)
  })
}

test "a null in a saved count is refused, with what to write for nothing" with scenarios {
  with_west(() => {
    count = read_file("count.json") else ""
    expect_refused_count(
      count.replace(`"in_transit":{}`, `"in_transit":null`),
      `"in_transit": is null, so write {} if it's empty`,
    )
  })
}
