// Checks that the message for a refused reply or saved count says what is wrong, and where.
import json
import server/scenarios { CommandResult, read_file, run_command, write_file }
import ./helpers/command { regular_check }
import ./helpers/samples { saved_sample }
import ./helpers/west { set_figures, set_replies, with_west }
import ./names { show }

fn expect_refused_reply(reason: Str) {
  count = run_command("fleet --rounds 1")
  expect count.exit_code == 3 and count.stdout == ""
  expect count.stderr.lines()[0]
    == "stockcount: round 1: west is missing: its reply made no sense ({reason})"
}

fn expect_refused_count(text: Str, reason: Str) {
  write_file("count.json", text)
  refusal = run_command("fleet --since count.json")
  expect refusal.exit_code == 2 and refusal.stdout == ""
  expect refusal.stderr == "stockcount: count.json isn't a saved count: {reason}\n"
}

test "an oversold product is named" with scenarios {
  with_west(() => {
    set_figures(held: `{"tea":-2,"mug":10}`, sold: `{"tea":52}`)
    expect_refused_reply(`"held" of tea: must be at least 0`)
  })
}

test "a null in a reply is refused, with what to write for nothing" with scenarios {
  with_west(() => {
    set_figures(sold: "null")
    expect_refused_reply(`"sold": is null, so write {} if it's empty`)

    set_replies(`{"type":"log","round":"ROUND","from":"east","last_sent":0,"transfers":null}`)
    expect_refused_reply(`"transfers" from east: is null, so write [] if it's empty`)
  })
}

test "a null in a saved count is refused, with what to write for nothing" with scenarios {
  with_west(() => {
    count = read_file("count.json") else ""
    expect_refused_count(
      count.replace(`"in_transit":{}`, `"in_transit":null`),
      `"in_transit": is null, so write {} if it's empty`,
    )
  })
}

test "what no count could have is named, in a file that's read or replaced" with scenarios {
  (good, bad, reason) = each(
    (`{"tea":3}`, `{"green tea ":-3}`, `"in_transit" of "green tea ": must be at least 0`),
    (
      `"at":"west","units":-7`,
      `"from":"east","to":"west","units":85070591730234615865843651857942052864`,
      `"units" of tea in "findings" from east to west: `
        + "no count has 85070591730234615865843651857942052864 units",
    ),
    (`"sold":{"tea":5}`, `"sold":null`, `"sold" at west: is null, so write {} if it's empty`),
    ("10:00:00Z", "11:00:00+01:00", `"taken" isn't a time in UTC, to the second`),
  )
  with_west(() => {
    expect_refused_count(saved_sample.replace(good, bad), reason)
    expect run_command(regular_check) == CommandResult {
      exit_code: 2,
      stderr: "stockcount: count.json isn't a saved count, so it won't be replaced: {reason}\n",
    }
  })
}

// Each place that has a product's units, where `$p` is the product, `$s` a server and `$u` the
// units.
table Site   | subject: Str                               | members: Str {
  stocked    | `"stocked" of $p`                          | `"type":"state","stocked":{"mug":1,$p:$u}`
  held       | `"held" of $p`                             | `"held":{$p:$u,"mug":1},"type":"state"`
  sold       | `"sold" of $p`                             | `"sold" : { $p : $u } , "type" : "state"`
  sent       | `"units" of $p in "sent" to $s`            | `"type":"state","sent":{$s:{"last":0,"units":{$p:$u}}}`
  received   | `"units" of $p in "received" from $s`      | `"type":"state","received":{"x":{"last":0,"units":{}},$s:{"units":{$p:$u}}}`
  transfer   | `"units" of $p in "transfers" from $s`     | `"type":"log","transfers":[{"number":1,"product":"mug","units":1},{"units":$u,"product":$p}],"from":$s`
  figure     | `"held" of $p at $s`                       | `"servers":{$s:{"stocked":{},"held":{$p:$u},"sold":{}}},"in_transit":{},"findings":[]`
  in_transit | `"in_transit" of $p`                       | `"servers":{},"in_transit":{$p:$u},"findings":[]`
  at_server  | `"units" of $p in "findings" at $s`        | `"servers":{$s:$f},"in_transit":{},"findings":[{"units":$u,"product":$p,"at":$s}]`
  on_link    | `"units" of $p in "findings" from $s to x` | `"servers":{$s:$f,"x":$f},"in_transit":{},"findings":[{"product":$p,"from":$s,"to":"x","units":$u}]`
}

// Parts of names that a path or a parser could trip on. A library's path keeps only 100 bytes.
table Part   | text: Str {
  word       | "units"
  long       | "0123456789012345678901234567890123456789012345678901234567890"
  dot        | "."
  space      | " "
  quote      | "\""
  backslash  | "\\"
  brackets   | `}],[{`
  ideograph  | "茶"
  line_break | "\n"
}

type Name = List<Part> where it.size <= 4

// Returns what standard error says of a reply, or else a saved count, that has these members.
fn refusal_of(members: Str, start: Str = "") -> Text {
  is_reply = members.contains(`"type"`)
  text = "{start}\{\"round\":\"ROUND\",\"taken\":\"2027-01-09T10:00:00Z\",{members}}"
  if is_reply { set_replies(text) } else { write_file("count.json", text) }
  refusal = run_command("fleet --rounds 1 --since count.json")
  expect refusal.exit_code == (if is_reply { 3 } else { 2 }) and refusal.stdout == ""
  refusal.stderr.lines()[0].cut_text(if is_reply { "no sense (" } else { "saved count: " }).1
    else ""
}

test "wherever a product's units are refused, the message says whose they are" (
  product_parts: Name,
  server_parts: Name,
  has_mark: Bool,
  wrong: u8,
) with scenarios {
  (product, server) =
    (product_parts.map(p => p.text).join(""), server_parts.map(p => p.text).join(""))
  values = [
    "-1.5",
    "1e2",
    "9".repeat(40),
    "null",
    `"5"`,
    "true",
    "[1]",
    `{"a":1}`,
    "NaN",
    "-Infinity",
  ]
  with_west(() => {
    for site in Site.all {
      members = site.members
        .replace("$f", `{"stocked":{},"held":{},"sold":{}}`)
        .replace("$u", values[Int(wrong) % values.size])
        .replace("$p", json.quote(product))
        .replace("$s", json.quote(server))
      subject = site.subject.replace("$p", show(product)).replace("$s", show(server))
      expect refusal_of(members, if has_mark { "\u{feff}" } else { "" }).starts_with("{subject}: ")
    }
  })
}

test "each refusal gives its own reason" with scenarios {
  (members, message) = each(
    (`"type":"state","held":{"tea":1,"tea":2}`, `"held" of tea: appears twice)`),
    (`"type":"state","held":{"tea":NaN}`, `"held" of tea: must be a whole number)`),
    (`"type":"state","held":{"tea":null}`, `"held" of tea: is null)`),
    (
      `"type":"log","from":"east","transfers":[{"number":1,"product":"tea"}]`,
      `"units" of tea in "transfers" from east: is needed)`,
    ),
    (
      `"type":"log","transfers":[{"units":-1,"product":7}]`,
      `"units" in "transfers": must be at least 0)`,
    ),
    (
      `"servers":{},"in_transit":{"tea":-3},"findings":[]`,
      `"in_transit" of tea: must be at least 0`,
    ),
    (`"servers":{},"in_transit":{"tea":null},"findings":[]`, `"in_transit" of tea: is null`),
    (`"type":"state","held":[]`, `"held": must be an object)`),
    (`"type":"state","server":null`, `"server": is null)`),
  )
  with_west(() => { expect refusal_of(members) == message })
}

test "the message for any null map or list names it, and says how to write an empty one"
    with scenarios {
  state = `"type":"state","server":"west","stocked":{},"held":{},"sold":{},`
  members = each(
    state + `"sent":{},"received":{}`,
    state + `"sent":{"east":{"last":0,"units":{}}},"received":{"east":{"last":0,"units":{}}}`,
    `"type":"log","from":"east","last_sent":0,"transfers":[]`,
    `"servers":{},"in_transit":{},"findings":[]`,
    `"servers":{"east":{"stocked":{},"held":{},"sold":{}}},"in_transit":{},"findings":[]`,
  )
  with_west(() => {
    for at in 0..members.size - 1 {
      empty = members[at..at + 2]
      if empty is not `{}` | "[]" { continue }
      field = members[..at - 2].cut_last('"').1 else panic("it has a name")
      message = refusal_of("{members[..at]}null{members[at + 2..]}")
      expect message.starts_with("\"{field}\"") and message.contains("is null, so write {empty} if")
      expect not message.contains("default")
      if field == "units" { expect message.contains(" east: ") }
    }
  })
}
