import /share/protocol { Counts, Units }
import ./audit { Audit }
import ./helpers/samples { sample_with, saved_sample }
import ./snapshot { Piece }

fn count_after(change: fn(edit Map<Text, Piece>)) -> SavedCount {
  sample = sample_with(change)
  began = time.parse("2027-01-09T10:00:00.999Z") else panic("that's a time")
  SavedCount(sample, Audit(sample).findings(), began)
}

test "a count is written with its figures, and its findings in order" {
  count = count_after(pieces => {
    pieces["west"].state.held["tea"] += 1
    pieces["west"].state.held["mug"] += 2
    _ = pieces["west"].logs["east"].transfers.pop()
  })

  expect encode(count)
    == [
      `{"round":"r","taken":"2027-01-09T10:00:00Z","servers":{`,
      `"east":{"stocked":{"tea":100},"held":{"tea":58},"sold":{"tea":10}},`,
      `"west":{"stocked":{"mug":3},"held":{"tea":19,"mug":5},"sold":{"tea":2}}},`,
      `"in_transit":{"tea":5},"findings":[{"product":"mug","at":"west","units":2},`,
      `{"product":"tea","at":"west","units":1},`,
      `{"product":"tea","from":"east","to":"west","units":-7}]}`,
      "\n",
    ].join("")
}

test "sums beyond 64 bits are written as exact numbers" {
  count = count_after(pieces => {
    for edit transfer in pieces["west"].logs["east"].transfers { transfer.units = Int.max_value() }
    pieces["west"].state.stocked["tea"] = Int.max_value()
    pieces["west"].state.received["east"].units["tea"] = Int.max_value()
  })

  text = encode(count)
  expect text.contains(`"in_transit":{"tea":18446744073709551614}`)
  expect text.contains(`"at":"west","units":-18446744073709551594}`)
  expect decode(text) == count
}

test "whatever is saved reads back" (product: Text, server: Text, units: Units, gain: Sum) {
  counts: Counts = Map.of_pairs([(product, units)])
  count = SavedCount {
    ..count_after(_ => {}),
    round: product,
    servers: Map.of_pairs([(server, Figures { stocked: counts, held: Map(), sold: counts })]),
    in_transit: Map.of_pairs([(product, Sum(gain.abs()))]),
    gains: Map.of_pairs([
      (Spot { product, place: :server(server) }, gain),
      (Spot { product, place: :link(Link { from: server, to: server }) }, Sum(-gain)),
    ]),
  }

  expect decode(encode(count)) == count
}

test "spacing, the order of keys and unknown fields make no difference" {
  sorted = json.pretty(json.sort_keys(saved_sample) else panic("the sample is JSON"))
  expect decode(sorted.replace(`"units"`, `"note": [1], "units"`)) == decode(saved_sample)
}

test "a file that lacks any field isn't a saved count" {
  field = each(
    "round",
    "taken",
    "servers",
    "stocked",
    "held",
    "sold",
    "in_transit",
    "findings",
    "product",
    "at",
    "units",
  )
  expect decode(saved_sample.replace("\"{field}\"", `"other"`)) fails NotACount { .. }
}

test "a file that's cut short isn't a saved count" {
  for size in 0..saved_sample.size { expect decode(saved_sample[..size]) fails NotACount { .. } }
}

test "a file with what no count could have isn't a saved count" {
  (good, bad) = each(
    (`-7}`, `-7},{"product":"tea","at":"west","units":1}`),
    (
      `"at":"west"`,
      `"from":"east","to":"west","units":1},{"product":"tea","from":"east","to":"west"`,
    ),
    (`"at":"west"`, `"at":"north"`),
    (`"at":"west"`, `"from":"north","to":"west"`),
    (`"at":"west"`, `"from":"east","to":"north"`),
    (`"at":"west"`, `"from":"east"`),
    (`"at":"west"`, `"to":"west"`),
    (`"at":"west"`, `"at":"west","from":"east","to":"west"`),
    (`-7`, `-7.5`),
    (`-7`, `"-7"`),
    (`-7`, `null`),
    (`-7`, "{i128.min_value()}"),
    (`-7`, "9".repeat(50)),
    (`"tea":3}`, `"tea":-3}`),
    (`"tea":77`, `"tea":-77`),
    (`"tea":77`, `"tea":9223372036854775808`),
    (`"tea":77`, `"tea":77,"tea":77`),
    (`"east":`, `"west":`),
    (`{"tea":20}`, `null`),
    (`2027-01-09T10:00:00Z`, `yesterday`),
    (`10:00:00Z`, `10:00:00.5Z`),
    (`10:00:00Z`, `10:00:00+01:00`),
  )

  expect decode(saved_sample.replace(good, bad)) fails NotACount { .. }
}
