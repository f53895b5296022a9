const state_line = `{"type":"state","round":"r","server":"east","stocked":{"tea":9},`
  + `"held":{"tea":4},"sold":{},"sent":{"west":{"last":1,"units":{"tea":5}}},"received":{}}`

test "a state is read and written in the documented form" {
  expect json.encode(json.decode<Reply>(state_line)) == state_line
}

test "a start is written in the documented form" {
  expect json.encode(Request.start(Start { round: "R" })) == `{"type":"start","round":"R"}`
}

test "a refusal is read in the documented form" {
  expect json.decode<Reply>(`{"type":"spoiled","reason":"x"}`) == :gave_up(GaveUp { reason: "x" })
}

test "a state with an impossible, ambiguous or absent count is refused" {
  held = each(
    `"held":{"tea":-1},`,
    `"held":{"tea":1.5},`,
    `"held":{"tea":9223372036854775808},`,
    `"held":{"tea":4,"tea":1},`,
    `"held":null,`,
    "",
  )
  expect json.decode<Reply>(state_line.replace(`"held":{"tea":4},`, held)) fails json.Error { .. }
}
