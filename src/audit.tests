import ./helpers/samples { sample_with, tea }

const link: Place = :link(Link { from: "east", to: "west" })

fn findings_after(change: fn(edit Map<Text, Piece>)) -> List<Finding> {
  Audit(sample_with(change)).findings()
}

fn tea_at(place: Place, gain: Int) -> Finding { Finding { product: "tea", place, gain } }

test "nothing is found where the books balance" {
  expect findings_after(_ => {}).is_empty()
}

test "units that vanish at one server and appear at another don't cancel out" {
  findings = findings_after(pieces => {
    pieces["east"].state.held["tea"] -= 4
    pieces["west"].state.sold["tea"] += 4
  })

  expect findings == [tea_at(:server("east"), -4), tea_at(:server("west"), 4)]
}

test "a lost transfer vanishes on its link" {
  expect findings_after(pieces => _ = pieces["west"].logs["east"].transfers.remove(0))
    == [tea_at(link, -5)]
}

test "a transfer that was delivered twice appears on its link" {
  findings = findings_after(pieces => {
    pieces["west"].state.received["east"].units = tea(40)
    pieces["west"].state.held["tea"] += 20
  })

  expect findings == [tea_at(link, 20)]
}

test "a transfer that arrives as another product is found under both" {
  expect findings_after(pieces => pieces["west"].logs["east"].transfers[0].product = "mug")
    == [Finding { product: "mug", place: link, gain: 5 }, tea_at(link, -5)]
}
