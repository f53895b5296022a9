import ./helpers/samples { sample_with, tea }
import ./selection { Selection }

test "units in transit are counted beside those that are held and sold" {
  totals = add_up(sample_with(_ => {}))
  expect totals.products(Selection([])) == ["mug", "tea"]
  expect totals.held.units("tea") == 76 and totals.sold.units("tea") == 12
  expect totals.in_transit.units("tea") == 12
  expect totals.total("tea") == 100 and totals.stocked.units("tea") == 100
  expect totals.total("mug") == 3
}

test "a product that's only in one column is still listed" {
  totals = add_up(sample_with(pieces => {
    pieces["east"].state.stocked["d"] = 1
    pieces["east"].state.held["c"] = 1
    pieces["east"].state.sold["b"] = 1
    pieces["west"].logs["east"].transfers[0].product = "a"
  }))

  expect totals.products(Selection([])) == ["a", "b", "c", "d", "mug", "tea"]
  expect totals.absent(Selection(["f", "a", "b", "c", "d", "e"])) == ["e", "f"]
}

test "the largest counts add up exactly" {
  totals = add_up(sample_with(pieces => {
    for server in ["east", "west"] { pieces[server].state.held = tea(Int.max_value()) }
  }))

  expect "{totals.total("tea")}" == "18446744073709551638"
}
