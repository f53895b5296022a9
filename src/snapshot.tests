import ./helpers/samples { sample_pieces, sample_with }

const link = Link { from: "east", to: "west" }

fn misfit_after(change: fn(edit Map<Text, Piece>)) -> Misfit? {
  _ = sample_with(change) catch misfit { return misfit }
  none
}

test "pieces that fit are kept as they are" {
  expect assemble("r", ["east", "west"], sample_pieces()).pieces == sample_pieces()
}

test "a state or a log from another round is rejected" {
  expect misfit_after(pieces => pieces["east"].state.round = "q") == :wrong_round("east")
  expect misfit_after(pieces => pieces["west"].logs["east"].round = "q") == :wrong_round("west")
  expect assemble("r", ["east", "west"], sample_pieces("q")) fails :wrong_round("east")
}

test "a transfer that was received or logged before it was sent is rejected" {
  expect misfit_after(pieces => pieces["west"].state.received["east"].last = 4)
    == :received_before_sent(link, 4, 3)
  expect misfit_after(pieces => pieces["east"].state.sent["west"].last = 2)
    == :received_before_sent(link, 3, 2)
}

test "a transfer that would be counted twice is rejected" {
  expect misfit_after(pieces => pieces["west"].state.received["east"].last = 2)
    == :out_of_order(link, 2)
  expect misfit_after(pieces => pieces["west"].logs["east"].transfers[1].number = 2)
    == :out_of_order(link, 2)
}

test "a state that was recorded again after its marker left is rejected" {
  expect misfit_after(pieces => pieces["east"].state.sent["west"].last = 4) == :wrong_marker(link)
}

test "a lost transfer is left for the count to report" {
  expect misfit_after(pieces => _ = pieces["west"].logs["east"].transfers.remove(0)) is none
}

test "each server of the fleet has to give its own piece, and no other server may" {
  expect assemble("r", ["east", "west", "north"], sample_pieces()) fails :no_piece("north")
  expect assemble("r", ["east"], sample_pieces()) fails :not_in_fleet("west")
  expect misfit_after(pieces => pieces["west"] = pieces["east"]) == :wrong_server("west", "east")
}

test "a link needs both of its ends, and a log" {
  expect misfit_after(pieces => pieces["east"].state.sent.clear()) == :one_ended(link)
  expect misfit_after(pieces => pieces["west"].state.received.clear()) == :one_ended(link)
  expect misfit_after(pieces => pieces["west"].logs.clear()) == :no_log(link)
}
