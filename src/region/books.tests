const most = Int.max_value()

fn tea(units: Units) -> Counts { Map.of_pairs([("tea", units)]) }

test "a transfer that there's no room for is refused, and can come again" {
  var books = Books("east", ["west"], tea(most))
  transfer = Transfer { number: 1, product: "tea", units: 1 }
  expect books.receive("west", transfer) fails error.Error { .. }
  books.sell("tea")
  expect books.receive("west", transfer) and books.held == tea(most)
}

test "a trade that the books have no room for isn't made" {
  var books = Books("east", ["west"], tea(9))
  books.sold = tea(most)
  books.sent["west"] = each(Flow { last: most, units: tea(0) }, Flow { last: 1, units: tea(most) })
  books.sell("tea")
  books.pass_on("west", "tea", 1)
  expect books.held == tea(9) and books.outboxes["west"].is_empty()
}
