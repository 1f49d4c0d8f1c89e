fn order(lots: Count) -> Order { Order { fund: "A", lots } }
fn fill(lots: Count, price: Price) -> Fill { Fill { id: "F", lots, price } }

test "a block may be filled in part or in full, but no further" {
  expect Block.new(100, [order(2), order(1)], [fill(1, 500)]).fills.size == 1
  expect Block.new(100, [order(2), order(1)], [fill(1, 500), fill(2, 501)]).fills.size == 2
  expect Block.new(100, [order(2), order(1)], [fill(2, 500), fill(2, 501)]) fails :overfilled
}

expect Block.new(100, [order(1)], []) fails :no_fills
expect Block.new(100, [], [fill(1, 500)]) fails :overfilled

test "totals that can't be counted are refused" {
  most = Int.max_value()
  expect Block.new(1, [order(most)], [fill(most, 0.0001)]).fills.size == 1
  expect Block.new(1, [order(most)], [fill(most - 1, 0.0001), fill(1, 0.0002)]) fails :too_costly
  expect Block.new(1, [order(most), order(1)], [fill(1, 1)]) fails :too_many_shares
  expect Block.new(2, [order(most)], [fill(1, 1)]) fails :too_many_shares
  expect Block.new(1, [order(most)], [fill(most, 1), fill(most, 1)]) fails :overfilled
}
