fn bought(cost: Yen, lots: Int) -> Purchase { Purchase { cost, lots } }

test "the spread runs from the best average to the worst, and skips a fund with no lots" {
  spread = Spread.of([bought(0, 0), bought(150_300, 3), bought(50_000, 1), bought(100_500, 2)])
  expect spread == Spread { best: bought(50_000, 1), worst: bought(100_500, 2) }
  expect spread.width(100) == 2.5
}

expect Spread.of([bought(50_000, 1)]).width(100) == 0

test "what's shown is rounded half up" {
  expect bought(200, 3).average_price(100) == 0.6667
  expect bought(0.005, 1).average_price(100) == 0.0001
  expect bought(0, 0).average_price(100) is none
  expect Spread.of([bought(100, 3), bought(200, 3)]).width(100) == 0.3333
}

test "spreads that round to the same width are still told apart" {
  lots = 1_000_000_000_000
  narrow = Spread.of([bought(1, 1), bought(Yen(lots) + 0.0001, lots)])
  wide = Spread.of([bought(1, 1), bought(Yen(lots) + 0.0002, lots)])
  expect narrow.width(1) == wide.width(1)
  expect narrow.is_narrower_than(wide)
  expect not wide.is_narrower_than(narrow) and not wide.is_narrower_than(wide)
}
