import ./samples { block_of }

fn four_fills() -> Block { block_of([9], [(2, 3), (2, 1), (2, 3), (2, 2)]) }

fn yen(amounts: [Int]) -> List<Int> { amounts.map(amount => amount * 10_000) }

test "a cost is listed once, for as long as the fund has a lot of it" {
  block = four_fills()
  var hand = Hand.new(block, [1, 2, 1, 0])
  expect hand.costs == yen([100, 300])

  hand.update(block, [1, 2, 0, 1], 2)
  hand.update(block, [1, 2, 0, 1], 3)
  expect hand.costs == yen([100, 200, 300]) and hand.fill_costing(3_000_000) == 0

  hand.update(block, [0, 2, 0, 1], 0)
  expect hand.costs == yen([100, 200])
}

test "a cost is paired with itself only if the fund has two such lots" {
  var hand = Hand.new(four_fills(), [1, 2, 1, 1])
  hand.index_pairs([1, 2, 1, 1])
  expect hand.pair_costs() == yen([200, 300, 400, 500, 600])
  expect hand.pair_costing([1, 2, 1, 1], 2_000_000) == (1, 1)
  expect hand.pair_costing([1, 2, 1, 1], 4_000_000) == (1, 2)
  expect hand.pair_costing([1, 2, 1, 1], 6_000_000) == (0, 2)

  hand.update(four_fills(), [1, 1, 1, 1], 1)
  hand.index_pairs([1, 1, 1, 1])
  expect hand.pair_costs() == yen([300, 400, 500, 600])
}
