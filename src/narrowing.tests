import ./block { Price }
import ./samples { block_of }

// Each fill is one lot, so the rotation deals them to the funds in turn.
fn dealt(orders: [Count], prices: [Price]) -> Narrowing {
  Narrowing.new(Allocation.by_rotation(block_of(orders, prices.map(price => (Count(1), price)))))
}

fn one_lot(from: Size, to: Size, given: Size, taken: Size) -> Exchange {
  Exchange { from, to, first: Swap { given, taken } }
}

test "an exchange that narrows the spread is made" {
  var narrowing = dealt([2, 2], [500, 501, 502, 503])
  expect narrowing.try_exchange(one_lot(1, 0, given: 3, taken: 2))
  expect narrowing.after.portions.map(portion => portion.lots) == [[1, 0, 0, 1], [0, 1, 1, 0]]
  expect narrowing.spread_before.width(100) == 1 and narrowing.spread_after.width(100) == 0
}

test "an exchange that widens the spread, or only has the funds change places, is refused" {
  var narrowing = dealt([2, 2], [500, 501, 502, 503])
  expect not narrowing.try_exchange(one_lot(1, 0, given: 1, taken: 2))
  second = Swap { given: 1, taken: 0 }
  expect not narrowing.try_exchange(Exchange { ..one_lot(1, 0, given: 3, taken: 2), second })
  expect narrowing.after == narrowing.before
}

test "an exchange that brings two funds closer is refused if it widens the spread" {
  // The averages are 502, 506 and 500. The first two would become 507 and 504.3333.
  var narrowing = dealt([1, 3, 1], [502, 507, 500, 505, 506])
  expect not narrowing.try_exchange(one_lot(1, 0, given: 1, taken: 0))
}

test "when funds tie for the best and the worst, an exchange that evens out two of them is made" {
  var narrowing = dealt([2, 2, 2, 2], [500, 500, 502, 502, 500, 500, 502, 502])
  expect narrowing.try_exchange(one_lot(2, 0, given: 2, taken: 0))
  expect narrowing.spread_after.width(100) == 2
  expect narrowing.try_exchange(one_lot(3, 1, given: 3, taken: 1))
  expect narrowing.spread_after.width(100) == 0
}

test "the outliers are the two best funds and the two worst, of those that have lots" {
  costs: List<(Yen, Int)> = [(503, 1), (0, 0), (1000, 2), (509, 1), (1506, 3), (505, 1), (500, 1)]
  expect find_outliers(costs.map(((cost, lots)) => Purchase { cost, lots })) == [2, 6, 3, 5]
}

test "a fund of another size doesn't define the spread just by having the best average" {
  // The averages are 500, 500, 500 and 510, and the second fund has two lots.
  narrowing = dealt([1, 2, 1, 1], [500, 500, 500, 510, 500])
  expect List.filled_by(4, fund => narrowing.defines_spread(fund)) == [true, false, true, true]
}
