import ./samples { block_of }

fn two_funds() -> Block { block_of([1, 3], [(2, 500), (1, 510.5)]) }

test "the old module's deal is accepted, and priced" {
  expect Allocation.by_rotation(two_funds()).portions == [
    Portion { quantity: 1, lots: [1, 0], cost: 50_000 },
    Portion { quantity: 2, lots: [1, 1], cost: 101_050 },
  ]
}

fn check(quantities: List<Int>, lots: List<List<Int>>) -> Allocation {
  Allocation.checked(two_funds(), Deal { quantities, lots })
}

test "a deal that breaks a rule is refused" {
  expect check([3], [[2, 1]]) fails :wrong_shape
  expect check([1], [[1, 0], [1, 1]]) fails :wrong_shape
  expect check([1, 2], [[1], [1, 1]]) fails :wrong_shape
  expect check([1, 2], [[2, -1], [0, 2]]) fails :negative_lots
  expect check([1, 1], [[1, 0], [0, 1]]) fails :fill_not_used_up
  expect check([1, 2], [[1, 0], [2, 0]]) fails :fill_not_used_up
  expect check([0, 3], [[1, 0], [1, 1]]) fails :wrong_quantity
  expect check([2, 1], [[2, 0], [0, 1]]) fails :beyond_order
}

test "a deal of huge numbers is refused, and overflows nothing" {
  most = Int.max_value()
  expect check([most, most], [[most, most], [most, most]]) fails :fill_not_used_up
}
