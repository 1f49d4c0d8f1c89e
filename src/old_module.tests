// These tests call the real Python.

test "a complete order is dealt a lot at a time, and the turn carries over between fills" {
  expect OldModule.deal([1, 2, 4], [2, 2, 3])
    == Deal { quantities: [1, 2, 4], lots: [[1, 0, 0], [1, 1, 0], [0, 1, 3]] }
}

test "a partly filled order is shared in proportion, and spare lots go to the largest remainders" {
  expect OldModule.deal([10, 20, 70], [10]).quantities == [1, 2, 7]
  expect OldModule.deal([10, 20, 70], [4]).quantities == [0, 1, 3]
}

test "a tie for a spare lot goes to the fund that's listed first" {
  expect OldModule.deal([5, 5, 5], [2]).quantities == [1, 1, 0]
}

test "a huge fill isn't dealt lot by lot" {
  trillion = 1_000_000_000_000
  expect OldModule.deal([trillion, 3], [trillion + 3]).lots == [[trillion], [3]]
}

test "an overfilled order is refused" {
  expect OldModule.deal([1], [2]) fails glue.LibraryError { .. }
}

type FewLots = Int where 1 <= it <= 12

fn deal_lot_by_lot(quantities: [Int], fills: [Int]) -> List<List<Int>> {
  var dealt = List.filled(quantities.size, List.filled(fills.size, 0)), turn = 0
  for fill, lots in fills {
    for _ in 0..lots {
      while dealt[turn].sum() == quantities[turn] { turn = (turn + 1) % quantities.size }
      dealt[turn][fill] += 1
      turn = (turn + 1) % quantities.size
    }
  }

  dealt
}

test "each fund is within a lot of its exact share, and is dealt as if lot by lot" (
  orders: List<FewLots>,
  pieces: List<FewLots>,
) {
  ordered = orders.map(lots => Int(lots))
  var fills = pieces.map(lots => Int(lots))
  while fills.sum() > ordered.sum() { _ = fills.pop() }

  deal = OldModule.deal(ordered, fills)
  expect deal.quantities.sum() == fills.sum()
  for fund, quantity in deal.quantities {
    expect (quantity * ordered.sum() - ordered[fund] * fills.sum()).abs() < ordered.sum()
  }

  expect deal.lots == deal_lot_by_lot(deal.quantities, fills)
}
