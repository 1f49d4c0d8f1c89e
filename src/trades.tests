import ./samples { block_of }

test "fills at one price are merged, and the prices go from low to high" {
  block = block_of([20], [(3, 1000.5), (3, 999), (3, 20), (3, 1000.5), (3, 1000.5001), (3, 999)])
  expect trades_of(block, [1, 0, 0, 3, 1, 2]) == [
    Trade { price: 999, shares: 200 },
    Trade { price: 1000.5, shares: 400 },
    Trade { price: 1000.5001, shares: 100 },
  ]

  expect trades_of(block, [0, 0, 0, 0, 0, 0]) == []
}
