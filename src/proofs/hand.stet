// Why the sums of a hand's costs are the costs of its pairs of lots.
part of hand

proof fn pairs_fit(block: Block, lots: [Lots]) {
  require lots.size == block.fills.size, exact_cost(block, lots) <= Int.max_value()
  claim every first in 0..lots.size {
    every second in 0..lots.size {
      if can_give_two(lots, first, second, 1) {
        lot_cost(block, first) + lot_cost(block, second) <= Int.max_value()
      }
    }
  } by {
    part_of_cost(block, lots, first, second, 1)
  }
}

proof fn sums_are_pair_costs(hand: Hand, totals: [Int]) {
  require is_rising(totals)
  require every total in totals { has_pair_costing(hand.block, hand.lots, total) }
  require every j in 0..hand.costs.size {
    (hand.two_fills_costing(hand.lots, hand.costs[j]) is none
        or totals.has(hand.costs[j] + hand.costs[j]))
      and every i in 0..j { totals.has(hand.costs[i] + hand.costs[j]) }
  }

  claim are_pair_costs(totals, hand.block, hand.lots)
}
