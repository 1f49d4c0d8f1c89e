// Facts about a fund's cost, and why any part of a block can be counted if the whole can.
part of allocation

proof fn two_items_fit(items: [Int], a: Int, b: Int) {
  require 0 <= a < items.size, 0 <= b < items.size, every item in items { item >= 0 }
  claim items[a] <= items.sum()
  claim a == b or items[a] + items[b] <= items.sum()
}

// The lots that a fund can give up cost no more than all of its lots do.
pub proof fn part_of_cost(block: Block, lots: [Lots], first: Int, second: Int, times: Int) {
  require lots.size == block.fills.size, times >= 0, can_give(lots, first, times)
  claim 0 <= times * lot_cost(block, first) <= exact_cost(block, lots)
  claim if can_give_two(lots, first, second, times) {
    times * lot_cost(block, first) + times * lot_cost(block, second) <= exact_cost(block, lots)
  }

  costs = range_list(0, lots.size).map(fill => lots[fill] * lot_cost(block, fill))
  prove costs.sum() == exact_cost(block, lots)
  two_items_fit(costs, first, first)
  if can_give_two(lots, first, second, times) {
    two_items_fit(costs, first, second)
    mul_monotonic(
      if first == second { 2 * times } else { times },
      lots[second],
      lot_cost(block, second),
    )
  }
}

pub proof fn two_funds_fit(allocation: Allocation, a: Int, b: Int) {
  require 0 <= a < allocation.portions.size, 0 <= b < allocation.portions.size, a != b
  claim allocation.portions[a].cost.units >= 0 and allocation.portions[b].cost.units >= 0
  claim allocation.portions[a].cost.units + allocation.portions[b].cost.units <= Int.max_value()
  claim allocation.portions[a].quantity + allocation.portions[b].quantity <= Int.max_value()

  prove every portion in allocation.portions { exact_cost(allocation.block, portion.lots) >= 0 }

  two_items_fit(allocation.portions.map(portion => portion.cost.units), a, b)
  two_items_fit(allocation.block.orders.map(order => Int(order.lots)), a, b)
}

pub proof fn some_fund_has_lots(allocation: Allocation) {
  claim any portion in allocation.portions { portion.quantity > 0 }

  prove handed_out(allocation.portions, 0) > 0
}

proof fn cost_follows_one_fill(block: Block, lots: [Lots], new_lots: [Lots], fill: Int) {
  require 0 <= fill < lots.size, new_lots.size == lots.size
  require every other in 0..lots.size { other == fill or new_lots[other] == lots[other] }
  claim exact_cost(block, new_lots)
    == exact_cost(block, lots) + (new_lots[fill] - lots[fill]) * lot_cost(block, fill)
}

// Every share costs at least one unit, so the shares can be counted if their cost can.
pub proof fn shares_fit(allocation: Allocation) {
  spec lot_size = allocation.block.lot_size
  claim every portion in allocation.portions {
    0 <= portion.quantity * lot_size <= portion.cost.units
      and (portion.quantity > 0 or portion.cost.units == 0)
  }

  claim 0
    < allocation.portions.sum(portion => portion.quantity * lot_size)
    <= total_cost(allocation.block)

  prove every portion in allocation.portions {
    0 <= portion.quantity * lot_size <= portion.cost.units
      and (portion.quantity > 0 or portion.cost.units == 0)
  } by {
    shares_within_cost(allocation.block, portion.lots)
  }
}

proof fn shares_within_cost(block: Block, lots: [Lots]) {
  require lots.size <= block.fills.size
  claim 0 <= lots.sum() * block.lot_size <= exact_cost(block, lots)
  claim lots.sum() > 0 or exact_cost(block, lots) == 0

  if lots.size > 0 {
    last = lots.size - 1
    shares_within_cost(block, lots[..last])
    prove exact_cost(block, lots)
      == exact_cost(block, lots[..last]) + lots[last] * lot_cost(block, last)
  }
}
