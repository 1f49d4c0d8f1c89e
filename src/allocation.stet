// Which fund gets which lots. The claims on Allocation hold for every one that the program has,
// whether it came from Python or from the search. Funds and fills are known by their positions.
part proofs/allocation

import ./block { Block, Yen, lot_cost, total_cost }
import ./old_module { Deal, OldModule }
import ./spread { Purchase, transferred }

pub type Lots = Int where it >= 0

// One fund's part of the block. `lots` says how many it gets from each fill.
pub data Portion { quantity: Lots, lots: List<Lots>, cost: Yen }

pub type Allocation { pub readonly block: Block, pub readonly portions: List<Portion> }
  claim @portions.size == @block.orders.size
  claim every portion in @portions { portion.lots.size == @block.fills.size }

  // Each fund receives exactly its quantity, which is no more than it ordered.
  claim every portion in @portions { portion.lots.sum() == portion.quantity }
  claim every fund, portion in @portions { portion.quantity <= @block.orders[fund].lots }

  // Every fill is used up exactly.
  claim every at, fill in @block.fills { handed_out(@portions, at) == fill.lots }

  // Each fund pays for just the lots that it gets, and together they pay what the fills cost.
  claim every portion in @portions { portion.cost.units == exact_cost(@block, portion.lots) }
  claim @portions.sum(portion => portion.cost.units) == total_cost(@block)

// A fund with these lots can give up `times` lots of this fill.
pub spec fn can_give(lots: [Lots], fill: Int, times: Int) -> Bool {
  0 <= fill < lots.size and lots[fill] >= times
}

// The same for a lot of each of two fills, which may be the same fill.
pub spec fn can_give_two(lots: [Lots], first: Int, second: Int, times: Int) -> Bool {
  can_give(lots, first, times)
    and can_give(lots, second, if first == second { 2 * times } else { times })
}

spec fn lots_from(portion: Portion, fill: Int) -> Int { portion.lots.get(fill) else 0 }

spec fn handed_out(portions: [Portion], fill: Int) -> Int {
  portions.sum(portion => lots_from(portion, fill))
}

// What a fund's lots cost, in a Yen's units. `lots` says how many it has from each fill.
pub spec fn exact_cost(block: Block, lots: [Lots]) -> Int {
  range_list(0, lots.size).sum(fill => lots[fill] * lot_cost(block, fill))
}

pub table WrongDeal | message: Str {
  wrong_shape       | "it doesn't list each fund and each fill once"
  negative_lots     | "it deals a negative number of lots"
  wrong_quantity    | "a fund isn't dealt its quantity"
  beyond_order      | "a fund gets more than it ordered"
  fill_not_used_up  | "a fill isn't used up exactly"
}

spec fn is_as_dealt(portions: [Portion], deal: Deal) -> Bool {
  deal.quantities.size == portions.size
    and deal.lots.size == portions.size
    and every fund, portion in portions {
      portion.quantity == deal.quantities[fund] and portion.lots == deal.lots[fund]
    }
}

// Rules 1 and 2 of NOTES.md, for numbers that haven't been checked.
spec fn is_right(deal: Deal, block: Block) -> Bool {
  deal.quantities.size == block.orders.size
    and deal.lots.size == block.orders.size
    and every row in deal.lots {
      row.size == block.fills.size and every lots in row { lots >= 0 }
    }
    and every fund, row in deal.lots {
      row.sum() == deal.quantities[fund] and deal.quantities[fund] <= block.orders[fund].lots
    }
    and every at, fill in block.fills { deal.lots.sum(row => row.get(at) else 0) == fill.lots }
}

// Has the old module deal out the block.
pub fn Allocation.by_rotation(block: Block) -> Allocation {
  // It's asked once, about this block's own orders and fills, in their own order.
  claim OldModule.deal.calls.size == 1
  claim before OldModule.deal(ordered, filled) {
    ordered == block.orders.map(order => Int(order.lots))
      and filled == block.fills.map(fill => Int(fill.lots))
  }

  // The result is that deal, and a right one is never refused.
  claim every OldModule.deal(_, _) returned deal { succeeds == is_right(deal, block) }
  claim if succeeds { result.block == block }
  claim if succeeds {
    any OldModule.deal(_, _) returned deal { is_as_dealt(result.portions, deal) }
  }

  ordered = block.orders.map(order => Int(order.lots))
  filled = block.fills.map(fill => Int(fill.lots))
  Allocation.checked(block, OldModule.deal(ordered, filled))
}

pub fn Allocation.checked(block: Block, deal: Deal) -> Allocation {
  claim never panics
  claim succeeds == is_right(deal, block)
  claim if succeeds { result.block == block }
  claim if succeeds { is_as_dealt(result.portions, deal) }

  if deal.quantities.size != block.orders.size
      or deal.lots.size != block.orders.size
      or deal.lots.any(row => row.size != block.fills.size) {
    fail WrongDeal.wrong_shape
  }

  // The fills are checked first, since the costs are only known to fit once they're right.
  for at, fill in block.fills {
    invariant every row in deal.lots {
      every done in 0..at { 0 <= row[done] <= block.fills[done].lots }
    }

    if deal.lots.any(row => row[at] < 0) { fail WrongDeal.negative_lots }
    if deal.lots.sum(row => i128(row[at])) != fill.lots { fail WrongDeal.fill_not_used_up }
  }

  var portions = List<Portion>()
  for fund, row in deal.lots {
    invariant every at in 0..block.fills.size {
      handed_out(portions, at) == deal.lots[..fund].sum(done => done[at])
    }

    quantity = deal.quantities[fund]
    if row.sum(count => i128(count)) != quantity { fail WrongDeal.wrong_quantity }
    if quantity > block.orders[fund].lots { fail WrongDeal.beyond_order }
    lots = row.map(count => Lots(count))
    portions.push(Portion { quantity, lots, cost: cost_of_lots(block, lots) })
  }

  proof costs_add_up(block, portions)
  Allocation { block, portions }
}

fn cost_of_lots(block: Block, lots: [Lots]) -> Yen {
  proved require lots.size == block.fills.size
  proved require every fill, count in lots { count <= block.fills[fill].lots }
  claim never panics
  claim result.units == exact_cost(block, lots)

  var cost = Yen(0)
  for fill, count in lots {
    invariant 0
      <= cost.units
      <= block.fills[..fill].sum(done => done.lots * (done.price.units * block.lot_size))

    cost += block.cost_of(fill, count)
  }

  cost
}

pub fn Portion.purchase(self) -> Purchase { Purchase { cost: @cost, lots: @quantity } }

pub fn Allocation.purchases(self) -> List<Purchase> {
  // The claims about the spread are made of this list, so it has to be the funds' own figures.
  claim result.size == @portions.size
  claim every fund, portion in @portions {
    result[fund].cost == portion.cost and result[fund].lots == portion.quantity
  }

  @portions.map(portion => portion.purchase())
}

// One fund gives another a lot of one fill, and takes a lot of another fill in return.
pub data Swap { given: Size, taken: Size }

// The cost that passes from the first fund to the second, if they make this swap `times` times.
pub fn Swap.transfer(self, block: Block, times: Lots) -> Yen {
  proved require @given < block.fills.size and times * lot_cost(block, @given) <= Int.max_value()
  proved require @taken < block.fills.size and times * lot_cost(block, @taken) <= Int.max_value()
  claim never panics

  block.cost_of(@given, times) - block.cost_of(@taken, times)
}

// A fund's lots once it has given up `times` lots of one fill, and taken as many of another.
pub spec fn is_traded(after: [Lots], before: [Lots], given: Int, taken: Int, times: Int) -> Bool {
  after.size == before.size and every fill in 0..before.size {
    after[fill]
      == before[fill]
        + (if fill == taken { times } else { 0 })
        - (if fill == given { times } else { 0 })
  }
}

pub fn Allocation.swap(edit self, from: Size, to: Size, swap: Swap, times: Lots) {
  require from != to
  proved require from < @portions.size and can_give(@portions[from].lots, swap.given, times)
  proved require to < @portions.size and can_give(@portions[to].lots, swap.taken, times)
  claim never panics
  claim @block == old @block
  claim is_traded(@portions[from].lots, old @portions[from].lots, swap.given, swap.taken, times)
  claim is_traded(@portions[to].lots, old @portions[to].lots, swap.taken, swap.given, times)
  claim every fund, portion in @portions {
    fund == from or fund == to or portion == (old @portions)[fund]
  }

  claim @purchases() == old transferred(@purchases(), from, to, swap.transfer(@block, times))

  proof {
    two_funds_fit(self, from, to)
    part_of_cost(@block, @portions[from].lots, swap.given, swap.given, times)
    part_of_cost(@block, @portions[to].lots, swap.taken, swap.taken, times)
  }

  @portions[from].trade(@block, swap.given, swap.taken, times)
  @portions[to].trade(@block, swap.taken, swap.given, times)
}

fn Portion.trade(edit self, block: Block, given: Size, taken: Size, lots: Lots) {
  proved require @lots.size == block.fills.size and @lots.sum() == @quantity
  proved require can_give(@lots, given, lots) and taken < @lots.size
  proved require lots * lot_cost(block, given) <= @cost.units
  proved require @cost.units + lots * lot_cost(block, taken) <= Int.max_value()
  claim never panics
  claim @quantity == old @quantity and @lots.size == old @lots.size
  claim @lots.sum() == old @lots.sum()
  claim @cost.units == old @cost.units + lots * (lot_cost(block, taken) - lot_cost(block, given))
  claim exact_cost(block, @lots) - @cost.units == old (exact_cost(block, @lots) - @cost.units)
  claim is_traded(@lots, old @lots, given, taken, lots)

  spec start = @lots
  @lots[given] -= lots
  @cost -= block.cost_of(given, lots)
  proof cost_follows_one_fill(block, start, @lots, given)

  spec halfway = @lots
  @lots[taken] += lots
  @cost += block.cost_of(taken, lots)
  proof cost_follows_one_fill(block, halfway, @lots, taken)
}

// The same costs are added up by fund and by fill.
proof fn costs_add_up(block: Block, portions: [Portion]) {
  require every portion in portions { portion.lots.size == block.fills.size }
  require every portion in portions { portion.cost.units == exact_cost(block, portion.lots) }
  require every at, fill in block.fills { handed_out(portions, at) == fill.lots }
  claim portions.sum(portion => portion.cost.units) == total_cost(block)

  fills = range_list(0, block.fills.size)

  sum_by_rows_or_columns(
    portions,
    fills,
    (portion, fill) => lots_from(portion, fill) * lot_cost(block, fill),
    portion => portion.cost.units,
    fill => handed_out(portions, fill) * lot_cost(block, fill),
  )
}
