// A block trade: what each fund ordered, and the pieces in which the order was filled.

// The exchange's smallest tick is 0.1 yen, but a trade outside the auction may have four places.
pub type Yen = Decimal(4)
pub type Price = Yen where it > 0, "must be more than 0"
pub type Count = Int where it >= 1, "must be 1 or more"

pub data Order { fund: Text, lots: Count }
pub data Fill { id: Text, lots: Count, price: Price }

pub type Block {
  pub readonly lot_size: Count,  // in shares
  pub readonly orders: List<Order>,
  pub readonly fills: List<Fill>,
}
  claim @fills.size > 0

  // Its totals fit in an Int, and so does any part of them.
  claim @orders.sum(order => order.lots) <= Int.max_value()
  claim @fills.sum(fill => fill.lots * (fill.price.units * @lot_size)) <= Int.max_value()
  claim every fill in @fills { fill.price.units * @lot_size <= Int.max_value() }

pub table Problem | message: Str {
  no_fills        | "there are no fills to share out"
  overfilled      | "the fills add up to more shares than the funds ordered"
  too_many_shares | "the orders add up to more shares than can be counted"
  too_costly      | "the fills cost more than can be counted, which is about 922 trillion yen"
}

// Refuses a block whose total shares or cost wouldn't fit in an Int, so that any part of it fits.
pub fn Block.new(lot_size: Count, take orders: List<Order>, take fills: List<Fill>) -> Block {
  claim succeeds
    == (fills.size > 0
      and fills.sum(fill => fill.lots) <= orders.sum(order => order.lots)
      and orders.sum(order => order.lots) * lot_size <= Int.max_value()
      and fills.sum(fill => fill.lots * lot_size * fill.price.units) <= Int.max_value())
  claim if succeeds {
    result.lot_size == lot_size and result.orders == orders and result.fills == fills
  }

  if fills.is_empty() { fail Problem.no_fills }

  ordered_lots = orders.sum(order => i128(order.lots))
  if ordered_lots > Int.max_value() / lot_size { fail Problem.too_many_shares }
  if fills.sum(fill => i128(fill.lots)) > ordered_lots { fail Problem.overfilled }

  cost = fills.sum(fill => i128(fill.lots * lot_size) * fill.price.units)
  if cost > Int.max_value() { fail Problem.too_costly }

  Block { lot_size, orders, fills }
}

// What some lots of one fill cost.
pub fn Block.cost_of(self, fill: Size, lots: Int) -> Yen {
  claim result.units == lots * lot_cost(self, fill)

  @fills[fill].price * @lot_size * lots
}

// The spec functions count money in a Yen's units, which are ten-thousandths of a yen.
pub spec fn lot_cost(block: Block, fill: Int) -> Int {
  if block.fills.get(fill) is some(found) { found.price.units * block.lot_size } else { 0 }
}

pub spec fn total_cost(block: Block) -> Int {
  block.fills.sum(fill => fill.lots * (fill.price.units * block.lot_size))
}
