// An allocation that's being improved, beside the one that it started from. The search may propose
// any exchange, but only this module can make one, so the claims here don't depend on the search.
import ./allocation { Allocation, Portion, Swap, can_give, can_give_two }
import ./block { Count, Yen }
import ./spread { Spread, is_no_wider, is_spread_of, transferred }

pub type Narrowing {
  pub readonly before: Allocation,
  pub readonly after: Allocation,
  pub readonly spread_before: Spread,
  pub readonly spread_after: Spread,
}
  // The fills are the same, and each fund keeps its quantity.
  claim @after.block == @before.block
  claim every fund, portion in @after.portions {
    portion.quantity == @before.portions[fund].quantity
  }

  // The spreads are the true ones, and the gap never widens.
  claim is_spread_of(@spread_before, @before.purchases())
  claim is_spread_of(@spread_after, @after.purchases())
  claim is_no_wider(@spread_after, @spread_before)

pub fn Narrowing.new(start: Allocation) -> Narrowing {
  claim result.before == start and result.after == start

  spread = Spread.of(start.purchases())
  Narrowing { before: start, after: start, spread_before: spread, spread_after: spread }
}

// An exchange of one lot or two between two funds, which is made `times` times over.
pub data Exchange { from: Size, to: Size, first: Swap, second: Swap? = none, times: Count = 1 }
  where from != to

// Both funds have the lots that they're to give up.
pub spec fn Exchange.is_possible(self, portions: [Portion]) -> Bool {
  @from < portions.size
    and @to < portions.size
    and if @second is some(second) {
      can_give_two(portions[@from].lots, @first.given, second.given, @times)
        and can_give_two(portions[@to].lots, @first.taken, second.taken, @times)
    } else {
      can_give(portions[@from].lots, @first.given, @times)
        and can_give(portions[@to].lots, @first.taken, @times)
    }
}

pub spec fn Exchange.touches(self, fill: Int) -> Bool {
  fill == @first.given
    or fill == @first.taken
    or @second is some(second) and (fill == second.given or fill == second.taken)
}

// Makes the exchange if it narrows the spread. It also makes one that leaves the spread as it is
// and brings the two funds' averages closer, since several funds may share the worst average, and
// then no single exchange can narrow anything.
pub fn Narrowing.try_exchange(edit self, exchange: Exchange) -> Bool {
  proved require exchange.is_possible(@after.portions)
  claim @before == old @before
  claim every fund, portion in @after.portions {
    every fill, lots in portion.lots {
      (fund == exchange.from or fund == exchange.to) and exchange.touches(fill)
        or lots == (old @after).portions[fund].lots[fill]
    }
  }

  claim is_no_wider(@spread_after, old @spread_after)
  claim if not result { self == old self }

  Exchange { from, to, first, second, times } = exchange
  var transfer = first.transfer(@after.block, times)
  if second is some(swap) { transfer += swap.transfer(@after.block, times) }
  spread = @improved_spread(from, to, transfer) else return false

  @after.swap(from, to, first, times)
  if second is some(swap) { @after.swap(from, to, swap, times) }
  @spread_after = spread
  true
}

// The spread once this cost has passed between two funds, or none if that's no improvement.
fn Narrowing.improved_spread(self, from: Size, to: Size, transfer: Yen) -> Spread? {
  require from != to
  claim if result is some(spread) {
    is_no_wider(spread, @spread_after)
      and is_spread_of(spread, transferred(@after.purchases(), from, to, transfer))
  }

  pair = [@after.portions[from].purchase(), @after.portions[to].purchase()]
  new_pair = transferred(pair, 0, 1, transfer)
  is_closer = Spread.of(new_pair).is_narrower_than(Spread.of(pair))

  // Most exchanges leave both ends of the spread alone, so they needn't look at the other funds.
  if not @is_at_an_end(from) and not @is_at_an_end(to) {
    stays_inside = @spread_after.covers(new_pair[0]) and @spread_after.covers(new_pair[1])
    return if is_closer and stays_inside { @spread_after } else { none }
  }

  spread = Spread.of(transferred(@after.purchases(), from, to, transfer))
  if @spread_after.is_narrower_than(spread) { return none }
  if is_closer or spread.is_narrower_than(@spread_after) { spread } else { none }
}

// An exchange can only narrow the spread if this is true of one of its funds.
pub fn Narrowing.is_at_an_end(self, fund: Size) -> Bool {
  purchase = @after.portions[fund].purchase()
  purchase == @spread_after.best or purchase == @spread_after.worst
}
