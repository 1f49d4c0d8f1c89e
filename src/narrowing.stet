// An allocation that's being improved, beside the one that it started from. The search may propose
// any change, but only this module can make one, so the claims here don't depend on the search.
part proofs/narrowing, proofs/progress

import ./allocation {
  Allocation, Portion, Swap, can_give, can_give_two, part_of_cost, some_fund_has_lots,
  two_funds_fit,
}
import ./block { Block, Count, Yen, lot_cost }
import ./fraction { Fraction, gap_shrinks, order_is_transitive }
import ./spread {
  Purchase, Spread, costs_no_more_per_lot, denominator, is_no_wider, is_spread_of, numerator,
  transferred,
}

pub type Narrowing {
  pub readonly before: Allocation,
  pub readonly after: Allocation,
  pub readonly spread_before: Spread,
  pub readonly spread_after: Spread,

  // A few funds from each end of the spread. They only save time, so any funds would do.
  outliers: List<Size>,
}
  // The fills are the same, and each fund keeps its quantity.
  claim @after.block == @before.block
  claim every fund, portion in @after.portions {
    portion.quantity == @before.portions[fund].quantity
  }

  // The spreads are the true ones, and the gap never widens.
  claim is_spread_of(@spread_before, @before.purchases())
  claim is_spread_of(@spread_after, @after.purchases())
  claim is_no_wider(@spread_after, @spread_before)

  claim every fund in @outliers { fund < @after.portions.size }

pub fn Narrowing.new(take start: Allocation) -> Narrowing {
  claim never panics
  claim result.before == start and result.after == start

  proof some_fund_has_lots(start)
  spread = Spread.of(start.purchases())
  outliers = find_outliers(start.purchases())
  Narrowing { before: start, after: start, spread_before: spread, spread_after: spread, outliers }
}

// The two funds with the best averages, and the two with the worst.
fn find_outliers(purchases: [Purchase]) -> List<Size> {
  claim never panics
  claim every fund in result { fund < purchases.size }

  var best = List<Size>(), worst = List<Size>()
  for fund, purchase in purchases {
    if purchase.lots == 0 { continue }
    best.insert(best.count(other => not purchase.is_cheaper_than(purchases[other])), fund)
    best.truncate(2)
    worst.insert(worst.count(other => not purchases[other].is_cheaper_than(purchase)), fund)
    worst.truncate(2)
  }

  best + worst
}

// An exchange of one lot or two between two funds, which is made `times` times over.
pub data Exchange { from: Size, to: Size, first: Swap, second: Swap? = none, times: Count = 1 }
  where from != to

// Both funds have the lots that they're to give up.
pub spec fn Exchange.is_possible(self, portions: [Portion]) -> Bool {
  @from < portions.size
    and @to < portions.size
    and if @second is some(second) {
      can_give_two(portions[@from].lots, @first.given, second.given, @times)
        and can_give_two(portions[@to].lots, @first.taken, second.taken, @times)
    } else {
      can_give(portions[@from].lots, @first.given, @times)
        and can_give(portions[@to].lots, @first.taken, @times)
    }
}

pub spec fn Exchange.touches(self, fill: Int) -> Bool {
  fill == @first.given
    or fill == @first.taken
    or @second is some(second) and (fill == second.given or fill == second.taken)
}

// The cost that passes from `from` to `to`.
pub spec fn Exchange.transfer(self, block: Block) -> Int {
  first = lot_cost(block, @first.given) - lot_cost(block, @first.taken)
  second = if @second is some(swap) {
    lot_cost(block, swap.given) - lot_cost(block, swap.taken)
  } else {
    0
  }

  @times * (first + second)
}

pub spec fn Narrowing.has_lots(self, fund: Int) -> Bool {
  0 <= fund < @after.portions.size and @after.portions[fund].quantity > 0
}

pub spec fn Narrowing.can_trade(self, from: Int, to: Int) -> Bool {
  from != to and @has_lots(from) and @has_lots(to)
}

// What a fund would pay for each lot, once `transfer` had passed from one fund to another.
pub spec fn Narrowing.average_after(
  self,
  fund: Int,
  from: Int,
  to: Int,
  transfer: Int,
) -> Fraction {
  portion = @after.portions.get(fund) else return Fraction { top: 0, bottom: 0 }
  change = if fund == from { -transfer } else if fund == to { transfer } else { 0 }
  Fraction { top: portion.cost.units + change, bottom: portion.quantity }
}

pub spec fn Narrowing.are_closer_than_spread(self, high: Fraction, low: Fraction) -> Bool {
  width = Fraction { top: numerator(@spread_after), bottom: denominator(@spread_after) }
  not width.is_at_most(high.minus(low))
}

// The transfer would leave every two funds' averages closer than the best and the worst are now.
pub spec fn Narrowing.is_narrowed_by(self, from: Int, to: Int, transfer: Int) -> Bool {
  every a in 0..@after.portions.size {
    every b in 0..@after.portions.size {
      if @has_lots(a) and @has_lots(b) {
        @are_closer_than_spread(
          @average_after(a, from, to, transfer),
          @average_after(b, from, to, transfer),
        )
      }
    }
  }
}

// After the transfer, `from` would still pay at least as much for each lot as `to`.
pub spec fn Narrowing.stays_dearer(self, from: Int, to: Int, transfer: Int) -> Bool {
  @average_after(to, from, to, transfer).is_at_most(@average_after(from, from, to, transfer))
}

// The transfer moves two funds' averages toward each other, and not past each other.
pub spec fn Narrowing.is_evened_out_by(self, from: Int, to: Int, transfer: Int) -> Bool {
  transfer > 0 and @stays_dearer(from, to, transfer)
}

// Makes the exchange if it narrows the spread. It also makes one that leaves the spread as it is
// and brings the two funds' averages closer, since several funds may share the worst average, and
// then no single exchange can narrow anything.
pub fn Narrowing.try_exchange(edit self, exchange: Exchange) -> Bool {
  proved require exchange.is_possible(@after.portions)
  claim never panics
  claim @before == old @before
  claim every fund, portion in @after.portions {
    every fill, lots in portion.lots {
      (fund == exchange.from or fund == exchange.to) and exchange.touches(fill)
        or lots == (old @after).portions[fund].lots[fill]
    }
  }

  claim is_no_wider(@spread_after, old @spread_after)
  claim if result { @is_further_than(old self) } else { self == old self }

  // It never refuses an exchange that narrows the spread, or that evens out its two funds.
  claim if not result {
    not @is_narrowed_by(exchange.from, exchange.to, exchange.transfer(@after.block))
      and not @is_evened_out_by(exchange.from, exchange.to, exchange.transfer(@after.block))
  }

  spec earlier = self
  proof exchange_fits(@after, exchange)
  Exchange { from, to, first, second, times } = exchange
  var transfer = first.transfer(@after.block, times)
  if second is some(swap) { transfer += swap.transfer(@after.block, times) }
  spread = @improved_spread(from, to, transfer) else return false

  @after.swap(from, to, first, times)
  if second is some(swap) { @after.swap(from, to, swap, times) }
  @spread_after = spread
  if @outliers.has(from) or @outliers.has(to) { @outliers = find_outliers(@after.purchases()) }
  proof exchange_makes_progress(earlier, self, from, to, transfer.units)
  true
}

pub spec fn has_same_quantities(a: Allocation, b: Allocation) -> Bool {
  a.block == b.block
    and every fund, portion in a.portions { portion.quantity == b.portions[fund].quantity }
}

// Takes the outcome of several exchanges, if together they narrow the spread.
pub fn Narrowing.try_outcome(edit self, take outcome: Allocation) -> Bool {
  proved require has_same_quantities(outcome, @after)
  claim never panics
  claim @before == old @before
  claim if result { @is_further_than(old self) } else { self == old self }

  spec earlier = self
  proof some_fund_has_lots(outcome)
  spread = Spread.of(outcome.purchases())
  if not spread.is_narrower_than(@spread_after) { return false }

  @after = outcome
  @spread_after = spread
  @outliers = find_outliers(@after.purchases())
  proof narrower_makes_progress(earlier, self)
  true
}

// The spread once this cost has passed between two funds, or none if that's no improvement.
fn Narrowing.improved_spread(self, from: Size, to: Size, transfer: Yen) -> Spread? {
  require from != to
  proved require @can_trade(from, to)
  proved require -@after.portions[to].cost.units
    <= transfer.units
    <= @after.portions[from].cost.units
  claim never panics
  claim if @is_narrowed_by(from, to, transfer.units) { result is not none }
  claim if @is_evened_out_by(from, to, transfer.units) { result is not none }
  claim if result is some(spread) {
    is_no_wider(spread, @spread_after)
      and is_spread_of(spread, transferred(@after.purchases(), from, to, transfer))
  }

  claim if result is some(spread) {
    not is_no_wider(@spread_after, spread)
      or brings_closer(
        @after.portions[from].purchase(),
        @after.portions[to].purchase(),
        transfer.units,
      )
  }

  proof two_funds_fit(@after, from, to)
  pair = [@after.portions[from].purchase(), @after.portions[to].purchase()]
  new_pair = transferred(pair, 0, 1, transfer)
  is_closer = Spread.of(new_pair).is_narrower_than(Spread.of(pair))
  proof narrower_pair_is_closer(
    pair,
    new_pair,
    transfer.units,
    Spread.of(pair),
    Spread.of(new_pair),
  )
  spec evens_out = @is_evened_out_by(from, to, transfer.units)
  prove if evens_out {
    is_closer and is_inside(new_pair[0], @spread_after) and is_inside(new_pair[1], @spread_after)
  } by {
    evened_pair_is_closer(pair, new_pair, Spread.of(pair), Spread.of(new_pair))
    prove pair[0] == @after.purchases()[from] and pair[1] == @after.purchases()[to]
    evened_pair_stays_inside(pair, new_pair, @spread_after)
  }

  // Most exchanges move no fund that defines the spread, so they needn't look at the other funds.
  if not @defines_spread(from) and not @defines_spread(to) {
    proof ends_have_to_move(self, from, to, transfer.units)
    stays_inside = @spread_after.covers(new_pair[0]) and @spread_after.covers(new_pair[1])
    return if is_closer and stays_inside { @spread_after } else { none }
  }

  spec purchases = transferred(@after.purchases(), from, to, transfer)
  prove purchases[from] == new_pair[0] and purchases[to] == new_pair[1]

  // Thousands of funds may tie at an end, so an exchange is tried on a few funds first. The spread
  // of all the funds is at least as wide as theirs.
  least_spread = Spread.of(@with_outliers(from, to, new_pair))
  proof new_spread_is_narrower(self, from, to, transfer.units, purchases, least_spread)
  prove if evens_out { is_no_wider(least_spread, @spread_after) } by {
    inner_spread_is_no_wider(least_spread, @spread_after)
  }

  if not @is_improvement(least_spread, is_closer) { return none }

  spread = Spread.of(transferred(@after.purchases(), from, to, transfer))
  proof new_spread_is_narrower(self, from, to, transfer.units, purchases, spread)
  prove if evens_out { is_no_wider(spread, @spread_after) } by {
    inner_spread_is_no_wider(spread, @spread_after)
  }

  if @is_improvement(spread, is_closer) { spread } else { none }
}

// The new figures of an exchange's two funds, and those of the outliers that have no part in it.
fn Narrowing.with_outliers(self, from: Size, to: Size, new_pair: [Purchase]) -> List<Purchase> {
  claim never panics
  claim result.starts_with(new_pair)
  claim every purchase in result {
    new_pair.has(purchase)
      or any fund, other in @after.purchases() { fund != from and fund != to and other == purchase }
  }

  var sample = copy new_pair
  for fund in @outliers {
    if fund != from and fund != to { sample.push(@after.portions[fund].purchase()) }
  }

  sample
}

// An exchange has to narrow the spread, unless it brings its two funds closer and keeps the spread.
fn Narrowing.is_improvement(self, spread: Spread, is_closer: Bool) -> Bool {
  if is_closer {
    not @spread_after.is_narrower_than(spread)
  } else {
    spread.is_narrower_than(@spread_after)
  }
}

// The fund has the very cost and lots that the spread records as its best or its worst. An exchange
// can only narrow the spread if this is true of one of its funds.
//
// It's false of a fund of another size that only has the same average, for which ends.stet has
// `is_average_reached_by`. Swapping one test for the other can change which lots a fund gets.
pub fn Narrowing.defines_spread(self, fund: Size) -> Bool {
  purchase = @after.portions[fund].purchase()
  purchase == @spread_after.best or purchase == @spread_after.worst
}
