// How the spread depends on the cost that passes between two funds.
part of narrowing

// The spread stays at least as wide if the funds that define it keep their costs.
pub proof fn ends_have_to_move(narrowing: Narrowing, from: Int, to: Int, transfer: Int) {
  require narrowing.can_trade(from, to)
  require transfer == 0 or not narrowing.defines_spread(from) and not narrowing.defines_spread(to)
  claim not narrowing.is_narrowed_by(from, to, transfer)

  purchases = narrowing.after.purchases()
  if purchases.find(narrowing.spread_after.best) is some(best)
      and purchases.find(narrowing.spread_after.worst) is some(worst) {
    prove not narrowing.are_closer_than_spread(
      narrowing.average_after(worst, from, to, transfer),
      narrowing.average_after(best, from, to, transfer),
    )
  }
}

// `purchases` are the funds' figures after the transfer.
spec fn are_purchases_after(
  purchases: [Purchase],
  narrowing: Narrowing,
  from: Int,
  to: Int,
  transfer: Int,
) -> Bool {
  purchases.size == narrowing.after.portions.size and every fund, purchase in purchases {
    average(purchase) == narrowing.average_after(fund, from, to, transfer)
  }
}

spec fn average(purchase: Purchase) -> Fraction {
  Fraction { top: purchase.cost.units, bottom: purchase.lots }
}

// `is_narrowed_by` is about every two funds, so it covers the best and worst of any of them.
proof fn new_spread_is_narrower(
  narrowing: Narrowing,
  from: Int,
  to: Int,
  transfer: Int,
  purchases: [Purchase],
  spread: Spread,
) {
  require are_purchases_after(purchases, narrowing, from, to, transfer)
  require purchases.has(spread.best), purchases.has(spread.worst)
  claim if narrowing.is_narrowed_by(from, to, transfer) {
    not is_no_wider(narrowing.spread_after, spread)
  }

  if narrowing.is_narrowed_by(from, to, transfer)
      and purchases.find(spread.best) is some(best)
      and purchases.find(spread.worst) is some(worst) {
    prove narrowing.average_after(best, from, to, transfer) == average(spread.best)
    prove narrowing.average_after(worst, from, to, transfer) == average(spread.worst)
    prove narrowing.are_closer_than_spread(average(spread.worst), average(spread.best))
  }
}

// Some cost has passed from the first fund of the pair to the second, which still pays no more.
spec fn is_evened_out(pair: [Purchase], new_pair: [Purchase]) -> Bool {
  pair.size == 2
    and new_pair.size == 2
    and new_pair[0].lots == pair[0].lots > 0
    and new_pair[1].lots == pair[1].lots > 0
    and new_pair[0].cost.units < pair[0].cost.units
    and new_pair[1].cost.units > pair[1].cost.units
    and costs_no_more_per_lot(new_pair[1], new_pair[0])
}

proof fn evened_pair_is_closer(
  pair: [Purchase],
  new_pair: [Purchase],
  gap: Spread,
  new_gap: Spread,
) {
  require is_evened_out(pair, new_pair), is_spread_of(gap, pair), is_spread_of(new_gap, new_pair)
  claim not is_no_wider(gap, new_gap)

  prove not costs_no_more_per_lot(pair[0], pair[1])

  excess = new_pair[0].cost.units * pair[1].lots - new_pair[1].cost.units * pair[0].lots
  prove 0 <= excess < numerator(gap)
  prove numerator(new_gap) == 0
    or numerator(new_gap) == excess and denominator(new_gap) == denominator(gap)
}

spec fn is_inside(purchase: Purchase, spread: Spread) -> Bool {
  costs_no_more_per_lot(spread.best, purchase) and costs_no_more_per_lot(purchase, spread.worst)
}

proof fn evened_pair_stays_inside(pair: [Purchase], new_pair: [Purchase], spread: Spread) {
  require is_evened_out(pair, new_pair), is_inside(pair[0], spread), is_inside(pair[1], spread)
  claim is_inside(new_pair[0], spread) and is_inside(new_pair[1], spread)
}

proof fn inner_spread_is_no_wider(inner: Spread, outer: Spread) {
  require is_inside(inner.best, outer), is_inside(inner.worst, outer)
  claim is_no_wider(inner, outer)
}

spec fn is_between(x: Fraction, low: Fraction, high: Fraction) -> Bool {
  low.is_at_most(x) and x.is_at_most(high)
}

// If a transfer narrows the spread, so does any that leaves its two funds between where the first
// would put them. `high` is the one of them that the first leaves dearer, and `low` is the other.
proof fn inner_transfer_narrows(
  narrowing: Narrowing,
  from: Int,
  to: Int,
  outer: Int,
  inner: Int,
  high: Int,
  low: Int,
) {
  require narrowing.can_trade(from, to), narrowing.has_lots(high), narrowing.has_lots(low)
  require narrowing.is_narrowed_by(from, to, outer)
  require is_between(
    narrowing.average_after(from, from, to, inner),
    narrowing.average_after(low, from, to, outer),
    narrowing.average_after(high, from, to, outer),
  )
  require is_between(
    narrowing.average_after(to, from, to, inner),
    narrowing.average_after(low, from, to, outer),
    narrowing.average_after(high, from, to, outer),
  )
  claim narrowing.is_narrowed_by(from, to, inner)

  prove every a in 0..narrowing.after.portions.size {
    every b in 0..narrowing.after.portions.size {
      if narrowing.has_lots(a) and narrowing.has_lots(b) {
        narrowing.are_closer_than_spread(
          narrowing.average_after(a, from, to, inner),
          narrowing.average_after(b, from, to, inner),
        )
      }
    }
  } by {
    above = narrowing.average_after(if a == from or a == to { high } else { a }, from, to, outer)
    below = narrowing.average_after(if b == from or b == to { low } else { b }, from, to, outer)
    inner_gap_is_closer(
      narrowing,
      above,
      below,
      narrowing.average_after(a, from, to, inner),
      narrowing.average_after(b, from, to, inner),
    )
  }
}

proof fn inner_gap_is_closer(
  narrowing: Narrowing,
  high: Fraction,
  low: Fraction,
  new_high: Fraction,
  new_low: Fraction,
) {
  require high.bottom > 0, low.bottom > 0, new_high.bottom > 0, new_low.bottom > 0
  require new_high.is_at_most(high),
    low.is_at_most(new_low),
    narrowing.are_closer_than_spread(high, low)
  claim narrowing.are_closer_than_spread(new_high, new_low)

  gap_shrinks(high, low, new_high, new_low)
}

// Once a transfer has gone too far to narrow the spread, so has every larger one.
pub proof fn further_is_no_better(
  narrowing: Narrowing,
  from: Int,
  to: Int,
  transfer: Int,
  larger: Int,
) {
  require narrowing.can_trade(from, to), transfer <= larger
  require narrowing.average_after(from, from, to, transfer)
    .is_at_most(narrowing.average_after(to, from, to, transfer))
  require not narrowing.is_narrowed_by(from, to, transfer)
  claim not narrowing.is_narrowed_by(from, to, larger)

  if narrowing.is_narrowed_by(from, to, larger) {
    low = narrowing.average_after(from, from, to, larger)
    high = narrowing.average_after(to, from, to, larger)
    new_low = narrowing.average_after(from, from, to, transfer)
    new_high = narrowing.average_after(to, from, to, transfer)
    order_is_transitive(low, new_low, new_high)
    order_is_transitive(new_low, new_high, high)
    inner_transfer_narrows(narrowing, from, to, larger, transfer, to, from)
  }
}

pub proof fn direction_is_ignored(narrowing: Narrowing, from: Int, to: Int, transfer: Int) {
  require from != to
  claim narrowing.is_narrowed_by(from, to, transfer)
    == narrowing.is_narrowed_by(to, from, -transfer)
}

// Passing cost from the cheaper fund to the dearer never helps.
pub proof fn wrong_way_is_no_better(narrowing: Narrowing, from: Int, to: Int, transfer: Int) {
  require narrowing.can_trade(from, to), narrowing.stays_dearer(from, to, 0), transfer <= 0
  claim not narrowing.is_narrowed_by(from, to, transfer)

  ends_have_to_move(narrowing, to, from, 0)
  further_is_no_better(narrowing, to, from, 0, -transfer)
}

// `is_narrowed_by` compares gaps as rule 4 of NOTES.md does, so the claim that no exchange is left,
// which is rule 5, can't hold just because it's too strict.
pub proof fn narrower_spread_is_noticed(
  narrowing: Narrowing,
  from: Int,
  to: Int,
  transfer: Int,
  purchases: [Purchase],
  spread: Spread,
) {
  require are_purchases_after(purchases, narrowing, from, to, transfer),
    is_spread_of(spread, purchases)
  require not is_no_wider(narrowing.spread_after, spread)
  claim narrowing.is_narrowed_by(from, to, transfer)

  prove every a in 0..purchases.size {
    every b in 0..purchases.size {
      if narrowing.has_lots(a) and narrowing.has_lots(b) {
        narrowing.are_closer_than_spread(
          narrowing.average_after(a, from, to, transfer),
          narrowing.average_after(b, from, to, transfer),
        )
      }
    }
  } by {
    inner_gap_is_closer(
      narrowing,
      average(spread.worst),
      average(spread.best),
      average(purchases[a]),
      average(purchases[b]),
    )
  }
}

// Each fund's cost can still be counted after an exchange, and so can each step on the way.
pub proof fn exchange_fits(allocation: Allocation, exchange: Exchange) {
  require exchange.is_possible(allocation.portions)

  spec block = allocation.block
  spec from = allocation.portions[exchange.from]
  spec to = allocation.portions[exchange.to]
  claim from.cost.units + to.cost.units <= Int.max_value()
  claim 0 <= exchange.times * lot_cost(block, exchange.first.given) <= from.cost.units
  claim 0 <= exchange.times * lot_cost(block, exchange.first.taken) <= to.cost.units
  claim if exchange.second is some(second) {
    0 <= exchange.times * lot_cost(block, second.given) <= from.cost.units
      and 0 <= exchange.times * lot_cost(block, second.taken) <= to.cost.units
  }

  claim -to.cost.units <= exchange.transfer(block) <= from.cost.units

  second = exchange.second else exchange.first
  two_funds_fit(allocation, exchange.from, exchange.to)
  part_of_cost(block, from.lots, exchange.first.given, second.given, exchange.times)
  part_of_cost(block, to.lots, exchange.first.taken, second.taken, exchange.times)
}
