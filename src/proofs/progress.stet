// Why exchanges can't go on forever. Each one narrows the spread, or keeps it and lowers the
// variance of the averages. Both are fractions, so they're scaled to whole numbers, which can't
// fall forever.
part of narrowing

spec fn common_multiple(portions: [Portion]) -> Int {
  claim result > 0

  last = portions.last() else return 1
  common_multiple(portions[..portions.size - 1]) * max(last.quantity, 1)
}

spec fn divides(lots: Int, scale: Int) -> Bool {
  lots > 0 and scale > 0 and (scale / lots) * lots == scale
}

proof fn quantity_divides(portions: [Portion], fund: Int) {
  require 0 <= fund < portions.size, portions[fund].quantity > 0
  claim divides(portions[fund].quantity, common_multiple(portions))

  rest = portions[..portions.size - 1]
  if fund < rest.size { quantity_divides(rest, fund) }
}

spec fn scaled_average(purchase: Purchase, scale: Int) -> Int {
  if purchase.lots > 0 { purchase.cost.units * (scale / purchase.lots) } else { 0 }
}

spec fn scaled_width(spread: Spread, scale: Int) -> Int {
  scaled_average(spread.worst, scale) - scaled_average(spread.best, scale)
}

spec fn scaled_square(purchase: Purchase, scale: Int) -> Int {
  claim scale < 0 or result >= 0

  if purchase.lots > 0 {
    purchase.cost.units * purchase.cost.units * (scale / purchase.lots)
  } else {
    0
  }
}

pub spec fn Narrowing.width_left(self) -> Int {
  max(scaled_width(@spread_after, common_multiple(@before.portions)), 0)
}

// The mean is fixed, so the variance goes with the sum of the squared averages, weighted by lots.
pub spec fn Narrowing.variance_left(self) -> Int {
  claim result >= 0

  scale = common_multiple(@before.portions)
  @after.portions.sum(portion => scaled_square(portion.purchase(), scale))
}

pub spec fn Narrowing.is_further_than(self, earlier: Narrowing) -> Bool {
  @width_left() < earlier.width_left()
    or @width_left() == earlier.width_left() and @variance_left() < earlier.variance_left()
}

proof fn scaled_width_is_exact(spread: Spread, scale: Int) {
  require divides(spread.best.lots, scale), divides(spread.worst.lots, scale)
  claim scaled_width(spread, scale) * denominator(spread) == numerator(spread) * scale
}

proof fn scaling_keeps_widths(a: Spread, b: Spread, scale: Int) {
  require scale > 0
  require scaled_width(a, scale) * denominator(a) == numerator(a) * scale
  require scaled_width(b, scale) * denominator(b) == numerator(b) * scale
  claim is_no_wider(a, b) == (scaled_width(a, scale) <= scaled_width(b, scale))

  same_sign(
    scaled_width(b, scale) - scaled_width(a, scale),
    denominator(a) * denominator(b),
    numerator(b) * denominator(a) - numerator(a) * denominator(b),
    scale,
  )
}

proof fn same_sign(a: Int, a_factor: Int, b: Int, b_factor: Int) {
  require a_factor > 0, b_factor > 0, a * a_factor == b * b_factor
  claim (a >= 0) == (b >= 0)
}

proof fn spread_scales(narrowing: Narrowing) {
  spec scale = common_multiple(narrowing.before.portions)
  spec spread = narrowing.spread_after
  claim scaled_width(spread, scale) * denominator(spread) == numerator(spread) * scale
  claim scaled_width(spread, scale) >= 0

  purchases = narrowing.after.purchases()
  if purchases.find(spread.best) is some(best) and purchases.find(spread.worst) is some(worst) {
    quantity_divides(narrowing.before.portions, best)
    quantity_divides(narrowing.before.portions, worst)
  }

  scaled_width_is_exact(spread, scale)
  same_sign(scaled_width(spread, scale), denominator(spread), numerator(spread), scale)
}

proof fn narrower_makes_progress(earlier: Narrowing, later: Narrowing) {
  require later.before == earlier.before, not is_no_wider(earlier.spread_after, later.spread_after)
  claim later.is_further_than(earlier)

  spread_scales(earlier)
  spread_scales(later)
  scale = common_multiple(earlier.before.portions)
  scaling_keeps_widths(earlier.spread_after, later.spread_after, scale)
}

// The gap between two funds' averages, times both of their quantities.
spec fn gap_between(a: Purchase, b: Purchase) -> Int {
  a.cost.units * b.lots - b.cost.units * a.lots
}

// The transfer leaves the two funds' averages closer, whichever of them is then the dearer.
spec fn brings_closer(from: Purchase, to: Purchase, transfer: Int) -> Bool {
  transfer * (transfer * (from.lots + to.lots) - 2 * gap_between(from, to)) < 0
}

proof fn spread_of_two(pair: [Purchase], spread: Spread) {
  require pair.size == 2, pair[0].lots > 0, pair[1].lots > 0, is_spread_of(spread, pair)

  spec gap = gap_between(pair[0], pair[1])
  claim numerator(spread) == max(gap, -gap)
  claim gap == 0 or denominator(spread) == pair[0].lots * pair[1].lots
}

proof fn narrower_pair_is_closer(
  pair: [Purchase],
  new_pair: [Purchase],
  transfer: Int,
  gap: Spread,
  new_gap: Spread,
) {
  require pair.size == 2,
    new_pair.size == 2,
    new_pair[0].lots == pair[0].lots > 0,
    new_pair[1].lots == pair[1].lots > 0
  require new_pair[0].cost.units == pair[0].cost.units - transfer,
    new_pair[1].cost.units == pair[1].cost.units + transfer
  require is_spread_of(gap, pair), is_spread_of(new_gap, new_pair)
  claim is_no_wider(gap, new_gap) or brings_closer(pair[0], pair[1], transfer)

  spread_of_two(pair, gap)
  spread_of_two(new_pair, new_gap)
  if not is_no_wider(gap, new_gap) { prove numerator(new_gap) < numerator(gap) }
}

proof fn closer_pair_varies_less(
  from: Purchase,
  to: Purchase,
  new_from: Purchase,
  new_to: Purchase,
  transfer: Int,
  scale: Int,
) {
  require divides(from.lots, scale), divides(to.lots, scale), brings_closer(from, to, transfer)
  require new_from.lots == from.lots, new_from.cost.units == from.cost.units - transfer
  require new_to.lots == to.lots, new_to.cost.units == to.cost.units + transfer
  claim scaled_square(new_from, scale) + scaled_square(new_to, scale)
    < scaled_square(from, scale) + scaled_square(to, scale)

  from_change = transfer * (transfer - 2 * from.cost.units)
  to_change = transfer * (transfer + 2 * to.cost.units)
  prove scaled_square(new_from, scale) - scaled_square(from, scale)
    == from_change * (scale / from.lots)
  same_sign(
    from_change * (scale / from.lots) + to_change * (scale / to.lots),
    from.lots * to.lots,
    from_change * to.lots + to_change * from.lots,
    scale,
  )
}

proof fn exchange_makes_progress(
  earlier: Narrowing,
  later: Narrowing,
  from: Int,
  to: Int,
  transfer: Int,
) {
  require later.before == earlier.before, earlier.can_trade(from, to)
  require are_purchases_after(later.after.purchases(), earlier, from, to, transfer)
  require is_no_wider(later.spread_after, earlier.spread_after)
  require not is_no_wider(earlier.spread_after, later.spread_after)
    or brings_closer(
      earlier.after.portions[from].purchase(),
      earlier.after.portions[to].purchase(),
      transfer,
    )
  claim later.is_further_than(earlier)

  scale = common_multiple(earlier.before.portions)
  spread_scales(earlier)
  spread_scales(later)
  scaling_keeps_widths(earlier.spread_after, later.spread_after, scale)
  scaling_keeps_widths(later.spread_after, earlier.spread_after, scale)
  if is_no_wider(earlier.spread_after, later.spread_after) {
    quantity_divides(earlier.before.portions, from)
    quantity_divides(earlier.before.portions, to)
    closer_pair_varies_less(
      earlier.after.portions[from].purchase(),
      earlier.after.portions[to].purchase(),
      later.after.portions[from].purchase(),
      later.after.portions[to].purchase(),
      transfer,
      scale,
    )
    squares = earlier.after.portions.map(portion => scaled_square(portion.purchase(), scale))
    new_squares = later.after.portions.map(portion => scaled_square(portion.purchase(), scale))
    prove every fund, portion in later.after.portions {
      fund == from or fund == to or portion.purchase() == earlier.after.portions[fund].purchase()
    }

    prove new_squares
      == squares.with_item_at(from, new_squares[from]).with_item_at(to, new_squares[to])
    prove new_squares.sum() < squares.sum()
  }
}
