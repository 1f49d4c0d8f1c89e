// Average prices and the gap between them. They're compared as exact fractions, and only rounded to
// be shown. Every lot of a block is the same size, so the cost per lot stands in for the price.
import big
import ./block { Count, Yen }

// What a fund pays, and for how many lots. One with no lots has no average price.
pub data Purchase { cost: Yen, lots: Int } where lots >= 0

pub spec fn costs_no_more_per_lot(a: Purchase, b: Purchase) -> Bool {
  a.cost.units * b.lots <= b.cost.units * a.lots
}

pub fn Purchase.is_cheaper_than(self, other: Purchase) -> Bool {
  claim result == not costs_no_more_per_lot(other, self)

  i128(@cost.units) * other.lots < i128(other.cost.units) * @lots
}

// `amount` is top / bottom to the nearest unit, and a half goes up.
spec fn is_rounded(amount: Yen, top: Int, bottom: Int) -> Bool {
  (2 * amount.units - 1) * bottom <= 2 * top < (2 * amount.units + 1) * bottom
}

pub fn Purchase.average_price(self, lot_size: Count) -> Yen? {
  claim (result is none) == (@lots == 0)
  claim if result is some(price) and @cost >= 0 { is_rounded(price, @cost.units, @lots * lot_size) }

  if @lots == 0 { none } else { @cost.div(@lots * lot_size, :half_up) }
}

// The purchases after some cost has passed from one fund to another.
pub fn transferred(
  take purchases: List<Purchase>,
  from: Size,
  to: Size,
  cost: Yen,
) -> List<Purchase> {
  proved require from < purchases.size and to < purchases.size and from != to
  proved require Int.min_value() <= purchases[from].cost.units - cost.units <= Int.max_value()
  proved require Int.min_value() <= purchases[to].cost.units + cost.units <= Int.max_value()
  claim never panics

  purchases[from].cost -= cost
  purchases[to].cost += cost
  purchases
}

// The gap from the best average price to the worst.
pub data Spread { best: Purchase, worst: Purchase } where best.lots > 0 and worst.lots > 0

pub spec fn is_spread_of(spread: Spread, purchases: [Purchase]) -> Bool {
  purchases.has(spread.best) and purchases.has(spread.worst) and every purchase in purchases {
    if purchase.lots > 0 {
      costs_no_more_per_lot(spread.best, purchase) and costs_no_more_per_lot(purchase, spread.worst)
    }
  }
}

// A spread's width is worst.cost / worst.lots - best.cost / best.lots, which is this fraction.
pub spec fn numerator(spread: Spread) -> Int {
  spread.worst.cost.units * spread.best.lots - spread.best.cost.units * spread.worst.lots
}

pub spec fn denominator(spread: Spread) -> Int { spread.worst.lots * spread.best.lots }

pub spec fn is_no_wider(a: Spread, b: Spread) -> Bool {
  numerator(a) * denominator(b) <= numerator(b) * denominator(a)
}

pub fn Spread.of(purchases: [Purchase]) -> Spread {
  require purchases.any(purchase => purchase.lots > 0)
  claim is_spread_of(result, purchases)

  first = purchases.first_where(purchase => purchase.lots > 0) else never
  var best = first, worst = first
  for purchase in purchases {
    if purchase.lots == 0 { continue }
    if purchase.is_cheaper_than(best) { best = purchase }
    if worst.is_cheaper_than(purchase) { worst = purchase }
  }

  Spread { best, worst }
}

pub fn Spread.covers(self, purchase: Purchase) -> Bool {
  not purchase.is_cheaper_than(@best) and not @worst.is_cheaper_than(purchase)
}

fn Spread.width_times_lots(self) -> big.Integer {
  claim result.value() == numerator(self)

  worst = big.Integer.from_int(@worst.cost.units).mul_int(@best.lots)
  worst.sub(big.Integer.from_int(@best.cost.units).mul_int(@worst.lots))
}

pub fn Spread.is_narrower_than(self, other: Spread) -> Bool {
  claim result == not is_no_wider(other, self)

  own = @width_times_lots().mul_int(other.worst.lots).mul_int(other.best.lots)
  own.compare(other.width_times_lots().mul_int(@worst.lots).mul_int(@best.lots)) < 0
}

// The width for one share, rounded to four places.
pub fn Spread.width(self, lot_size: Count) -> Yen {
  claim if numerator(self) >= 0 {
    is_rounded(result, numerator(self), denominator(self) * lot_size)
  }

  divisor = big.Integer.from_int(@worst.lots).mul_int(@best.lots).mul_int(lot_size)
  width = @width_times_lots().div_rounded(divisor, :half_up) else panic("both funds have lots")
  Yen.units(width.to_int() else panic("a gap is less than the highest price"))
}
