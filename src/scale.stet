// What a trade is charged: its commission, by a scale of tiers, and the tax on that. Money here is
// in whole yen.
import big

pub type Percent = Decimal(4) where 0 <= it <= 100, "must be from 0 to 100"
pub type Plus = Int where 0 <= it <= 1_000_000_000, "must be from 0 to a billion"

// `over` has no upper limit, so a scale may end in a tier that no block could reach.
pub data Tier { over: big.Integer, percent: Percent, plus: Plus }
pub type Scale = List<Tier> where it.size > 0

// The last tier whose `over` is less than the amount applies, or else the first.
spec fn applies(scale: [Tier], at: Int, amount: Int) -> Bool {
  0 <= at < scale.size
    and (at == 0 or scale[at].over.value() < amount)
    and every later in at + 1..scale.size { scale[later].over.value() >= amount }
}

// A Percent's units are millionths of the whole.
pub spec fn is_percentage(part: Int, yen: Int, percent: Percent) -> Bool {
  part * 1_000_000 <= yen * percent.units < (part + 1) * 1_000_000
}

pub spec fn is_commission(commission: Int, amount: Int, scale: [Tier]) -> Bool {
  any at, tier in scale {
    applies(scale, at, amount) and is_percentage(commission - tier.plus, amount, tier.percent)
  }
}

pub fn commission_on(amount: Int, scale: Scale) -> Int {
  proved require 0 <= amount <= Int.max_value() - 1_000_000_000
  claim never panics
  claim is_commission(result, amount, scale)
  claim 0 <= result <= amount + 1_000_000_000

  whole = big.Integer.from_int(amount)
  tier = scale.last_where(tier => tier.over.compare(whole) < 0) else scale[0]
  percentage_of(amount, tier.percent) + tier.plus
}

// It's rounded down to the yen.
pub fn percentage_of(yen: Int, percent: Percent) -> Int {
  proved require yen >= 0
  claim never panics
  claim is_percentage(result, yen, percent)
  claim 0 <= result <= yen

  Int(i128(yen) * percent.units / Percent(100).units)
}
