// What a trade is charged: its commission, by a scale of tiers, and the tax on that. Money here is
// in whole yen.
import big

pub type Percent = Decimal(4) where 0 <= it <= 100, "must be from 0 to 100"
pub type Plus = Int where 0 <= it <= 1_000_000_000, "must be from 0 to a billion"

// `over` has no upper limit, so a scale may end in a tier that no block could reach.
pub data Tier { over: big.Integer, percent: Percent, plus: Plus }
pub type Scale = List<Tier> where it.size > 0

pub fn commission_on(amount: Int, scale: Scale) -> Int {
  whole = big.Integer.from_int(amount)
  tier = scale.last_where(tier => tier.over.compare(whole) < 0) else scale[0]
  percentage_of(amount, tier.percent) + tier.plus
}

// It's rounded down to the yen.
pub fn percentage_of(yen: Int, percent: Percent) -> Int {
  require yen >= 0

  Int(i128(yen) * percent.units / Percent(100).units)
}
