// A fund's lots as they're booked: one trade for each price, however many fills they came from.
import ./allocation { Lots }
import ./block { Block, Yen }

pub data Trade { price: Yen, shares: Int }

// `lots` says how many lots the fund has from each fill.
pub fn trades_of(block: Block, lots: [Lots]) -> List<Trade> {
  var shares_by_price = Map<Yen, Int>()
  for fill, count in lots {
    if count == 0 { continue }
    shares_by_price.get_or_insert(block.fills[fill].price, 0) += count * block.lot_size
  }

  shares_by_price.map((price, shares) => Trade { price, shares }).sorted_by(trade => trade.price)
}
