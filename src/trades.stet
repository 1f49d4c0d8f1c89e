// A fund's lots as they're booked: one trade for each price, however many fills they came from.
import ./allocation { Lots }
import ./block { Block, Yen }

pub data Trade { price: Yen, shares: Int }

spec fn shares_at(price: Yen, block: Block, lots: [Lots]) -> Int {
  range_list(0, lots.size).sum(fill => {
    if block.fills.get(fill)?.price == price { lots[fill] * block.lot_size } else { 0 }
  })
}

// `lots` says how many lots the fund has from each fill.
pub fn trades_of(block: Block, lots: [Lots]) -> List<Trade> {
  proved require lots.size == block.fills.size

  // A trade has all of the fund's shares at its price, and no price that it paid is left out.
  claim every trade in result { 0 < trade.shares == shares_at(trade.price, block, lots) }
  claim every fill, count in lots {
    if count > 0 {
      any trade in result { trade.price == block.fills[fill].price }
    }
  }

  claim every j in 0..result.size {
    every i in 0..j { result[i].price < result[j].price }
  }

  // No share is lost or booked twice.
  claim result.sum(trade => trade.shares) == lots.sum() * block.lot_size

  var shares_by_price = Map<Yen, Int>()
  for fill, count in lots {
    invariant every _, shares in shares_by_price { shares > 0 }
    invariant every price: Yen {
      (shares_by_price.get(price) else 0) == shares_at(price, block, lots[..fill])
    }

    invariant every done in 0..fill {
      lots[done] == 0 or shares_by_price.has(block.fills[done].price)
    }

    invariant shares_by_price.entry_list().sum(entry => entry.value)
      == lots[..fill].sum() * block.lot_size

    if count == 0 { continue }
    shares_by_price.get_or_insert(block.fills[fill].price, 0) += count * block.lot_size
  }

  shares_by_price.map((price, shares) => Trade { price, shares }).sorted_by(trade => trade.price)
}
