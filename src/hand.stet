// The lots that one fund holds, indexed by what they cost. Many fills share a price, and the search
// only has to try each price once. Costs are in a Yen's units.
import ./allocation { Lots }
import ./block { Block }

pub type Hand {
  pub readonly costs: List<Int> = [],  // each cost that one of its lots has, from low to high
  fills_by_cost: Map<Int, List<Size>> = Map(),
}

// `lots` says how many lots the fund has from each fill.
pub fn Hand.new(block: Block, lots: [Lots]) -> Hand {
  var hand = Hand {}
  for fill, count in lots {
    if count > 0 { hand.update(block, lots, fill) }
  }

  hand
}

// Brings the index up to date, after the fund has gained or lost lots of this fill.
pub fn Hand.update(edit self, block: Block, lots: [Lots], fill: Size) {
  cost = block.cost_of(fill, 1).units
  edit fills = @fills_by_cost.get_or_insert(cost, [])
  if lots[fill] > 0 { fills.push_unique(fill) } else { fills.retain(other => other != fill) }

  is_held = not fills.is_empty()
  at = @costs.partition_point(other => other < cost)
  was_held = @costs.get(at) == cost
  if is_held and not was_held { @costs.insert(at, cost) }
  if was_held and not is_held { _ = @costs.remove(at) }
}

// A fill from which the fund has a lot of this cost, which has to be one of `costs`.
pub fn Hand.fill_costing(self, cost: Int) -> Size {
  @fills_by_cost.get(cost)?.last() else panic("the fund has a lot of this cost")
}
