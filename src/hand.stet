// The lots that one fund holds, indexed by what they cost. Many fills share a price, and the search
// only has to try each price once. Costs are in a Yen's units.
import ./allocation { Lots }
import ./block { Block }

pub type Hand {
  pub readonly costs: List<Int> = [],  // each cost that one of its lots has, from low to high
  fills_by_cost: Map<Int, List<Size>> = Map(),
  known_pair_costs: List<Int>? = none,
}

// `lots` says how many lots the fund has from each fill.
pub fn Hand.new(block: Block, lots: [Lots]) -> Hand {
  var hand = Hand {}
  for fill, count in lots {
    if count > 0 { hand.update(block, lots, fill) }
  }

  hand
}

// Brings the index up to date, after the fund has gained or lost lots of this fill.
pub fn Hand.update(edit self, block: Block, lots: [Lots], fill: Size) {
  @known_pair_costs = none

  cost = block.cost_of(fill, 1).units
  edit fills = @fills_by_cost.get_or_insert(cost, [])
  if lots[fill] > 0 { fills.push_unique(fill) } else { fills.retain(other => other != fill) }

  is_held = not fills.is_empty()
  at = @costs.partition_point(other => other < cost)
  was_held = @costs.get(at) == cost
  if is_held and not was_held { @costs.insert(at, cost) }
  if was_held and not is_held { _ = @costs.remove(at) }
}

// A fill from which the fund has a lot of this cost, which has to be one of `costs`.
pub fn Hand.fill_costing(self, cost: Int) -> Size {
  @fills_by_cost.get(cost)?.last() else panic("the fund has a lot of this cost")
}

// Works out `pair_costs`. There can be a great many, so that's only done when they're needed, and
// they're then kept until the lots change.
pub fn Hand.index_pairs(edit self, lots: [Lots]) {
  if @known_pair_costs is not none { return }

  var totals = Set<Int>()
  for at, cost in @costs {
    if @two_fills_costing(lots, cost) is not none { totals.add(cost + cost) }
    for lower in @costs[..at] { totals.add(lower + cost) }
  }

  @known_pair_costs = totals.keys().sorted()
}

// Each cost that two of the fund's lots add up to, from low to high.
pub fn Hand.pair_costs(self) -> [Int] {
  @known_pair_costs else panic("index_pairs has been called since the last update")
}

// The fills of two lots that add up to this cost, which has to be one of `pair_costs`.
pub fn Hand.pair_costing(self, lots: [Lots], total: Int) -> (Size, Size) {
  for cost in @costs {
    rest = total - cost
    if rest == cost {
      if @two_fills_costing(lots, cost) is some(pair) { return pair }
    } else if @fills_by_cost.get(rest)?.last() is some(other) {
      return (@fill_costing(cost), other)
    }
  }

  panic("the fund has two lots that add up to this cost")
}

// The fills of two lots that each have this cost. They may be the same fill.
fn Hand.two_fills_costing(self, lots: [Lots], cost: Int) -> (Size, Size)? {
  match try @fills_by_cost.get(cost) {
    [first, second, ..] => (first, second)
    [only] if lots[only] >= 2 => (only, only)
    else => none
  }
}
