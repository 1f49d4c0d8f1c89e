// The lots that one fund holds, indexed by what they cost. Many fills share a price, and the search
// only has to try each price once. Costs are in a Yen's units.
part proofs/hand

import ./allocation { Lots, exact_cost, can_give, can_give_two, part_of_cost }
import ./block { Block, lot_cost }
import ./lists { has_no_repeats, is_rising }

pub type Hand {
  pub readonly costs: List<Int> = [],  // each cost that one of its lots has, from low to high
  fills_by_cost: Map<Int, List<Size>> = Map(),
  known_pair_costs: List<Int>? = none,

  // What the index is an index of. Only the claims use these, so they aren't stored.
  pub readonly block: ProofOnly<Block>,
  pub readonly lots: ProofOnly<List<Lots>>,
}
  claim @lots.size == @block.fills.size
  claim is_rising(@costs)

  // Whatever the index lists, the fund has.
  claim every cost in @costs { @fills_by_cost.get(cost) is some(fills) and fills.size > 0 }
  claim every cost, fills in @fills_by_cost {
    every fill in fills { can_give(@lots, fill, 1) and lot_cost(@block, fill) == cost }
  }

  claim every _, fills in @fills_by_cost { has_no_repeats(fills) }

  // Whatever the fund has, the index lists.
  claim every fill, count in @lots {
    if count > 0 { @costs.has(lot_cost(@block, fill)) }
  }
  claim every fill, count in @lots {
    if count > 0 {
      @fills_by_cost.get(lot_cost(@block, fill)) is some(fills) and fills.has(fill)
    }
  }

  // The pairs' costs are never out of date.
  claim if @known_pair_costs is some(totals) { are_pair_costs(totals, @block, @lots) }

pub spec fn has_pair_costing(block: Block, lots: [Lots], total: Int) -> Bool {
  any first in 0..lots.size {
    any second in 0..lots.size {
      can_give_two(lots, first, second, 1)
        and lot_cost(block, first) + lot_cost(block, second) == total
    }
  }
}

pub spec fn are_pair_costs(totals: [Int], block: Block, lots: [Lots]) -> Bool {
  is_rising(totals)
    and every total in totals { has_pair_costing(block, lots, total) }
    and every first in 0..lots.size {
      every second in 0..lots.size {
        if can_give_two(lots, first, second, 1) {
          totals.has(lot_cost(block, first) + lot_cost(block, second))
        }
      }
    }
}

pub spec fn Hand.has_pairs(self) -> Bool { @known_pair_costs is not none }

// `lots` says how many lots the fund has from each fill.
pub fn Hand.new(block: Block, lots: [Lots]) -> Hand {
  proved require lots.size == block.fills.size
  claim never panics
  claim result.block == block and result.lots == lots

  var hand = Hand { block: proof_only(block), lots: proof_only(lots.map(_ => Lots(0))) }
  for fill, count in lots {
    invariant every at in 0..lots.size {
      hand.lots[at] == if at < fill { lots[at] } else { 0 }
    }

    if count > 0 { hand.update(block, lots, fill) }
  }

  hand
}

// Brings the index up to date, after the fund has gained or lost lots of this fill.
pub fn Hand.update(edit self, block: Block, lots: [Lots], fill: Size) {
  proved require block == @block and fill < lots.size and lots.size == @lots.size
  claim never panics
  claim @block == old @block and @lots == (old @lots).with_item_at(fill, lots[fill])

  @lots = proof_only(@lots.with_item_at(fill, lots[fill]))
  @known_pair_costs = none

  cost = block.cost_of(fill, 1).units
  edit fills = @fills_by_cost.get_or_insert(cost, [])
  if lots[fill] > 0 { fills.push_unique(fill) } else { fills.retain(other => other != fill) }

  is_held = not fills.is_empty()
  at = @costs.partition_point(other => other < cost)
  was_held = @costs.get(at) == cost
  if is_held and not was_held { @costs.insert(at, cost) }
  if was_held and not is_held { _ = @costs.remove(at) }
}

// A fill from which the fund has a lot of this cost.
pub fn Hand.fill_costing(self, cost: Int) -> Size {
  proved require @costs.has(cost)
  claim never panics
  claim can_give(@lots, result, 1) and lot_cost(@block, result) == cost

  @fills_by_cost.get(cost)?.last() else panic("the fund has a lot of this cost")
}

// Works out `pair_costs`. There can be a great many, so that's only done when they're needed, and
// they're then kept until the lots change.
pub fn Hand.index_pairs(edit self, lots: [Lots]) {
  proved require lots == @lots and exact_cost(@block, lots) <= Int.max_value()
  claim never panics
  claim @block == old @block and @lots == old @lots and @has_pairs()

  if @known_pair_costs is not none { return }

  proof pairs_fit(@block, lots)
  var totals = Set<Int>()
  for at, cost in @costs {
    invariant every total in totals { has_pair_costing(@block, lots, total) }
    invariant every j in 0..at {
      (@two_fills_costing(lots, @costs[j]) is none or totals.has(@costs[j] + @costs[j]))
        and every i in 0..j { totals.has(@costs[i] + @costs[j]) }
    }

    if @two_fills_costing(lots, cost) is not none { totals.add(cost + cost) }
    spec so_far = totals
    for done, lower in @costs[..at] {
      invariant every total in totals { has_pair_costing(@block, lots, total) }
      invariant every total in so_far { totals.has(total) }
      invariant every i in 0..done { totals.has(@costs[i] + cost) }

      prove can_give_two(lots, @fill_costing(lower), @fill_costing(cost), 1)
      totals.add(lower + cost)
    }
  }

  sorted = totals.keys().sorted()
  prove every total in totals { sorted.has(total) }
  proof sums_are_pair_costs(self, sorted)
  @known_pair_costs = sorted
}

// Each cost that two of the fund's lots add up to, from low to high.
pub fn Hand.pair_costs(self) -> [Int] {
  proved require @has_pairs()
  claim never panics
  claim are_pair_costs(result, @block, @lots)

  @known_pair_costs else panic("index_pairs has been called since the last update")
}

// The fills of two lots that add up to this cost.
pub fn Hand.pair_costing(self, lots: [Lots], total: Int) -> (Size, Size) {
  proved require lots == @lots and has_pair_costing(@block, lots, total)
  claim never panics
  claim can_give_two(lots, result.0, result.1, 1)
  claim lot_cost(@block, result.0) + lot_cost(@block, result.1) == total

  for cost in @costs {
    rest = total - cost
    if rest == cost {
      if @two_fills_costing(lots, cost) is some(pair) { return pair }
    } else if @fills_by_cost.get(rest)?.last() is some(other) {
      return (@fill_costing(cost), other)
    }
  }

  panic("the fund has two lots that add up to this cost")
}

// The fills of two lots that each have this cost. They may be the same fill.
fn Hand.two_fills_costing(self, lots: [Lots], cost: Int) -> (Size, Size)? {
  proved require lots == @lots
  claim never panics
  claim if result is some((first, second)) {
    can_give_two(lots, first, second, 1)
      and lot_cost(@block, first) == cost
      and lot_cost(@block, second) == cost
  }

  claim every first in 0..lots.size {
    every second in 0..lots.size {
      if can_give_two(lots, first, second, 1)
          and lot_cost(@block, first) == cost
          and lot_cost(@block, second) == cost {
        result is not none
      }
    }
  }

  match try @fills_by_cost.get(cost) {
    [first, second, ..] => (first, second)
    [only] if lots[only] >= 2 => (only, only)
    else => none
  }
}
