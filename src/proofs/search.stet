// Why no exchange is left between two funds, once the one that was proposed has been refused.
part of search

// An exchange of this kind that these two funds could make, once.
spec fn is_candidate(
  exchange: Exchange,
  allocation: Allocation,
  from: Int,
  to: Int,
  kind: Kind,
) -> Bool {
  exchange.from == from
    and exchange.to == to
    and exchange.times == 1
    and (exchange.second is none) == (kind is :one_lot)
    and exchange.is_possible(allocation.portions)
}

// No exchange of this kind between these two funds would narrow the spread.
spec fn is_settled(narrowing: Narrowing, from: Int, to: Int, kind: Kind) -> Bool {
  every rival: Exchange {
    if is_candidate(rival, narrowing.after, from, to, kind) {
      not narrowing.is_narrowed_by(from, to, rival.transfer(narrowing.after.block))
    }
  }
}

// The same holds of every two funds.
spec fn are_settled(narrowing: Narrowing, kind: Kind) -> Bool {
  every a in 0..narrowing.after.portions.size {
    every b in 0..narrowing.after.portions.size { is_settled(narrowing, a, b, kind) }
  }
}

// It holds of every two of the first `count` funds in a list.
spec fn are_first_settled(narrowing: Narrowing, funds: [Size], count: Int, kind: Kind) -> Bool {
  count <= funds.size and every j in 0..count {
    every i in 0..j { is_settled(narrowing, funds[j], funds[i], kind) }
  }
}

// If any exchange would pass cost to the cheaper fund, so does the one that's proposed. It only
// passes the ideal if all of them do, and then by the least.
spec fn is_best_proposal(
  proposal: Exchange?,
  allocation: Allocation,
  from: Int,
  to: Int,
  kind: Kind,
  ideal: Int,
) -> Bool {
  every rival: Exchange {
    if is_candidate(rival, allocation, from, to, kind) and rival.transfer(allocation.block) > 0 {
      proposal is some(exchange)
        and 0 < exchange.transfer(allocation.block) <= max(ideal, rival.transfer(allocation.block))
    }
  }
}

// What the dearer of two funds pays beyond the cheaper's average, times the cheaper's lots.
spec fn excess_cost(dearer: Portion, cheaper: Portion) -> Int {
  dearer.cost.units * cheaper.quantity - cheaper.cost.units * dearer.quantity
}

// The most that can pass between two funds before their averages cross.
spec fn is_ideal(ideal: Int, dearer: Portion, cheaper: Portion) -> Bool {
  lots = dearer.quantity + cheaper.quantity
  ideal >= 0 and ideal * lots <= excess_cost(dearer, cheaper) < (ideal + 1) * lots
}

proof fn ideal_is_where_they_cross(
  narrowing: Narrowing,
  from: Int,
  to: Int,
  ideal: Int,
  transfer: Int,
) {
  require narrowing.can_trade(from, to),
    is_ideal(ideal, narrowing.after.portions[from], narrowing.after.portions[to])
  claim narrowing.stays_dearer(from, to, transfer) == (transfer <= ideal)
}

spec fn reversed(exchange: Exchange) -> Exchange {
  second: Swap? = if exchange.second is some(swap) {
    Swap { given: swap.taken, taken: swap.given }
  } else {
    none
  }

  Exchange {
    from: exchange.to,
    to: exchange.from,
    first: Swap { given: exchange.first.taken, taken: exchange.first.given },
    second,
    times: exchange.times,
  }
}

// An exchange is the same one from either side.
proof fn settled_both_ways(narrowing: Narrowing, from: Int, to: Int, kind: Kind) {
  require is_settled(narrowing, from, to, kind)
  claim is_settled(narrowing, to, from, kind)

  prove every rival: Exchange {
    if is_candidate(rival, narrowing.after, to, from, kind) {
      not narrowing.is_narrowed_by(to, from, rival.transfer(narrowing.after.block))
    }
  } by {
    prove is_candidate(reversed(rival), narrowing.after, from, to, kind)
    direction_is_ignored(narrowing, to, from, rival.transfer(narrowing.after.block))
  }
}

// Any exchange of two lots passes the difference of two costs that the hands list.
proof fn pair_costs_cover_rivals(
  allocation: Allocation,
  from: Int,
  to: Int,
  ideal: Int,
  from_costs: [Int],
  to_costs: [Int],
  found: (Int, Int)?,
) {
  require 0 <= from < allocation.portions.size, 0 <= to < allocation.portions.size
  require are_pair_costs(from_costs, allocation.block, allocation.portions[from].lots)
  require are_pair_costs(to_costs, allocation.block, allocation.portions[to].lots)
  require is_near_enough(found, from_costs, to_costs, ideal)
  claim every rival: Exchange {
    if is_candidate(rival, allocation, from, to, :two_lots)
        and rival.transfer(allocation.block) > 0 {
      found is some(pair) and pair.0 - pair.1 <= max(ideal, rival.transfer(allocation.block))
    }
  }
}

proof fn middle_pair_is_settled(narrowing: Narrowing, from: Int, to: Int, kind: Kind) {
  require 0 <= from < narrowing.after.portions.size, 0 <= to < narrowing.after.portions.size
  require not narrowing.defines_spread(from), not narrowing.defines_spread(to)
  claim is_settled(narrowing, from, to, kind)

  prove every rival: Exchange {
    if is_candidate(rival, narrowing.after, from, to, kind) {
      not narrowing.is_narrowed_by(from, to, rival.transfer(narrowing.after.block))
    }
  } by {
    ends_have_to_move(narrowing, from, to, rival.transfer(narrowing.after.block))
  }
}

proof fn even_pair_is_settled(narrowing: Narrowing, from: Int, to: Int, kind: Kind) {
  require 0 <= from < narrowing.after.portions.size, 0 <= to < narrowing.after.portions.size
  require excess_cost(narrowing.after.portions[from], narrowing.after.portions[to]) == 0
  claim is_settled(narrowing, from, to, kind)

  prove every rival: Exchange {
    if is_candidate(rival, narrowing.after, from, to, kind) {
      not narrowing.is_narrowed_by(from, to, rival.transfer(narrowing.after.block))
    }
  } by {
    transfer = rival.transfer(narrowing.after.block)
    prove narrowing.can_trade(from, to)
    ends_have_to_move(narrowing, from, to, 0)
    if transfer <= 0 {
      wrong_way_is_no_better(narrowing, from, to, transfer)
    } else {
      further_is_no_better(narrowing, from, to, 0, transfer)
    }
  }
}

proof fn refused_pair_is_settled(
  narrowing: Narrowing,
  from: Int,
  to: Int,
  kind: Kind,
  ideal: Int,
  proposal: Exchange?,
) {
  require 0 <= from < narrowing.after.portions.size, 0 <= to < narrowing.after.portions.size
  require is_ideal(ideal, narrowing.after.portions[from], narrowing.after.portions[to])
  require is_best_proposal(proposal, narrowing.after, from, to, kind, ideal)
  require if proposal is some(exchange) {
    not narrowing.is_narrowed_by(from, to, exchange.transfer(narrowing.after.block))
      and not narrowing.is_evened_out_by(from, to, exchange.transfer(narrowing.after.block))
  }

  claim is_settled(narrowing, from, to, kind)

  prove every rival: Exchange {
    if is_candidate(rival, narrowing.after, from, to, kind) {
      not narrowing.is_narrowed_by(from, to, rival.transfer(narrowing.after.block))
    }
  } by {
    transfer = rival.transfer(narrowing.after.block)
    prove narrowing.can_trade(from, to)
    if transfer <= 0 {
      ideal_is_where_they_cross(narrowing, from, to, ideal, 0)
      wrong_way_is_no_better(narrowing, from, to, transfer)
    } else if proposal is some(exchange) {
      refused = exchange.transfer(narrowing.after.block)
      ideal_is_where_they_cross(narrowing, from, to, ideal, refused)
      further_is_no_better(narrowing, from, to, refused, transfer)
    }
  }
}

// A fund with no lots can't make an exchange, so the list may leave it out.
proof fn all_are_settled(narrowing: Narrowing, funds: [Size], kind: Kind) {
  require are_first_settled(narrowing, funds, funds.size, kind)
  require every fund, portion in narrowing.after.portions {
    portion.quantity == 0 or funds.has(fund)
  }

  claim are_settled(narrowing, kind)

  prove every a in 0..narrowing.after.portions.size {
    every b in 0..narrowing.after.portions.size { is_settled(narrowing, a, b, kind) }
  } by {
    if funds.find(a) is some(j) and funds.find(b) is some(i) and j < i {
      settled_both_ways(narrowing, b, a, kind)
    }
  }
}
