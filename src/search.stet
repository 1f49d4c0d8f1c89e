// Searches for exchanges that narrow the spread. Costs are in a Yen's units.
//
// An exchange passes some cost from the dearer of two funds to the cheaper. One amount, the ideal,
// would make their averages equal, and the spread can only grow with the distance from it on either
// side. So of all the exchanges between two funds, only the nearest on each side is worth trying.
//
// A sweep tries every pair of funds. It takes them from the outside in, so that the dearest meet
// the cheapest first. Sweeps exchange one lot until that no longer helps, and only then try two.
// When neither helps, ends.stet tries moving the funds that are tied for the best or the worst
// average together. If that narrows the spread, the sweeps start again, for the last time.
//
// The sweeps end because each exchange either narrows the spread, or keeps it and lowers the
// variance of the averages, so no allocation comes up twice.
part ends, proofs/search

import ./allocation { Allocation, Lots, Portion, Swap, two_funds_fit }
import ./block { Count, lot_cost }
import ./hand { Hand, are_pair_costs }
import ./lists { has_no_repeats, is_rising }
import ./narrowing {
  Exchange, Narrowing, direction_is_ignored, ends_have_to_move, exchange_fits, further_is_no_better,
  has_same_quantities, wrong_way_is_no_better,
}
import ./spread { Purchase, Spread, transferred }

type Kind = one_lot | two_lots

// Each fund's hand is an index of just the lots that the fund has now.
spec fn are_hands_of(hands: [Hand], allocation: Allocation) -> Bool {
  hands.size == allocation.portions.size and every fund, hand in hands {
    hand.block == allocation.block and hand.lots == allocation.portions[fund].lots
  }
}

fn hands_of(allocation: Allocation) -> List<Hand> {
  claim never panics
  claim are_hands_of(result, allocation)

  allocation.portions.map(portion => Hand.new(allocation.block, portion.lots))
}

pub fn narrow(take start: Allocation) -> Narrowing {
  claim terminates
  claim never panics
  claim result.before == start

  // No exchange of one lot or two is left that would narrow the spread.
  claim every exchange: Exchange {
    if exchange.times == 1 and exchange.is_possible(result.after.portions) {
      not result.is_narrowed_by(exchange.from, exchange.to, exchange.transfer(result.after.block))
    }
  }

  var hands = hands_of(start)
  var narrowing = Narrowing.new(start)
  settle(edit narrowing, edit hands)

  // Going around again would gain a little more, but each time takes several sweeps.
  if move_ends(edit narrowing, edit hands) { settle(edit narrowing, edit hands) }

  narrowing
}

// Makes exchanges until none helps.
fn settle(edit narrowing: Narrowing, edit hands: [Hand]) {
  proved require are_hands_of(hands, narrowing.after)
  claim never panics
  claim are_hands_of(hands, narrowing.after)
  claim narrowing.before == old narrowing.before
  claim are_settled(narrowing, :one_lot) and are_settled(narrowing, :two_lots)

  // Exchanges of two lots take far longer to find, so they wait until no single lot helps, and are
  // only tried where they could narrow the spread.
  while sweep(edit narrowing, edit hands, :one_lot)
      or sweep(edit narrowing, edit hands, :two_lots) {
    decreases (narrowing.width_left(), narrowing.variance_left())
  }
}

// Evens out each pair of funds in turn, and returns whether it made any exchange.
fn sweep(edit narrowing: Narrowing, edit hands: [Hand], kind: Kind) -> Bool {
  proved require are_hands_of(hands, narrowing.after)
  claim never panics
  claim are_hands_of(hands, narrowing.after)
  claim narrowing.before == old narrowing.before
  claim if result { narrowing.is_further_than(old narrowing) }
  claim result or narrowing == old narrowing and are_settled(narrowing, kind)

  spec start = narrowing
  funds = outside_in(narrowing.after.portions)
  var has_changed = false
  for at, a in funds {
    for done, b in funds[..at] {
      invariant if has_changed { narrowing.is_further_than(start) }
      invariant has_changed
        or narrowing == start
          and are_first_settled(start, funds, at, kind)
          and every i in 0..done { is_settled(start, a, funds[i], kind) }

      while improve_pair(edit narrowing, edit hands, a, b, kind) {
        invariant if has_changed { narrowing.is_further_than(start) }
        decreases (narrowing.width_left(), narrowing.variance_left())

        has_changed = true
      }
    }
  }

  proof if not has_changed { all_are_settled(start, funds, kind) }
  has_changed
}

// The funds that have lots: the dearest, the cheapest, the next dearest, and so on. In this order,
// a sweep pairs opposites first. If it began with funds whose averages are alike, as they are when
// the orders are listed by size, cost would creep from neighbor to neighbor for hundreds of sweeps.
fn outside_in(portions: [Portion]) -> List<Size> {
  claim never panics
  claim every fund in result { fund < portions.size }
  claim has_no_repeats(result)
  claim every fund, portion in portions { portion.quantity == 0 or result.has(fund) }

  var ranked = List<Size>()
  for fund, portion in portions {
    if portion.quantity > 0 { ranked.push(fund) }
  }

  ranked.sort_with((a, b) => portions[a].purchase().is_cheaper_than(portions[b].purchase()))
  from_both_ends(ranked)
}

// The last item, the first, the last but one, and so on.
fn from_both_ends(items: [Size]) -> List<Size> {
  claim never panics
  claim every item in result { items.has(item) }
  claim every item in items { result.has(item) }
  claim if has_no_repeats(items) { has_no_repeats(result) }

  last = items.size - 1
  taken = List.filled_by(items.size, at => items[if at % 2 == 0 { last - at / 2 } else { at / 2 }])
  prove every at, item in items {
    taken[if 2 * at < last { 2 * at + 1 } else { 2 * (last - at) }] == item
  }

  taken
}

// Makes an exchange between two funds, or returns false if none would help.
fn improve_pair(
  edit narrowing: Narrowing,
  edit hands: [Hand],
  a: Size,
  b: Size,
  kind: Kind,
) -> Bool {
  proved require are_hands_of(hands, narrowing.after)
    and a < hands.size
    and b < hands.size
    and a != b
  claim never panics
  claim are_hands_of(hands, narrowing.after)
  claim narrowing.before == old narrowing.before
  claim if result { narrowing.is_further_than(old narrowing) } else { narrowing == old narrowing }
  claim result or is_settled(narrowing, a, b, kind)

  if kind is :two_lots and not narrowing.defines_spread(a) and not narrowing.defines_spread(b) {
    proof middle_pair_is_settled(narrowing, a, b, kind)
    return false
  }

  portions = narrowing.after.portions
  is_a_cheaper = portions[a].purchase().is_cheaper_than(portions[b].purchase())
  (from, to) = if is_a_cheaper { (b, a) } else { (a, b) }
  proof two_funds_fit(narrowing.after, from, to)
  ideal = ideal_transfer(portions[from], portions[to]) else {
    proof even_pair_is_settled(narrowing, a, b, kind)
    return false
  }

  proposal = match kind {
    :one_lot => propose_one_lot(narrowing.after, hands, from, to, ideal)
    :two_lots => propose_two_lots(narrowing.after, edit hands, from, to, ideal)
  }

  exchange = proposal else {
    proof {
      refused_pair_is_settled(narrowing, from, to, kind, ideal, none)
      settled_both_ways(narrowing, from, to, kind)
    }

    return false
  }

  if not narrowing.try_exchange(exchange) {
    proof refused_pair_is_settled(narrowing, from, to, kind, ideal, exchange)
    return false
  }

  update_hand(edit hands[from], narrowing.after, from, exchange)
  update_hand(edit hands[to], narrowing.after, to, exchange)
  true
}

// Brings a fund's hand up to date, after the fund has made this exchange.
fn update_hand(edit hand: Hand, allocation: Allocation, fund: Size, exchange: Exchange) {
  proved require fund < allocation.portions.size and hand.block == allocation.block
  proved require every fill: Size {
    if exchange.touches(fill) { fill < hand.lots.size }
  }

  proved require every fill, lots in allocation.portions[fund].lots {
    exchange.touches(fill) or hand.lots[fill] == lots
  }

  claim never panics
  claim hand.block == allocation.block and hand.lots == allocation.portions[fund].lots

  lots = allocation.portions[fund].lots
  hand.update(allocation.block, lots, exchange.first.given)
  hand.update(allocation.block, lots, exchange.first.taken)
  if exchange.second is some(second) {
    hand.update(allocation.block, lots, second.given)
    hand.update(allocation.block, lots, second.taken)
  }
}

fn propose_one_lot(
  allocation: Allocation,
  hands: [Hand],
  from: Size,
  to: Size,
  ideal: Int,
) -> Exchange? {
  proved require are_hands_of(hands, allocation)
  proved require from < hands.size and to < hands.size and from != to and ideal >= 0
  claim never panics
  claim if result is some(exchange) {
    exchange.from == from and exchange.to == to and exchange.is_possible(allocation.portions)
  }

  claim is_best_proposal(result, allocation, from, to, :one_lot, ideal)

  portions = allocation.portions
  (given, taken) = try nearest_difference(hands[from].costs, hands[to].costs, ideal)
  first = Swap { given: hands[from].fill_costing(given), taken: hands[to].fill_costing(taken) }
  available = min(portions[from].lots[first.given], portions[to].lots[first.taken])
  Exchange { from, to, first, times: repeats(given - taken, ideal, available) }
}

fn propose_two_lots(
  allocation: Allocation,
  edit hands: [Hand],
  from: Size,
  to: Size,
  ideal: Int,
) -> Exchange? {
  proved require are_hands_of(hands, allocation)
  proved require from < hands.size and to < hands.size and from != to and ideal >= 0
  claim never panics
  claim if result is some(exchange) {
    exchange.from == from and exchange.to == to and exchange.is_possible(allocation.portions)
  }

  claim is_best_proposal(result, allocation, from, to, :two_lots, ideal)
  claim are_hands_of(hands, allocation)

  from_lots = allocation.portions[from].lots
  to_lots = allocation.portions[to].lots
  hands[from].index_pairs(from_lots)
  hands[to].index_pairs(to_lots)

  (from_costs, to_costs) = (hands[from].pair_costs(), hands[to].pair_costs())
  nearest = nearest_difference(from_costs, to_costs, ideal)
  proof pair_costs_cover_rivals(allocation, from, to, ideal, from_costs, to_costs, nearest)
  (given, taken) = try nearest
  given_fills = hands[from].pair_costing(from_lots, given)
  taken_fills = hands[to].pair_costing(to_lots, taken)
  available = min(pairs_held(from_lots, given_fills), pairs_held(to_lots, taken_fills))
  exchange = Exchange {
    from,
    to,
    first: Swap { given: given_fills.0, taken: taken_fills.0 },
    second: Swap { given: given_fills.1, taken: taken_fills.1 },
    times: repeats(given - taken, ideal, available),
  }

  prove exchange.transfer(allocation.block) == exchange.times * (given - taken)
  exchange
}

fn pairs_held(lots: [Lots], fills: (Size, Size)) -> Int {
  (first, second) = fills
  if first == second { lots[first] / 2 } else { min(lots[first], lots[second]) }
}

// An exchange is repeated for as long as it doesn't pass the ideal, so that the time that the
// search takes doesn't grow with the number of lots.
fn repeats(transfer: Int, ideal: Int, available: Int) -> Count {
  proved require transfer > 0 and ideal >= 0 and available >= 1
  claim result <= available and transfer <= result * transfer <= max(ideal, transfer)

  min(max(ideal / transfer, 1), available)
}

// The cost that would make two funds' averages equal, rounded down. It's none if they already are,
// or if one of the funds has no lots.
fn ideal_transfer(dearer: Portion, cheaper: Portion) -> Int? {
  proved require dearer.cost.units >= 0 and cheaper.cost.units >= 0
  proved require dearer.quantity + cheaper.quantity <= Int.max_value()
  claim never panics
  claim if result is some(ideal) {
    is_ideal(ideal, dearer, cheaper)
  } else {
    excess_cost(dearer, cheaper) <= 0
  }

  excess = i128(dearer.cost.units) * cheaper.quantity - i128(cheaper.cost.units) * dearer.quantity
  if excess <= 0 { none } else { Int(excess / (dearer.quantity + cheaper.quantity)) }
}

// If any difference is positive, one is found. It only passes the ideal if all do, and by the
// least.
spec fn is_near_enough(found: (Int, Int)?, given: [Int], taken: [Int], ideal: Int) -> Bool {
  every high in given {
    every low in taken {
      if high > low {
        found is some(pair) and pair.0 - pair.1 <= max(ideal, high - low)
      }
    }
  }
}

// Picks an item from each of two sorted lists, so that the first less the second is positive, and
// as near to `ideal` as it can be without passing it. If each such pair passes it, it picks the one
// that does so by the least.
fn nearest_difference(given: [Int], taken: [Int], ideal: Int) -> (Int, Int)? {
  proved require ideal >= 0 and is_rising(given) and is_rising(taken)
  proved require every cost in given + taken { cost > 0 }
  claim never panics
  claim if result is some((high, low)) { given.has(high) and taken.has(low) and high > low }
  claim is_near_enough(result, given, taken, ideal)

  var under: (Int, Int)? = none, over: (Int, Int)? = none, at = 0
  for done, high in given {
    invariant at == 0 or done > 0 and given[done - 1] - taken[at - 1] > ideal

    // Until a difference is found that doesn't pass the ideal, `over` is the least so far.
    invariant every i in 0..done {
      every low in taken {
        if given[i] > low {
          under is not none or over is some(pair) and pair.0 - pair.1 <= given[i] - low
        }
      }
    }

    while at < taken.size and high - taken[at] > ideal { at += 1 }
    if taken.get(at) is some(low) and high - low > (under.map(difference) else 0) {
      under = (high, low)
    }

    if taken.get(at - 1) is some(low) and high - low < (over.map(difference) else Int.max_value()) {
      over = (high, low)
    }
  }

  under else over
}

fn difference(pair: (Int, Int)) -> Int { pair.0 - pair.1 }
