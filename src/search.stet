// Searches for exchanges that narrow the spread. Costs are in a Yen's units.
//
// An exchange passes some cost from the dearer of two funds to the cheaper. One amount, the ideal,
// would make their averages equal, and the spread can only grow with the distance from it on either
// side. So of all the exchanges between two funds, only the nearest on each side is worth trying.
//
// The search ends because each exchange either narrows the spread, or keeps it and lowers the
// variance of the averages, so no allocation comes up twice.
import ./allocation { Allocation, Portion, Swap }
import ./hand { Hand }
import ./narrowing { Exchange, Narrowing }

pub fn narrow(start: Allocation) -> Narrowing {
  claim result.before == start

  var narrowing = Narrowing.new(start)
  var hands = start.portions.map(portion => Hand.new(start.block, portion.lots))
  while sweep(edit narrowing, edit hands) {}
  narrowing
}

// Evens out each pair of funds in turn, and returns whether it made any exchange.
fn sweep(edit narrowing: Narrowing, edit hands: [Hand]) -> Bool {
  claim narrowing.before == old narrowing.before

  var has_changed = false
  for a in 0..hands.size {
    for b in 0..a {
      while improve_pair(edit narrowing, edit hands, a, b) { has_changed = true }
    }
  }

  has_changed
}

// Makes an exchange between two funds, or returns false if none would help.
fn improve_pair(edit narrowing: Narrowing, edit hands: [Hand], a: Size, b: Size) -> Bool {
  claim narrowing.before == old narrowing.before

  is_a_cheaper =
    narrowing.after.portions[a].purchase().is_cheaper_than(narrowing.after.portions[b].purchase())
  (from, to) = if is_a_cheaper { (b, a) } else { (a, b) }
  exchange = propose(narrowing.after, hands, from, to) else return false
  if not narrowing.try_exchange(exchange) { return false }

  for fund in [from, to] {
    for fill in [exchange.first.given, exchange.first.taken] {
      hands[fund].update(narrowing.after.block, narrowing.after.portions[fund].lots, fill)
    }
  }

  true
}

// The most promising exchange between a dearer fund and a cheaper one.
fn propose(allocation: Allocation, hands: [Hand], from: Size, to: Size) -> Exchange? {
  dearer = allocation.portions[from]
  cheaper = allocation.portions[to]
  ideal = try ideal_transfer(dearer, cheaper)
  (given, taken) = try nearest_difference(hands[from].costs, hands[to].costs, ideal)
  first = Swap { given: hands[from].fill_costing(given), taken: hands[to].fill_costing(taken) }

  // Repeating an exchange for as long as it helps keeps a large block as quick as a small one.
  available = min(dearer.lots[first.given], cheaper.lots[first.taken])
  Exchange { from, to, first, times: min(max(ideal / (given - taken), 1), available) }
}

// The cost that would make two funds' averages equal, rounded down. It's none if they already are,
// or if one of the funds has no lots.
fn ideal_transfer(dearer: Portion, cheaper: Portion) -> Int? {
  excess = i128(dearer.cost.units) * cheaper.quantity - i128(cheaper.cost.units) * dearer.quantity
  if excess <= 0 { none } else { Int(excess / (dearer.quantity + cheaper.quantity)) }
}

// Picks an item from each of two sorted lists, so that the first less the second is positive, and
// as near to `ideal` as it can be without passing it. If each such pair passes it, it picks the one
// that does so by the least.
fn nearest_difference(given: [Int], taken: [Int], ideal: Int) -> (Int, Int)? {
  var under: (Int, Int)? = none, over: (Int, Int)? = none, at = 0
  for high in given {
    while at < taken.size and high - taken[at] > ideal { at += 1 }
    if taken.get(at) is some(low) and high - low > (under.map(difference) else 0) {
      under = (high, low)
    }

    if taken.get(at - 1) is some(low) and high - low < (over.map(difference) else Int.max_value()) {
      over = (high, low)
    }
  }

  under else over
}

fn difference(pair: (Int, Int)) -> Int { pair.0 - pair.1 }
