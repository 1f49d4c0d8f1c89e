// When several funds tie for the best or the worst average, and each could only leave it by moving
// past the other funds, no one exchange helps. The spread may still narrow if they all move.
part of search

// The best average or the worst. Every fund with that average is at that end, whatever its size.
type End = best | worst

// Moves the ends in for as long as that narrows the spread, and returns whether it did.
fn move_ends(edit narrowing: Narrowing, edit hands: List<Hand>) -> Bool {
  proved require are_hands_of(hands, narrowing.after)
  claim never panics
  claim are_hands_of(hands, narrowing.after)
  claim narrowing.before == old narrowing.before
  claim result or narrowing == old narrowing

  var has_changed = false
  while move_end(edit narrowing, hands, :worst) or move_end(edit narrowing, hands, :best) {
    decreases (narrowing.width_left(), narrowing.variance_left())

    hands = hands_of(narrowing.after)
    has_changed = true
  }

  has_changed
}

// Has each fund that's tied at this end make one exchange, and keeps them all or none.
fn move_end(edit narrowing: Narrowing, hands: [Hand], end: End) -> Bool {
  proved require are_hands_of(hands, narrowing.after)
  claim never panics
  claim narrowing.before == old narrowing.before
  claim if result { narrowing.is_further_than(old narrowing) } else { narrowing == old narrowing }

  var tied = List<Size>()
  for fund, portion in narrowing.after.portions {
    if portion.quantity > 0
        and end.is_average_reached_by(portion.purchase(), narrowing.spread_after) {
      tied.push(fund)
    }
  }

  if tied.size < 2 { return false }

  var trial = copy narrowing.after
  for fund in tied {
    exchange = least_way_off(narrowing, hands, trial, fund, end) else return false
    trial.swap(exchange.from, exchange.to, exchange.first, 1)
  }

  narrowing.try_outcome(trial)
}

// The purchase's average is this end's, or is beyond it. That takes in all the tied funds, where
// `Narrowing.defines_spread` only takes in those with one particular cost and number of lots.
fn End.is_average_reached_by(self, purchase: Purchase, spread: Spread) -> Bool {
  match self {
    :best => not spread.best.is_cheaper_than(purchase)
    :worst => not purchase.is_cheaper_than(spread.worst)
  }
}

// The least exchange of one lot that takes a fund off this end, and leaves the other fund off it
// too. Of equal ones, it's the one with the largest fund, whose average moves least.
fn least_way_off(
  narrowing: Narrowing,
  hands: [Hand],
  trial: Allocation,
  fund: Size,
  end: End,
) -> Exchange? {
  proved require are_hands_of(hands, narrowing.after) and fund < hands.size
  proved require trial.block == narrowing.after.block
  claim never panics
  claim if result is some(exchange) { is_one_swap(exchange, trial) }

  var least: Exchange? = none, least_key = (Int.max_value(), 0)
  for other, portion in trial.portions {
    if other == fund { continue }
    (from, to) = if end is :worst { (fund, other) } else { (other, fund) }

    // This isn't meant to even out the two funds, but to move them as little as it can. The
    // proposal is the exchange that's nearest to the ideal, so an ideal of 0 gets the smallest.
    swap = propose_one_lot(narrowing.after, hands, from, to, ideal: 0)?.first else continue

    // The hands are from before the trial, which may have used one of these lots.
    (giver, taker) = (trial.portions[from], trial.portions[to])
    if giver.lots[swap.given] == 0 or taker.lots[swap.taken] == 0 { continue }

    exchange = Exchange { from, to, first: swap }
    proof exchange_fits(trial, exchange)
    transfer = swap.transfer(trial.block, 1)
    key = (transfer.units, -portion.quantity)
    if key >= least_key { continue }

    new_pair = transferred([giver.purchase(), taker.purchase()], 0, 1, transfer)
    if not new_pair.any(purchase => end.is_average_reached_by(purchase, narrowing.spread_after)) {
      (least, least_key) = (exchange, key)
    }
  }

  least
}

spec fn is_one_swap(exchange: Exchange, allocation: Allocation) -> Bool {
  exchange.second is none and exchange.times == 1 and exchange.is_possible(allocation.portions)
}
