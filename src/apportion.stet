// Rounds the funds' exact parts of a figure to whole yen, so that they still add up.
part proofs/apportion

pub spec fn is_within_a_yen(yen: Int, top: Int, bottom: Int) -> Bool {
  (yen - 1) * bottom < top < (yen + 1) * bottom
}

// Each part is less than a yen from its top / bottom. Those that were rounded up had larger
// remainders than the others, or equal ones and an earlier place.
pub spec fn are_rounded_fairly(parts: [Int], tops: [Int], bottom: Int) -> Bool {
  bottom > 0
    and parts.size == tops.size
    and every fund, top in tops { is_within_a_yen(parts[fund], top, bottom) }
    and every up in 0..tops.size {
      every down in 0..tops.size {
        if parts[up] > tops[up] / bottom and parts[down] <= tops[down] / bottom {
          tops[up] % bottom > tops[down] % bottom
            or tops[up] % bottom == tops[down] % bottom and up < down
        }
      }
    }
}

pub spec fn are_in_proportion(parts: [Int], figure: Int, weights: [Int]) -> Bool {
  if figure == 0 {
    parts.size == weights.size and every part in parts { part == 0 }
  } else {
    are_rounded_fairly(parts, weights.map(weight => figure * weight), weights.sum())
  }
}

// Each fund's exact part is its top / bottom, and the figure is their sum, rounded down. A fund
// gets its part rounded down, and the yen left over go one each to the largest remainders.
pub fn round_parts(tops: [i128], bottom: Int) -> List<Int> {
  proved require bottom > 0 and every top in tops { top >= 0 }
  proved require tops.sum() <= Int.max_value() * bottom
  claim never panics
  claim result.sum() == tops.sum() / bottom
  claim every part in result { part >= 0 }
  claim are_rounded_fairly(result, tops.map(top => Int(top)), bottom)

  proof remainders_make_up_the_rest(tops, bottom)
  prove every top in tops { top <= tops.sum() and top / bottom <= Int.max_value() }
  var parts = tops.map(top => Int(top / bottom))
  remainders = tops.map(top => Int(top % bottom))
  prove parts.sum() == tops.sum(top => top / bottom)
  prove remainders.sum() == tops.sum(top => top % bottom)
  left_over = Int(tops.sum() / bottom) - parts.sum()
  ranking = largest_first(remainders)
  proof enough_remainders(ranking.map(fund => remainders[fund]), bottom)
  prove left_over == remainders.sum() / bottom
  prove 0 <= left_over <= ranking.size
  prove every place in 0..left_over { remainders[ranking[place]] > 0 }

  spec rounded_down = parts
  for done in 0..left_over {
    invariant parts.size == tops.size and parts.sum() == rounded_down.sum() + done
    invariant every part in parts { part >= 0 }
    invariant every place, fund in ranking {
      parts[fund] == rounded_down[fund] + if place < done { 1 } else { 0 }
    }

    prove parts[ranking[done]] <= parts.sum()
    parts[ranking[done]] += 1
  }

  prove every fund, top in tops {
    parts[fund] == top / bottom or parts[fund] == top / bottom + 1 and top % bottom > 0
  }

  parts
}

// The funds in order of their remainders. The sort is stable, so a tie goes to the first listed.
fn largest_first(remainders: [Int]) -> List<Size> {
  proved require every remainder in remainders { remainder >= 0 }
  claim never panics
  claim result.size == remainders.size and every fund in result { fund < remainders.size }
  claim every fund in 0..remainders.size { result.has(fund) }
  claim result.sum(fund => remainders[fund]) == remainders.sum()
  claim every j in 0..result.size {
    every i in 0..j {
      remainders[result[i]] > remainders[result[j]]
        or remainders[result[i]] == remainders[result[j]] and result[i] < result[j]
    }
  }

  List.filled_by(remainders.size, fund => Size(fund)).sorted_by(fund => -remainders[fund])
}

// The weights may all be 0 if there's nothing to share, as with the tax on no commission.
pub fn in_proportion(figure: Int, weights: [Int]) -> List<Int> {
  proved require figure >= 0 and every weight in weights { weight >= 0 }
  proved require weights.sum() <= Int.max_value() and (figure == 0 or weights.sum() > 0)
  claim never panics
  claim result.sum() == figure
  claim every part in result { part >= 0 }
  claim are_in_proportion(result, figure, weights)

  if figure == 0 { return List.filled(weights.size, 0) }
  round_parts(weights.map(weight => i128(figure) * weight), weights.sum())
}

// So many yen for so much weight.
data Rate { yen: Int, weight: Int }

// A fund's exact part at this rate, as a top over the rate's weight.
spec fn top_at(rate: Rate, weight: Int, minimum: Int) -> Int {
  if weight == 0 { 0 } else { max(minimum * rate.weight, rate.yen * weight) }
}

// The exact parts all go by one rate, except those that it would leave below the minimum, and they
// add up to the figure. Only one list of exact parts can do that.
pub spec fn are_shared_with_minimum(
  parts: [Int],
  figure: Int,
  weights: [Int],
  minimum: Int,
) -> Bool {
  any rate: Rate {
    weights.sum(weight => top_at(rate, weight, minimum)) == figure * rate.weight
      and are_rounded_fairly(
        parts,
        weights.map(weight => top_at(rate, weight, minimum)),
        rate.weight,
      )
  }
}

spec fn can_be_shared(figure: Int, weights: [Int], minimum: Int) -> Bool {
  every weight in weights { weight >= 0 }
    and 0 < weights.sum() <= Int.max_value()
    and 0 <= minimum * weights.count(weight => weight > 0) <= figure
    and minimum >= 0
}

// Shares the figure in proportion, except that each fund with any weight pays at least the minimum.
pub fn with_minimum(figure: Int, weights: [Int], minimum: Int) -> List<Int> {
  proved require can_be_shared(figure, weights, minimum)
  claim never panics
  claim result.size == weights.size and result.sum() == figure
  claim are_shared_with_minimum(result, figure, weights, minimum)
  claim if minimum == 0 { are_in_proportion(result, figure, weights) }
  claim every fund, weight in weights {
    if weight == 0 { result[fund] == 0 } else { result[fund] >= minimum }
  }

  // A fund that pays more than the minimum is less than a yen above its part without one.
  claim every fund, weight in weights {
    result[fund] <= minimum or (result[fund] - 1) * weights.sum() < figure * weight
  }

  rate = rate_above_minimum(figure, weights, minimum)
  least = i128(minimum) * rate.weight
  tops = weights.map(weight => if weight == 0 { 0 } else { max(least, i128(rate.yen) * weight) })
  prove tops.map(top => Int(top)) == weights.map(weight => top_at(rate, weight, minimum))
  prove tops.sum() == figure * rate.weight
  round_parts(tops, rate.weight)
}

// What's left of the figure and the weights, without the funds that are raised to the minimum.
// Raising one only lowers the others' parts, so they can be taken one by one, from the lightest.
fn rate_above_minimum(figure: Int, weights: [Int], minimum: Int) -> Rate {
  proved require can_be_shared(figure, weights, minimum)
  claim never panics
  claim result.yen >= 0 and result.weight > 0
  claim weights.sum(weight => top_at(result, weight, minimum)) == figure * result.weight
  claim result.yen * weights.sum() <= figure * result.weight
  claim if minimum == 0 { result.yen == figure and result.weight == weights.sum() }

  ascending = weights.filter(weight => weight > 0).sorted()
  var rate = Rate { yen: figure, weight: weights.sum() }
  prove ascending.sum() == weights.sum() and ascending.size == weights.count(weight => weight > 0)
  spec var raised = 0
  for at, weight in ascending {
    invariant raised == at and at < ascending.size
    invariant rate.yen == figure - minimum * at and rate.weight == ascending[at..].sum()
    invariant at == 0 or rate.yen * ascending[at - 1] < minimum * rate.weight
    invariant rate.yen * weights.sum() <= figure * rate.weight

    if i128(rate.yen) * weight >= i128(minimum) * rate.weight { break }
    proof raising_lowers_the_rate(rate, weight, minimum, figure, weights.sum())
    rate = Rate { yen: rate.yen - minimum, weight: rate.weight - weight }
    spec raised += 1
  }

  proof tops_add_up(ascending, raised, rate, minimum)
  proof permutation_sum(
    ascending,
    weights.filter(weight => weight > 0),
    weight => top_at(rate, weight, minimum),
  )
  proof filter_sum(weights, weight => weight > 0, weight => top_at(rate, weight, minimum))
  rate
}
