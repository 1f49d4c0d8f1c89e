// Why there are enough funds with a remainder to take the yen that are left over, and why the
// parts still add up with a minimum.
part of apportion

proof fn remainders_make_up_the_rest(tops: [i128], bottom: Int) {
  require bottom > 0, every top in tops { top >= 0 }
  claim tops.sum() == tops.sum(top => top / bottom) * bottom + tops.sum(top => top % bottom)
  claim tops.sum() / bottom - tops.sum(top => top / bottom)
    == tops.sum(top => top % bottom) / bottom

  if tops.size > 0 { remainders_make_up_the_rest(tops[..tops.size - 1], bottom) }
}

// Each remainder is less than a yen, so it takes more than n of them to make n yen.
proof fn enough_remainders(ranked: [Int], bottom: Int) {
  require bottom > 0, every remainder in ranked { 0 <= remainder < bottom }
  require every j in 0..ranked.size {
    every i in 0..j { ranked[i] >= ranked[j] }
  }

  claim 0 <= ranked.sum() / bottom <= ranked.size
  claim every at in 0..ranked.sum() / bottom { ranked[at] > 0 }

  sum_bounds(ranked, remainder => remainder, 0, bottom)
  yen = ranked.sum() / bottom
  if yen > 0 and ranked[yen - 1] == 0 {
    sum_bounds(ranked[..yen - 1], remainder => remainder, 0, bottom)
  }
}

// If the rate was no higher than figure / total, it's still no higher once a fund is raised.
proof fn raising_lowers_the_rate(rate: Rate, weight: Int, minimum: Int, figure: Int, total: Int) {
  require 0 < weight <= rate.weight, total > 0, rate.yen * weight < minimum * rate.weight
  require rate.yen * total <= figure * rate.weight
  claim (rate.yen - minimum) * total <= figure * (rate.weight - weight)

  left = rate.weight - weight
  mul_monotonic(rate.yen * total, figure * rate.weight, left)
}

// The lightest funds pay the minimum, and the others pay the rate's yen between them.
proof fn tops_add_up(ascending: [Int], raised: Int, rate: Rate, minimum: Int) {
  require ascending.is_sorted(), every weight in ascending { weight > 0 }
  require 0 <= raised < ascending.size, rate.yen >= 0, rate.weight == ascending[raised..].sum()
  require raised == 0 or rate.yen * ascending[raised - 1] < minimum * rate.weight
  require rate.yen * ascending[raised] >= minimum * rate.weight
  claim ascending.sum(weight => top_at(rate, weight, minimum))
    == (minimum * raised + rate.yen) * rate.weight

  least = minimum * rate.weight
  sum_bounds(ascending[..raised], weight => top_at(rate, weight, minimum), least, least)
  sum_scaled(
    ascending[raised..],
    rate.yen,
    weight => weight,
    weight => top_at(rate, weight, minimum),
  )
}
