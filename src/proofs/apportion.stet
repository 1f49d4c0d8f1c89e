// Why there are enough funds with a remainder to take the yen that are left over.
part of apportion

proof fn remainders_make_up_the_rest(tops: [i128], bottom: Int) {
  require bottom > 0, every top in tops { top >= 0 }
  claim tops.sum() == tops.sum(top => top / bottom) * bottom + tops.sum(top => top % bottom)
  claim tops.sum() / bottom - tops.sum(top => top / bottom)
    == tops.sum(top => top % bottom) / bottom

  if tops.size > 0 { remainders_make_up_the_rest(tops[..tops.size - 1], bottom) }
}

// Each remainder is less than a yen, so it takes more than n of them to make n yen.
proof fn enough_remainders(ranked: [Int], bottom: Int) {
  require bottom > 0, every remainder in ranked { 0 <= remainder < bottom }
  require every j in 0..ranked.size {
    every i in 0..j { ranked[i] >= ranked[j] }
  }

  claim 0 <= ranked.sum() / bottom <= ranked.size
  claim every at in 0..ranked.sum() / bottom { ranked[at] > 0 }

  sum_bounds(ranked, remainder => remainder, 0, bottom)
  yen = ranked.sum() / bottom
  if yen > 0 and ranked[yen - 1] == 0 {
    sum_bounds(ranked[..yen - 1], remainder => remainder, 0, bottom)
  }
}
