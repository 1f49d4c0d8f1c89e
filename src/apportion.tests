// The parts are in tenths of a yen.
expect round_parts([1006, 2006, 3007], 10) == [100, 200, 301]
expect round_parts([9, 0], 10) == [0, 0]

test "a tie goes to the fund that's listed first, however many there are" {
  expect in_proportion(535, [1, 1, 1, 1]) == [134, 134, 134, 133]
  expect in_proportion(1, [0, 1, 1]) == [0, 1, 0]
  expect in_proportion(300, List.filled(1000, 7)) == List.filled(300, 1) + List.filled(700, 0)
}

expect in_proportion(0, [0, 0]) == [0, 0]

test "the largest figures and weights overflow nothing" {
  most = Int.max_value()
  expect in_proportion(most, [most - 1, 1]) == [most - 1, 1]
}

// Hands out one yen at a time, to the first of the funds that are furthest short of their parts.
fn yen_by_yen(tops: [Int], bottom: Int) -> List<Int> {
  var parts = List.filled(tops.size, 0)
  while (parts.sum() + 1) * bottom <= tops.sum() {
    var neediest = 0
    for fund, top in tops {
      if top - parts[fund] * bottom > tops[neediest] - parts[neediest] * bottom { neediest = fund }
    }

    parts[neediest] += 1
  }

  parts
}

test "parts are rounded as if each yen went to the fund that's furthest short" (tops: List<u8>) {
  set_time_limit(120s)
  for bottom in [2, 3, 10, 97] {
    expect round_parts(tops.map(top => i128(top)), bottom)
      == yen_by_yen(tops.map(top => Int(top)), bottom)
  }
}

test "a fund below the minimum is raised to it, and the others share the rest" {
  expect with_minimum(36_323, [800, 400, 300], 2500) == [19_372, 9686, 7265]
  expect with_minimum(36_323, [800, 400, 300], 8000) == [18_882, 9441, 8000]
  expect with_minimum(36_323, [300, 0, 800, 400], 8000) == [8000, 0, 18_882, 9441]
}

test "raising one fund can take another below the minimum" {
  expect with_minimum(36_323, [800, 400, 300], 9500) == [17_323, 9500, 9500]
}

test "a part is compared with the minimum before it's rounded" {
  // The last fund's 1,000.8 would round to the minimum, but raising it changes the others' parts.
  expect in_proportion(10_008, [700, 200, 100]) == [7006, 2001, 1001]
  expect with_minimum(10_008, [700, 200, 100], 1001) == [7005, 2002, 1001]
}

test "a figure that just covers the minimums is shared equally" {
  expect with_minimum(300, [1000, 0, 1, 30], 100) == [100, 0, 100, 100]
  expect with_minimum(301, [1, 30, 30], 100) == [100, 101, 100]
  expect with_minimum(0, [1, 0], 0) == [0, 0]
}

test "the largest figure and minimum overflow nothing" {
  most = Int.max_value()
  expect with_minimum(most, [most - 1, 1], most / 2) == [most / 2 + 1, most / 2]
}

// Raises every fund that's below the minimum, shares out the rest, and starts again.
fn round_by_round(figure: Int, weights: [Int], minimum: Int) -> List<Int> {
  var raised = Set<Int>()
  funds = List.filled_by(weights.size, fund => fund)
  loop {
    rest = figure - minimum * raised.size
    bottom = funds.filter(fund => not raised.has(fund)).sum(fund => weights[fund])
    tops = funds.map(fund => if raised.has(fund) { minimum * bottom } else { rest * weights[fund] })
    below = funds.filter(fund => weights[fund] > 0 and tops[fund] < minimum * bottom)
    if below.is_empty() { return yen_by_yen(tops, bottom) }
    raised.extend(below)
  }
}

test "the minimum is met as if the funds were raised round by round" (drawn: List<u8>, spare: u8) {
  weights = drawn.map(weight => Int(weight)) + [1]
  for minimum in [0, 1, 7, 40] {
    figure = minimum * weights.count(weight => weight > 0) + spare
    expect with_minimum(figure, weights, minimum) == round_by_round(figure, weights, minimum)
  }
}

test "a minimum of 0 changes nothing" (drawn: List<u32>, figure: u32) {
  weights = drawn.map(weight => Int(weight)) + [1]
  expect with_minimum(figure, weights, 0) == in_proportion(figure, weights)
}
