// The parts are in tenths of a yen.
expect round_parts([1006, 2006, 3007], 10) == [100, 200, 301]
expect round_parts([9, 0], 10) == [0, 0]

test "a tie goes to the fund that's listed first, however many there are" {
  expect in_proportion(535, [1, 1, 1, 1]) == [134, 134, 134, 133]
  expect in_proportion(1, [0, 1, 1]) == [0, 1, 0]
  expect in_proportion(300, List.filled(1000, 7)) == List.filled(300, 1) + List.filled(700, 0)
}

expect in_proportion(0, [0, 0]) == [0, 0]

test "the largest figures and weights overflow nothing" {
  most = Int.max_value()
  expect in_proportion(most, [most - 1, 1]) == [most - 1, 1]
}

// Hands out one yen at a time, to the first of the funds that are furthest short of their parts.
fn yen_by_yen(tops: [Int], bottom: Int) -> List<Int> {
  var parts = List.filled(tops.size, 0)
  while (parts.sum() + 1) * bottom <= tops.sum() {
    var neediest = 0
    for fund, top in tops {
      if top - parts[fund] * bottom > tops[neediest] - parts[neediest] * bottom { neediest = fund }
    }

    parts[neediest] += 1
  }

  parts
}

test "parts are rounded as if each yen went to the fund that's furthest short" (tops: List<u8>) {
  for bottom in [2, 3, 10, 97] {
    expect round_parts(tops.map(top => i128(top)), bottom)
      == yen_by_yen(tops.map(top => Int(top)), bottom)
  }
}
