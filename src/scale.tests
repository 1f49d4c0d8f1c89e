import ./input

fn scale_of(rows: Str) -> Scale { input.parse_scale("over,percent,plus\n" + rows) }

test "the tier is the last whose over is less than the amount, or else the first" {
  scale = scale_of("0,0,1\n100,0,2\n101,0,3\n99999999999999999999,0,4\n")
  amounts = [0, 1, 100, 101, 102, 922_337_203_685_477]
  expect amounts.map(amount => commission_on(amount, scale)) == [1, 1, 1, 2, 3, 3]
}

test "the percentage is of the whole amount, and not just of the part that's over" {
  scale = scale_of("0,1.15,0\n1000000,0.9,2500\n5000000,0.7,12500\n")
  expect commission_on(999_999, scale) == 11_499
  expect commission_on(3_758_150, scale) == 36_323
  expect commission_on(6_000_000, scale) == 54_500
}

expect percentage_of(999_999, 0.0001) == 0 and percentage_of(1_000_000, 0.0001) == 1
expect percentage_of(Int.max_value(), 100) == Int.max_value()
