// Rounds the funds' exact parts of a figure to whole yen, so that they still add up.

// Each fund's exact part is its top / bottom, and the figure is their sum, rounded down. A fund
// gets its part rounded down, and the yen left over go one each to the largest remainders.
pub fn round_parts(tops: [i128], bottom: Int) -> List<Int> {
  require bottom > 0, tops.all(top => top >= 0)

  var parts = tops.map(top => Int(top / bottom))
  left_over = Int(tops.sum() / bottom) - parts.sum()

  // The sort is stable, so a tie goes to the fund that's listed first.
  ranking = List.filled_by(tops.size, fund => fund).sorted_by(fund => -(tops[fund] % bottom))
  for fund in ranking[..left_over] { parts[fund] += 1 }
  parts
}

// The weights may all be 0 if there's nothing to share, as with the tax on no commission.
pub fn in_proportion(figure: Int, weights: [Int]) -> List<Int> {
  if figure == 0 { return List.filled(weights.size, 0) }
  round_parts(weights.map(weight => i128(figure) * weight), weights.sum())
}
