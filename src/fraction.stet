// Exact fractions of any size, for the claims about what an exchange would do to the averages.

pub spec data Fraction { top: Int, bottom: Int }

// This and the lemmas are for fractions whose bottoms are positive.
pub spec fn Fraction.is_at_most(self, other: Fraction) -> Bool {
  @top * other.bottom <= other.top * @bottom
}

pub spec fn Fraction.minus(self, other: Fraction) -> Fraction {
  Fraction { top: @top * other.bottom - other.top * @bottom, bottom: @bottom * other.bottom }
}

pub proof fn order_is_transitive(a: Fraction, b: Fraction, c: Fraction) {
  require a.bottom > 0, b.bottom > 0, c.bottom > 0
  claim if a.is_at_most(b) and b.is_at_most(c) { a.is_at_most(c) }
}

// A gap doesn't grow when its ends move inward.
pub proof fn gap_shrinks(high: Fraction, low: Fraction, new_high: Fraction, new_low: Fraction) {
  require high.bottom > 0, low.bottom > 0, new_high.bottom > 0, new_low.bottom > 0
  require new_high.is_at_most(high), low.is_at_most(new_low)
  claim new_high.minus(new_low).is_at_most(high.minus(low))
}
