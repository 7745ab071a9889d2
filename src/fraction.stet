// Exact fractions of any size, for claims.
pub spec data Fraction { numerator: Int, denominator: Int } where denominator > 0

// How many times a load is carried. With a denominator of 0, there's no limit.
pub spec data Multiple { numerator: Int, denominator: Int }
  where numerator >= 0 and denominator >= 0, numerator > 0 or denominator > 0

pub spec fn Multiple.is_at_most(self, other: Multiple) -> Bool {
  @numerator * other.denominator <= other.numerator * @denominator
}

// The multiple whose reciprocal is the sum of theirs.
pub spec fn Multiple.together(self, other: Multiple) -> Multiple {
  if @numerator == 0 { return self }
  Multiple {
    numerator: @numerator * other.numerator,
    denominator: @numerator * other.denominator + other.numerator * @denominator,
  }
}

pub spec fn Multiple.times(self, count: Int) -> Multiple {
  require count > 0

  Multiple { ..self, numerator: @numerator * count }
}
