// Exact fractions of any size, for claims.
pub spec data Fraction { numerator: Int, denominator: Int } where denominator > 0
