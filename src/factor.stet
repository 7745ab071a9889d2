// Exact collapse factors, to compare one load's with another's.
import big { Integer }
import ./linear { Vector }

// How many times a load is carried, as every claim gives it. With a denominator of 0, there's no
// limit.
pub spec data Multiple { numerator: Int, denominator: Int }
  where numerator >= 0 and denominator >= 0, numerator > 0 or denominator > 0

pub spec fn Multiple.is_at_most(self, other: Multiple) -> Bool {
  @numerator * other.denominator <= other.numerator * @denominator
}

// The multiple whose reciprocal is the sum of theirs.
pub spec fn Multiple.together(self, other: Multiple) -> Multiple {
  if @numerator == 0 { return self }
  Multiple {
    numerator: @numerator * other.numerator,
    denominator: @numerator * other.denominator + other.numerator * @denominator,
  }
}

pub spec fn Multiple.times(self, count: Int) -> Multiple {
  require count > 0

  Multiple { ..self, numerator: @numerator * count }
}

// A Multiple as the code holds it. A load that never brings a collapse has a denominator of 0,
// which ranks it above any other.
pub data Factor { numerator: Integer, denominator: Integer }
  where numerator.sign() >= 0 and denominator.sign() >= 0,
    numerator.sign() > 0 or denominator.sign() > 0

pub spec fn Factor.value(self) -> Multiple {
  Multiple { numerator: @numerator.value(), denominator: @denominator.value() }
}

pub fn Factor.new(numerator: Size, denominator: Size) -> Factor {
  Factor { numerator: Integer.from_int(numerator), denominator: Integer.from_int(denominator) }
}

pub fn Factor.unlimited() -> Factor { Factor(1, 0) }

pub fn Factor.carried_by(line: Vector) -> Factor {
  Factor { numerator: line.d, denominator: line.scale }
}

pub fn Factor.is_unlimited(self) -> Bool { @denominator.is_zero() }

// Returns -1, 0 or 1, as it's less than, equal to or greater than the other.
pub fn Factor.compare(self, other: Factor) -> Int {
  claim (result <= 0) == @value().is_at_most(other.value())
  claim (result >= 0) == other.value().is_at_most(@value())

  @numerator.mul(other.denominator).compare(other.numerator.mul(@denominator))
}

pub fn Factor.lesser(self, other: Factor) -> Factor {
  if @compare(other) <= 0 { self } else { other }
}

// A factor that's safe for two loads together, if each of these is safe for one of them. Each load
// uses up its own share of what the arch can spare, so the reciprocals add.
pub fn Factor.together(self, other: Factor) -> Factor {
  claim result.value() == @value().together(other.value())

  if @numerator.is_zero() { return self }
  Factor {
    numerator: @numerator.mul(other.numerator),
    denominator: @numerator.mul(other.denominator).add(other.numerator.mul(@denominator)),
  }
}

pub fn Factor.times(self, count: Size) -> Factor {
  require count > 0
  claim result.value() == @value().times(count)

  Factor { ..self, numerator: @numerator.mul_int(count) }
}

expect Factor(3, 1).together(Factor(6, 1)).times(2).compare(Factor(4, 1)) == 0
expect Factor(3, 1).together(Factor.unlimited()) == Factor(3, 1)
expect Factor(0, 1).together(Factor(0, 1)) == Factor(0, 1)
expect Factor(2, 6).compare(Factor(1, 3)) == 0
expect Factor(0, 1).compare(Factor(1, 1_000_000)) == -1
expect Factor.unlimited().compare(Factor(1_000_000, 1)) == 1
expect Factor.unlimited().compare(Factor.unlimited()) == 0
