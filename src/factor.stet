// Exact collapse factors, to compare one load's with another's.
import big { Integer }
import ./linear { Vector }

// A load that never brings a collapse has a denominator of 0, which ranks it above any other.
pub data Factor { numerator: Integer, denominator: Integer }
  where numerator.sign() >= 0 and denominator.sign() >= 0,
    numerator.sign() > 0 or denominator.sign() > 0

pub fn Factor.new(numerator: Size, denominator: Size) -> Factor {
  Factor { numerator: Integer.from_int(numerator), denominator: Integer.from_int(denominator) }
}

pub fn Factor.unlimited() -> Factor { Factor(1, 0) }

pub fn Factor.carried_by(line: Vector) -> Factor {
  Factor { numerator: line.d, denominator: line.scale }
}

pub fn Factor.is_unlimited(self) -> Bool { @denominator.is_zero() }

// Returns -1, 0 or 1, as it's less than, equal to or greater than the other.
pub fn Factor.compare(self, other: Factor) -> Int {
  @numerator.mul(other.denominator).compare(other.numerator.mul(@denominator))
}

expect Factor(2, 6).compare(Factor(1, 3)) == 0
expect Factor(0, 1).compare(Factor(1, 1_000_000)) == -1
expect Factor.unlimited().compare(Factor(1_000_000, 1)) == 1
expect Factor.unlimited().compare(Factor.unlimited()) == 0
