// Rounds exact results for people to read.
import big { Integer }
import ./linear { Vector }
import ./weight { specks_per_newton }

// The survey's numbers are held in thousandths, and forces and pressures are printed in hundredths.
// A thousandth of a kN is a newton.
const thousandths_per_hundredth = 10
const specks_per_hundredth_kn = thousandths_per_hundredth * specks_per_newton

pub fn kilonewtons(specks: i128) -> Text {
  nearest_kilonewtons(Integer.from_i128(specks), Integer.from_int(1))
}

// A line's outward push, in kN. All loads are vertical, so it's the same at every joint.
pub fn push(line: Vector) -> Text { nearest_kilonewtons(line.a, line.scale) }

// The multiple of the growing loads that a line carries.
pub fn carried_factor(line: Vector) -> Text { with_places(carried(line, 1000, 1), 3) }

// The added load that a line carries, in kN.
pub fn carried_load(line: Vector, growing_force: i128) -> Text {
  with_places(carried(line, growing_force, specks_per_hundredth_kn), 2)
}

// The same for a load that's given in thousandths of a kN, or of a kN/m².
pub fn carried_amount(line: Vector, thousandths: Int) -> Text {
  with_places(carried(line, thousandths, thousandths_per_hundredth), 2)
}

// The line's load factor times `amount`, as a count of `unit`.
fn carried(line: Vector, amount: i128, unit: Int) -> Integer {
  require unit > 0 and line.scale.sign() > 0

  // Rounding never overstates what the arch can carry, and loses less than the last place.
  claim result.value() * (line.scale.value() * unit) <= line.d.value() * amount
  claim line.d.value() * amount < (result.value() + 1) * (line.scale.value() * unit)

  line.d.mul(Integer.from_i128(amount)).div_rounded(line.scale.mul_int(unit), :floor)
    else panic("a line's scale is positive")
}

fn nearest_kilonewtons(scaled_specks: Integer, scale: Integer) -> Text {
  hundredths = scaled_specks.div_rounded(scale.mul_int(specks_per_hundredth_kn), :half_even)
    else panic("a line's scale is positive")
  with_places(hundredths, 2)
}

fn with_places(units: Integer, places: Size) -> Text {
  digits = units.magnitude.decimal().pad_start(places + 1, '0')
  sign = if units.negative { "-" } else { "" }
  "{sign}{digits.first_bytes(digits.size - places)}.{digits.last_bytes(places)}"
}

expect kilonewtons(0) == "0.00"
expect push(Vector(-200 * specks_per_newton, 0, 0, 0, 3)) == "-0.07"
expect carried_factor(Vector(0, 0, 0, 99_999, 100_000)) == "0.999"
expect carried_load(Vector(0, 0, 0, 2, 3), 100_000 * specks_per_newton) == "66.66"
expect carried_amount(Vector(0, 0, 0, 2, 3), 100_000) == "66.66"
