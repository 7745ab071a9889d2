// Why an arch that carries a load also carries less.
part of collapse

// A blend of today's line and a heavier one carries any load in between.
proof fn carries_less(
  structure: Structure,
  rows: [Vector],
  today: Values,
  heavy: Values,
  factor: Fraction,
) {
  require every line: Values { is_solution(rows, line) == structure.is_safe(line) }
  require holds_up(structure, :today, today), structure.is_safe(heavy)
  require 0 <= factor.numerator * heavy.scale <= heavy.d * factor.denominator
  claim can_carry(structure, factor)

  if factor.numerator != 0 {
    spare = heavy.d * factor.denominator - factor.numerator * heavy.scale
    linear.blend_is_solution(rows, spare, today, factor.numerator * today.scale, heavy)
  }
}
