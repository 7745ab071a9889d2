// How far the proposed loads can grow, and how the arch then gives way.
import ./fraction { Fraction }
import ./linear { Bound, Values, Vector, blend, is_solution, no_better_than }
import ./simplex { maximize }
import ./statics { Failure, Structure }
import ./verdict { holds_up, judge }

pub type Collapse =
  | already  // It doesn't stand today, so there's no load that it's safe up to.
  | at(line: Vector, failures: List<Failure>)
  | out_of_reach  // No multiple of the loads makes it hinge or slide.

// Some safe line carries exactly this multiple of the proposed loads.
pub spec fn can_carry(structure: Structure, factor: Fraction) -> Bool {
  any line: Values {
    structure.is_safe(line) and line.d * factor.denominator == factor.numerator * line.scale
  }
}

pub fn Collapse.find(structure: Structure) -> Collapse {
  claim if result is :at(line, _) { structure.is_safe(line.values()) and line.d.value() >= 0 }

  claim if result is :already {
    every line: Values { not holds_up(structure, :today, line) }
  }

  // No safe line carries more.
  claim if result is :at(line, _) {
    every other: Values {
      if structure.is_safe(other) { other.d * line.scale.value() <= line.d.value() * other.scale }
    }
  }

  // The arch doesn't give way on the way up to the collapse load.
  claim if result is :at(line, _) {
    every factor: Fraction {
      if 0 <= factor.numerator * line.scale.value() <= line.d.value() * factor.denominator {
        can_carry(structure, factor)
      }
    }
  }

  // It's only out of reach if the arch carries every multiple of the proposed loads.
  claim if result is :out_of_reach {
    every factor: Fraction {
      if factor.numerator >= 0 { can_carry(structure, factor) }
    }
  }

  :stands(today, _) = judge(structure, :today) else return :already

  rows = structure.rows()
  prove every factor: Fraction {
    every heavy: Values {
      if structure.is_safe(heavy)
          and 0 <= factor.numerator * heavy.scale <= heavy.d * factor.denominator {
        can_carry(structure, factor)
      }
    }
  } by {
    carries_less(structure, rows, today.line.values(), heavy, factor)
  }

  load_factor = Vector(0, 0, 0, 1, 0)
  match maximize(rows, load_factor) {
    :best(line) => :at(line, structure.failures(unavoidable_limits(rows, load_factor, line)))
    :unlimited(_) => {
      prove every factor: Fraction {
        if factor.numerator >= 0 { can_carry(structure, factor) }
      } by {
        prove linear.can_exceed(rows, load_factor, Bound { value: factor.numerator })
      }

      :out_of_reach
    }
    :impossible(_) => panic("it stands today")
  }
}

// A blend of today's line and a heavier one carries any load in between.
proof fn carries_less(
  structure: Structure,
  rows: [Vector],
  today: Values,
  heavy: Values,
  factor: Fraction,
) {
  require every line: Values { is_solution(rows, line) == structure.is_safe(line) }
  require holds_up(structure, :today, today), structure.is_safe(heavy)
  require 0 <= factor.numerator * heavy.scale <= heavy.d * factor.denominator
  claim can_carry(structure, factor)

  if factor.numerator != 0 {
    spare = heavy.d * factor.denominator - factor.numerator * heavy.scale
    line = blend(spare, today, factor.numerator * today.scale, heavy)
    linear.blend_is_solution(rows, spare, today, factor.numerator * today.scale, heavy)
    prove structure.is_safe(line) and line.d * factor.denominator == factor.numerator * line.scale
  }
}

// The rows that are tight for every line that's as good as `best`. A line may graze a joint's edge
// by chance, but that's only a hinge if no such line can keep clear of it.
fn unavoidable_limits(rows: [Vector], goal: Vector, best: Vector) -> List<Size> {
  as_good = rows + [no_better_than(best, goal).negated()]
  var limits = List<Size>()
  for at, row in rows {
    if row.dot(best).is_zero()
        and maximize(as_good, row) is :best(clearest)
        and row.dot(clearest).is_zero() {
      limits.push(at)
    }
  }

  limits
}
