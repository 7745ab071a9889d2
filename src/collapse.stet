// How far a structure's growing loads can be multiplied, and how the arch then gives way. Those are
// the proposed loads, or else one movable load at one place.
part proofs/collapse

import ./factor { Factor, Multiple }
import ./linear { Bound, Values, Vector, is_as_good, is_solution, product, no_better_than }
import ./simplex { maximize }
import ./statics { Failure, Limit, Structure, lists, row_of }
import ./verdict { is_safe_at_stage, judge }

pub type Collapse =
  | already  // It falls without them, so there's no load that it's safe up to.
  | at(line: Vector, failures: List<Failure>)
  | out_of_reach  // No multiple of the loads makes it hinge or slide.

// The force at the left foot, which settles a line once its load is known. `times` lets it be any
// fraction.
pub spec data Thrust { a: Int, b: Int, c: Int, times: Int } where times > 0

// If the multiple has no limit, the line's scale is 0, so it has no help from the arch's weight.
pub spec fn Thrust.carrying(self, multiple: Multiple) -> Values {
  Values {
    a: @a,
    b: @b,
    c: @c,
    d: @times * multiple.numerator,
    scale: @times * multiple.denominator,
  }
}

// Some line keeps within every joint's limits, under exactly this multiple of the growing loads.
pub spec fn carries_growing(structure: Structure, multiple: Multiple) -> Bool {
  any thrust: Thrust { structure.is_within_limits(thrust.carrying(multiple)) }
}

// The line is safe, under at least as much of the growing loads as the other.
pub spec fn is_as_heavy(structure: Structure, line: Values, other: Values) -> Bool {
  structure.is_safe(line) and line.d * other.scale >= other.d * line.scale
}

// Each joint that's listed is at that limit, on this line and on any other that's as heavy.
pub spec fn are_reached(structure: Structure, failures: [Failure], line: Values) -> Bool {
  every other: Values {
    if is_as_heavy(structure, other, line) {
      every failure in failures { structure.reaches(other, failure) }
    }
  }
}

// If a limit isn't listed, some line is as heavy and keeps clear of it.
pub spec fn are_complete(structure: Structure, failures: [Failure], line: Values) -> Bool {
  every joint, section in structure.sections {
    every limit: Limit {
      lists(failures, joint, limit) or any other: Values {
        is_as_heavy(structure, other, line) and section.margin(other, structure.friction, limit) > 0
      }
    }
  }
}

// The line is safe, no safe line is heavier, and the arch doesn't give way under less.
spec fn is_heaviest(structure: Structure, line: Values) -> Bool {
  structure.is_safe(line)
    and line.d >= 0
    and (every other: Values {
      if structure.is_safe(other) { other.d * line.scale <= line.d * other.scale }
    })
    and every multiple: Multiple {
      if multiple.numerator * line.scale <= line.d * multiple.denominator {
        carries_growing(structure, multiple)
      }
    }
}

pub spec fn Collapse.is_right(self, structure: Structure) -> Bool {
  stands_without = any line: Values { is_safe_at_stage(structure, :today, line) }
  match self {
    :already => not stands_without
    :at(line, failures) => stands_without
      and is_heaviest(structure, line.values())
      and are_reached(structure, failures, line.values())
      and are_complete(structure, failures, line.values())
    :out_of_reach => stands_without and every multiple: Multiple {
      if multiple.denominator > 0 { carries_growing(structure, multiple) }
    }
  }
}

pub fn Collapse.find(structure: Structure) -> Collapse {
  claim result.is_right(structure)

  :stands(today, _) = judge(structure, :today) else return :already

  rows = structure.rows()
  prove every multiple: Multiple {
    every heavy: Values {
      if structure.is_safe(heavy)
          and multiple.numerator * heavy.scale <= heavy.d * multiple.denominator {
        carries_growing(structure, multiple)
      }
    }
  } by {
    carries_less(structure, rows, today.line.values(), heavy, multiple)
  }

  match maximize(rows, load_factor()) {
    :best(line) => :at(line, hinges(structure, rows, line))
    :unlimited(_) => {
      prove every multiple: Multiple {
        if multiple.denominator > 0 { carries_growing(structure, multiple) }
      } by {
        prove linear.can_exceed(rows, load_factor(), Bound { value: multiple.numerator })
      }

      :out_of_reach
    }
    :impossible(_) => panic("it stands without the growing loads")
  }
}

// Just the collapse factor, of a structure that stands without its growing loads. Similar loads
// meet the same limits, so `tight` remembers the last call's, which makes the next one much faster.
pub fn find_factor(structure: Structure, edit tight: List<Size>) -> Factor {
  claim carries_growing(structure, result.value())

  rows = structure.rows()
  (line, found) = match maximize(rows, load_factor(), likely: tight) {
    :best(best) => (best, Factor.carried_by(best))
    :unlimited(safe) => (safe, Factor.unlimited())
    :impossible(_) => panic("it stands without the growing loads")
  }

  prove every safe: Values {
    if shows(rows, safe, found.value()) { carries_growing(structure, found.value()) }
  } by {
    shown_is_carried(structure, rows, safe, found.value())
  }

  tight.clear()
  for at, row in rows {
    if row.dot(line).is_zero() { tight.push(at) }
  }

  found
}

fn load_factor() -> Vector {
  claim every line: Values { product(result, line) == line.d }

  Vector(0, 0, 0, 1, 0)
}

// How the joints give way under the load that `line` carries.
fn hinges(structure: Structure, rows: [Vector], line: Vector) -> List<Failure> {
  proved require structure.has_rows(rows) and structure.is_safe(line.values())
  proved require every other: Values { is_solution(rows, other) == structure.is_safe(other) }
  claim are_reached(structure, result, line.values())
  claim are_complete(structure, result, line.values())

  goal = load_factor()
  prove every other: Values {
    rivals(rows, goal, line.values(), other) == is_as_heavy(structure, other, line.values())
  }

  reached = unavoidable_limits(rows, goal, line)
  failures = structure.failures(reached)
  prove every joint in 0..structure.sections.size {
    every limit: Limit {
      lists(failures, joint, limit)
        or is_avoidable(rows[row_of(joint, limit)], rows, goal, line.values())
    }
  }

  failures
}

spec fn rivals(rows: [Vector], goal: Vector, best: Values, other: Values) -> Bool {
  is_solution(rows, other) and is_as_good(goal, other, best)
}

spec fn is_avoidable(row: Vector, rows: [Vector], goal: Vector, best: Values) -> Bool {
  any other: Values { rivals(rows, goal, best, other) and product(row, other) > 0 }
}

// The rows that are tight for every line that's as good as `best`. A line may graze a joint's edge
// by chance, but that's only a hinge if no such line can keep clear of it.
fn unavoidable_limits(rows: [Vector], goal: Vector, best: Vector) -> List<Size> {
  proved require is_solution(rows, best.values())
  claim every at in result {
    at < rows.size and not is_avoidable(rows[at], rows, goal, best.values())
  }

  claim every at, row in rows {
    result.has(at) or is_avoidable(row, rows, goal, best.values())
  }

  as_good = rows + [no_better_than(best, goal).negated()]
  prove every other: Values {
    is_solution(as_good, other) == rivals(rows, goal, best.values(), other)
  }

  var limits = List<Size>()
  for at, row in rows {
    invariant every done in 0..at {
      limits.has(done) or is_avoidable(rows[done], rows, goal, best.values())
    }

    if is_always_tight(row, as_good, best) { limits.push(at) }
  }

  limits
}

// Whether no solution keeps clear of this row. Trying a known one first saves most searches.
fn is_always_tight(row: Vector, rows: [Vector], known: Vector) -> Bool {
  proved require is_solution(rows, known.values()) and rows.has(row)
  claim result == not any point: Values { is_solution(rows, point) and product(row, point) > 0 }

  if not row.dot(known).is_zero() { return false }
  match maximize(rows, row) {
    :best(clearest) => row.dot(clearest).is_zero()
    :unlimited(_) => {
      prove linear.can_exceed(rows, row, Bound { value: 0 })
      false
    }
    :impossible(_) => panic("a solution is known")
  }
}
