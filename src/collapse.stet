// How far the proposed loads can grow, and how the arch then gives way.
import ./linear { Bound, Values, Vector, no_better_than }
import ./simplex { maximize }
import ./statics { Failure, Structure }
import ./verdict { holds_up, judge }

pub type Collapse =
  | already  // It doesn't stand today, so there's no load that it's safe up to.
  | at(line: Vector, failures: List<Failure>)
  | out_of_reach  // No multiple of the loads makes it hinge or slide.

pub fn Collapse.find(structure: Structure) -> Collapse {
  claim if result is :at(line, _) { structure.is_safe(line.values()) and line.d.value() >= 0 }

  claim if result is :already {
    every line: Values { not holds_up(structure, :today, line) }
  }

  // No safe line carries more.
  claim if result is :at(line, _) {
    every other: Values {
      if structure.is_safe(other) { other.d * line.scale.value() <= line.d.value() * other.scale }
    }
  }

  // It's only said to have no collapse load if safe lines carry more than any bound.
  claim if result is :out_of_reach {
    every bound: Bound {
      any line: Values {
        structure.is_safe(line) and line.d > bound.value * line.scale
      }
    }
  }

  if judge(structure, :today) is :falls(_) { return :already }

  rows = structure.rows()
  load_factor = Vector(0, 0, 0, 1, 0)
  match maximize(rows, load_factor) {
    :best(line) => :at(line, structure.failures(unavoidable_limits(rows, load_factor, line)))
    :unlimited(_) => :out_of_reach
    :impossible(_) => panic("it stands today")
  }
}

// The rows that are tight for every line that's as good as `best`. A line may graze a joint's edge
// by chance, but that's only a hinge if no such line can keep clear of it.
fn unavoidable_limits(rows: [Vector], goal: Vector, best: Vector) -> List<Size> {
  as_good = rows + [no_better_than(best, goal).negated()]
  var limits = List<Size>()
  for at, row in rows {
    if row.dot(best).is_zero()
        and maximize(as_good, row) is :best(clearest)
        and row.dot(clearest).is_zero() {
      limits.push(at)
    }
  }

  limits
}
