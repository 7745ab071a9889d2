// Whether the arch stands under a given load, and how hard it can push.
import big { Integer }
import ./linear { Bound, Values, Vector, breaks_row, is_solution, product }
import ./simplex { maximize }
import ./statics { Failure, Structure }

// A stage fixes the multiple of the growing loads, at none of them or all.
pub table Stage | load_factor: Int {
  today         | 0
  proposed      | 1
}

// A line with the least or the greatest push. If the push has no limit, it's just some safe line.
pub data Extreme { line: Vector, is_limit: Bool }

pub type Verdict = stands(least: Extreme, greatest: Extreme) | falls(List<Failure>)

// The line is for exactly this stage's loads, whether or not it's safe.
pub spec fn is_at_stage(line: Values, stage: Stage) -> Bool {
  line.scale > 0 and line.d == stage.load_factor * line.scale
}

pub spec fn is_safe_at_stage(structure: Structure, stage: Stage, line: Values) -> Bool {
  structure.is_safe(line) and is_at_stage(line, stage)
}

spec fn pushes_no_more(line: Values, than: Values) -> Bool {
  line.a * than.scale <= than.a * line.scale
}

// No safe line pushes less than this one. If it's not a limit, some push less than any bound.
spec fn Extreme.is_least(self, structure: Structure, stage: Stage) -> Bool {
  is_safe_at_stage(structure, stage, @line.values())
    and if @is_limit {
      every line: Values {
        if is_safe_at_stage(structure, stage, line) { pushes_no_more(@line.values(), line) }
      }
    } else {
      every bound: Bound {
        any line: Values {
          is_safe_at_stage(structure, stage, line) and -line.a > bound.value * line.scale
        }
      }
    }
}

spec fn Extreme.is_greatest(self, structure: Structure, stage: Stage) -> Bool {
  is_safe_at_stage(structure, stage, @line.values())
    and if @is_limit {
      every line: Values {
        if is_safe_at_stage(structure, stage, line) { pushes_no_more(line, @line.values()) }
      }
    } else {
      every bound: Bound {
        any line: Values {
          is_safe_at_stage(structure, stage, line) and line.a > bound.value * line.scale
        }
      }
    }
}

// The joints that are listed are enough to bring it down, however strong the others were.
spec fn are_fatal(structure: Structure, stage: Stage, failures: [Failure]) -> Bool {
  every line: Values {
    if is_at_stage(line, stage) {
      any failure in failures { structure.oversteps(line, failure) }
    }
  }
}

// None is listed needlessly. If any one of them were made strong, the rest wouldn't be enough.
spec fn are_needed(structure: Structure, stage: Stage, failures: [Failure]) -> Bool {
  every mended in failures { is_needed(structure, stage, failures, mended) }
}

spec fn is_needed(
  structure: Structure,
  stage: Stage,
  failures: [Failure],
  mended: Failure,
) -> Bool {
  any line: Values {
    is_at_stage(line, stage)
      and every failure in failures { failure == mended or not structure.oversteps(line, failure) }
  }
}

pub spec fn Verdict.is_right(self, structure: Structure, stage: Stage) -> Bool {
  match self {
    :stands(least, greatest) =>
      least.is_least(structure, stage) and greatest.is_greatest(structure, stage)
    :falls(failures) => are_fatal(structure, stage, failures)
      and are_needed(structure, stage, failures)
      and every line: Values { not is_safe_at_stage(structure, stage, line) }
  }
}

pub fn judge(structure: Structure, stage: Stage) -> Verdict {
  claim result.is_right(structure, stage)

  limits = structure.rows()
  rows = at_stage(limits, stage)
  least = match maximize(rows, Vector(-1, 0, 0, 0, 0)) {
    :best(line) => Extreme { line, is_limit: true }
    :unlimited(line) => Extreme { line, is_limit: false }
    :impossible(conflict) => {
      failures = structure.failures(conflict)
      prove every line: Values {
        every at in conflict {
          if is_at_stage(line, stage) and breaks_row(line, rows, at) {
            any failure in failures { structure.oversteps(line, failure) }
          }
        }
      } by {
        statics.broken_row_is_listed(structure, limits, at, failures, line)
      }

      return :falls(only_needed(structure, stage, failures))
    }
  }

  greatest = match maximize(rows, Vector(1, 0, 0, 0, 0)) {
    :best(line) => Extreme { line, is_limit: true }
    :unlimited(line) => Extreme { line, is_limit: false }
    :impossible(_) => panic("the line of least push is a solution")
  }

  :stands(least, greatest)
}

// The same limits, for lines with just this stage's loads.
fn at_stage(limits: [Vector], stage: Stage) -> List<Vector> {
  claim every line: Values {
    is_solution(result, line) == (is_solution(limits, line) and is_at_stage(line, stage))
  }

  claim every line: Values {
    every at in 0..result.size {
      if is_at_stage(line, stage) and breaks_row(line, result, at) { breaks_row(line, limits, at) }
    }
  }

  limits.map(row => with_load_fixed(row, stage))
    + [Vector(0, 0, 0, 1, -stage.load_factor), Vector(0, 0, 0, -1, stage.load_factor)]
}

// Moves the load into the row's constant term. Left as an unknown, it would let the search explain
// a fall by mixing the ways that the arch gives under other loads.
fn with_load_fixed(row: Vector, stage: Stage) -> Vector {
  claim every line: Values {
    if is_at_stage(line, stage) { product(result, line) == product(row, line) }
  }

  Vector { ..row, d: Integer.from_int(0), scale: row.scale.add(row.d.mul_int(stage.load_factor)) }
}

// Leaves out each failure that the others can bring the arch down without.
fn only_needed(structure: Structure, stage: Stage, failures: [Failure]) -> List<Failure> {
  proved require are_fatal(structure, stage, failures)
  claim are_fatal(structure, stage, result) and are_needed(structure, stage, result)

  var kept = copy failures
  for done, mended in failures {
    invariant every failure in kept {
      failures[done..].has(failure) or is_needed(structure, stage, kept, failure)
    }

    others = kept.filter(failure => failure != mended)
    if brings_down(structure, stage, others) { kept = others }
  }

  kept
}

fn brings_down(structure: Structure, stage: Stage, failures: [Failure]) -> Bool {
  claim result == are_fatal(structure, stage, failures)

  rows = at_stage(structure.rows_against(failures), stage)
  maximize(rows, Vector(0, 0, 0, 0, 0)) is :impossible(_)
}
