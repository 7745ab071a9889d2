// Whether the arch stands under a given load, and how hard it can push.
import ./linear { Bound, Values, Vector, breaks_row, is_solution }
import ./simplex { maximize }
import ./statics { Failure, Structure }

pub table Stage | load_factor: Int {
  today         | 0
  proposed      | 1
}

// A line with the least or the greatest push. If the push has no limit, it's just some safe line.
pub data Extreme { line: Vector, is_limit: Bool }

pub type Verdict = stands(least: Extreme, greatest: Extreme) | falls(List<Failure>)

pub spec fn carries(line: Values, stage: Stage) -> Bool {
  line.scale > 0 and line.d == stage.load_factor * line.scale
}

// The line is safe, and carries exactly this stage's loads.
pub spec fn holds_up(structure: Structure, stage: Stage, line: Values) -> Bool {
  structure.is_safe(line) and carries(line, stage)
}

spec fn pushes_no_more(line: Values, than: Values) -> Bool {
  line.a * than.scale <= than.a * line.scale
}

// No safe line pushes less than this one. If it's not a limit, some push less than any bound.
spec fn Extreme.is_least(self, structure: Structure, stage: Stage) -> Bool {
  holds_up(structure, stage, @line.values())
    and if @is_limit {
      every line: Values {
        if holds_up(structure, stage, line) { pushes_no_more(@line.values(), line) }
      }
    } else {
      every bound: Bound {
        any line: Values {
          holds_up(structure, stage, line) and -line.a > bound.value * line.scale
        }
      }
    }
}

spec fn Extreme.is_greatest(self, structure: Structure, stage: Stage) -> Bool {
  holds_up(structure, stage, @line.values())
    and if @is_limit {
      every line: Values {
        if holds_up(structure, stage, line) { pushes_no_more(line, @line.values()) }
      }
    } else {
      every bound: Bound {
        any line: Values {
          holds_up(structure, stage, line) and line.a > bound.value * line.scale
        }
      }
    }
}

// The joints that are listed are enough to bring it down, however strong the others were.
spec fn are_fatal(structure: Structure, stage: Stage, failures: [Failure]) -> Bool {
  every line: Values {
    if carries(line, stage) {
      any failure in failures { structure.oversteps(line, failure) }
    }
  }
}

// None is listed needlessly. If any one of them were made strong, the rest wouldn't be enough.
spec fn are_needed(structure: Structure, stage: Stage, failures: [Failure]) -> Bool {
  every mended in failures {
    any line: Values {
      carries(line, stage) and every failure in failures {
        failure == mended or not structure.oversteps(line, failure)
      }
    }
  }
}

pub spec fn Verdict.is_right(self, structure: Structure, stage: Stage) -> Bool {
  match self {
    :stands(least, greatest) =>
      least.is_least(structure, stage) and greatest.is_greatest(structure, stage)
    :falls(failures) => are_fatal(structure, stage, failures)
      and are_needed(structure, stage, failures)
      and every line: Values { not holds_up(structure, stage, line) }
  }
}

pub fn judge(structure: Structure, stage: Stage) -> Verdict {
  claim result.is_right(structure, stage)

  rows = stage_rows(structure, stage)
  least = match maximize(rows, Vector(-1, 0, 0, 0, 0)) {
    :best(line) => Extreme { line, is_limit: true }
    :unlimited(line) => Extreme { line, is_limit: false }
    :impossible(conflict) => {
      failures = structure.failures(conflict)
      prove every line: Values {
        every at in conflict {
          if carries(line, stage) and breaks_row(line, rows, at) {
            any failure in failures { structure.oversteps(line, failure) }
          }
        }
      } by {
        statics.broken_row_is_listed(structure, rows, at, failures, line)
      }

      return :falls(failures)
    }
  }

  greatest = match maximize(rows, Vector(1, 0, 0, 0, 0)) {
    :best(line) => Extreme { line, is_limit: true }
    :unlimited(line) => Extreme { line, is_limit: false }
    :impossible(_) => panic("the line of least push is a solution")
  }

  :stands(least, greatest)
}

fn stage_rows(structure: Structure, stage: Stage) -> List<Vector> {
  claim every line: Values {
    is_solution(result, line) == holds_up(structure, stage, line)
  }

  claim structure.has_rows(result)
  claim every line: Values {
    every at in structure.row_count()..result.size {
      if carries(line, stage) { not breaks_row(line, result, at) }
    }
  }

  structure.rows()
    + [Vector(0, 0, 0, 1, -stage.load_factor), Vector(0, 0, 0, -1, stage.load_factor)]
}
