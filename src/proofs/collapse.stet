// Why an arch that carries a load also carries less.
part of collapse

// A blend of today's line and a heavier one carries any load in between.
proof fn carries_less(
  structure: Structure,
  rows: [Vector],
  today: Values,
  heavy: Values,
  multiple: Multiple,
) {
  require every line: Values { is_solution(rows, line) == structure.is_safe(line) }
  require is_safe_at_stage(structure, :today, today), structure.is_safe(heavy)
  require multiple.numerator * heavy.scale <= heavy.d * multiple.denominator
  claim carries_growing(structure, multiple)

  (m, n, times) = if multiple.numerator == 0 {
    (multiple.denominator, 0, today.scale)
  } else {
    spare = heavy.d * multiple.denominator - multiple.numerator * heavy.scale
    (spare, multiple.numerator * today.scale, heavy.d * today.scale)
  }

  linear.blend_is_solution(rows, m, today, n, heavy)
  line = linear.blend(m, today, n, heavy)
  thrust = Thrust { a: line.a, b: line.b, c: line.c, times }
  prove thrust.carrying(multiple) == line
  prove structure.is_within_limits(thrust.carrying(multiple))
}

// The line carries just this multiple, or is a way to carry more for ever if that has no limit.
spec fn shows(rows: [Vector], line: Values, multiple: Multiple) -> Bool {
  (every row in rows { product(row, line) >= 0 })
    and line.scale == multiple.denominator
    and if line.scale == 0 {
      multiple.numerator == 1 and line.d > 0
    } else {
      line.d == multiple.numerator
    }
}

proof fn shown_is_carried(structure: Structure, rows: [Vector], line: Values, multiple: Multiple) {
  require structure.has_rows(rows), shows(rows, line, multiple)
  claim carries_growing(structure, multiple)

  prove every joint, section in structure.sections {
    section.is_safe(line, structure.friction)
  } by {
    prove every limit: Limit { product(rows[row_of(joint, limit)], line) >= 0 }
    prove section.margin(line, structure.friction, :inner_edge) >= 0
    prove section.margin(line, structure.friction, :outer_edge) >= 0
    prove section.margin(line, structure.friction, :inward_slip) >= 0
    prove section.margin(line, structure.friction, :outward_slip) >= 0
  }

  thrust = Thrust {
    a: line.a,
    b: line.b,
    c: line.c,
    times: if line.scale == 0 { line.d } else { 1 },
  }

  prove thrust.carrying(multiple) == line
  prove structure.is_within_limits(thrust.carrying(multiple))
}
