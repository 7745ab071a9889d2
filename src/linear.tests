fn term(row: Size, times: Size) -> Term { Term { row, times: Integer.from_int(times) } }

// a <= b, and b <= 3.
fn wedge() -> List<Vector> { [Vector(-1, 1, 0, 0, 0), Vector(0, -1, 0, 0, 3)] }

fn greatest_a() -> Vector { Vector(1, 0, 0, 0, 0) }

test "a solution meets every row, and has a positive scale" {
  expect satisfies(wedge(), Vector(5, 6, 0, 0, 2))
  expect not satisfies(wedge(), Vector(5, 7, 0, 0, 2))
  expect not satisfies(wedge(), Vector(0, 0, 0, 0, 0))
}

test "only true evidence shows that there's no solution" {
  rows = wedge() + [Vector(1, 0, 0, 0, -4)]
  expect shows_impossible(rows, [term(0, 1), term(1, 1), term(2, 1)])
  expect not shows_impossible(rows, [term(0, 1), term(2, 1)])
  expect not shows_impossible(rows, [])
}

test "only true evidence shows that a point is the best" {
  terms = [term(0, 1), term(1, 1)]
  expect shows_best(wedge(), terms, greatest_a(), Vector(3, 3, 0, 0, 1))
  expect not shows_best(wedge(), terms, greatest_a(), Vector(2, 3, 0, 0, 1))
}

test "only a direction that's clear and that gains shows that there's no limit" {
  origin = Vector(0, 0, 0, 0, 1)
  expect shows_unlimited(wedge(), origin, Vector(-1, 0, 0, 0, 0), greatest_a().negated())
  expect not shows_unlimited(wedge(), origin, Vector(1, 1, 0, 0, 0), greatest_a())
  expect not shows_unlimited(wedge(), origin, Vector(0, 0, 1, 0, 0), greatest_a())

  outside = Vector(1, 0, 0, 0, 1)
  expect not shows_unlimited(wedge(), outside, Vector(-1, 0, 0, 0, 0), greatest_a().negated())
}
