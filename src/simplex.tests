fn greatest_a() -> Vector { Vector(1, 0, 0, 0, 0) }

test "the best point is exact" {
  rows = [Vector(-3, 1, 0, 0, 0), Vector(0, -1, 0, 0, 1)]
  expect maximize(rows, greatest_a()) == :best(Vector(1, 3, 0, 0, 3))
}

test "a goal may have no limit" {
  expect maximize([], greatest_a()) is :unlimited(_)
  expect maximize([Vector(1, 0, 0, 0, -5)], greatest_a()) is :unlimited(_)
}

test "only the rows that conflict are blamed" {
  rows = [Vector(1, 0, 0, 0, -2), Vector(0, 1, 0, 0, -9), Vector(-1, 0, 0, 0, 1)]
  expect maximize(rows, greatest_a()) == :impossible([0, 2])
  expect maximize([Vector(0, 0, 0, 0, -1)], greatest_a()) == :impossible([0])
}

test "Beale's problem, on which a careless simplex method cycles, is solved" {
  rows = [
    Vector(1, 0, 0, 0, 0),
    Vector(0, 1, 0, 0, 0),
    Vector(0, 0, 1, 0, 0),
    Vector(0, 0, 0, 1, 0),
    Vector(-1, 32, 4, -36, 0),
    Vector(-1, 24, 1, -6, 0),
    Vector(0, 0, -1, 0, 1),
  ]

  expect maximize(rows, Vector(3, -80, 2, -24, 0)) == :best(Vector(1, 0, 1, 0, 1))
}

// Such small numbers make many rows parallel, or tight at the same corner.
type Tiny = Int where -2 <= it <= 2

fn vector(of: [Tiny; 5]) -> Vector { Vector(of[0], of[1], of[2], of[3], of[4]) }

test "the search always ends, with evidence that passes the check" (
  rows: List<[Tiny; 5]>,
  goal: [Tiny; 5],
) {
  _ = maximize(rows.map(row => vector(row)), vector(goal))

  // Long lists seldom have a solution, so try them again with the origin allowed.
  eased = rows.map(row => Vector(row[0], row[1], row[2], row[3], row[4].abs()))
  expect maximize(eased, vector(goal)) is not :impossible(_)
}
