// Exact linear inequalities in four unknowns, and evidence about their solutions.
part proofs/linear

import big { Integer }

// As a point, a Vector is the four fractions a / scale to d / scale. As a row, it's the rule that
// its dot product with the point isn't negative, so `scale` is the rule's constant term.
pub data Vector { a: Integer, b: Integer, c: Integer, d: Integer, scale: Integer }

pub fn Vector.new(a: i128, b: i128, c: i128, d: i128, scale: i128) -> Vector {
  Vector {
    a: Integer.from_i128(a),
    b: Integer.from_i128(b),
    c: Integer.from_i128(c),
    d: Integer.from_i128(d),
    scale: Integer.from_i128(scale),
  }
}

// A point as claims see it. Its numbers needn't fit in memory, so a claim can say that one exists.
pub spec data Values { a: Int, b: Int, c: Int, d: Int, scale: Int }

pub spec fn Vector.values(self) -> Values {
  Values { a: @a.value(), b: @b.value(), c: @c.value(), d: @d.value(), scale: @scale.value() }
}

pub spec fn product(row: Vector, point: Values) -> Int {
  row.a.value() * point.a
    + row.b.value() * point.b
    + row.c.value() * point.c
    + row.d.value() * point.d
    + row.scale.value() * point.scale
}

pub spec fn is_solution(rows: [Vector], point: Values) -> Bool {
  point.scale > 0 and every row in rows { product(row, point) >= 0 }
}

// Whether `point` does at least as well at the goal as `other` does.
pub spec fn is_as_good(goal: Vector, point: Values, other: Values) -> Bool {
  product(goal, point) * other.scale >= product(goal, other) * point.scale
}

// A whole number of any size.
pub spec data Bound { value: Int }

// Some solution does better at the goal than the bound.
pub spec fn can_exceed(rows: [Vector], goal: Vector, bound: Bound) -> Bool {
  any point: Values {
    is_solution(rows, point) and product(goal, point) > bound.value * point.scale
  }
}

// A solution can move this way for ever, and do better at the goal all the way.
pub spec fn is_ray(rows: [Vector], goal: Vector, direction: Values) -> Bool {
  direction.scale == 0
    and product(goal, direction) > 0
    and every row in rows { product(row, direction) >= 0 }
}

// Returns m times u, plus n times v.
pub spec fn blend(m: Int, u: Values, n: Int, v: Values) -> Values {
  Values {
    a: m * u.a + n * v.a,
    b: m * u.b + n * v.b,
    c: m * u.c + n * v.c,
    d: m * u.d + n * v.d,
    scale: m * u.scale + n * v.scale,
  }
}

// Whatever lies between two solutions is a solution.
pub proof fn blend_is_solution(rows: [Vector], m: Int, u: Values, n: Int, v: Values) {
  require is_solution(rows, u), is_solution(rows, v), m >= 0, n >= 0, m + n > 0
  claim is_solution(rows, blend(m, u, n, v))
}

pub fn Vector.dot(self, other: Vector) -> Integer {
  claim result.value() == product(self, other.values())

  @a.mul(other.a)
    .add(@b.mul(other.b))
    .add(@c.mul(other.c))
    .add(@d.mul(other.d))
    .add(@scale.mul(other.scale))
}

// Returns m times u, plus n times v.
pub fn mix(m: Integer, u: Vector, n: Integer, v: Vector) -> Vector {
  claim every point: Values {
    product(result, point) == m.value() * product(u, point) + n.value() * product(v, point)
  }

  Vector {
    a: m.mul(u.a).add(n.mul(v.a)),
    b: m.mul(u.b).add(n.mul(v.b)),
    c: m.mul(u.c).add(n.mul(v.c)),
    d: m.mul(u.d).add(n.mul(v.d)),
    scale: m.mul(u.scale).add(n.mul(v.scale)),
  }
}

// Whether this row's rule holds at the point.
pub fn Vector.allows(self, point: Vector) -> Bool {
  claim result == (product(self, point.values()) >= 0)

  @dot(point).sign() >= 0
}

pub fn Vector.negated(self) -> Vector {
  claim every point: Values { product(result, point) == -product(self, point) }

  Vector { a: @a.neg(), b: @b.neg(), c: @c.neg(), d: @d.neg(), scale: @scale.neg() }
}

// The row which says that a point does no better at the goal than `best` does.
pub fn no_better_than(best: Vector, goal: Vector) -> Vector {
  claim every other: Values {
    (product(result, other) >= 0) == is_as_good(goal, best.values(), other)
      and (product(result, other) <= 0) == is_as_good(goal, other, best.values())
  }

  mix(goal.dot(best), Vector(0, 0, 0, 0, 1), best.scale.neg(), goal)
}

// A multiple of one of the rows. Whatever satisfies the rows satisfies a sum of such terms, so a
// few terms can be evidence about every solution.
pub data Term { row: Size, times: Integer } where not times.negative

// The point breaks the row at this position.
pub spec fn breaks_row(point: Values, rows: [Vector], at: Int) -> Bool {
  0 <= at < rows.size and product(rows[at], point) < 0
}

fn add_up(rows: [Vector], terms: [Term]) -> Vector {
  claim every point: Values {
    product(result, point) >= 0 or any term in terms { breaks_row(point, rows, term.row) }
  }

  var sum = Vector(0, 0, 0, 0, 0)
  for term in terms {
    sum = mix(Integer.from_int(1), sum, term.times, rows[term.row])
  }

  sum
}

pub fn satisfies(rows: [Vector], point: Vector) -> Bool {
  claim result == is_solution(rows, point.values())

  point.scale.sign() > 0 and rows.all(row => row.allows(point))
}

// Whether the terms add up to a rule that's plainly false, such as -3 >= 0.
pub fn shows_impossible(rows: [Vector], terms: [Term]) -> Bool {
  claim if result {
    every point: Values {
      if point.scale > 0 {
        any term in terms { breaks_row(point, rows, term.row) }
      }
    }
  }

  add_up(rows, terms).is_absurd()
}

fn Vector.is_absurd(self) -> Bool {
  claim if result {
    every point: Values {
      if point.scale > 0 { product(self, point) < 0 }
    }
  }

  @a.is_zero() and @b.is_zero() and @c.is_zero() and @d.is_zero() and @scale.sign() < 0
}

// Whether the terms add up to the rule that nothing does better than `best`.
pub fn shows_best(rows: [Vector], terms: [Term], goal: Vector, best: Vector) -> Bool {
  claim if result {
    every other: Values {
      if is_solution(rows, other) { is_as_good(goal, best.values(), other) }
    }
  }

  add_up(rows, terms) == no_better_than(best, goal)
}

// Whether a solution can move from `start` along `direction` for ever, and do better all the way.
pub fn shows_unlimited(rows: [Vector], start: Vector, direction: Vector, goal: Vector) -> Bool {
  claim if result { is_solution(rows, start.values()) }
  claim if result { is_ray(rows, goal, direction.values()) }
  claim if result {
    every bound: Bound { can_exceed(rows, goal, bound) }
  }

  is_shown = satisfies(rows, start)
    and direction.scale.is_zero()
    and goal.dot(direction).sign() > 0
    and rows.all(row => row.allows(direction))
  if not is_shown { return false }

  prove every bound: Bound { can_exceed(rows, goal, bound) } by {
    far_enough_along(rows, start.values(), direction.values(), goal, bound)
  }

  true
}
