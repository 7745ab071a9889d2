// Why solutions can be blended, and followed along a direction.
part of linear

proof fn product_of_blend(row: Vector, m: Int, u: Values, n: Int, v: Values) {
  claim product(row, blend(m, u, n, v)) == m * product(row, u) + n * product(row, v)
}

proof fn far_enough_along(
  rows: [Vector],
  start: Values,
  direction: Values,
  goal: Vector,
  bound: Bound,
) {
  require is_solution(rows, start), direction.scale == 0, product(goal, direction) > 0
  require every row in rows { product(row, direction) >= 0 }
  claim can_exceed(rows, goal, bound)

  // Each step gains at least 1.
  steps = max(bound.value * start.scale - product(goal, start) + 1, 0)
  far = blend(1, start, steps, direction)
  prove every row in rows { product(row, far) >= 0 } by {
    product_of_blend(row, 1, start, steps, direction)
  }
}
