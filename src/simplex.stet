// An exact simplex method. The search only proposes an answer, with evidence, and `maximize` has
// that evidence checked before it's believed.
import big { Integer }
import ./linear {
  Bound, Term, Values, Vector, breaks_row, can_exceed, is_as_good, is_ray, is_solution, mix,
}

pub type Outcome =
  | best(Vector)
  | unlimited(Vector)       // The goal has no limit, and this is just one solution.
  | impossible(List<Size>)  // The rows at these positions can't all hold.

// `likely` has the positions of rows that will probably matter. A good guess only saves time.
pub fn maximize(rows: [Vector], goal: Vector, likely: [Size] = []) -> Outcome {
  claim if result is :best(point) | :unlimited(point) { is_solution(rows, point.values()) }
  claim if result is :best(point) {
    every other: Values {
      if is_solution(rows, other) { is_as_good(goal, point.values(), other) }
    }
  }

  claim if result is :unlimited(_) {
    every bound: Bound { can_exceed(rows, goal, bound) }
  }

  claim if result is :unlimited(_) {
    any direction: Values { is_ray(rows, goal, direction) }
  }

  claim if result is :impossible(_) {
    every point: Values { not is_solution(rows, point) }
  }

  claim if result is :impossible(conflict) {
    every point: Values {
      if point.scale > 0 {
        any at in conflict { breaks_row(point, rows, at) }
      }
    }
  }

  match search(rows, goal, likely) {
    :best(point, terms)
      if linear.satisfies(rows, point) and linear.shows_best(rows, terms, goal, point) =>
        :best(point)
    :unlimited(point, direction) if linear.shows_unlimited(rows, point, direction, goal) =>
      :unlimited(point)
    :impossible(terms) if linear.shows_impossible(rows, terms) =>
      :impossible(terms.map(term => term.row).sorted())
    else => panic("the search's evidence doesn't support its answer")
  }
}

type Proposal = best(Vector, List<Term>) | unlimited(Vector, Vector) | impossible(List<Term>)

// Few rows matter, so this solves for a handful, and adds the most broken one until none is broken.
fn search(rows: [Vector], goal: Vector, likely: [Size]) -> Proposal {
  var chosen = likely.sorted(), corner = Corner.origin()
  loop {
    if corner.become_solution(rows, chosen) is some(terms) { return :impossible(terms) }
    proposal = corner.climb(rows, chosen, goal)
    var broken = most_broken(rows, corner.point)
    if broken is none and proposal is :unlimited(_, direction) {
      broken = most_broken(rows, direction)
    }

    chosen.push(broken else return proposal)
    chosen.sort()
  }
}

fn most_broken(rows: [Vector], point: Vector) -> Size? {
  var worst: Size? = none, lowest = Integer.from_int(0)
  for at, row in rows {
    slack = row.dot(point)
    if slack.compare(lowest) < 0 {
      worst = at
      lowest = slack
    }
  }

  worst
}

// Moving along an edge loosens its `row`, and keeps the other edges' rows tight. An edge that has
// no row yet may be followed either way.
type Edge { direction: Vector, row: Size? = none }

// Each edge's direction is scaled so that its product with its row is the point's scale. That's the
// determinant of the tight rows, which keeps every number whole (Bareiss's method).
//
// Wherever there's a choice of rows, the earliest wins, or the search could cycle (Bland's rule).
type Corner { point: Vector, edges: List<Edge> }

fn Corner.origin() -> Corner {
  axes = [
    Vector(1, 0, 0, 0, 0),
    Vector(0, 1, 0, 0, 0),
    Vector(0, 0, 1, 0, 0),
    Vector(0, 0, 0, 1, 0),
  ]
  Corner { point: Vector(0, 0, 0, 0, 1), edges: axes.map(direction => Edge { direction }) }
}

// Moves until the chosen rows hold, or else returns the evidence that they can't.
fn Corner.become_solution(edit self, rows: [Vector], chosen: [Size]) -> List<Term>? {
  loop {
    broken = try chosen.first_where(row => not rows[row].allows(@point))
    edge = @face_uphill(rows[broken])
      else return @obstacles(rows[broken]) + [Term { row: broken, times: @point.scale }]

    @pivot(edge, rows, broken)
  }
}

// Moves from solution to solution, for as long as that serves the goal.
fn Corner.climb(edit self, rows: [Vector], chosen: [Size], goal: Vector) -> Proposal {
  loop {
    edge = @face_uphill(goal) else return :best(@point, @obstacles(goal))
    direction = @edges[edge].direction
    row = @first_met(direction, rows, chosen) else return :unlimited(@point, direction)
    @pivot(edge, rows, row)
  }
}

// Picks an edge along which the goal rises, and turns it round first if that's needed and allowed.
fn Corner.face_uphill(edit self, goal: Vector) -> Size? {
  var rising = List<Size>()
  for at, edit edge in @edges {
    if edge.row is none and not goal.allows(edge.direction) {
      edge.direction = edge.direction.negated()
    }

    if goal.dot(edge.direction).sign() > 0 { rising.push(at) }
  }

  rising.min_by(at => @edges[at].row else -1)
}

// The tight rows that stop the goal from rising, when no edge leads uphill.
fn Corner.obstacles(self, goal: Vector) -> List<Term> {
  terms = @edges.filter_map(edge => edge.row.map(row => Term {
    row,
    times: goal.dot(edge.direction).neg(),
  }))

  terms.filter(term => not term.times.is_zero())
}

// The first row that would break, going from the point in this direction.
fn Corner.first_met(self, direction: Vector, rows: [Vector], chosen: [Size]) -> Size? {
  var first: Size? = none
  for at in chosen {
    row = rows[at]
    if row.allows(direction) { continue }
    if first is some(earlier) {
      // A row's distance is its slack over its rate of loss, and these are cross-multiplied.
      distance = row.dot(@point).mul(rows[earlier].dot(direction).abs())
      if distance.compare(rows[earlier].dot(@point).mul(row.dot(direction).abs())) >= 0 { continue }
    }

    first = at
  }

  first
}

// Follows an edge's line to where `row` is tight.
fn Corner.pivot(edit self, followed: Size, rows: [Vector], row: Size) {
  tight = rows[row]
  along = @edges[followed].direction
  loosening = if tight.allows(along) { copy along } else { along.negated() }
  old_scale = copy @point.scale
  @point = slide(@point, loosening, tight, old_scale)
  for edit edge in @edges {
    edge.direction = slide(edge.direction, loosening, tight, old_scale)
  }

  @edges[followed] = Edge { direction: loosening, row }
}

// Moves a vector along `direction` until its product with `row` is zero, and rescales it.
fn slide(vector: Vector, direction: Vector, row: Vector, old_scale: Integer) -> Vector {
  moved = mix(row.dot(direction), vector, row.dot(vector).neg(), direction)
  Vector {
    a: exact_quotient(moved.a, old_scale),
    b: exact_quotient(moved.b, old_scale),
    c: exact_quotient(moved.c, old_scale),
    d: exact_quotient(moved.d, old_scale),
    scale: exact_quotient(moved.scale, old_scale),
  }
}

fn exact_quotient(multiple: Integer, scale: Integer) -> Integer {
  multiple.div_rounded(scale, :down) else panic("a corner's scale is positive")
}
