// Exact plane geometry, in whole millimetres. x runs to the right, and y runs up.

// Ten kilometres either way, which keeps the product of two lengths well inside an Int.
pub type Coordinate = Int where -10_000_000 <= it <= 10_000_000

pub data Point { x: Coordinate, y: Coordinate }
pub data Segment { from: Point, to: Point }

// Twice the area of the triangle that the point makes with the segment. It's positive if the point
// is on the segment's left, and zero if they're in line.
pub fn Segment.side(self, point: Point) -> Int {
  (@to.x - @from.x) * (point.y - @from.y) - (@to.y - @from.y) * (point.x - @from.x)
}

// Whether the point is on the segment, and isn't one of its ends.
fn Segment.runs_through(self, point: Point) -> Bool {
  @side(point) == 0 and (is_between(point.x, @from.x, @to.x) or is_between(point.y, @from.y, @to.y))
}

fn is_between(value: Int, one: Int, other: Int) -> Bool {
  one < value < other or other < value < one
}

fn Segment.separates_ends_of(self, other: Segment) -> Bool {
  is_between(0, @side(other.from), @side(other.to))
}

// Whether the segments cross, or one ends partway along the other. Sharing an end doesn't count.
pub fn Segment.crosses(self, other: Segment) -> Bool {
  (@separates_ends_of(other) and other.separates_ends_of(self))
    or @runs_through(other.from)
    or @runs_through(other.to)
    or other.runs_through(@from)
    or other.runs_through(@to)
}

// Returns the positions of two segments that cross, the earlier one first.
pub fn find_crossing(segments: [Segment]) -> (Size, Size)? {
  claim if result is some((i, j)) { i < j < segments.size and segments[i].crosses(segments[j]) }
  claim if result is none {
    every j in 0..segments.size {
      every i in 0..j { not segments[i].crosses(segments[j]) }
    }
  }

  for j, later in segments {
    if segments[..j].find_where(earlier => earlier.crosses(later)) is some(i) { return (i, j) }
  }

  none
}

// The segments that join each point to the next.
pub fn path(points: [Point]) -> List<Segment> {
  require points.size >= 1

  List.filled_by(points.size - 1, i => Segment { from: points[i], to: points[i + 1] })
}

// A polygon's area, and its first moment about x = 0, each scaled so that it's a whole number. The
// area is positive if the corners run anticlockwise.
pub data Measure { twice_area: i128, six_times_moment: i128 }

pub fn measure(corners: [Point]) -> Measure {
  var total = Measure { twice_area: 0, six_times_moment: 0 }
  for i, corner in corners {
    next = corners[(i + 1) % corners.size]
    swept = i128(corner.x * next.y - next.x * corner.y)
    total.twice_area += swept
    total.six_times_moment += swept * (corner.x + next.x)
  }

  total
}

// Divides to the nearest whole number. Rounding toward zero would make a symmetric arch lopsided,
// and show its hinges on one side only.
pub fn nearest(numerator: i128, denominator: Int) -> i128 {
  numerator.div_round(denominator, :half_even) else panic("the denominator isn't zero")
}
