// Exact plane geometry, in whole millimetres. x runs to the right, and y runs up.
part proofs/geometry

// Ten kilometres either way, which keeps the product of two lengths well inside an Int.
pub type Coordinate = Int where -10_000_000 <= it <= 10_000_000

pub data Point { x: Coordinate, y: Coordinate }
pub data Segment { from: Point, to: Point }

// A range of x, ends included. It may be a single x.
pub data Span { from: Coordinate, to: Coordinate } where from <= to

pub fn Span.length(self) -> Int { @to - @from }

// Twice the area of the triangle that the point makes with the segment. It's positive if the point
// is on the segment's left, and zero if they're in line.
pub fn Segment.side(self, point: Point) -> Int {
  (@to.x - @from.x) * (point.y - @from.y) - (@to.y - @from.y) * (point.x - @from.x)
}

// The cosine of the angle between two vectors is less than that of 30 degrees, whose square is 3/4.
pub spec fn are_over_30_degrees_apart(x1: Int, y1: Int, x2: Int, y2: Int) -> Bool {
  dot = x1 * x2 + y1 * y2
  dot < 0 or 4 * dot * dot < 3 * (x1 * x1 + y1 * y1) * (x2 * x2 + y2 * y2)
}

// Whether their directions differ by more than 30 degrees, either way. The angle's tangent is
// `across / along`, and the square of the tangent of 30 degrees is a third.
pub fn Segment.is_over_30_degrees_from(self, other: Segment) -> Bool {
  claim result == are_over_30_degrees_apart(
    @to.x - @from.x,
    @to.y - @from.y,
    other.to.x - other.from.x,
    other.to.y - other.from.y,
  )

  along = i128(@run() * other.run() + @rise() * other.rise())
  across = i128(@run() * other.rise() - @rise() * other.run())
  along < 0 or 3 * across * across > along * along
}

fn Segment.run(self) -> Int { @to.x - @from.x }
fn Segment.rise(self) -> Int { @to.y - @from.y }

// Whether the point is on the segment, and isn't one of its ends.
fn Segment.runs_through(self, point: Point) -> Bool {
  @side(point) == 0 and (is_between(point.x, @from.x, @to.x) or is_between(point.y, @from.y, @to.y))
}

fn is_between(value: Int, one: Int, other: Int) -> Bool {
  one < value < other or other < value < one
}

fn Segment.separates_ends_of(self, other: Segment) -> Bool {
  is_between(0, @side(other.from), @side(other.to))
}

// A place on each of two segments, as so many of `steps` equal steps along it. Segments whose ends
// are whole numbers can't meet without meeting at such a place.
pub spec data Places { steps: Int, first: Int, second: Int }
  where steps > 0 and 0 <= first <= steps and 0 <= second <= steps

// The two places are the same point.
pub spec fn Segment.meets(self, other: Segment, at: Places) -> Bool {
  @from.x * (at.steps - at.first) + @to.x * at.first
      == other.from.x * (at.steps - at.second) + other.to.x * at.second
    and @from.y * (at.steps - at.first) + @to.y * at.first
      == other.from.y * (at.steps - at.second) + other.to.y * at.second
}

pub spec fn Places.are_ends(self) -> Bool {
  (@first == 0 or @first == @steps) and (@second == 0 or @second == @steps)
}

// Any point that they have in common is an end of both.
pub spec fn Segment.meets_only_at_ends(self, other: Segment) -> Bool {
  every at: Places {
    if @meets(other, at) { at.are_ends() }
  }
}

// Each has some length, and they don't join the same two points.
pub spec fn Segment.is_distinct_from(self, other: Segment) -> Bool {
  @from != @to
    and other.from != other.to
    and not (@from == other.from and @to == other.to)
    and not (@from == other.to and @to == other.from)
}

// Whether the segments cross, or one ends partway along the other. Sharing an end doesn't count.
pub fn Segment.crosses(self, other: Segment) -> Bool {
  claim if @is_distinct_from(other) { result == not @meets_only_at_ends(other) }

  proof crossing_is_meeting(self, other)
  (@separates_ends_of(other) and other.separates_ends_of(self))
    or @runs_through(other.from)
    or @runs_through(other.to)
    or other.runs_through(@from)
    or other.runs_through(@to)
}

// Returns the positions of two segments that cross, the earlier one first.
pub fn find_crossing(segments: [Segment]) -> (Size, Size)? {
  claim if result is some((i, j)) { i < j < segments.size and segments[i].crosses(segments[j]) }
  claim if result is none {
    every j in 0..segments.size {
      every i in 0..j { not segments[i].crosses(segments[j]) }
    }
  }

  for j, later in segments {
    if segments[..j].find_where(earlier => earlier.crosses(later)) is some(i) { return (i, j) }
  }

  none
}

pub spec fn edge(outline: [Point], at: Int) -> Segment {
  require 0 <= at < outline.size - 1

  Segment { from: outline[at], to: outline[at + 1] }
}

// The segments that join each point to the next.
pub fn path(points: [Point]) -> List<Segment> {
  require points.size >= 1

  List.filled_by(points.size - 1, i => Segment { from: points[i], to: points[i + 1] })
}

// A polygon's area, and its first moment about x = 0, each scaled so that it's a whole number. The
// area is positive if the corners run anticlockwise.
pub data Measure { twice_area: i128, six_times_moment: i128 }

pub fn measure(corners: [Point]) -> Measure {
  var total = Measure { twice_area: 0, six_times_moment: 0 }
  for i, corner in corners {
    next = corners[(i + 1) % corners.size]
    swept = i128(corner.x * next.y - next.x * corner.y)
    total.twice_area += swept
    total.six_times_moment += swept * (corner.x + next.x)
  }

  total
}

// Divides to the nearest whole number.
pub fn nearest(numerator: i128, denominator: Int) -> i128 {
  numerator.div_round(denominator, :half_even) else panic("the denominator isn't zero")
}
