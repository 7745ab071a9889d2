fn segment(x1: Coordinate, y1: Coordinate, x2: Coordinate, y2: Coordinate) -> Segment {
  Segment { from: Point { x: x1, y: y1 }, to: Point { x: x2, y: y2 } }
}

test "segments cross when they pass through, end on or double back along each other" {
  base = segment(0, 0, 10, 0)
  expect base.crosses(segment(5, -1, 5, 1))
  expect base.crosses(segment(5, 0, 5, 1))
  expect base.crosses(segment(10, 0, 4, 0))
  expect not base.crosses(segment(10, 0, 20, 0))
  expect not base.crosses(segment(11, -1, 11, 1))
  expect not base.crosses(segment(0, 1, 10, 1))
}

type Small = Int where 0 <= it <= 3

// On a grid this small, segments can only meet at fractions of their lengths with a denominator of
// 18 or less, so this tries them all.
fn meet_away_from_ends(a: Segment, b: Segment) -> Bool {
  for n in 1..=18 {
    for s in 0..=n {
      for t in 0..=n {
        same_x = a.from.x * (n - s) + a.to.x * s == b.from.x * (n - t) + b.to.x * t
        same_y = a.from.y * (n - s) + a.to.y * s == b.from.y * (n - t) + b.to.y * t
        if same_x and same_y and (0 < s < n or 0 < t < n) { return true }
      }
    }
  }

  false
}

test "crossing matches a search for a common point" (at: [Small; 8]) {
  a = segment(at[0], at[1], at[2], at[3])
  b = segment(at[4], at[5], at[6], at[7])

  // An outline that repeats a point is refused before its segments are compared.
  if a.from == a.to or b.from == b.to or Set.of([a.from, a.to, b.from, b.to]).size < 3 { return }
  expect a.crosses(b) == meet_away_from_ends(a, b)
}

test "a crossing is found among other segments" {
  segments = [segment(0, 0, 4, 4), segment(4, 4, 4, 0), segment(4, 0, 0, 4)]
  expect find_crossing(segments) == (0, 2)
  expect find_crossing(segments[..2]) is none
}

test "a triangle has its area, and its centroid a third of the way along" {
  corners = [Point { x: 10, y: 5 }, Point { x: 16, y: 5 }, Point { x: 10, y: 9 }]
  expect measure(corners) == Measure { twice_area: 24, six_times_moment: 6 * 12 * 12 }
  expect measure(corners.reversed()).twice_area == -24
}

// These two slopes are within a billionth of a degree of 30, one on each side.
test "30 degrees is told exactly, either way and on the longest segments" {
  (far, up) = (10_000_000, each(1, -1))
  level = segment(-far, 0, far, 0)
  expect not level.is_over_30_degrees_from(segment(-far, 0, 3_650_401 - far, up * 2_107_560))
  expect level.is_over_30_degrees_from(segment(-far, 0, 9_973_081 - far, up * 5_757_961))

  diagonal = segment(-far, -far * up, far, far * up)
  expect not diagonal.is_over_30_degrees_from(diagonal)
  expect diagonal.is_over_30_degrees_from(Segment { from: diagonal.to, to: diagonal.from })
}
