// Why two comparisons tell whether a segment rises above a strip.
part of skyline

// How far the segment is above the strip's edge at x, times some positive number.
spec fn gap(left: Int, left_gap: Int, right: Int, right_gap: Int, x: Int) -> Int {
  left_gap * (right - x) + right_gap * (x - left)
}

spec fn rises_within(
  from: Int,
  to: Int,
  left: Int,
  left_gap: Int,
  right: Int,
  right_gap: Int,
) -> Bool {
  from < right
    and left < to
    and if left == right {
      left_gap > 0 or right_gap > 0
    } else {
      gap(left, left_gap, right, right_gap, max(left, from)) > 0
        or gap(left, left_gap, right, right_gap, min(right, to)) > 0
    }
}

spec fn shows_cover(strip: Strip, segment: Segment) -> Bool {
  (left, right) = if segment.from.x <= segment.to.x {
    (segment.from, segment.to)
  } else {
    (segment.to, segment.from)
  }

  rises_within(strip.from, strip.to, left.x, strip.edge.side(left), right.x, strip.edge.side(right))
}

proof fn cover_is_seen(strip: Strip, segment: Segment, taken: Int, steps: Int) {
  require steps > 0, strip.is_under(segment, taken, steps)
  claim shows_cover(strip, segment)

  (a, a_gap) = (segment.from.x, strip.edge.side(segment.from))
  (b, b_gap) = (segment.to.x, strip.edge.side(segment.to))
  if a <= b {
    rise_is_seen(strip.from, strip.to, a, a_gap, b, b_gap, steps - taken, taken)
  } else {
    rise_is_seen(strip.from, strip.to, b, b_gap, a, a_gap, taken, steps - taken)
  }
}

// The point that's above the strip is a blend of m parts of the left end and n of the right.
proof fn rise_is_seen(
  from: Int,
  to: Int,
  left: Int,
  left_gap: Int,
  right: Int,
  right_gap: Int,
  m: Int,
  n: Int,
) {
  require left <= right, m >= 0, n >= 0, m + n > 0, left_gap * m + right_gap * n > 0
  require from * (m + n) < left * m + right * n < to * (m + n)
  claim rises_within(from, to, left, left_gap, right, right_gap)

  x = left * m + right * n

  // The point is between the ends, so the segment reaches into the strip.
  prove left * (m + n) <= x <= right * (m + n)
  if left < right {
    // The gap is greatest at whichever end it's rising toward.
    end = if left_gap <= right_gap { min(right, to) } else { max(left, from) }

    // It doesn't shrink on the way from the point to that end.
    prove (right_gap - left_gap) * (end * (m + n) - x) >= 0

    // So the gap there is the point's own, which is positive, plus something that isn't negative.
    prove gap(left, left_gap, right, right_gap, end) * (m + n)
      == (left_gap * m + right_gap * n) * (right - left)
        + (right_gap - left_gap) * (end * (m + n) - x)
  }
}
