// Why the signs of a few areas tell whether two segments meet.
part of geometry

spec fn straddle(a: Segment, b: Segment) -> Bool {
  a.separates_ends_of(b) and b.separates_ends_of(a)
}

spec fn shows_crossing(a: Segment, b: Segment) -> Bool {
  straddle(a, b)
    or a.runs_through(b.from)
    or a.runs_through(b.to)
    or b.runs_through(a.from)
    or b.runs_through(a.to)
}

spec fn Places.swapped(self) -> Places { Places { steps: @steps, first: @second, second: @first } }

proof fn crossing_is_meeting(a: Segment, b: Segment) {
  claim if a.is_distinct_from(b) { shows_crossing(a, b) == not a.meets_only_at_ends(b) }

  if straddle(a, b) {
    at = where_they_straddle(a, b)
    prove a.meets(b, at) and not at.are_ends()
  } else if a.runs_through(b.from) or a.runs_through(b.to) {
    at = where_it_ends(a, b)
    prove a.meets(b, at) and not at.are_ends()
  } else if b.runs_through(a.from) or b.runs_through(a.to) {
    at = where_it_ends(b, a).swapped()
    prove a.meets(b, at) and not at.are_ends()
  } else if a.is_distinct_from(b) {
    prove every at: Places {
      if a.meets(b, at) { at.are_ends() }
    } by {
      meeting_is_seen(a, b, at)
      meeting_is_seen(b, a, at.swapped())
    }
  }
}

spec fn where_they_straddle(a: Segment, b: Segment) -> Places {
  require straddle(a, b)
  claim a.meets(b, result) and not result.are_ends()

  prove a.side(b.to) - a.side(b.from) == b.side(a.from) - b.side(a.to)

  sign = if b.side(a.from) > 0 { 1 } else { -1 }
  Places {
    steps: sign * (b.side(a.from) - b.side(a.to)),
    first: sign * b.side(a.from),
    second: -sign * a.side(b.from),
  }
}

spec fn where_it_ends(a: Segment, b: Segment) -> Places {
  require a.runs_through(b.from) or a.runs_through(b.to)
  claim a.meets(b, result) and not result.are_ends()

  end = if a.runs_through(b.from) { b.from } else { b.to }
  (part_way, whole_way) = if is_between(end.x, a.from.x, a.to.x) {
    (end.x - a.from.x, a.to.x - a.from.x)
  } else {
    (end.y - a.from.y, a.to.y - a.from.y)
  }

  steps = whole_way.abs()
  Places { steps, first: part_way.abs(), second: if end == b.from { 0 } else { steps } }
}

// A point of `b` that's partway along `a` always shows.
proof fn meeting_is_seen(a: Segment, b: Segment, at: Places) {
  require a.is_distinct_from(b), a.meets(b, at)
  claim if 0 < at.first < at.steps { shows_crossing(a, b) }

  if 0 < at.first < at.steps {
    sides_cancel(a, b, at)
    sides_cancel(b, a, at.swapped())
    lies_between(a.from.x, a.to.x, at.steps, at.first, b.from.x, b.to.x, at.second)
    lies_between(a.from.y, a.to.y, at.steps, at.first, b.from.y, b.to.y, at.second)
    if a.side(b.from) == a.side(b.to) {
      prove a.side(b.from) == 0 and b.side(a.from) == 0
    } else {
      signs_differ(b.side(a.from), at.steps - at.first, b.side(a.to), at.first)
      prove if 0 < at.second < at.steps { a.separates_ends_of(b) }
      prove if at.second == 0 { a.runs_through(b.from) }
      prove if at.second == at.steps { a.runs_through(b.to) }
    }
  }
}

// The point where they meet is on neither side of `a`.
proof fn sides_cancel(a: Segment, b: Segment, at: Places) {
  require a.meets(b, at)
  claim a.side(b.from) * (at.steps - at.second) + a.side(b.to) * at.second == 0
}

proof fn signs_differ(one: Int, m: Int, other: Int, n: Int) {
  require one * m + other * n == 0, m > 0, n > 0, one != other
  claim one < 0 < other or other < 0 < one
}

// Along one axis, the stretch from a1 to a2 has a point inside it that's also from b1 to b2.
spec fn overlaps(a1: Int, a2: Int, b1: Int, b2: Int) -> Bool {
  a1 == a2 or (min(a1, a2) < max(b1, b2) and min(b1, b2) < max(a1, a2))
}

proof fn lies_between(a1: Int, a2: Int, steps: Int, first: Int, b1: Int, b2: Int, second: Int) {
  require 0 < first < steps, 0 <= second <= steps
  require a1 * (steps - first) + a2 * first == b1 * (steps - second) + b2 * second
  claim overlaps(a1, a2, b1, b2)
  claim if second == 0 { overlaps(a1, a2, b1, b1) }
  claim if second == steps { overlaps(a1, a2, b2, b2) }
}
