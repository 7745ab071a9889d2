// What it means for outlines and joints to keep clear of each other, and the check that they do.
part proofs/tangling

import ./geometry { Places, Point, Segment, edge, find_crossing }
import ./masonry { Masonry, has_edges }
import ./refusal { Refusal }

pub spec fn is_untangled(masonry: Masonry) -> Bool {
  masonry.is_chain()
    and stay_apart(masonry.inner, masonry.outer)
    and is_simple(masonry.inner)
    and is_simple(masonry.outer)
    and joints_stay_apart(masonry)
    and every joint in masonry.joints {
      is_clear_of(masonry.face(joint), masonry.inner)
        and is_clear_of(masonry.face(joint), masonry.outer)
    }
}

// The outlines have no point in common.
spec fn stay_apart(inner: [Point], outer: [Point]) -> Bool {
  every i in 0..inner.size - 1 {
    every j in 0..outer.size - 1 {
      every at: Places { not edge(inner, i).meets(edge(outer, j), at) }
    }
  }
}

// The outline meets itself only where one edge ends and the next begins.
spec fn is_simple(outline: [Point]) -> Bool {
  every j in 0..outline.size - 1 {
    every i in 0..j {
      every at: Places {
        if edge(outline, i).meets(edge(outline, j), at) {
          j == i + 1 and at.first == at.steps and at.second == 0
        }
      }
    }
  }
}

// Two joints meet only if they start from the same point of the inner outline, and only there.
spec fn joints_stay_apart(masonry: Masonry) -> Bool {
  masonry.is_chain() and every j, later in masonry.joints {
    every i in 0..j {
      every at: Places {
        if masonry.face(masonry.joints[i]).meets(masonry.face(later), at) {
          masonry.joints[i].inner == later.inner and at.first == 0 and at.second == 0
        }
      }
    }
  }
}

// The joint meets the outline only at one of its own ends.
spec fn is_clear_of(face: Segment, outline: [Point]) -> Bool {
  every i in 0..outline.size - 1 { edge(outline, i).meets_only_at_ends(face) }
}

pub fn check(masonry: Masonry) {
  proved require masonry.is_chain()
  claim if succeeds { is_untangled(masonry) }

  check_points_differ(masonry)
  check_nothing_crosses(masonry)
}

// Outlines that pass through each other at a point of both have no segments that cross.
fn check_points_differ(masonry: Masonry) {
  claim if succeeds { has_distinct_points(masonry) }

  corners = masonry.inner + masonry.outer
  var seen = Set<Point>()
  for done, corner in corners {
    invariant every i in 0..done { seen.has(corners[i]) }
    invariant every j in 0..done {
      every i in 0..j { corners[i] != corners[j] }
    }

    if seen.has(corner) { fail Refusal.repeated_point(corner) }
    seen.add(corner)
  }
}

fn check_nothing_crosses(masonry: Masonry) {
  proved require masonry.is_chain() and has_distinct_points(masonry)
  claim if succeeds { is_untangled(masonry) }

  lines = masonry.lines()
  segments = lines.map(line => line.segment)
  if find_crossing(segments) is some((i, j)) { fail Refusal.crossing(lines[i], lines[j]) }

  proof nothing_meets(masonry, segments)
}
