// Why distinct points, and segments that don't cross, leave nothing tangled.
part of tangling

spec fn all_differ(outline: [Point]) -> Bool {
  every i in 0..outline.size {
    every j in 0..outline.size { i == j or outline[i] != outline[j] }
  }
}

spec fn has_distinct_points(masonry: Masonry) -> Bool {
  all_differ(masonry.inner) and all_differ(masonry.outer) and every i in 0..masonry.inner.size {
    every j in 0..masonry.outer.size { masonry.inner[i] != masonry.outer[j] }
  }
}

spec fn none_cross(segments: [Segment]) -> Bool {
  every j in 0..segments.size {
    every i in 0..j { not segments[i].crosses(segments[j]) }
  }
}

// If they meet at all, it's where an end of one is an end of the other.
proof fn only_share_ends(segments: [Segment], i: Int, j: Int, a: Segment, b: Segment, at: Places) {
  require none_cross(segments), 0 <= i < j < segments.size, segments[i] == a, segments[j] == b
  require a.is_distinct_from(b)
  claim if a.meets(b, at) {
    at.are_ends()
      and (if at.first == 0 { a.from } else { a.to })
        == (if at.second == 0 { b.from } else { b.to })
  }

  prove not a.crosses(b)
}

proof fn outline_is_simple(segments: [Segment], start: Int, outline: [Point]) {
  require none_cross(segments), has_edges(segments, start, outline), all_differ(outline)
  claim is_simple(outline)

  prove every j in 0..outline.size - 1 {
    every i in 0..j {
      every at: Places {
        if edge(outline, i).meets(edge(outline, j), at) {
          j == i + 1 and at.first == at.steps and at.second == 0
        }
      }
    }
  } by {
    only_share_ends(segments, start + i, start + j, edge(outline, i), edge(outline, j), at)
  }
}

proof fn outlines_stay_apart(masonry: Masonry, segments: [Segment]) {
  require masonry.has_segments(segments), has_distinct_points(masonry), none_cross(segments)
  claim stay_apart(masonry.inner, masonry.outer)

  (inner, outer) = (masonry.inner, masonry.outer)
  prove every i in 0..inner.size - 1 {
    every j in 0..outer.size - 1 {
      every at: Places { not edge(inner, i).meets(edge(outer, j), at) }
    }
  } by {
    only_share_ends(segments, i, inner.size - 1 + j, edge(inner, i), edge(outer, j), at)
  }
}

proof fn joints_are_apart(masonry: Masonry, segments: [Segment]) {
  require masonry.has_segments(segments), has_distinct_points(masonry), none_cross(segments)
  claim joints_stay_apart(masonry)

  (joints, start) = (masonry.joints, masonry.edge_count())
  prove every j in 0..joints.size {
    every i in 0..j {
      every at: Places {
        if masonry.face(joints[i]).meets(masonry.face(joints[j]), at) {
          joints[i].inner == joints[j].inner and at.first == 0 and at.second == 0
        }
      }
    }
  } by {
    only_share_ends(
      segments,
      start + i,
      start + j,
      masonry.face(joints[i]),
      masonry.face(joints[j]),
      at,
    )
  }
}

proof fn joint_is_clear(masonry: Masonry, segments: [Segment], joint: Int) {
  require masonry.has_segments(segments), has_distinct_points(masonry), none_cross(segments)
  require 0 <= joint < masonry.joints.size

  spec face = masonry.face(masonry.joints[joint])
  claim is_clear_of(face, masonry.inner) and is_clear_of(face, masonry.outer)

  (inner, outer) = (masonry.inner, masonry.outer)
  prove segments[masonry.edge_count() + joint] == face

  // A joint has an end on each outline, so it's never the same segment as an edge of either.
  prove every i in 0..inner.size - 1 { edge(inner, i).meets_only_at_ends(face) } by {
    // The inner outline's edges come first among the segments.
    prove not segments[i].crosses(face)
  }

  prove every i in 0..outer.size - 1 { edge(outer, i).meets_only_at_ends(face) } by {
    prove not segments[inner.size - 1 + i].crosses(face)
  }
}

proof fn nothing_meets(masonry: Masonry, segments: [Segment]) {
  require masonry.has_segments(segments), has_distinct_points(masonry), none_cross(segments)
  claim is_untangled(masonry)

  outlines_stay_apart(masonry, segments)

  // The inner outline's edges come first among the segments, and then the outer's.
  outline_is_simple(segments, 0, masonry.inner)
  outline_is_simple(segments, masonry.inner.size - 1, masonry.outer)
  joints_are_apart(masonry, segments)
  prove every at, joint in masonry.joints {
    is_clear_of(masonry.face(joint), masonry.inner)
      and is_clear_of(masonry.face(joint), masonry.outer)
  } by {
    joint_is_clear(masonry, segments, at)
  }
}
