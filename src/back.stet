// The straight runs of the masonry's back, which is where fill and loads can rest.
import ./geometry { Point, Segment, edge }
import ./masonry { Masonry }

// The segment is a straight run of the outer outline, between this block's two joints.
pub spec fn is_back_of(masonry: Masonry, block: Size, segment: Segment) -> Bool {
  masonry.is_chain()
    and block + 1 < masonry.joints.size
    and any first in masonry.joints[block].outer..masonry.joints[block + 1].outer {
      any last in first + 1..=masonry.joints[block + 1].outer {
        runs_straight(masonry.outer, first, last)
          and segment == Segment { from: masonry.outer[first], to: masonry.outer[last] }
      }
    }
}

spec fn runs_straight(outline: [Point], first: Int, last: Int) -> Bool {
  0 <= first < last < outline.size
    and every at in first + 2..last + 1 { edge(outline, first).side(outline[at]) == 0 }
}

// Where the outline next turns after its point at `first`, or else `limit`.
fn next_corner(outline: [Point], first: Size, limit: Size) -> Size {
  require first < limit < outline.size
  claim result <= limit and runs_straight(outline, first, result)

  start = Segment { from: outline[first], to: outline[first + 1] }
  var last = first + 1
  while last < limit and start.side(outline[last + 1]) == 0 { last += 1 }

  last
}

// Each edge that loads can rest on, after the block that it belongs to. An edge runs on through any
// points that are in line with it, so that the fill is cut and rounded by the stone's shape alone.
pub fn edges(masonry: Masonry) -> List<(Size, Segment)> {
  proved require masonry.is_chain()
  claim every (block, segment) in result { is_back_of(masonry, block, segment) }

  var found = List<(Size, Segment)>()
  for block in 0..masonry.block_count() {
    var at = max(masonry.joints[block].outer, masonry.back_first)
    limit = min(masonry.joints[block + 1].outer, masonry.back_last)
    while at < limit {
      corner = next_corner(masonry.outer, at, limit)
      found.push((block, Segment { from: masonry.outer[at], to: masonry.outer[corner] }))
      at = corner
    }
  }

  found
}
