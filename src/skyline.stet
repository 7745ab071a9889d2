// The arch and its piers as seen from above: which block is uppermost at each x. Where an outline
// overhangs, as a horseshoe's does, the blocks beneath it are hidden and carry nothing directly.
part proofs/skyline

import ./back { is_back_of }
import ./geometry { Coordinate, Point, Segment, Span, edge, nearest }
import ./masonry { Masonry }
import ./refusal { Refusal }

// A stretch of x where one straight `edge` of one block is on top.
pub data Strip { from: Coordinate, to: Coordinate, block: Size, edge: Segment } where from < to

// The strips leave no gaps, and don't overlap.
pub data Skyline { strips: List<Strip> }
  where strips.size > 0 and every i in 1..strips.size { strips[i - 1].to == strips[i].from }

// Each strip's edge is the back of its block, and no stone is above that edge within the strip.
pub spec fn Skyline.is_top_of(self, masonry: Masonry) -> Bool {
  every strip in @strips { strip.lies_on(masonry) and strip.is_uppermost(masonry) }
}

spec fn Strip.lies_on(self, masonry: Masonry) -> Bool {
  is_back_of(masonry, @block, @edge) and @edge.from.x <= @from and @to <= @edge.to.x
}

spec fn Strip.is_uppermost(self, masonry: Masonry) -> Bool {
  masonry.is_chain()
    and every i in 0..masonry.inner.size - 1 { @is_clear_of(edge(masonry.inner, i)) }
    and every i in 0..masonry.outer.size - 1 { @is_clear_of(edge(masonry.outer, i)) }
    and every joint in masonry.joints { @is_clear_of(masonry.face(joint)) }
}

// How far along a segment a point is.
spec data Fraction { numerator: Int, denominator: Int } where denominator > 0

// No point of the segment is both inside the strip and above its edge.
spec fn Strip.is_clear_of(self, segment: Segment) -> Bool {
  every along: Fraction { not @is_under(segment, along.numerator, along.denominator) }
}

spec fn Strip.is_under(self, segment: Segment, taken: Int, steps: Int) -> Bool {
  x = segment.from.x * (steps - taken) + segment.to.x * taken
  y = segment.from.y * (steps - taken) + segment.to.y * taken
  0 <= taken <= steps
    and @from * steps < x < @to * steps
    and (y - @edge.from.y * steps) * (@edge.to.x - @edge.from.x)
      > (x - @edge.from.x * steps) * (@edge.to.y - @edge.from.y)
}

pub fn Skyline.new(masonry: Masonry) -> Skyline {
  proved require masonry.is_chain()
  claim if succeeds { result.is_top_of(masonry) }

  edges = back.edges(masonry)
  var cuts = edges.map(((_, edge)) => edge.from.x) + edges.map(((_, edge)) => edge.to.x)
  cuts.sort()
  cuts.dedup()
  strips = List.filled_by(cuts.size - 1, i => top_strip(edges, cuts[i], cuts[i + 1]))
  check_nothing_covers(strips, masonry)
  Skyline { strips }
}

// If the masonry curls over its own back, its topmost block isn't the one that the strip names.
fn check_nothing_covers(strips: [Strip], masonry: Masonry) {
  proved require masonry.is_chain()
  claim if succeeds {
    every strip in strips { strip.is_uppermost(masonry) }
  }

  lines = masonry.lines()
  for strip in strips {
    if lines.first_where(line => strip.is_covered_by(line.segment)) is some(line) {
      fail Refusal.over_the_back(line)
    }
  }
}

fn Strip.is_covered_by(self, segment: Segment) -> Bool {
  claim if not result { @is_clear_of(segment) }

  prove every along: Fraction {
    if @is_under(segment, along.numerator, along.denominator) { shows_cover(self, segment) }
  } by {
    cover_is_seen(self, segment, along.numerator, along.denominator)
  }

  (left, right) = if segment.from.x <= segment.to.x {
    (segment.from, segment.to)
  } else {
    (segment.to, segment.from)
  }

  if right.x <= @from or left.x >= @to { return false }

  (left_gap, right_gap) = (i128(@edge.side(left)), i128(@edge.side(right)))
  if left.x == right.x { return left_gap > 0 or right_gap > 0 }

  // Both are straight, so it's enough to compare them at each end of the stretch that they share.
  (start, end) = (max(left.x, @from), min(right.x, @to))
  left_gap * (right.x - start) + right_gap * (start - left.x) > 0
    or left_gap * (right.x - end) + right_gap * (end - left.x) > 0
}

pub proof fn strips_are_in_order(skyline: Skyline) {
  claim every j in 0..skyline.strips.size {
    every i in 0..j { skyline.strips[i].to <= skyline.strips[j].from }
  }
}

pub fn Skyline.left(self) -> Coordinate { @strips[0].from }
pub fn Skyline.right(self) -> Coordinate { @strips[@strips.size - 1].to }

// One block is on top as far as x, and another from there on.
pub spec fn Skyline.changes(self, x: Int, blocks: (Size, Size)) -> Bool {
  blocks.0 != blocks.1
    and (any strip in @strips { strip.block == blocks.0 and strip.from < x <= strip.to })
    and any strip in @strips { strip.block == blocks.1 and strip.from <= x < strip.to }
}

// If the block on top changes at x, returns the one on its left and the one on its right.
pub fn Skyline.change_at(self, x: Coordinate) -> (Size, Size)? {
  claim every blocks: (Size, Size) { (result == blocks) == @changes(x, blocks) }

  proof strips_are_in_order(self)
  at = @strips.partition_point(strip => strip.from < x)
  (left, right) = (try @strips.get(at - 1), try @strips.get(at))
  if right.from == x and left.block != right.block { (left.block, right.block) } else { none }
}

pub spec fn Strip.is_listed(self, span: Span, backs: [Span?]) -> Bool {
  (from, to) = (max(@from, span.from), min(@to, span.to))
  from > to
    or (@block < backs.size and backs[@block] is some(back) and back.from <= from and to <= back.to)
}

// For each block, the part of this span where it's on top, even if that's only an end of it.
pub fn Skyline.backs_in(self, span: Span, block_count: Size) -> List<Span?> {
  require @left() <= span.from and span.to <= @right()
  claim result.size == block_count and every strip in @strips { strip.is_listed(span, result) }

  var backs: List<Span?> = List.filled(block_count, none)
  for strip in @strips {
    (from, to) = (max(strip.from, span.from), min(strip.to, span.to))
    if from > to { continue }
    back = backs[strip.block] else Span { from, to }
    backs[strip.block] = Span { from: min(back.from, from), to: max(back.to, to) }
  }

  backs
}

fn top_strip(edges: [(Size, Segment)], from: Coordinate, to: Coordinate) -> Strip {
  claim result.from == from and result.to == to and edges.has((result.block, result.edge))
  claim result.edge.from.x <= from and to <= result.edge.to.x

  var top: Strip? = none
  for (block, edge) in edges {
    if edge.from.x > from or edge.to.x < to { continue }
    strip = Strip { from, to, block, edge }
    if top is some(highest) and highest.is_above(strip) { continue }
    top = strip
  }

  top else panic("the back runs from left to right without a break")
}

// Edges don't cross, so it's enough to compare two at the middle of the strip.
fn Strip.is_above(self, other: Strip) -> Bool {
  @scaled_middle_height() * other.run() > other.scaled_middle_height() * @run()
}

fn Strip.run(self) -> Int { @edge.to.x - @edge.from.x }

// The edge's height at x, times its run.
fn Strip.scaled_height(self, x: Coordinate) -> i128 {
  @edge.from.y * (@edge.to.x - x) + @edge.to.y * (x - @edge.from.x)
}

fn Strip.scaled_middle_height(self) -> i128 { @scaled_height(@from) + @scaled_height(@to) }

fn Strip.top_at(self, x: Coordinate) -> Point {
  Point { x, y: Coordinate(nearest(@scaled_height(x), @run())) }
}

// The corners of the space between the stone and `level`, anticlockwise. There are none if the
// stone is higher.
pub fn Strip.space_below(self, level: Coordinate) -> List<Point> {
  (left, right) = (@top_at(@from), @top_at(@to))
  if left.y >= level and right.y >= level { return [] }

  (top_left, top_right) = (Point { x: @from, y: level }, Point { x: @to, y: level })
  if left.y <= level and right.y <= level { return [left, right, top_right, top_left] }

  // The stone comes up through the level partway across. That's measured from the fill's deep end,
  // so that it rounds alike on both sides of an arch, wherever the origin is.
  (low, high) = if left.y < level { (left, right) } else { (right, left) }
  reach = nearest((high.x - low.x) * (level - low.y), high.y - low.y)
  shore = Point { x: Coordinate(low.x + reach), y: level }
  if left.y < level { [left, shore, top_left] } else { [shore, right, top_right] }
}
