// The arch and its piers as seen from above: which block is uppermost at each x. Where an outline
// overhangs, as a horseshoe's does, the blocks beneath it are hidden and carry nothing directly.
import ./geometry { Coordinate, Point, Segment, nearest }
import ./masonry { Masonry }

// A stretch of x where one straight `edge` of one block is on top.
pub data Strip { from: Coordinate, to: Coordinate, block: Size, edge: Segment } where from < to

// The strips leave no gaps, and don't overlap.
pub data Skyline { strips: List<Strip> }
  where strips.size > 0 and every i in 1..strips.size { strips[i - 1].to == strips[i].from }

pub fn Skyline.new(masonry: Masonry) -> Skyline {
  edges = masonry.back_edges()
  var cuts = edges.map(((_, edge)) => edge.from.x) + edges.map(((_, edge)) => edge.to.x)
  cuts.sort()
  cuts.dedup()
  Skyline { strips: List.filled_by(cuts.size - 1, i => top_strip(edges, cuts[i], cuts[i + 1])) }
}

pub fn Skyline.left(self) -> Coordinate { @strips[0].from }
pub fn Skyline.right(self) -> Coordinate { @strips[@strips.size - 1].to }

fn top_strip(edges: [(Size, Segment)], from: Coordinate, to: Coordinate) -> Strip {
  var top: Strip? = none
  for (block, edge) in edges {
    if edge.from.x > from or edge.to.x < to { continue }
    strip = Strip { from, to, block, edge }
    if top is some(highest) and highest.is_above(strip) { continue }
    top = strip
  }

  top else panic("the back runs from left to right without a break")
}

// Edges don't cross, so it's enough to compare two at the middle of the strip.
fn Strip.is_above(self, other: Strip) -> Bool {
  @scaled_middle_height() * other.run() > other.scaled_middle_height() * @run()
}

fn Strip.run(self) -> Int { @edge.to.x - @edge.from.x }

// The edge's height at x, times its run.
fn Strip.scaled_height(self, x: Coordinate) -> i128 {
  @edge.from.y * (@edge.to.x - x) + @edge.to.y * (x - @edge.from.x)
}

fn Strip.scaled_middle_height(self) -> i128 { @scaled_height(@from) + @scaled_height(@to) }

fn Strip.top_at(self, x: Coordinate) -> Point {
  Point { x, y: Coordinate(nearest(@scaled_height(x), @run())) }
}

// The corners of the space between the stone and `level`, anticlockwise. There are none if the
// stone is higher.
pub fn Strip.space_below(self, level: Coordinate) -> List<Point> {
  (left, right) = (@top_at(@from), @top_at(@to))
  if left.y >= level and right.y >= level { return [] }

  (top_left, top_right) = (Point { x: @from, y: level }, Point { x: @to, y: level })
  if left.y <= level and right.y <= level { return [left, right, top_right, top_left] }

  // The stone comes up through the level partway across.
  x = nearest(@from * (right.y - level) + @to * (level - left.y), right.y - left.y)
  shore = Point { x: Coordinate(x), y: level }
  if left.y < level { [left, shore, top_left] } else { [shore, right, top_right] }
}
