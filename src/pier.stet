// The shape of a pier, which the survey gives only at its beds.
import ./geometry { Point, Segment }
import ./refusal { Refusal }
import ./survey { Bed, Part, Side, is_at, millimetres, point }

// The inner face rises plumb to this far under the springing, and only then steps across to it.
pub const step_mm = 1

// The points that a pier adds to each outline, from its foot up.
pub data Pier { inner: List<Point>, outer: List<Point> }

// It has both ends of every bed, unless the top one's inner end is the springing's.
spec fn Pier.has_beds(self, beds: [Bed], springing: Point) -> Bool {
  beds.size - 1 <= @inner.size <= 2 * beds.size
    and beds.size <= @outer.size <= 2 * beds.size
    and every i, bed in beds {
      is_at(@inner.get(i) else springing, bed.inner, bed.level)
        and is_at(@outer[i], bed.outer, bed.level)
    }
}

// `springing` runs from its inner end to its outer.
pub fn Pier.new(side: Side, beds: [Bed], springing: Segment) -> Pier {
  claim if succeeds { result.has_beds(beds, springing.from) }

  var inner = beds.map(bed => point(bed.inner, bed.level))
  var outer = beds.map(bed => point(bed.outer, bed.level))
  top = beds.last() else return Pier { inner, outer }
  if millimetres(top.level) > springing.from.y or millimetres(top.level) >= springing.to.y {
    fail Refusal.bed_above_springing(Part.pier(side).joint_name(beds.size))
  }

  // Under a sloping springing, the top bed may share its inner end.
  if inner.last() == springing.from { inner.truncate(inner.size - 1) }
  if step(top, springing) is some(corner) { inner.push(corner) }

  // A pier that's thicker than the arch rises plumb to a level shoulder behind it.
  shoulder = Point { x: millimetres(top.outer), y: springing.to.y }
  if is_outward_of(shoulder, springing.to, side) { outer.push(shoulder) }

  Pier { inner, outer }
}

// Where the inner face turns toward the springing. There's no such corner if the top bed is flush
// with the springing, or is already that high.
fn step(top: Bed, springing: Segment) -> Point? {
  (x, y) = (millimetres(top.inner), lower_end(springing) - step_mm)
  if x != springing.from.x and millimetres(top.level) < y { Point { x, y } } else { none }
}

// Whether the springing overhangs the pier, above a step that has no bed.
pub fn is_set_back(side: Side, top: Bed, springing: Segment) -> Bool {
  step(top, springing) is some(corner) and is_outward_of(corner, springing.from, side)
}

pub fn lower_end(springing: Segment) -> Int { min(springing.from.y, springing.to.y) }

fn is_outward_of(one: Point, other: Point, side: Side) -> Bool {
  (one.x - other.x) * side.outward > 0
}
