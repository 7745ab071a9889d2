// The stonework as one chain of blocks, from left to right. Block n lies between joints n and
// n + 1.
import ./geometry { Point, Segment, find_crossing, measure, path }
import ./refusal { Line, Refusal }
import ./survey { Bed, Survey, millimetres, point }

pub table Part | title: Str {
  left_pier    | "left pier"
  arch         | "arch"
  right_pier   | "right pier"
}

// `inner` and `outer` are the positions of its ends in the outlines. `number` is its place in the
// survey's list for that part, counting from 1.
pub data Joint { inner: Size, outer: Size, part: Part, number: Int }

pub fn Joint.name(self) -> Text { @part.joint_name(@number) }

fn Part.joint_name(self, number: Int) -> Text { "{@title} joint {number}" }

// The outlines run up the left pier, over the arch and down the right pier.
pub type Masonry {
  pub readonly inner: List<Point>,
  pub readonly outer: List<Point>,
  pub readonly joints: List<Joint>,

  // The stretch of the outer outline that loads can rest on: the arch and the piers' shoulders.
  back_first: Size,
  back_last: Size,
}

pub fn Masonry.new(survey: Survey) -> Masonry {
  // Joints given out of order are refused.
  claim if succeeds {
    every i in 1..survey.joints.size {
      survey.joints[i - 1].0 < survey.joints[i].0 and survey.joints[i - 1].1 < survey.joints[i].1
    }
  }

  claim if succeeds { rises(survey.left_pier) and rises(survey.right_pier) }

  // Outlines that cross are refused.
  claim if succeeds { stay_apart(result.inner, result.outer) }

  check_joints(survey)
  check_direction(survey)
  check_beds_rise(:left_pier, survey.left_pier)
  check_beds_rise(:right_pier, survey.right_pier)

  masonry = assemble(survey)
  masonry.check_points_differ()
  masonry.check_nothing_crosses()
  masonry.check_blocks()
  masonry
}

pub fn Masonry.block_count(self) -> Size { @joints.size - 1 }

// A joint, from its inner end to its outer.
pub fn Masonry.face(self, joint: Joint) -> Segment {
  Segment { from: @inner[joint.inner], to: @outer[joint.outer] }
}

pub fn Masonry.faces(self) -> List<Segment> { @joints.map(joint => @face(joint)) }

// A block's corners, anticlockwise.
pub fn Masonry.corners(self, block: Size) -> List<Point> {
  (before, after) = (@joints[block], @joints[block + 1])
  @inner[before.inner..after.inner + 1] + @outer[before.outer..after.outer + 1].reversed()
}

// Each edge that loads can rest on, after the block that it belongs to.
pub fn Masonry.back_edges(self) -> List<(Size, Segment)> {
  var edges = List<(Size, Segment)>()
  for block in 0..@block_count() {
    for at in max(@joints[block].outer, @back_first)..min(@joints[block + 1].outer, @back_last) {
      edges.push((block, Segment { from: @outer[at], to: @outer[at + 1] }))
    }
  }

  edges
}

// A block takes its number from the joint on its left in the arch, and the one under it in a pier.
pub fn Masonry.block_name(self, block: Size) -> Text {
  joint = @joints[if @joints[block + 1].part is :right_pier { block + 1 } else { block }]
  "{joint.part.title} block {joint.number}"
}

// The points that a pier adds to each outline, from its foot up.
type Pier { inner: List<Point>, outer: List<Point> }

fn Pier.new(part: Part, beds: [Bed], springing: Segment) -> Pier {
  var inner = beds.map(bed => point(bed.inner, bed.level))
  var outer = beds.map(bed => point(bed.outer, bed.level))
  top = beds.last() else return Pier { inner, outer }
  if millimetres(top.level) > springing.from.y or millimetres(top.level) >= springing.to.y {
    fail Refusal.bed_above_springing(part.joint_name(beds.size))
  }

  // Under a sloping springing, the top bed may share its inner end.
  if inner.last() == springing.from { inner.truncate(inner.size - 1) }

  // A pier that's thicker than the arch rises plumb to a level shoulder behind it.
  shoulder = Point { x: millimetres(top.outer), y: springing.to.y }
  outward = if part is :left_pier { -1 } else { 1 }
  if (shoulder.x - springing.to.x) * outward > 0 { outer.push(shoulder) }

  Pier { inner, outer }
}

fn assemble(survey: Survey) -> Masonry {
  arch_inner = survey.inner.map(((x, y)) => point(x, y))
  arch_outer = survey.outer.map(((x, y)) => point(x, y))
  left_springing = Segment { from: arch_inner[0], to: arch_outer[0] }
  right_springing = Segment {
    from: arch_inner[arch_inner.size - 1],
    to: arch_outer[arch_outer.size - 1],
  }

  left = Pier(:left_pier, survey.left_pier, left_springing)
  right = Pier(:right_pier, survey.right_pier, right_springing)
  inner = left.inner + arch_inner + right.inner.reversed()
  outer = left.outer + arch_outer + right.outer.reversed()

  var joints = List<Joint>()
  for i in 0..survey.left_pier.size {
    joints.push(Joint { inner: i, outer: i, part: :left_pier, number: i + 1 })
  }

  for i, (inner_number, outer_number) in survey.joints {
    joints.push(Joint {
      inner: left.inner.size + inner_number - 1,
      outer: left.outer.size + outer_number - 1,
      part: :arch,
      number: i + 1,
    })
  }

  for number in reverse 1..survey.right_pier.size + 1 {
    joints.push(Joint {
      inner: inner.size - number,
      outer: outer.size - number,
      part: :right_pier,
      number,
    })
  }

  Masonry {
    inner,
    outer,
    joints,
    back_first: survey.left_pier.size,
    back_last: outer.size - 1 - survey.right_pier.size,
  }
}

spec fn rises(beds: [Bed]) -> Bool {
  every i in 1..beds.size { beds[i - 1].level < beds[i].level }
}

fn check_beds_rise(part: Part, beds: [Bed]) {
  for i in 1..beds.size {
    if beds[i].level <= beds[i - 1].level { fail Refusal.bed_out_of_order(part.joint_name(i + 1)) }
  }
}

fn check_joints(survey: Survey) {
  joints = survey.joints
  if joints.size < 2 { fail Refusal.too_few_joints }

  for i, (inner, outer) in joints {
    if not (1 <= inner <= survey.inner.size and 1 <= outer <= survey.outer.size) {
      fail Refusal.no_such_point(i + 1)
    }
  }

  for i in 1..joints.size {
    if joints[i].0 <= joints[i - 1].0 or joints[i].1 <= joints[i - 1].1 {
      fail Refusal.joint_out_of_order(i + 1)
    }
  }

  if joints.first() != (1, 1) or joints.last() != (survey.inner.size, survey.outer.size) {
    fail Refusal.springing_without_joint
  }
}

fn check_direction(survey: Survey) {
  for outline in [survey.inner[..], survey.outer[..]] {
    if outline[0].0 >= outline[outline.size - 1].0 { fail Refusal.not_left_to_right }
  }
}

// Outlines that pass through each other at a point of both have no segments that cross.
fn Masonry.check_points_differ(self) {
  var seen = Set<Point>()
  for corner in @inner + @outer {
    if seen.has(corner) { fail Refusal.repeated_point(corner) }
    seen.add(corner)
  }
}

spec fn edge(outline: [Point], at: Int) -> Segment {
  Segment { from: outline[at], to: outline[at + 1] }
}

spec fn stay_apart(inner: [Point], outer: [Point]) -> Bool {
  every i in 0..inner.size - 1 {
    every j in 0..outer.size - 1 { not edge(inner, i).crosses(edge(outer, j)) }
  }
}

fn Masonry.check_nothing_crosses(self) {
  claim if succeeds { stay_apart(@inner, @outer) }

  lines = path(@inner).map(segment => Line { feature: :inner_outline, segment })
    + path(@outer).map(segment => Line { feature: :outer_outline, segment })
    + @faces().map(segment => Line { feature: :joint, segment })
  segments = lines.map(line => line.segment)
  if find_crossing(segments) is some((i, j)) { fail Refusal.crossing(lines[i], lines[j]) }

  prove every i in 0..@inner.size - 1 { segments[i] == edge(@inner, i) }
  prove every j in 0..@outer.size - 1 { segments[@inner.size - 1 + j] == edge(@outer, j) }
}

// When nothing crosses and every block runs anticlockwise, no two blocks overlap.
fn Masonry.check_blocks(self) {
  for block in 0..@block_count() {
    if measure(@corners(block)).twice_area <= 0 { fail Refusal.inside_out(@block_name(block)) }
  }
}
