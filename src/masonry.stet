// The stonework as one chain of blocks, from left to right. Block n lies between joints n and
// n + 1.
import ./geometry { Point, Segment, find_crossing, measure, path }
import ./refusal { Line, Refusal }
import ./survey { Survey, point }

// The positions of a joint's ends in the two outlines.
pub data Joint { inner: Size, outer: Size }

pub type Masonry {
  pub readonly inner: List<Point>,
  pub readonly outer: List<Point>,
  pub readonly joints: List<Joint>,
}

pub fn Masonry.new(survey: Survey) -> Masonry {
  // Joints given out of order are refused.
  claim if succeeds {
    every i in 1..survey.joints.size {
      survey.joints[i - 1].0 < survey.joints[i].0 and survey.joints[i - 1].1 < survey.joints[i].1
    }
  }

  check_joints(survey)
  check_direction(survey)
  masonry = Masonry {
    inner: survey.inner.map(((x, y)) => point(x, y)),
    outer: survey.outer.map(((x, y)) => point(x, y)),
    joints: survey.joints.map(((inner, outer)) => Joint { inner: inner - 1, outer: outer - 1 }),
  }

  masonry.check_points_differ()
  masonry.check_nothing_crosses()
  masonry.check_blocks()
  masonry
}

pub fn Masonry.block_count(self) -> Size { @joints.size - 1 }

// A joint, from its inner end to its outer.
pub fn Masonry.face(self, joint: Joint) -> Segment {
  Segment { from: @inner[joint.inner], to: @outer[joint.outer] }
}

pub fn Masonry.faces(self) -> List<Segment> { @joints.map(joint => @face(joint)) }

// A block's corners, anticlockwise.
pub fn Masonry.corners(self, block: Size) -> List<Point> {
  (before, after) = (@joints[block], @joints[block + 1])
  @inner[before.inner..after.inner + 1] + @outer[before.outer..after.outer + 1].reversed()
}

pub fn Masonry.block_name(self, block: Size) -> Text { "arch block {block + 1}" }

fn check_joints(survey: Survey) {
  joints = survey.joints
  if joints.size < 2 { fail Refusal.too_few_joints }

  for i, (inner, outer) in joints {
    if not (1 <= inner <= survey.inner.size and 1 <= outer <= survey.outer.size) {
      fail Refusal.no_such_point(i + 1)
    }
  }

  for i in 1..joints.size {
    if joints[i].0 <= joints[i - 1].0 or joints[i].1 <= joints[i - 1].1 {
      fail Refusal.joint_out_of_order(i + 1)
    }
  }

  if joints.first() != (1, 1) or joints.last() != (survey.inner.size, survey.outer.size) {
    fail Refusal.springing_without_joint
  }
}

fn check_direction(survey: Survey) {
  for outline in [survey.inner[..], survey.outer[..]] {
    if outline[0].0 >= outline[outline.size - 1].0 { fail Refusal.not_left_to_right }
  }
}

// Outlines that pass through each other at a point of both have no segments that cross.
fn Masonry.check_points_differ(self) {
  var seen = Set<Point>()
  for corner in @inner + @outer {
    if seen.has(corner) { fail Refusal.repeated_point(corner) }
    seen.add(corner)
  }
}

fn Masonry.check_nothing_crosses(self) {
  lines = path(@inner).map(segment => Line { feature: :inner_outline, segment })
    + path(@outer).map(segment => Line { feature: :outer_outline, segment })
    + @faces().map(segment => Line { feature: :joint, segment })
  if find_crossing(lines.map(line => line.segment)) is some((i, j)) {
    fail Refusal.crossing(lines[i], lines[j])
  }
}

// When nothing crosses and every block runs anticlockwise, no two blocks overlap.
fn Masonry.check_blocks(self) {
  for block in 0..@block_count() {
    if measure(@corners(block)).twice_area <= 0 { fail Refusal.inside_out(@block_name(block)) }
  }
}
