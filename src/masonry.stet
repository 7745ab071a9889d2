// The stonework as one chain of blocks, from left to right. Block n lies between joints n and
// n + 1.
import ./geometry { Point, Segment, edge, measure, path }
import ./ordering { has_ordered_joints, rises }
import ./pier { Pier }
import ./refusal { Line, Refusal }
import ./survey { Part, Position, Survey, is_at, point }
import ./tangling { is_untangled }

// `inner` and `outer` are the positions of its ends in the outlines. `number` is its place in the
// survey's list for that part, counting from 1.
pub data Joint { inner: Size, outer: Size, part: Part, number: Int }

pub fn Joint.name(self) -> Text { @part.joint_name(@number) }

// The outlines run up the left pier, over the arch and down the right pier.
pub type Masonry {
  pub readonly inner: List<Point>,
  pub readonly outer: List<Point>,
  pub readonly joints: List<Joint>,

  // The stretch of the outer outline that loads can rest on: the arch and the piers' shoulders.
  pub readonly back_first: Size,
  pub readonly back_last: Size,
}

// The joints run in order from one end of the outlines to the other. Two may share an inner end.
pub spec fn Masonry.is_chain(self) -> Bool {
  @joints.size >= 2
    and every joint in @joints { joint.inner < @inner.size and joint.outer < @outer.size }
    and every j in 0..@joints.size {
      every i in 0..j {
        @joints[i].inner <= @joints[j].inner and @joints[i].outer < @joints[j].outer
      }
    }
    and @joints[0].inner == 0
    and @joints[0].outer == 0
    and @joints[@joints.size - 1].inner == @inner.size - 1
    and @joints[@joints.size - 1].outer == @outer.size - 1
}

// Each outline includes the survey's. The joints are the left pier's beds going up, the arch's
// joints, and the right pier's beds going down.
pub spec fn Masonry.follows(self, survey: Survey) -> Bool {
  (left, arch, right) = (survey.left_pier.size, survey.joints.size, survey.right_pier.size)
  @joints.size == left + arch + right
    and arch > 0
    and includes(@inner, survey.inner, @joints[left].inner)
    and includes(@outer, survey.outer, @joints[left].outer)
    and every at, joint in @joints {
      @is_surveyed(joint, survey) and match joint.part {
        :pier(:left) => at == joint.number - 1
        :arch => at == left + joint.number - 1
        :pier(:right) => at == @joints.size - joint.number
      }
    }
}

spec fn includes(outline: [Point], surveyed: [(Position, Position)], start: Size) -> Bool {
  start + surveyed.size <= outline.size
    and every i in 0..surveyed.size { is_at(outline[start + i], surveyed[i].0, surveyed[i].1) }
}

// The joint's ends are those that the survey gives for its part and number.
spec fn Masonry.is_surveyed(self, joint: Joint, survey: Survey) -> Bool {
  if joint.inner >= @inner.size or joint.outer >= @outer.size or joint.number < 1 { return false }
  Segment { from: inner, to: outer } = @face(joint)
  if joint.part is :arch {
    (i, o) = survey.joints.get(joint.number - 1) else return false
    return 1 <= i <= survey.inner.size
      and 1 <= o <= survey.outer.size
      and is_at(inner, survey.inner[i - 1].0, survey.inner[i - 1].1)
      and is_at(outer, survey.outer[o - 1].0, survey.outer[o - 1].1)
  }

  beds = if joint.part is :pier(:left) { survey.left_pier } else { survey.right_pier }
  bed = beds.get(joint.number - 1) else return false
  is_at(inner, bed.inner, bed.level) and is_at(outer, bed.outer, bed.level)
}

pub fn Masonry.new(survey: Survey) -> Masonry {
  // Joints given out of order are refused.
  claim if succeeds {
    every i in 1..survey.joints.size {
      survey.joints[i - 1].0 < survey.joints[i].0 and survey.joints[i - 1].1 < survey.joints[i].1
    }
  }

  claim if succeeds { rises(survey.left_pier) and rises(survey.right_pier) }

  // The masonry is what was surveyed, with no joint left out, moved or misnamed.
  claim if succeeds { result.is_chain() and result.follows(survey) }

  // Outlines and joints that cross or touch are refused.
  claim if succeeds { is_untangled(result) }

  ordering.check(survey)
  masonry = assemble(survey)
  tangling.check(masonry)
  masonry.check_blocks()
  masonry
}

pub fn Masonry.block_count(self) -> Size { @joints.size - 1 }

// A joint, from its inner end to its outer.
pub fn Masonry.face(self, joint: Joint) -> Segment {
  require joint.inner < @inner.size and joint.outer < @outer.size
  claim never panics

  Segment { from: @inner[joint.inner], to: @outer[joint.outer] }
}

pub fn Masonry.faces(self) -> List<Segment> { @joints.map(joint => @face(joint)) }

// A block's corners, anticlockwise.
pub fn Masonry.corners(self, block: Size) -> List<Point> {
  (before, after) = (@joints[block], @joints[block + 1])
  @inner[before.inner..after.inner + 1] + @outer[before.outer..after.outer + 1].reversed()
}

// A block takes its number from the joint on its left in the arch, and the one under it in a pier.
pub fn Masonry.block_name(self, block: Size) -> Text {
  joint = @joints[if @joints[block + 1].part is :pier(:right) { block + 1 } else { block }]
  "{joint.part.title()} block {joint.number}"
}

fn assemble(survey: Survey) -> Masonry {
  proved require has_ordered_joints(survey)
  claim if succeeds { result.is_chain() and result.follows(survey) }

  arch_inner = survey.inner.map(((x, y)) => point(x, y))
  arch_outer = survey.outer.map(((x, y)) => point(x, y))
  left_springing = Segment { from: arch_inner[0], to: arch_outer[0] }
  right_springing = Segment {
    from: arch_inner[arch_inner.size - 1],
    to: arch_outer[arch_outer.size - 1],
  }

  left = Pier(:left, survey.left_pier, left_springing)
  right = Pier(:right, survey.right_pier, right_springing)
  inner = left.inner + arch_inner + right.inner.reversed()
  outer = left.outer + arch_outer + right.outer.reversed()

  left_beds = List.filled_by(survey.left_pier.size, i => {
    Joint { inner: i, outer: i, part: :pier(:left), number: i + 1 }
  })

  arch_joints = List.filled_by(survey.joints.size, i => Joint {
    inner: left.inner.size + survey.joints[i].0 - 1,
    outer: left.outer.size + survey.joints[i].1 - 1,
    part: :arch,
    number: i + 1,
  })

  right_beds = List.filled_by(survey.right_pier.size, i => {
    number = survey.right_pier.size - i
    Joint { inner: inner.size - number, outer: outer.size - number, part: :pier(:right), number }
  })

  joints = left_beds + arch_joints + right_beds
  Masonry {
    inner,
    outer,
    joints,
    back_first: survey.left_pier.size,
    back_last: outer.size - 1 - survey.right_pier.size,
  }
}

// The outline's edges are among the segments, from `start` on.
pub spec fn has_edges(segments: [Segment], start: Int, outline: [Point]) -> Bool {
  0 <= start
    and start + outline.size - 1 <= segments.size
    and every i in 0..outline.size - 1 { segments[start + i] == edge(outline, i) }
}

pub spec fn Masonry.edge_count(self) -> Int { @inner.size + @outer.size - 2 }

pub spec fn Masonry.has_segments(self, segments: [Segment]) -> Bool {
  @is_chain()
    and segments.size == @edge_count() + @joints.size
    and has_edges(segments, 0, @inner)
    and has_edges(segments, @inner.size - 1, @outer)
    and every i, joint in @joints { segments[@edge_count() + i] == @face(joint) }
}

// Every edge of the inner outline and the outer, and then every joint.
pub fn Masonry.lines(self) -> List<Line> {
  proved require @is_chain()
  claim @has_segments(result.map(line => line.segment))

  path(@inner).map(segment => Line { feature: :inner_outline, segment })
    + path(@outer).map(segment => Line { feature: :outer_outline, segment })
    + @faces().map(segment => Line { feature: :joint, segment })
}

// When nothing crosses and every block runs anticlockwise, no two blocks overlap.
fn Masonry.check_blocks(self) {
  for block in 0..@block_count() {
    if measure(@corners(block)).twice_area <= 0 { fail Refusal.inside_out(@block_name(block)) }
  }
}
