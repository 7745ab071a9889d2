// Generated surveys of sound arches, and a plain account of their stones that's worked out from the
// survey alone.
import math { pi }
import ./samples { floor, metres, nearest_mm, post }
import ./statics { Failure, Mode }
import ./survey { Bed, Fill, Load, Position, Ratio, Stone, Survey }

type Blocks = Int where 2 <= it <= 7
type Thickness = Int where 150 <= it <= 700
type Degrees = Int where -30 <= it <= 45
type Bump = Int where -30 <= it <= 30
type BedCount = Int where 0 <= it <= 3
type Course = Int where 100 <= it <= 1500
type Breadth = Int where 200 <= it <= 1500
type Batter = Int where 0 <= it <= 200
type Inset = Int where -300 <= it <= 120
type Drop = Int where 1 <= it <= 1200
type Level = Int where -500 <= it <= 3500
type Place = Int where -1400 <= it <= 1400
pub type Grip = slippery | ordinary | keyed

// How far a pier's inner face is set back from the springing's, and how far its beds are lowered.
pub data Offset { inset: Inset, drop: Drop }

pub data PierPlan {
  beds: BedCount,
  course: Course,
  breadth: Breadth,
  batter: Batter,
  offset: Offset?,
}

// An arch of 2 m inner radius, whose blocks have six corners. It's a horseshoe if `springing` is
// negative. Lengths are in millimetres.
pub data Site {
  blocks: Blocks,
  thickness: Thickness,
  springing: Degrees,
  bumps: [Bump; 15],
  left: PierPlan,
  right: PierPlan,
  grip: Grip,
  fill: Level?,
  places: [Place; 4],
}

pub fn Site.survey(self) -> Survey {
  (inner, outer) = (@outline(2000), @outline(2000 + @thickness))
  last = inner.size - 1
  friction = match @grip {
    :slippery => 300
    :ordinary => 700
    :keyed => 1_000_000
  }

  Survey {
    width: 1.5,
    stone: Stone { unit_weight: 20, friction: Ratio.units(friction) },
    inner,
    outer,
    joints: List.filled_by(@blocks + 1, i => (2 * i + 1, 2 * i + 1)),
    left_pier: @left.beds_under(inner[0], outer[0], -1),
    right_pier: @right.beds_under(inner[last], outer[last], 1),
    fill: @fill.map(level => Fill { level: metres(level), unit_weight: 18 }),
    existing_loads: [post(metres(@places[0]), 2)],
    proposed_loads: [post(metres(@places[1]), 30), floor_between(@places[2], @places[3])],
  }
}

fn floor_between(a: Place, b: Place) -> Load { floor(metres(min(a, b)), metres(max(a, b) + 1), 5) }

fn Site.outline(self, radius: Int) -> List<(Position, Position)> {
  start = F64(@springing).to_radians()
  List.filled_by(2 * @blocks + 1, i => {
    angle = start + (pi - 2 * start) * F64(i) / F64(2 * @blocks)
    reach = F64(radius + @bumps[i])
    (metres(nearest_mm(-reach * angle.cos())), metres(nearest_mm(reach * angle.sin())))
  })
}

fn PierPlan.beds_under(
  self,
  inner: (Position, Position),
  outer: (Position, Position),
  outward: Int,
) -> List<Bed> {
  // With no offset, the top bed under a sloping springing shares its inner end.
  (inset, drop) = (@offset?.inset else 0, @offset?.drop else 0)
  top = min(inner.1.units, outer.1.units - @course / 10) - drop
  List.filled_by(@beds, i => {
    depth = @beds - 1 - i
    Bed {
      level: metres(top - depth * @course),
      inner: metres(inner.0.units + outward * inset),
      outer: metres(inner.0.units + outward * (@breadth + depth * @batter)),
    }
  })
}

pub type Corner = (Int, Int)

pub data PlainJoint { name: Text, inner: Corner, outer: Corner }

fn corner(at: (Position, Position)) -> Corner { (at.0.units, at.1.units) }

fn bed_joints(side: Str, beds: [Bed]) -> List<PlainJoint> {
  List.filled_by(beds.size, i => PlainJoint {
    name: "{side} pier joint {i + 1}",
    inner: corner((beds[i].inner, beds[i].level)),
    outer: corner((beds[i].outer, beds[i].level)),
  })
}

fn arch_joints(survey: Survey) -> List<PlainJoint> {
  List.filled_by(survey.joints.size, i => PlainJoint {
    name: "arch joint {i + 1}",
    inner: corner(survey.inner[survey.joints[i].0 - 1]),
    outer: corner(survey.outer[survey.joints[i].1 - 1]),
  })
}

// Every joint, from the left foot to the right.
pub fn plain_joints(survey: Survey) -> List<PlainJoint> {
  bed_joints("left", survey.left_pier)
    + arch_joints(survey)
    + bed_joints("right", survey.right_pier).reversed()
}

// Every block's corners, from the left foot to the right.
pub fn plain_blocks(survey: Survey) -> List<List<Corner>> {
  arch = List.filled_by(survey.joints.size - 1, i => {
    (from, to) = (survey.joints[i], survey.joints[i + 1])
    corners = survey.inner[from.0 - 1..to.0] + survey.outer[from.1 - 1..to.1].reversed()
    corners.map(at => corner(at))
  })

  joints = arch_joints(survey)
  pier_blocks(bed_joints("left", survey.left_pier), joints[0], -1)
    + arch
    + pier_blocks(bed_joints("right", survey.right_pier), joints[joints.size - 1], 1).reversed()
}

fn pier_blocks(beds: [PlainJoint], springing: PlainJoint, outward: Int) -> List<List<Corner>> {
  var blocks = List<List<Corner>>()
  for i, bed in beds {
    above = beds.get(i + 1) else springing
    var corners: List<Corner> = [bed.outer, bed.inner]
    plumb_to = min(above.inner.1, above.outer.1) - 1
    if i == beds.size - 1 and bed.inner.1 < plumb_to { corners.push((bed.inner.0, plumb_to)) }

    corners.extend([above.inner, above.outer])
    if i == beds.size - 1 and (bed.outer.0 - above.outer.0) * outward > 0 {
      corners.push((bed.outer.0, above.outer.1))
    }

    blocks.push(corners)
  }

  blocks
}

// The heights at which an upright line through x crosses a block's edges, from the lowest up.
pub fn crossings(corners: [Corner], x: F64) -> List<F64> {
  var heights = List<F64>()
  for i, (x1, y1) in corners {
    (x2, y2) = corners[(i + 1) % corners.size]
    if (F64(x1) < x) != (F64(x2) < x) {
      heights.push(F64(y1) + F64(y2 - y1) * (x - F64(x1)) / F64(x2 - x1))
    }
  }

  heights.sorted_by(height => height)
}

pub data PlainMark { name: Text, mode: Mode, x: F64, y: F64 }

// Where a picture should mark each failure: a hinge on its edge, and anything else mid-joint.
pub fn listed_marks(failures: [Failure], survey: Survey) -> List<PlainMark> {
  joints = plain_joints(survey)
  failures.map(failure => {
    PlainJoint { name, inner, outer } = joints[failure.joint]
    (a, b) = match failure.mode {
      :hinges_inner => (inner, inner)
      :hinges_outer => (outer, outer)
      :slides | :opens => (inner, outer)
    }

    PlainMark { name, mode: failure.mode, x: F64(a.0 + b.0) / 2, y: F64(a.1 + b.1) / 2 }
  })
}
