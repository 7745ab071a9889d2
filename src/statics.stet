// What it means for a thrust line to be safe, and the same thing as linear inequalities.
//
// A thrust line is a Vector. `a` and `b` are the force with which the ground pushes on the left
// foot, rightward and upward, and `c` is that force's anticlockwise moment about the origin. `d` is
// the multiple of the growing loads that's carried. Balancing the blocks one by one gives the rest.
//
// In the claims, one line "is safe". An arch "carries" a load if there's some such line for it.
import big { Integer }
import ./geometry { Point, Segment }
import ./linear { Values, Vector, is_solution, mix, product }
import ./loading { Loading, Piece, as_pieces }
import ./survey { Friction }
import ./weight { Weight, total_force, total_moment }

// A joint, from its inner end to its outer, and the totals for all the blocks on its left.
// `growing` is what a line's `d` multiplies. That's the proposed loads, until `built_with` makes
// them permanent and puts a movable load in their place.
pub data Section { face: Segment, permanent: Weight, growing: Weight }

pub data Structure { sections: List<Section>, friction: Friction }

// Its totals are those of the first `blocks` blocks, each counted once.
spec fn Section.has_totals_of(self, loading: Loading, blocks: Int) -> Bool {
  if not (loading.covers(loading.stone.size) and 0 <= blocks <= loading.stone.size) { return false }
  (stone, fill) = (loading.stone[..blocks], loading.fill[..blocks])
  (existing, proposed) = (loading.existing[..blocks], loading.proposed[..blocks])
  @permanent.force == total_force(stone) + total_force(fill) + total_force(existing)
    and @permanent.moment == total_moment(stone) + total_moment(fill) + total_moment(existing)
    and @growing.force == total_force(proposed)
    and @growing.moment == total_moment(proposed)
}

// There's a section for each joint, which totals the stone, fill and loads of the blocks on its
// left. The proposed loads are the ones that grow.
pub spec fn Structure.is_built_from(self, faces: [Segment], loading: Loading) -> Bool {
  @sections.size == faces.size
    and loading.covers(faces.size - 1)
    and every joint, section in @sections {
      section.face == faces[joint] and section.has_totals_of(loading, joint)
    }
}

pub fn Structure.new(faces: [Segment], loading: Loading, friction: Friction) -> Structure {
  proved require loading.covers(faces.size - 1)
  claim result.is_built_from(faces, loading) and result.friction == friction

  var sections = List<Section>(), permanent = Weight {}, growing = Weight {}
  for joint, face in faces {
    invariant sections.size == joint and every done, section in sections {
      section.face == faces[done] and section.has_totals_of(loading, done)
    }

    invariant Section { face: faces[0], permanent, growing }.has_totals_of(
      loading,
      max(joint - 1, 0),
    )

    if joint > 0 {
      permanent = permanent.plus(loading.permanent(joint - 1))
      growing = growing.plus(loading.proposed[joint - 1])
    }

    sections.push(Section { face, permanent, growing })
  }

  Structure { sections, friction }
}

// The same arch with its proposed loads built, and these weights on its blocks to grow instead.
pub spec fn Structure.is_built_with(self, arch: Structure, weights: [Piece]) -> Bool {
  @friction == arch.friction
    and @sections.size == arch.sections.size == weights.size + 1
    and every joint, section in @sections {
      section.is_built_with(arch.sections[joint], weights[..joint])
    }
}

spec fn Section.is_built_with(self, before: Section, on_left: [Piece]) -> Bool {
  @face == before.face
    and @permanent.force == before.permanent.force + before.growing.force
    and @permanent.moment == before.permanent.moment + before.growing.moment
    and @growing.force == on_left.sum(piece => piece.force)
    and @growing.moment == on_left.sum(piece => piece.moment)
}

pub fn Structure.built_with(self, weights: [Weight]) -> Structure {
  require weights.size + 1 == @sections.size
  claim result.is_built_with(self, as_pieces(weights))

  var sections = List<Section>(), growing = Weight {}
  for joint, section in @sections {
    invariant growing.force == as_pieces(weights)[..max(joint - 1, 0)].sum(piece => piece.force)
    invariant growing.moment == as_pieces(weights)[..max(joint - 1, 0)].sum(piece => piece.moment)

    if joint > 0 { growing = growing.plus(weights[joint - 1]) }
    permanent = section.permanent.plus(section.growing)
    sections.push(Section { face: section.face, permanent, growing })
  }

  Structure { sections, friction: @friction }
}

// The line passes within every joint, and no joint exceeds its friction limit.
pub spec fn Structure.is_safe(self, line: Values) -> Bool {
  line.scale > 0 and every section in @sections { section.is_safe(line, @friction) }
}

// The same, but its scale may be 0.
pub spec fn Structure.is_within_limits(self, line: Values) -> Bool {
  every section in @sections { section.is_safe(line, @friction) }
}

pub spec fn Section.is_safe(self, line: Values, friction: Friction) -> Bool {
  @turning(line, @face.from) <= 0 <= @turning(line, @face.to)
    and -friction.units * @pressing(line)
      <= 1000 * @shearing(line)
      <= friction.units * @pressing(line)
}

// The upward part of the force that crosses this joint from left to right.
spec fn Section.lift(self, line: Values) -> Int {
  line.b - @permanent.force * line.scale - @growing.force * line.d
}

// That force's anticlockwise moment about a point, which is zero for a point on its line of action.
spec fn Section.turning(self, line: Values, about: Point) -> Int {
  line.c
    - @permanent.moment * line.scale
    - @growing.moment * line.d
    - about.x * @lift(line)
    + about.y * line.a
}

// Its parts square to the joint and along it, each times the joint's length.
spec fn Section.pressing(self, line: Values) -> Int {
  (@face.to.y - @face.from.y) * line.a - (@face.to.x - @face.from.x) * @lift(line)
}

spec fn Section.shearing(self, line: Values) -> Int {
  (@face.to.x - @face.from.x) * line.a + (@face.to.y - @face.from.y) * @lift(line)
}

// Old mortar holds nothing together, so a safe line must never pull on a joint.
pub proof fn no_joint_is_in_tension(structure: Structure, line: Values) {
  require structure.is_safe(line)
  claim every section in structure.sections { section.pressing(line) >= 0 }
}

pub proof fn safe_lines_blend(
  section: Section,
  friction: Friction,
  m: Int,
  u: Values,
  n: Int,
  v: Values,
) {
  require section.is_safe(u, friction), section.is_safe(v, friction), m >= 0, n >= 0

  spec both = linear.blend(m, u, n, v)
  claim section.is_safe(both, friction)

  prove every about: Point {
    section.turning(both, about) == m * section.turning(u, about) + n * section.turning(v, about)
  }

  prove section.pressing(both) == m * section.pressing(u) + n * section.pressing(v)
}

// The forces across a block's two joints balance its own weight and what rests on it, both upward
// and in their moments about any point. The push is the same across both.
pub proof fn every_block_balances(
  structure: Structure,
  faces: [Segment],
  loading: Loading,
  block: Size,
  line: Values,
  about: Point,
) {
  require structure.is_built_from(faces, loading), block + 1 < faces.size

  spec (left, right) = (structure.sections[block], structure.sections[block + 1])
  spec today = [loading.stone[block], loading.fill[block], loading.existing[block]]
  spec force = total_force(today) * line.scale + loading.proposed[block].force * line.d
  spec moment = total_moment(today) * line.scale + loading.proposed[block].moment * line.d
  claim left.lift(line) - right.lift(line) == force
  claim left.turning(line, about) - right.turning(line, about) == moment - about.x * force
}

pub type Mode = hinges_inner | hinges_outer | slides | opens
pub data Failure { joint: Size, mode: Mode }

// A joint's limits, in the order of its rows, and how it gives way at each.
pub table Limit | mode: Mode {
  inner_edge    | :hinges_inner
  outer_edge    | :hinges_outer
  inward_slip   | :slides
  outward_slip  | :slides
}

// This is zero when the line is at the limit, and negative when it's beyond it.
pub spec fn Section.margin(self, line: Values, friction: Friction, limit: Limit) -> Int {
  match limit {
    :inner_edge => -@turning(line, @face.from)
    :outer_edge => @turning(line, @face.to)
    :inward_slip => friction.units * @pressing(line) + 1000 * @shearing(line)
    :outward_slip => friction.units * @pressing(line) - 1000 * @shearing(line)
  }
}

// The line passes through the hinge, uses all of the joint's friction, or puts no force on it.
pub spec fn Structure.reaches(self, line: Values, failure: Failure) -> Bool {
  section = @sections.get(failure.joint) else return false
  grip = @friction.units * section.pressing(line)
  match failure.mode {
    :hinges_inner => section.turning(line, section.face.from) == 0
    :hinges_outer => section.turning(line, section.face.to) == 0
    :slides => 1000 * section.shearing(line) == grip or 1000 * section.shearing(line) == -grip
    :opens => section.pressing(line) == 0 and section.shearing(line) == 0
  }
}

// The line passes beyond the hinge, or needs more friction than the joint has.
pub spec fn Structure.oversteps(self, line: Values, failure: Failure) -> Bool {
  section = @sections.get(failure.joint) else return false
  grip = @friction.units * section.pressing(line)
  match failure.mode {
    :hinges_inner => section.turning(line, section.face.from) > 0
    :hinges_outer => section.turning(line, section.face.to) < 0
    :slides => not (-grip <= 1000 * section.shearing(line) <= grip)
    :opens => not section.is_safe(line, @friction)
  }
}

// A joint that comes apart stands for all of its limits.
pub spec fn lists(failures: [Failure], joint: Int, limit: Limit) -> Bool {
  any failure in failures {
    failure.joint == joint and (failure.mode == limit.mode or failure.mode is :opens)
  }
}

const rows_per_joint = 4

pub spec fn row_of(joint: Int, limit: Limit) -> Int { joint * rows_per_joint + Int(limit) }

pub spec fn Structure.row_count(self) -> Int { @sections.size * rows_per_joint }

// The rows begin with one for each limit of each joint.
pub spec fn Structure.has_rows(self, rows: [Vector]) -> Bool {
  rows.size >= @row_count() and every joint, section in @sections {
    every limit: Limit {
      every line: Values {
        product(rows[row_of(joint, limit)], line) == section.margin(line, @friction, limit)
      }
    }
  }
}

pub fn Structure.rows(self) -> List<Vector> {
  claim every line: Values { is_solution(result, line) == @is_safe(line) }
  claim result.size == @row_count() and @has_rows(result)

  var rows = List<Vector>()
  for done, section in @sections {
    invariant every line: Values {
      (every row in rows { product(row, line) >= 0 })
        == every each in @sections[..done] { each.is_safe(line, @friction) }
    }

    invariant rows.size == done * rows_per_joint

    rows.append(section.rows(@friction))
  }

  rows
}

fn Section.rows(self, friction: Friction) -> List<Vector> {
  claim result.size == rows_per_joint
  claim every limit: Limit {
    every line: Values {
      product(result[Int(limit)], line) == @margin(line, friction, limit)
    }
  }

  claim every line: Values {
    (every row in result { product(row, line) >= 0 }) == @is_safe(line, friction)
  }

  [
    @turning_row(@face.from).negated(),
    @turning_row(@face.to),
    @friction_row(friction, 1),
    @friction_row(friction, -1),
  ]
}

// The rows that a line has to satisfy, so as to overstep none of these failures.
pub fn Structure.rows_against(self, failures: [Failure]) -> List<Vector> {
  claim every line: Values {
    (every row in result { product(row, line) >= 0 })
      == every failure in failures { not @oversteps(line, failure) }
  }

  var rows = List<Vector>()
  for failure in failures { rows.append(@rows_of(failure)) }

  rows
}

fn Structure.rows_of(self, failure: Failure) -> List<Vector> {
  claim every line: Values {
    (every row in result { product(row, line) >= 0 }) == not @oversteps(line, failure)
  }

  section = @sections[failure.joint]
  match failure.mode {
    :hinges_inner => [section.turning_row(section.face.from).negated()]
    :hinges_outer => [section.turning_row(section.face.to)]
    :slides => [section.friction_row(@friction, 1), section.friction_row(@friction, -1)]
    :opens => section.rows(@friction)
  }
}

// The limits that this failure takes are among the rows that have been reached.
spec fn is_backed(failure: Failure, reached: [Size]) -> Bool {
  inner = any at in reached { at == row_of(failure.joint, :inner_edge) }
  outer = any at in reached { at == row_of(failure.joint, :outer_edge) }
  inward = any at in reached { at == row_of(failure.joint, :inward_slip) }
  outward = any at in reached { at == row_of(failure.joint, :outward_slip) }
  match failure.mode {
    :hinges_inner => inner
    :hinges_outer => outer
    :slides => inward or outward
    :opens => (inner and outer) or (inward and outward)
  }
}

// Says how the joints give way, from the positions in `rows()` of the limits that they've reached.
pub fn Structure.failures(self, reached: [Size]) -> List<Failure> {
  claim every failure in result {
    failure.joint < @sections.size and is_backed(failure, reached)
  }

  claim every joint in 0..@sections.size {
    every limit: Limit {
      if any at in reached { at == row_of(joint, limit) } { lists(result, joint, limit) }
    }
  }

  var failures = List<Failure>()
  for joint in 0..@sections.size {
    first = joint * rows_per_joint
    (inner, outer) = (reached.has(first), reached.has(first + 1))
    (one_way, other_way) = (reached.has(first + 2), reached.has(first + 3))

    // Opposite limits can only be reached together when nothing presses the joint shut.
    if (inner and outer) or (one_way and other_way) {
      failures.push(Failure { joint, mode: :opens })
      continue
    }

    if inner { failures.push(Failure { joint, mode: :hinges_inner }) }
    if outer { failures.push(Failure { joint, mode: :hinges_outer }) }
    if one_way or other_way { failures.push(Failure { joint, mode: :slides }) }
  }

  failures
}

// A line that breaks one of the joints' rows oversteps the failure that's listed for that row.
pub proof fn broken_row_is_listed(
  structure: Structure,
  rows: [Vector],
  at: Int,
  failures: [Failure],
  line: Values,
) {
  require structure.has_rows(rows), at < structure.row_count()
  require linear.breaks_row(line, rows, at)
  require every joint in 0..structure.sections.size {
    every limit: Limit {
      if at == row_of(joint, limit) { lists(failures, joint, limit) }
    }
  }

  claim any failure in failures { structure.oversteps(line, failure) }

  joint = at / rows_per_joint
  limit: Limit = match at % rows_per_joint {
    0 => :inner_edge
    1 => :outer_edge
    2 => :inward_slip
    else => :outward_slip
  }

  prove at == row_of(joint, limit)
}

// Where a line crosses a joint, from 0 at the inner end to 1 at the outer, and its shear there for
// each unit of compression. These are only for showing, and decide nothing.
pub data Crossing { place: F64, slant: F64 }

// Returns none if no force crosses the joint.
pub fn Section.crossing(self, line: Vector) -> Crossing? {
  pressing = @pressing_row().dot(line)
  Crossing {
    place: try @turning_row(@face.from).dot(line).neg().divide_to_float(pressing),
    slant: try @shearing_row().dot(line).abs().divide_to_float(pressing),
  }
}

fn Section.turning_row(self, about: Point) -> Vector {
  claim every line: Values { product(result, line) == @turning(line, about) }

  Vector(
    about.y,
    -about.x,
    1,
    about.x * @growing.force - @growing.moment,
    about.x * @permanent.force - @permanent.moment,
  )
}

fn Section.friction_row(self, friction: Friction, sense: Int) -> Vector {
  claim every line: Values {
    product(result, line) == friction.units * @pressing(line) + sense * 1000 * @shearing(line)
  }

  mix(
    Integer.from_int(friction.units),
    @pressing_row(),
    Integer.from_int(sense * 1000),
    @shearing_row(),
  )
}

fn Section.pressing_row(self) -> Vector {
  @force_row(@face.to.y - @face.from.y, @face.from.x - @face.to.x)
}

fn Section.shearing_row(self) -> Vector {
  @force_row(@face.to.x - @face.from.x, @face.to.y - @face.from.y)
}

// The dot product of the force across the joint with (x, y).
fn Section.force_row(self, x: Int, y: Int) -> Vector {
  claim every line: Values { product(result, line) == x * line.a + y * @lift(line) }

  Vector(x, y, 0, -y * @growing.force, -y * @permanent.force)
}
