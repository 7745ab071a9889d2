// Two kinds of generated symmetric arch, neither of which can stand in for the other.
//
// A Mirror hunts for rounding that favours one side. Its stone and loads are symmetric, but they're
// entered unevenly, and its axis may be at a half millimetre, which no half survey can describe.
//
// A Halvable compares a half survey with its whole. It's entered alike on both sides of a centre
// line, may have a crown joint, and has a proposed load that's off centre.
//
// Lengths are in millimetres, and angles are from the crown.
import ./samples { floor, gable, guests, metres, nearest_mm, post }
import ./survey {
  Bed, Fill, KilonewtonsPerCubicMetre, Kilopascals, Load, Metres, Position, Stone, Survey,
}

type Origin = Int where -9_990_000 <= it <= 9_990_000
type Pairs = Int where 1 <= it <= 3
type Degrees = Int where 60 <= it <= 120
type Thousandths = Int where 1 <= it <= 30_000
type Percent = Int where 0 <= it <= 100

// A round arch with a keystone, whose two sides are laid out from `x` and `x + 1` if `is_widened`.
pub data Mirror {
  x: Origin,
  y: Origin,
  is_widened: Bool,
  is_tiny: Bool,  // On an arch a few centimetres across, rounding often meets a tie.
  pairs: Pairs,   // of blocks, beside the keystone
  springing: Degrees,
  has_piers: Bool,
  has_extra_points: Bool,  // One is halfway along each outer edge, on the left only.
  width: Thousandths,
  stone: Thousandths,
  rubble: Thousandths,
  pressure: Thousandths,
  level: Percent,
  cut: Percent,  // The floor is entered in two parts, which meet here.
}

pub fn Mirror.twice_axis(self) -> Int {
  2 * @x + if @is_widened { 1 } else { 0 }
}

// The corners are at even offsets, so that the middle of an edge is at a whole millimetre.
fn even_mm(mm: F64) -> Int { 2 * nearest_mm(mm / 2) }

fn Mirror.opposite(self, x: Position) -> Position { metres(@twice_axis() - x.units) }

fn Mirror.outline(self, radius: Int) -> List<(Position, Position)> {
  left = List.filled_by(@pairs + 1, i => {
    angle = F64(@springing).to_radians() * (1 - F64(2 * i) / F64(2 * @pairs + 1))
    (across, up) = (even_mm(F64(radius) * angle.sin()), even_mm(F64(radius) * angle.cos()))
    (metres(@x - across), metres(@y + up))
  })

  left + left.reversed().map(((x, y)) => (@opposite(x), y))
}

pub fn Mirror.survey(self) -> Survey {
  size = if @is_tiny { 8 } else { 500 }
  (inner, corners) = (@outline(3 * size), @outline(4 * size))
  var outer = List<(Position, Position)>(), joints = List<(Int, Int)>()
  for i, (x, y) in corners {
    if @has_extra_points and 1 <= i <= @pairs {
      before = corners[i - 1]
      outer.push((metres((before.0 + x).units / 2), metres((before.1 + y).units / 2)))
    }

    outer.push((x, y))
    joints.push((i + 1, outer.size))
  }

  bed = Bed { level: metres(@y - 3 * size), inner: inner[0].0, outer: metres(@x - 6 * size) }
  (from, to) = (@x - 2 * size, @twice_axis() - @x + 2 * size)
  cut = from + 1 + (to - from - 2) * @cut / 100
  pressure = Kilopascals.units(@pressure)
  Survey {
    ..gable(),
    width: Metres.units(@width),
    stone: Stone { unit_weight: KilonewtonsPerCubicMetre.units(@stone), friction: 0.7 },
    inner,
    outer,
    joints,
    left_pier: if @has_piers { [bed] } else { [] },
    right_pier: if @has_piers {
      [Bed { ..bed, inner: @opposite(bed.inner), outer: @opposite(bed.outer) }]
    } else {
      []
    },
    fill: Fill {
      level: metres(@y + 5 * size * @level / 100),
      unit_weight: KilonewtonsPerCubicMetre.units(@rubble),
    },
    proposed_loads: [
      floor(metres(from), metres(cut), pressure),
      floor(metres(cut), metres(to), pressure),
    ],
    movable_loads: if @is_tiny { [guests(metres(from), metres(to), pressure)] } else { [] },
  }
}

type Blocks = Int where 1 <= it <= 8
type Edges = Int where 2 <= it <= 5
type Thickness = Int where 200 <= it <= 700
type Sweep = Int where 45 <= it <= 110
type BedCount = Int where 0 <= it <= 3
type Offset = Int where -1400 <= it <= 1400

// A round arch of 2 m inner radius, which is laid out whole and then cut in half.
pub data Halvable {
  centre: Origin,
  blocks: Blocks,
  inner_edges: Edges,  // to each block
  outer_edges: Edges,
  thickness: Thickness,
  springing: Sweep,
  beds: BedCount,
  offsets: [Offset; 3],
}

pub fn Halvable.x(self, offset: Int) -> Position { metres(@centre + offset) }

fn Halvable.arc(self, radius: Int, edges: Size) -> List<(Position, Position)> {
  List.filled_by(edges + 1, i => {
    angle = F64(@springing).to_radians() * F64(2 * i - edges) / F64(edges)
    (@x(nearest_mm(F64(radius) * angle.sin())), metres(nearest_mm(F64(radius) * angle.cos())))
  })
}

fn Halvable.pier(self, outward: Int) -> List<Bed> {
  inner = nearest_mm(2000 * F64(@springing).to_radians().sin())
  List.filled_by(@beds, i => Bed {
    level: metres(500 * i - 2000),
    inner: @x(outward * inner),
    outer: @x(outward * (inner + 1500 - 100 * i)),
  })
}

// The existing loads that a half lists, and then those on the other side.
fn Halvable.loads(self) -> (List<Load>, List<Load>) {
  [a, b, _] = @offsets
  var others = List<Load>()
  if a != 0 { others.push(post(@x(-a), 2)) }
  if b <= 0 { others.push(floor(@x(-b), @x(1500), 1)) }
  ([post(@x(a), 2), floor(@x(if b <= 0 { -1500 } else { -b }), @x(b), 1)], others)
}

pub fn Halvable.whole(self) -> Survey {
  (listed, others) = @loads()
  Survey {
    ..gable(),
    inner: @arc(2000, @blocks * @inner_edges),
    outer: @arc(2000 + @thickness, @blocks * @outer_edges),
    joints: List.filled_by(@blocks + 1, i => (i * @inner_edges + 1, i * @outer_edges + 1)),
    left_pier: @pier(-1),
    right_pier: @pier(1),
    fill: Fill { level: 2.5, unit_weight: 18 },
    existing_loads: listed + others,
    proposed_loads: [post(@x(@offsets[2]), 30)],
  }
}

pub fn Halvable.half(self) -> Survey {
  (whole, centre) = (@whole(), @x(0))
  Survey {
    ..whole,
    centre_line: centre,
    inner: whole.inner.filter(((x, _)) => x <= centre),
    outer: whole.outer.filter(((x, _)) => x <= centre),
    joints: whole.joints.filter(((inner, _)) => whole.inner[inner - 1].0 <= centre),
    right_pier: [],
    existing_loads: whole.existing_loads[..2],
  }
}
