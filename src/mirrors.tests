// Generated arches whose masonry and loads are symmetric, though they aren't entered that way.
import ./samples { floor, gable, guests, metres, nearest_mm }
import ./survey {
  Bed, Fill, KilonewtonsPerCubicMetre, Kilopascals, Metres, Position, Stone, Survey,
}

type Origin = Int where -9_990_000 <= it <= 9_990_000
type Pairs = Int where 1 <= it <= 3
type Degrees = Int where 60 <= it <= 120
type Thousandths = Int where 1 <= it <= 30_000
type Percent = Int where 0 <= it <= 100

// A round arch with a keystone, whose two sides are laid out from `x` and `x + 1` if it's
// `widened`. Lengths are in millimetres, and angles are from the crown.
pub data Mirror {
  x: Origin,
  y: Origin,
  is_widened: Bool,
  is_tiny: Bool,  // On an arch a few centimetres across, rounding often meets a tie.
  pairs: Pairs,   // of blocks, beside the keystone
  springing: Degrees,
  has_piers: Bool,
  has_extra_points: Bool,  // One is halfway along each outer edge, on the left only.
  width: Thousandths,
  stone: Thousandths,
  rubble: Thousandths,
  pressure: Thousandths,
  level: Percent,
  cut: Percent,  // The floor is entered in two parts, which meet here.
}

pub fn Mirror.twice_axis(self) -> Int {
  2 * @x + if @is_widened { 1 } else { 0 }
}

// The corners are at even offsets, so that the middle of an edge is at a whole millimetre.
fn even_mm(mm: F64) -> Int { 2 * nearest_mm(mm / 2) }

fn Mirror.opposite(self, x: Position) -> Position { metres(@twice_axis() - x.units) }

fn Mirror.outline(self, radius: Int) -> List<(Position, Position)> {
  left = List.filled_by(@pairs + 1, i => {
    angle = F64(@springing).to_radians() * (1 - F64(2 * i) / F64(2 * @pairs + 1))
    (across, up) = (even_mm(F64(radius) * angle.sin()), even_mm(F64(radius) * angle.cos()))
    (metres(@x - across), metres(@y + up))
  })

  left + left.reversed().map(((x, y)) => (@opposite(x), y))
}

pub fn Mirror.survey(self) -> Survey {
  size = if @is_tiny { 8 } else { 500 }
  (inner, corners) = (@outline(3 * size), @outline(4 * size))
  var outer = List<(Position, Position)>(), joints = List<(Int, Int)>()
  for i, (x, y) in corners {
    if @has_extra_points and 1 <= i <= @pairs {
      before = corners[i - 1]
      outer.push((metres((before.0 + x).units / 2), metres((before.1 + y).units / 2)))
    }

    outer.push((x, y))
    joints.push((i + 1, outer.size))
  }

  bed = Bed { level: metres(@y - 3 * size), inner: inner[0].0, outer: metres(@x - 6 * size) }
  (from, to) = (@x - 2 * size, @twice_axis() - @x + 2 * size)
  cut = from + 1 + (to - from - 2) * @cut / 100
  pressure = Kilopascals.units(@pressure)
  Survey {
    ..gable(),
    width: Metres.units(@width),
    stone: Stone { unit_weight: KilonewtonsPerCubicMetre.units(@stone), friction: 0.7 },
    inner,
    outer,
    joints,
    left_pier: if @has_piers { [bed] } else { [] },
    right_pier: if @has_piers {
      [Bed { ..bed, inner: @opposite(bed.inner), outer: @opposite(bed.outer) }]
    } else {
      []
    },
    fill: Fill {
      level: metres(@y + 5 * size * @level / 100),
      unit_weight: KilonewtonsPerCubicMetre.units(@rubble),
    },
    proposed_loads: [
      floor(metres(from), metres(cut), pressure),
      floor(metres(cut), metres(to), pressure),
    ],
    movable_loads: if @is_tiny { [guests(metres(from), metres(to), pressure)] } else { [] },
  }
}
