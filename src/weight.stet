// Downward forces, in whole specks. A speck is a sixth of a nanonewton, so that no weight or moment
// is ever rounded. However small, an error on one side of a symmetric arch would hide its hinges.
import ./geometry { Point, measure }
import ./survey { Force, Pressure, UnitWeight, Width }

// A polygon's area is a whole number of halves, and its moment a whole number of sixths. So this
// has to be a multiple of 6, or `Weight.of_slab` would round them.
const specks_per_nanonewton = 6
expect specks_per_nanonewton % 6 == 0

pub const specks_per_micronewton = 1000 * specks_per_nanonewton
pub const specks_per_newton = 1_000_000 * specks_per_micronewton

// The survey's numbers are held in thousandths, so a force's `units` are newtons.
pub fn point_force(force: Force) -> i128 { i128(force.units) * specks_per_newton }

// What a spread load puts on each millimetre of the span. Its pressure is held in N/m² and the
// width in mm, and 1 N/m² on a square millimetre is a micronewton.
pub fn spread_force_per_mm(pressure: Pressure, width: Width) -> i128 {
  i128(pressure.units) * width.units * specks_per_micronewton
}

// `moment` is the force times the x at which it acts, in millimetres.
pub data Weight { force: i128 = 0, moment: i128 = 0 }

pub spec fn total_force(weights: [Weight]) -> Int { weights.sum(weight => weight.force) }
pub spec fn total_moment(weights: [Weight]) -> Int { weights.sum(weight => weight.moment) }

pub fn Weight.plus(self, other: Weight) -> Weight {
  Weight { force: @force + other.force, moment: @moment + other.moment }
}

// The weight of a slab whose face has these corners, anticlockwise.
pub fn Weight.of_slab(corners: [Point], width: Width, unit_weight: UnitWeight) -> Weight {
  face = measure(corners)

  // The unit weight is held in N/m³, which is the same as nanonewtons per cubic millimetre.
  nanonewtons_per_square_mm = width.units * unit_weight.units
  Weight {
    force: face.twice_area * nanonewtons_per_square_mm * (specks_per_nanonewton / 2),
    moment: face.six_times_moment * nanonewtons_per_square_mm * (specks_per_nanonewton / 6),
  }
}
