// Downward forces, in whole specks. A speck is a sixth of a nanonewton, so that no weight or moment
// is ever rounded. However small, an error on one side of a symmetric arch would hide its hinges.
import ./geometry { Point, measure }
import ./survey { UnitWeight, Width }

pub const specks_per_micronewton = 6000
pub const specks_per_newton = 1_000_000 * specks_per_micronewton

// `moment` is the force times the x at which it acts, in millimetres.
pub data Weight { force: i128 = 0, moment: i128 = 0 }

pub spec fn total_force(weights: [Weight]) -> Int { weights.sum(weight => weight.force) }
pub spec fn total_moment(weights: [Weight]) -> Int { weights.sum(weight => weight.moment) }

pub fn Weight.plus(self, other: Weight) -> Weight {
  Weight { force: @force + other.force, moment: @moment + other.moment }
}

// The weight of a slab whose face has these corners, anticlockwise.
pub fn Weight.of_slab(corners: [Point], width: Width, unit_weight: UnitWeight) -> Weight {
  face = measure(corners)
  nanonewtons_per_square_mm = width.units * unit_weight.units
  Weight {
    force: 3 * face.twice_area * nanonewtons_per_square_mm,
    moment: face.six_times_moment * nanonewtons_per_square_mm,
  }
}
