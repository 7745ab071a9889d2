// Downward forces, in whole micronewtons, so that they can be split and added without loss.
import ./geometry { Point, measure, nearest }
import ./survey { UnitWeight, Width }

// `moment` is the force times the x at which it acts, in millimetres.
pub data Weight { force: i128 = 0, moment: i128 = 0 }

pub spec fn total_force(weights: [Weight]) -> Int { weights.sum(weight => weight.force) }
pub spec fn total_moment(weights: [Weight]) -> Int { weights.sum(weight => weight.moment) }

pub fn Weight.plus(self, other: Weight) -> Weight {
  Weight { force: @force + other.force, moment: @moment + other.moment }
}

// The weight of a slab whose face has these corners, anticlockwise.
pub fn Weight.of_slab(corners: [Point], width: Width, unit_weight: UnitWeight) -> Weight {
  face = measure(corners)
  nanonewtons_per_square_mm = width.units * unit_weight.units
  Weight {
    force: nearest(face.twice_area * nanonewtons_per_square_mm, 2000),
    moment: nearest(face.six_times_moment * nanonewtons_per_square_mm, 6000),
  }
}
