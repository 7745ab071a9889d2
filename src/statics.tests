import ./samples { gable, structure_of }
import ./survey { Stone, Survey }
import ./weight { specks_per_newton }

// Each half of the gable weighs 50 kN, at x = 0.733. A line that pushes with H kN, and leaves the
// foot at x, meets the crown's joint at a height of 50 (0.733 - x) / H, which must be from 2 to 3.
fn is_accepted(friction: Friction, push_kn: i128, foot_mm: i128) -> Bool {
  structure = structure_of(Survey { ..gable(), stone: Stone { unit_weight: 20, friction } })
  kilonewton: i128 = 1000 * specks_per_newton
  lift = 50 * kilonewton
  linear.satisfies(structure.rows(), Vector(push_kn * kilonewton, lift, lift * foot_mm, 0, 1))
}

test "a line must pass within every joint" {
  expect is_accepted(1, 25, -500)
  expect not is_accepted(1, 20, -500)   // over the crown
  expect not is_accepted(1, 31, -500)   // under the crown
  expect not is_accepted(1, 15, 1)      // inside the feet
  expect not is_accepted(1, 35, -1001)  // outside the feet
}

test "a joint may reach its friction limit, but not exceed it" {
  expect is_accepted(0.5, 25, -500)
  expect not is_accepted(0.499, 25, -500)
}
