import ./masonry { Masonry }
import ./samples { portal }

fn jointed(take joints: List<(Int, Int)>) -> Masonry { Masonry(Survey { ..portal(), joints }) }

test "joints out of order on either outline are refused" {
  expect jointed([(1, 1), (3, 3), (2, 2), (4, 4)]) fails :joint_out_of_order(3)
  expect jointed([(1, 1), (2, 3), (3, 2), (4, 4)]) fails :joint_out_of_order(3)
  expect jointed([(1, 1), (2, 2), (2, 3), (4, 4)]) fails :joint_out_of_order(3)
  expect jointed([(4, 4), (1, 1)]) fails :joint_out_of_order(2)
}

test "joints must name real points, and close both ends" {
  expect jointed([]) fails :too_few_joints
  expect jointed([(0, 0), (4, 4)]) fails :no_such_point(1)
  expect jointed([(1, 1), (4, 5)]) fails :no_such_point(2)
  expect jointed([(1, 1), (3, 3)]) fails :springing_without_joint
  expect jointed([(1, 2), (4, 4)]) fails :springing_without_joint
}
