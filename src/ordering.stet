// Checks that a survey lists its joints, outlines and beds in order.
import ./refusal { Refusal }
import ./survey { Bed, Part, Side, Survey }

pub fn check(survey: Survey) {
  claim if succeeds {
    has_ordered_joints(survey) and rises(survey.left_pier) and rises(survey.right_pier)
  }

  check_joints(survey)
  check_direction(survey)
  check_beds_rise(:left, survey.left_pier)
  check_beds_rise(:right, survey.right_pier)
}

// The joints name real points, in order from the first of each outline to the last.
pub spec fn has_ordered_joints(survey: Survey) -> Bool {
  joints = survey.joints
  joints.size >= 2
    and every (inner, outer) in joints {
      1 <= inner <= survey.inner.size and 1 <= outer <= survey.outer.size
    }
    and every j in 0..joints.size {
      every i in 0..j { joints[i].0 < joints[j].0 and joints[i].1 < joints[j].1 }
    }
    and joints[0] == (1, 1)
    and joints[joints.size - 1].0 == survey.inner.size
    and joints[joints.size - 1].1 == survey.outer.size
}

fn check_joints(survey: Survey) {
  claim succeeds == has_ordered_joints(survey)

  joints = survey.joints
  if joints.size < 2 { fail Refusal.too_few_joints }
  check_joints_name_points(survey)

  for i in 1..joints.size {
    if joints[i].0 <= joints[i - 1].0 or joints[i].1 <= joints[i - 1].1 {
      fail Refusal.joint_out_of_order(i + 1)
    }
  }

  if joints.first() != (1, 1) or joints.last() != (survey.inner.size, survey.outer.size) {
    fail Refusal.springing_without_joint
  }
}

pub fn check_joints_name_points(survey: Survey) {
  for i, (inner, outer) in survey.joints {
    if not (1 <= inner <= survey.inner.size and 1 <= outer <= survey.outer.size) {
      fail Refusal.no_such_point(i + 1)
    }
  }
}

fn check_direction(survey: Survey) {
  for outline in [survey.inner[..], survey.outer[..]] {
    if outline[0].0 >= outline[outline.size - 1].0 { fail Refusal.not_left_to_right }
  }
}

pub spec fn rises(beds: [Bed]) -> Bool {
  every i in 1..beds.size { beds[i - 1].level < beds[i].level }
}

fn check_beds_rise(side: Side, beds: [Bed]) {
  claim succeeds == rises(beds)

  for i in 1..beds.size {
    if beds[i].level <= beds[i - 1].level {
      fail Refusal.bed_out_of_order(Part.pier(side).joint_name(i + 1))
    }
  }
}
