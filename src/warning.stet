// The signs that a survey may make the arch look stronger than it is.
import ./assessment { Assessment }
import ./geometry { Segment, are_over_30_degrees_apart }
import ./pier
import ./skyline { Skyline }
import ./survey { Bed, Load, Side, Survey, millimetres }

pub type LoadList = existing | proposed

// `number` counts from 1, as the surveyor does. `blocks` are positions in the masonry, left first.
pub type Warning =
  | sharp_turn(number: Int)
  | missing_pier(Side)
  | low_top_bed(Side)
  | set_back(Side)
  | load_between(list: LoadList, number: Int, blocks: (Size, Size))

// The rules, in terms of what the surveyor wrote. They have their own distances and directions, so
// that a slip in those of the code can't pass.
spec fn Warning.is_due(self, survey: Survey, skyline: Skyline) -> Bool {
  match self {
    :sharp_turn(number) => surveyed_joint(survey, number) is some(a)
      and surveyed_joint(survey, number + 1) is some(b)
      and are_over_30_degrees_apart(a.run, a.rise, b.run, b.rise)
    :missing_pier(:left) => survey.left_pier.size == 0 and survey.right_pier.size > 0
    :missing_pier(:right) => survey.right_pier.size == 0 and survey.left_pier.size > 0
    :low_top_bed(:left) => stops_short(survey.left_pier, surveyed_joint(survey, 1))
    :low_top_bed(:right) =>
      stops_short(survey.right_pier, surveyed_joint(survey, survey.joints.size))
    :set_back(:left) => is_overhung(survey.left_pier, surveyed_joint(survey, 1), :left)
    :set_back(:right) =>
      is_overhung(survey.right_pier, surveyed_joint(survey, survey.joints.size), :right)
    :load_between(:existing, number, blocks) =>
      stands_between(survey.existing_loads, number, blocks, skyline)
    :load_between(:proposed, number, blocks) =>
      stands_between(survey.proposed_loads, number, blocks, skyline)
  }
}

// `run` and `rise` go from the inner end to the outer.
spec data SurveyedJoint { run: Int, rise: Int, inner_x: Int, lower_y: Int }

spec fn surveyed_joint(survey: Survey, number: Int) -> SurveyedJoint? {
  (i, o) = try survey.joints.get(number - 1)
  (inner, outer) = (try survey.inner.get(i - 1), try survey.outer.get(o - 1))
  SurveyedJoint {
    run: outer.0.units - inner.0.units,
    rise: outer.1.units - inner.1.units,
    inner_x: inner.0.units,
    lower_y: min(inner.1.units, outer.1.units),
  }
}

spec fn stops_short(beds: [Bed], springing: SurveyedJoint?) -> Bool {
  beds.last() is some(top) and springing is some(joint) and top.level.units < joint.lower_y - 1000
}

spec fn is_overhung(beds: [Bed], springing: SurveyedJoint?, side: Side) -> Bool {
  outward = if side is :left { -1 } else { 1 }
  beds.last() is some(top)
    and springing is some(joint)
    and (top.inner.units - joint.inner_x) * outward > 0
    and top.level.units < joint.lower_y - 1
}

spec fn stands_between(loads: [Load], number: Int, blocks: (Size, Size), skyline: Skyline) -> Bool {
  loads.get(number - 1) is some(:point(load)) and skyline.changes(load.x.units, blocks)
}

// Which block, pier or load it's about, as a key that sorts in the report's order.
spec fn Warning.subject(self) -> (Int, Int) {
  match self {
    :sharp_turn(number) => (1, number)
    :missing_pier(side) | :low_top_bed(side) => (if side is :left { 2 } else { 3 }, 1)
    :set_back(side) => (if side is :left { 2 } else { 3 }, 2)
    :load_between(:existing, number, _) => (4, number)
    :load_between(:proposed, number, _) => (5, number)
  }
}

spec fn are_in_order(warnings: [Warning]) -> Bool {
  every j in 0..warnings.size {
    every i in 0..j { warnings[i].subject() < warnings[j].subject() }
  }
}

pub fn find_all(found: Assessment) -> List<Warning> {
  // Everything that meets a rule is warned of, and nothing else is.
  claim every warning: Warning {
    result.has(warning) == warning.is_due(found.survey, found.skyline)
  }

  // The order is strict, so nothing is warned of twice.
  claim are_in_order(result)

  // Looking for warnings never costs the surveyor the report.
  claim never panics

  faces = arch_faces(found)
  (left, right) = (found.survey.left_pier[..], found.survey.right_pier[..])
  sharp_turns(faces)
    + pier_warnings(:left, left, right, faces[0])
    + pier_warnings(:right, right, left, faces[faces.size - 1])
    + loads_between(:existing, found.survey.existing_loads, found.skyline)
    + loads_between(:proposed, found.survey.proposed_loads, found.skyline)
}

spec fn as_surveyed(face: Segment) -> SurveyedJoint {
  SurveyedJoint {
    run: face.to.x - face.from.x,
    rise: face.to.y - face.from.y,
    inner_x: face.from.x,
    lower_y: min(face.from.y, face.to.y),
  }
}

// The arch's joints, from the left springing to the right.
fn arch_faces(found: Assessment) -> List<Segment> {
  claim result.size == found.survey.joints.size
  claim every i, face in result { surveyed_joint(found.survey, i + 1) == as_surveyed(face) }

  (masonry, first) = (found.masonry, found.survey.left_pier.size)
  List.filled_by(found.survey.joints.size, i => masonry.face(masonry.joints[first + i]))
}

fn sharp_turns(faces: [Segment]) -> List<Warning> {
  claim are_in_order(result)
  claim every warning: Warning {
    result.has(warning)
      == (warning is :sharp_turn(number)
        and 1 <= number < faces.size
        and faces[number - 1].is_over_30_degrees_from(faces[number]))
  }

  var warnings = List<Warning>()
  for number in 1..faces.size {
    if faces[number - 1].is_over_30_degrees_from(faces[number]) {
      warnings.push(:sharp_turn(number))
    }
  }

  warnings
}

fn pier_warnings(side: Side, beds: [Bed], opposite: [Bed], springing: Segment) -> List<Warning> {
  claim are_in_order(result)
  claim every warning: Warning {
    result.has(warning) == match warning {
      :missing_pier(its_side) => its_side == side and beds.size == 0 and opposite.size > 0
      :low_top_bed(its_side) => its_side == side and stops_short(beds, as_surveyed(springing))
      :set_back(its_side) => its_side == side and is_overhung(beds, as_surveyed(springing), side)
      else => false
    }
  }

  top = beds.last() else return if opposite.is_empty() { [] } else { [:missing_pier(side)] }
  drop_mm = pier.lower_end(springing) - millimetres(top.level)

  var warnings = List<Warning>()
  if drop_mm > 1000 { warnings.push(:low_top_bed(side)) }
  if pier.is_set_back(side, top, springing) { warnings.push(:set_back(side)) }
  warnings
}

fn loads_between(list: LoadList, loads: [Load], skyline: Skyline) -> List<Warning> {
  claim are_in_order(result)
  claim every warning: Warning {
    result.has(warning)
      == (warning is :load_between(its_list, number, blocks)
        and its_list == list
        and stands_between(loads, number, blocks, skyline))
  }

  var warnings = List<Warning>()
  for i, load in loads {
    if load is :point(point) and skyline.change_at(millimetres(point.x)) is some(blocks) {
      warnings.push(:load_between(list, i + 1, blocks))
    }
  }

  warnings
}

pub fn Warning.message(self, found: Assessment) -> Text {
  match self {
    :sharp_turn(number) => "arch block {number} turns by more than 30 degrees. Is a joint missing?"
    :missing_pier(side) =>
      "{side.name} side springs from solid ground. Is a pier or the centre line missing?"
    :low_top_bed(side) => "{side.name} pier has no bed within 1 m of the springing. Is one missing?"
    :set_back(side) =>
      "{side.name} pier is set back. List a bed {pier.step_mm} mm under the springing."
    :load_between(list, number, (left, right)) => "{list.name} load {number} is between "
      + "{found.masonry.block_name(left)} and {found.masonry.block_name(right)}. "
      + advice(list, number, found)
  }
}

// A reflection can only be moved by way of the load that was entered, which goes the other way.
fn advice(list: LoadList, number: Int, found: Assessment) -> Text {
  if list is :existing and found.originals.get(number) is some(original) {
    "It reflects load {original}: try that 1 mm to the right."
  } else {
    "Try it 1 mm to the left."
  }
}
