// The signs that a survey may make the arch look stronger than it is.
import ./assessment { Assessment }
import ./geometry { Segment, are_over_30_degrees_apart }
import ./masonry { Part }
import ./skyline { Skyline }
import ./survey { Bed, Load, Survey, millimetres }

pub type LoadList = existing | proposed

// `number` counts from 1, as the surveyor does. `blocks` are positions in the masonry, left first.
pub type Warning =
  | sharp_turn(number: Int)
  | missing_pier(pier: Part)
  | low_top_bed(pier: Part)
  | set_back(pier: Part)
  | load_between(list: LoadList, number: Int, blocks: (Size, Size))

// The rules, in terms of what the surveyor wrote.
spec fn Warning.is_due(self, survey: Survey, skyline: Skyline) -> Bool {
  match self {
    :sharp_turn(number) => surveyed_joint(survey, number) is some(a)
      and surveyed_joint(survey, number + 1) is some(b)
      and are_over_30_degrees_apart(a.run, a.rise, b.run, b.rise)
    :missing_pier(:left_pier) => survey.left_pier.size == 0 and survey.right_pier.size > 0
    :missing_pier(:right_pier) => survey.right_pier.size == 0 and survey.left_pier.size > 0
    :low_top_bed(:left_pier) => stops_short(survey.left_pier, surveyed_joint(survey, 1))
    :low_top_bed(:right_pier) =>
      stops_short(survey.right_pier, surveyed_joint(survey, survey.joints.size))
    :set_back(:left_pier) => is_overhung(survey.left_pier, surveyed_joint(survey, 1), :left_pier)
    :set_back(:right_pier) =>
      is_overhung(survey.right_pier, surveyed_joint(survey, survey.joints.size), :right_pier)
    :missing_pier(:arch) | :low_top_bed(:arch) | :set_back(:arch) => false
    :load_between(:existing, number, blocks) =>
      stands_between(survey.existing_loads, number, blocks, skyline)
    :load_between(:proposed, number, blocks) =>
      stands_between(survey.proposed_loads, number, blocks, skyline)
  }
}

// `run` and `rise` go from the inner end to the outer.
spec data SurveyedJoint { run: Int, rise: Int, inner_x: Int, lower_y: Int }

spec fn surveyed_joint(survey: Survey, number: Int) -> SurveyedJoint? {
  (i, o) = try survey.joints.get(number - 1)
  (inner, outer) = (try survey.inner.get(i - 1), try survey.outer.get(o - 1))
  SurveyedJoint {
    run: outer.0.units - inner.0.units,
    rise: outer.1.units - inner.1.units,
    inner_x: inner.0.units,
    lower_y: min(inner.1.units, outer.1.units),
  }
}

spec fn stops_short(beds: [Bed], springing: SurveyedJoint?) -> Bool {
  beds.last() is some(top) and springing is some(joint) and top.level.units < joint.lower_y - 1000
}

spec fn is_overhung(beds: [Bed], springing: SurveyedJoint?, pier: Part) -> Bool {
  outward = if pier is :left_pier { -1 } else { 1 }
  beds.last() is some(top)
    and springing is some(joint)
    and (top.inner.units - joint.inner_x) * outward > 0
    and top.level.units < joint.lower_y - 1
}

spec fn stands_between(loads: [Load], number: Int, blocks: (Size, Size), skyline: Skyline) -> Bool {
  loads.get(number - 1) is some(:point(load)) and skyline.changes(load.x.units, blocks)
}

// Which block, pier or load it's about, as a key that sorts in the report's order.
spec fn Warning.subject(self) -> (Int, Int) {
  match self {
    :sharp_turn(number) => (1, number)
    :missing_pier(pier) | :low_top_bed(pier) => (if pier is :left_pier { 2 } else { 3 }, 1)
    :set_back(pier) => (if pier is :left_pier { 2 } else { 3 }, 2)
    :load_between(:existing, number, _) => (4, number)
    :load_between(:proposed, number, _) => (5, number)
  }
}

spec fn are_in_order(warnings: [Warning]) -> Bool {
  every j in 0..warnings.size {
    every i in 0..j { warnings[i].subject() < warnings[j].subject() }
  }
}

pub fn find_all(found: Assessment) -> List<Warning> {
  // Everything that meets a rule is warned of, and nothing else is.
  claim every warning: Warning {
    result.has(warning) == warning.is_due(found.survey, found.skyline)
  }

  // The order is strict, so nothing is warned of twice.
  claim are_in_order(result)

  // Looking for warnings never costs the surveyor the report.
  claim never panics

  faces = arch_faces(found)
  (left, right) = (found.survey.left_pier[..], found.survey.right_pier[..])
  sharp_turns(faces)
    + pier_warnings(:left_pier, left, right, faces[0])
    + pier_warnings(:right_pier, right, left, faces[faces.size - 1])
    + loads_between(:existing, found.survey.existing_loads, found.skyline)
    + loads_between(:proposed, found.survey.proposed_loads, found.skyline)
}

spec fn as_surveyed(face: Segment) -> SurveyedJoint {
  SurveyedJoint {
    run: face.to.x - face.from.x,
    rise: face.to.y - face.from.y,
    inner_x: face.from.x,
    lower_y: min(face.from.y, face.to.y),
  }
}

// The arch's joints, from the left springing to the right.
fn arch_faces(found: Assessment) -> List<Segment> {
  claim result.size == found.survey.joints.size
  claim every i, face in result { surveyed_joint(found.survey, i + 1) == as_surveyed(face) }

  (masonry, first) = (found.masonry, found.survey.left_pier.size)
  List.filled_by(found.survey.joints.size, i => masonry.face(masonry.joints[first + i]))
}

fn sharp_turns(faces: [Segment]) -> List<Warning> {
  claim are_in_order(result)
  claim every warning: Warning {
    result.has(warning)
      == (warning is :sharp_turn(number)
        and 1 <= number < faces.size
        and faces[number - 1].is_over_30_degrees_from(faces[number]))
  }

  var warnings = List<Warning>()
  for number in 1..faces.size {
    if faces[number - 1].is_over_30_degrees_from(faces[number]) {
      warnings.push(:sharp_turn(number))
    }
  }

  warnings
}

fn pier_warnings(pier: Part, beds: [Bed], opposite: [Bed], springing: Segment) -> List<Warning> {
  claim are_in_order(result)
  claim every warning: Warning {
    result.has(warning) == match warning {
      :missing_pier(its_pier) => its_pier == pier and beds.size == 0 and opposite.size > 0
      :low_top_bed(its_pier) => its_pier == pier and stops_short(beds, as_surveyed(springing))
      :set_back(its_pier) => its_pier == pier and is_overhung(beds, as_surveyed(springing), pier)
      else => false
    }
  }

  top = beds.last() else return if opposite.is_empty() { [] } else { [:missing_pier(pier)] }
  drop_mm = min(springing.from.y, springing.to.y) - millimetres(top.level)
  shift_mm = millimetres(top.inner) - springing.from.x
  is_set_back = if pier is :left_pier { shift_mm < 0 } else { shift_mm > 0 }

  var warnings = List<Warning>()
  if drop_mm > 1000 { warnings.push(:low_top_bed(pier)) }
  if drop_mm > 1 and is_set_back { warnings.push(:set_back(pier)) }
  warnings
}

fn loads_between(list: LoadList, loads: [Load], skyline: Skyline) -> List<Warning> {
  claim are_in_order(result)
  claim every warning: Warning {
    result.has(warning)
      == (warning is :load_between(its_list, number, blocks)
        and its_list == list
        and stands_between(loads, number, blocks, skyline))
  }

  var warnings = List<Warning>()
  for i, load in loads {
    if load is :point(point) and skyline.change_at(millimetres(point.x)) is some(blocks) {
      warnings.push(:load_between(list, i + 1, blocks))
    }
  }

  warnings
}

pub fn Warning.message(self, found: Assessment) -> Text {
  match self {
    :sharp_turn(number) => "arch block {number} turns by more than 30 degrees. Is a joint missing?"
    :missing_pier(pier) => "{if pier is :left_pier { "left" } else { "right" }} side springs from "
      + "solid ground. Is a pier or the centre line missing?"
    :low_top_bed(pier) => "{pier.title} has no bed within 1 m of the springing. Is one missing?"
    :set_back(pier) => "{pier.title} is set back. List a bed 1 mm under the springing."
    :load_between(list, number, (left, right)) => "{list.name} load {number} is between "
      + "{found.masonry.block_name(left)} and {found.masonry.block_name(right)}. "
      + advice(list, number, found)
  }
}

// A reflection can only be moved by way of the load that was entered, which goes the other way.
fn advice(list: LoadList, number: Int, found: Assessment) -> Text {
  if list is :existing and found.originals.get(number) is some(original) {
    "It reflects load {original}: try that 1 mm to the right."
  } else {
    "Try it 1 mm to the left."
  }
}
