// The signs that a survey may make the arch look stronger than it is.
import ./assessment { Assessment }
import ./geometry { Segment }
import ./masonry { Masonry, Part }
import ./skyline { Skyline }
import ./survey { Bed, Load, millimetres }

pub type LoadList = existing | proposed

// `number` counts from 1, as the surveyor does. `blocks` are positions in the masonry, left first.
pub type Warning =
  | sharp_turn(number: Int)
  | low_top_bed(pier: Part)
  | load_between(list: LoadList, number: Int, blocks: (Size, Size))

pub fn find_all(found: Assessment) -> List<Warning> {
  faces = arch_faces(found)
  sharp_turns(faces)
    + low_top_bed(:left_pier, found.survey.left_pier, faces[0])
    + low_top_bed(:right_pier, found.survey.right_pier, faces[faces.size - 1])
    + loads_between(:existing, found.survey.existing_loads, found.skyline)
    + loads_between(:proposed, found.survey.proposed_loads, found.skyline)
}

// The arch's joints, from the left springing to the right.
fn arch_faces(found: Assessment) -> List<Segment> {
  (masonry, first) = (found.masonry, found.survey.left_pier.size)
  List.filled_by(found.survey.joints.size, i => masonry.face(masonry.joints[first + i]))
}

fn sharp_turns(faces: [Segment]) -> List<Warning> {
  var warnings = List<Warning>()
  for number in 1..faces.size {
    if faces[number - 1].is_over_30_degrees_from(faces[number]) {
      warnings.push(:sharp_turn(number))
    }
  }

  warnings
}

fn low_top_bed(pier: Part, beds: [Bed], springing: Segment) -> List<Warning> {
  top = beds.last() else return []
  drop_mm = min(springing.from.y, springing.to.y) - millimetres(top.level)
  if drop_mm > 1000 { [:low_top_bed(pier)] } else { [] }
}

fn loads_between(list: LoadList, loads: [Load], skyline: Skyline) -> List<Warning> {
  var warnings = List<Warning>()
  for i, load in loads {
    if load is :point(point) and skyline.change_at(millimetres(point.x)) is some(blocks) {
      warnings.push(:load_between(list, i + 1, blocks))
    }
  }

  warnings
}

pub fn Warning.message(self, masonry: Masonry) -> Text {
  match self {
    :sharp_turn(number) => "arch block {number} turns by more than 30 degrees. Is a joint missing?"
    :low_top_bed(pier) => "{pier.title} has no bed within 1 m of the springing. Is one missing?"
    :load_between(list, number, (left, right)) => "{list.name} load {number} is between "
      + "{masonry.block_name(left)} and {masonry.block_name(right)}. Try it 1 mm to the left."
  }
}
