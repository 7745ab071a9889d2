// The signs that a survey may make the arch look stronger than it is.
import ./assessment { Assessment }
import ./geometry { Segment }

// `number` counts from 1, as the surveyor does.
pub type Warning = sharp_turn(number: Int)

pub fn find_all(found: Assessment) -> List<Warning> { sharp_turns(arch_faces(found)) }

// The arch's joints, from the left springing to the right.
fn arch_faces(found: Assessment) -> List<Segment> {
  (masonry, first) = (found.masonry, found.survey.left_pier.size)
  List.filled_by(found.survey.joints.size, i => masonry.face(masonry.joints[first + i]))
}

fn sharp_turns(faces: [Segment]) -> List<Warning> {
  var warnings = List<Warning>()
  for number in 1..faces.size {
    if faces[number - 1].is_over_30_degrees_from(faces[number]) {
      warnings.push(:sharp_turn(number))
    }
  }

  warnings
}

pub fn Warning.message(self) -> Text {
  match self {
    :sharp_turn(number) => "arch block {number} turns by more than 30 degrees. Is a joint missing?"
  }
}
