// The reasons why a survey doesn't describe an arch.
import ./geometry { Point, Segment }
import ./survey { Metres, point_text }

pub table Feature | title: Str {
  inner_outline   | "the inner outline"
  outer_outline   | "the outer outline"
  joint           | "the joint"
}

pub data Line { feature: Feature, segment: Segment }

pub type Refusal =
  | right_pier_in_half
  | reflection_out_of_range(x: Metres)
  | load_across_centre(name: Text)
  | too_few_joints
  | no_such_point(joint: Int)
  | joint_out_of_order(joint: Int)
  | springing_without_joint
  | bed_out_of_order(joint: Text)
  | bed_above_springing(joint: Text)
  | not_left_to_right
  | repeated_point(Point)
  | crossing(Line, Line)
  | inside_out(block: Text)
  | over_the_back(Line)
  | load_off_masonry(name: Text, left: Int, right: Int)

pub fn Refusal.message(self) -> Text {
  match self {
    :right_pier_in_half =>
      "a survey with a centre_line can't list beds in right_pier: it's the reflection of left_pier"
    :reflection_out_of_range(x) =>
      "the reflection of x = {x} in the centre_line must be -10000 to 10000"
    :load_across_centre(name) => "the existing load \"{name}\" crosses the centre_line: "
      + "it must end there, or be centred on it"
    :too_few_joints => "an arch needs at least two joints, one at each springing"
    :no_such_point(joint) => "joint {joint} names a point that its outline doesn't have"
    :joint_out_of_order(joint) =>
      "joint {joint} is out of order: it must come after joint {joint - 1} on both outlines"
    :springing_without_joint => "the first and last joints must join the ends of the outlines"
    :bed_out_of_order(joint) => "{joint} is out of order: it must be above the one before"
    :bed_above_springing(joint) => "{joint} is out of order: it must be below the springing"
    :not_left_to_right => "each outline must run from the left springing to the right"
    :repeated_point(point) => "the outlines pass through {point_text(point)} twice"
    :crossing(one, other) => "{one.text()} crosses or touches {other.text()}"
    :inside_out(block) => "{block} is inside out: are inner and outer swapped?"
    :over_the_back(line) => "{line.text()} curls over the arch's back, where the loads rest"
    :load_off_masonry(name, left, right) => "the load \"{name}\" must lie over the masonry, "
      + "which runs from x = {Metres.units(left)} to {Metres.units(right)}"
  }
}

fn Line.text(self) -> Text {
  "{@feature.title} from {point_text(@segment.from)} to {point_text(@segment.to)}"
}
