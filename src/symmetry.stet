// Turns a survey of the left half of a symmetric arch into the whole survey that it stands for.
import ./masonry
import ./refusal { Refusal }
import ./survey { Bed, Load, PointLoad, Position, SpreadLoad, Survey }

// A survey with no centre line is whole already.
pub fn whole_survey(entered: Survey) -> Survey {
  centre = entered.centre_line else return entered
  if not entered.right_pier.is_empty() { fail Refusal.right_pier_in_half }
  masonry.check_joints_name_points(entered)

  inner = whole_outline(entered.inner, centre)
  outer = whole_outline(entered.outer, centre)
  reflected_loads = entered.existing_loads.map(load => reflect_load(load, centre))
  Survey {
    ..entered,
    centre_line: none,
    inner,
    outer,
    joints: whole_joints(entered, centre, inner.size, outer.size),
    right_pier: entered.left_pier.map(bed => reflect_bed(bed, centre)),
    existing_loads: entered.existing_loads + reflected_loads,
  }
}

fn reflect(x: Position, centre: Position) -> Position {
  Position.of(2 * centre - x) else fail Refusal.reflection_out_of_range(x)
}

fn reflect_bed(bed: Bed, centre: Position) -> Bed {
  Bed { level: bed.level, inner: reflect(bed.inner, centre), outer: reflect(bed.outer, centre) }
}

fn reflect_load(load: Load, centre: Position) -> Load {
  match load {
    :point(point) => :point(PointLoad { ..point, x: reflect(point.x, centre) })
    :spread(spread) => {
      (from, to) = (reflect(spread.to, centre), reflect(spread.from, centre))
      :spread(SpreadLoad { ..spread, from, to })
    }
  }
}

fn whole_outline(half: [(Position, Position)], centre: Position) -> List<(Position, Position)> {
  has_crown = half.last() is some((x, _)) and x == centre
  paired = if has_crown { half[..half.size - 1] } else { half }
  half + paired.map(((x, y)) => (reflect(x, centre), y)).reversed()
}

fn whole_joints(
  half: Survey,
  centre: Position,
  inner_count: Size,
  outer_count: Size,
) -> List<(Int, Int)> {
  has_crown = half.joints.last() is some((inner, outer))
    and half.inner[inner - 1].0 == centre
    and half.outer[outer - 1].0 == centre
  paired = if has_crown { half.joints[..half.joints.size - 1] } else { half.joints[..] }
  half.joints
    + paired.map(((inner, outer)) => (inner_count + 1 - inner, outer_count + 1 - outer)).reversed()
}
