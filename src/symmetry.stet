// Turns a survey of the left half of a symmetric arch into the whole survey that it stands for.
import ./ordering
import ./refusal { Refusal }
import ./survey { Bed, Load, PointLoad, Position, SpreadLoad, Survey }

// A survey with no centre line is whole already. A half keeps all that was entered, and gains only
// the reflections of its stonework and its existing loads.
pub spec fn stands_for(entered: Survey, whole: Survey) -> Bool {
  centre = entered.centre_line else return whole == entered
  whole.centre_line is none
    and completes_outline(whole.inner, entered.inner, centre)
    and completes_outline(whole.outer, entered.outer, centre)
    and completes_joints(whole, entered, centre)
    and whole.left_pier == entered.left_pier
    and are_opposite_piers(whole.left_pier, whole.right_pier, centre)
    and completes_loads(whole.existing_loads, entered.existing_loads, centre)
    and whole.width == entered.width
    and whole.stone == entered.stone
    and whole.fill == entered.fill
    and whole.proposed_loads == entered.proposed_loads
    and whole.movable_loads == entered.movable_loads
}

spec fn are_opposite(one: Position, other: Position, centre: Position) -> Bool {
  centre.units - one.units == other.units - centre.units
}

spec fn are_opposite_points(
  one: (Position, Position),
  other: (Position, Position),
  centre: Position,
) -> Bool {
  are_opposite(one.0, other.0, centre) and one.1 == other.1
}

spec fn completes_outline(
  whole: [(Position, Position)],
  half: [(Position, Position)],
  centre: Position,
) -> Bool {
  shared = if half.size > 0 and half[half.size - 1].0 == centre { 1 } else { 0 }
  whole.size == 2 * half.size - shared and every i, point in half {
    whole[i] == point and are_opposite_points(point, whole[whole.size - 1 - i], centre)
  }
}

spec fn lies_along(joint: (Int, Int), survey: Survey, centre: Position) -> Bool {
  survey.inner.get(joint.0 - 1)?.0 == centre and survey.outer.get(joint.1 - 1)?.0 == centre
}

// A joint's reflection names the points that are as far from the outlines' other ends.
spec fn completes_joints(whole: Survey, half: Survey, centre: Position) -> Bool {
  has_crown = half.joints.last() is some(last) and lies_along(last, half, centre)
  paired = half.joints.size - if has_crown { 1 } else { 0 }
  whole.joints.size == half.joints.size + paired
    and every i, joint in half.joints { whole.joints[i] == joint }
    and every i in 0..paired {
      (left, right) = (half.joints[i], whole.joints[whole.joints.size - 1 - i])
      left.0 - 1 == whole.inner.size - right.0 and left.1 - 1 == whole.outer.size - right.1
    }
}

spec fn are_opposite_piers(left: [Bed], right: [Bed], centre: Position) -> Bool {
  left.size == right.size and every i, bed in left {
    bed.level == right[i].level
      and are_opposite(bed.inner, right[i].inner, centre)
      and are_opposite(bed.outer, right[i].outer, centre)
  }
}

spec fn are_opposite_loads(one: Load, other: Load, centre: Position) -> Bool {
  one.title() == other.title() and match one {
    :point(a) => other is :point(b) and a.force == b.force and are_opposite(a.x, b.x, centre)
    :spread(a) => other is :spread(b)
      and a.pressure == b.pressure
      and are_opposite(a.from, b.to, centre)
      and are_opposite(a.to, b.from, centre)
  }
}

// A load that's its own reflection gains no other.
spec fn completes_loads(whole: [Load], half: [Load], centre: Position) -> Bool {
  paired = half.filter(load => not are_opposite_loads(load, load, centre))
  whole.size == half.size + paired.size
    and every i, load in half { whole[i] == load }
    and every i, load in paired { are_opposite_loads(load, whole[half.size + i], centre) }
}

// Both ends of each joint face those of the joint that's as far from the other springing.
spec fn has_symmetric_joints(whole: Survey, centre: Position) -> Bool {
  every i, joint in whole.joints {
    other = whole.joints[whole.joints.size - 1 - i]
    are_opposite_ends(whole.inner, joint.0, other.0, centre)
      and are_opposite_ends(whole.outer, joint.1, other.1, centre)
  }
}

spec fn are_opposite_ends(
  outline: [(Position, Position)],
  one: Int,
  other: Int,
  centre: Position,
) -> Bool {
  1 <= one <= outline.size
    and 1 <= other <= outline.size
    and are_opposite_points(outline[one - 1], outline[other - 1], centre)
}

// Some of their weight is in the same place. Spreads that only meet at an end don't overlap.
spec fn overlap(one: Load, other: Load) -> Bool {
  (a, b) = (one.place(), other.place())
  a == b or (a.from < b.to and b.from < a.to)
}

// No load is counted twice: each one that's added reflects its original, and is clear of it. A load
// that was entered has no original.
spec fn are_traced(
  whole: [Load],
  originals: Map<Int, Int>,
  half: [Load],
  centre: Position,
) -> Bool {
  every at, load in whole {
    if at < half.size {
      not originals.has(at + 1)
    } else {
      originals.get(at + 1) is some(number)
        and 1 <= number <= half.size
        and are_opposite_loads(half[number - 1], load, centre)
        and not overlap(half[number - 1], load)
    }
  }
}

// `originals` goes from the number of each existing load that's a reflection, to the number of the
// entered one that it reflects. Both count from 1.
pub data Whole { survey: Survey, originals: Map<Int, Int> }

pub fn Whole.new(entered: Survey) -> Whole {
  claim if succeeds { stands_for(entered, result.survey) }
  claim if entered.centre_line is none { succeeds and result.originals.size == 0 }

  // A right pier that was measured is never passed over, and the arch is never lopsided.
  claim if succeeds and entered.centre_line is some(centre) {
    entered.right_pier.is_empty() and has_symmetric_joints(result.survey, centre)
  }

  claim if succeeds and entered.centre_line is some(centre) {
    are_traced(result.survey.existing_loads, result.originals, entered.existing_loads, centre)
  }

  centre = entered.centre_line else return Whole { survey: entered, originals: Map() }
  if not entered.right_pier.is_empty() { fail Refusal.right_pier_in_half }
  ordering.check_joints_name_points(entered)

  inner = whole_outline(entered.inner, centre)
  outer = whole_outline(entered.outer, centre)
  (existing_loads, originals) = whole_loads(entered.existing_loads, centre)
  survey = Survey {
    ..entered,
    centre_line: none,
    inner,
    outer,
    joints: whole_joints(entered, centre, inner.size, outer.size),
    right_pier: entered.left_pier.map(bed => reflect_bed(bed, centre)),
    existing_loads,
  }

  Whole { survey, originals }
}

// Adds the reflections after the entered loads, and notes each one's original as it does.
fn whole_loads(half: [Load], centre: Position) -> (List<Load>, Map<Int, Int>) {
  claim if succeeds {
    completes_loads(result.0, half, centre) and are_traced(result.0, result.1, half, centre)
  }

  var loads = copy half, originals = Map<Int, Int>()
  for i, load in half {
    if is_centred(load, centre) { continue }
    loads.push(reflect_load(load, centre))
    originals[loads.size] = i + 1
  }

  (loads, originals)
}

fn reflect(x: Position, centre: Position) -> Position {
  Position.of(2 * centre - x) else fail Refusal.reflection_out_of_range(x)
}

fn reflect_bed(bed: Bed, centre: Position) -> Bed {
  Bed { level: bed.level, inner: reflect(bed.inner, centre), outer: reflect(bed.outer, centre) }
}

fn is_centred(load: Load, centre: Position) -> Bool {
  match load {
    :point(point) => point.x == centre
    :spread(spread) => spread.from + spread.to == 2 * centre
  }
}

fn reflect_load(load: Load, centre: Position) -> Load {
  match load {
    :point(point) => :point(PointLoad { ..point, x: reflect(point.x, centre) })
    :spread(spread) => {
      if spread.from < centre < spread.to { fail Refusal.load_across_centre(spread.name) }
      (from, to) = (reflect(spread.to, centre), reflect(spread.from, centre))
      :spread(SpreadLoad { ..spread, from, to })
    }
  }
}

fn whole_outline(half: [(Position, Position)], centre: Position) -> List<(Position, Position)> {
  has_crown = half.last() is some((x, _)) and x == centre
  paired = if has_crown { half[..half.size - 1] } else { half }
  half + paired.map(((x, y)) => (reflect(x, centre), y)).reversed()
}

fn whole_joints(
  half: Survey,
  centre: Position,
  inner_count: Size,
  outer_count: Size,
) -> List<(Int, Int)> {
  has_crown = half.joints.last() is some((inner, outer))
    and half.inner[inner - 1].0 == centre
    and half.outer[outer - 1].0 == centre
  paired = if has_crown { half.joints[..half.joints.size - 1] } else { half.joints[..] }
  half.joints
    + paired.map(((inner, outer)) => (inner_count + 1 - inner, outer_count + 1 - outer)).reversed()
}
