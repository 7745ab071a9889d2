import random
import ./figures
import ./mirrors { Mirror }
import ./samples { floor, gable, passage, post, semicircle }
import ./sites { crossings, plain_blocks }
import ./statics { Failure }
import ./survey { Bed, Fill, Metres, Position, Ratio, Stone }

type Nudge = Int where -100 <= it <= 100
type Grip = Int where 200 <= it <= 900

// A rough arch on unequal piers, with every kind of weight.
data Rough { inner: [(Nudge, Nudge); 8], outer: [(Nudge, Nudge); 8], friction: Grip }

fn nudged(outline: [(Position, Position)], by: [(Nudge, Nudge)]) -> List<(Position, Position)> {
  List.filled_by(outline.size, i => {
    (Position(outline[i].0 + Metres.units(by[i].0)), Position(outline[i].1 + Metres.units(by[i].1)))
  })
}

fn Rough.survey(self) -> Survey {
  arch = semicircle(2, 0.5, 7)
  Survey {
    ..arch,
    stone: Stone { unit_weight: 20, friction: Ratio.units(@friction) },
    inner: nudged(arch.inner, @inner),
    outer: nudged(arch.outer, @outer),
    left_pier: [Bed { level: -2, inner: -1.75, outer: -2.9 }],
    right_pier: [Bed { level: -1, inner: 1.75, outer: 2.5 }],
    fill: Fill { level: 2, unit_weight: 18 },
    existing_loads: [floor(1, 2, 2)],
    proposed_loads: [floor(-2, 0, 20)],
  }
}

fn reflect(x: Position) -> Position { 900 - x }

// The same arch, surveyed from the other end of the passage and from a distant datum.
fn from_behind(survey: Survey) -> Survey {
  Survey {
    ..survey,
    inner: survey.inner.reversed().map(((x, y)) => (reflect(x), y)),
    outer: survey.outer.reversed().map(((x, y)) => (reflect(x), y)),
    left_pier: survey.right_pier.map(bed => Bed {
      ..bed,
      inner: reflect(bed.inner),
      outer: reflect(bed.outer),
    }),
    right_pier: survey.left_pier.map(bed => Bed {
      ..bed,
      inner: reflect(bed.inner),
      outer: reflect(bed.outer),
    }),
    existing_loads: [floor(reflect(2), reflect(1), 2)],
    proposed_loads: [floor(reflect(0), reflect(-2), 20)],
  }
}

fn findings(survey: Survey) -> List<Text> {
  found = Assessment(survey)
  var all = [found.today, found.proposed].map(verdict => match verdict {
    :stands(least, greatest) => "{figures.push(least.line)} to {figures.push(greatest.line)}"
    :falls(_) => "falls"
  })

  if found.collapse is :at(line, _) { all.push(figures.carried_factor(line)) }
  all
}

test "the findings are the same from either end of the passage" (arch: Rough) {
  expect findings(arch.survey()) == findings(from_behind(arch.survey()))
}

// The example's partition is all that makes it lopsided.
fn symmetric_passage() -> Survey {
  Survey { ..passage(), proposed_loads: [floor(-0.7, 3.7, 3)] }
}

fn collapses_symmetrically(found: Assessment) -> Bool {
  :at(_, failures) = found.collapse else return false
  last = found.masonry.joints.size - 1
  failures.all(failure => failures.has(Failure { ..failure, joint: last - failure.joint }))
}

test "a floor whose pieces weigh an odd number of micronewtons loses no hinge" {
  arch = Survey { ..passage(), width: 0.999, proposed_loads: [floor(-0.7, 3.7, 3.001)] }
  expect collapses_symmetrically(Assessment(arch))
}

test "fill that runs out at a half millimetre loses no hinge, with the axis at another" {
  var arch = symmetric_passage()
  arch.fill = Fill { level: 2.74, unit_weight: 18 }
  arch.proposed_loads = [floor(-0.7, 3.701, 3)]
  for edit (x, _) in arch.inner[6..] { x += 0.001 }
  for edit (x, _) in arch.outer[6..] { x += 0.001 }
  for edit bed in arch.right_pier { bed = Bed { ..bed, inner: 3.001, outer: 3.701 } }

  expect collapses_symmetrically(Assessment(arch))
}

test "an extra point on one straight edge, where the fill runs out, loses no hinge" {
  var arch = symmetric_passage()
  arch.fill = Fill { level: 2.4, unit_weight: 18 }
  arch.outer[1] = (-0.228, 2.508)
  arch.outer[10] = (3.228, 2.508)
  arch.outer.insert(1, (-0.264, 2.254))
  for edit (_, outer) in arch.joints[1..] { outer += 1 }

  expect collapses_symmetrically(Assessment(arch))
}

test "a symmetric arch collapses symmetrically, and a tie goes to the left" (mirror: Mirror) {
  found = Assessment(mirror.survey())
  if found.collapse is :at(_, _) { expect collapses_symmetrically(found) }
  if found.worst.first() is some(:at(place, _, _)) {
    expect place.from + place.to <= mirror.twice_axis()
  }
}

test "the verdict agrees with the collapse load" (arch: Rough) {
  found = Assessment(arch.survey())
  expect found.stands() == match found.collapse {
    :already => false
    :at(line, _) => line.d.compare(line.scale) >= 0
    :out_of_reach => true
  }
}

fn whole_metres(edit rng: random.Rng) -> Position { Position(Metres(rng.below(7))) }

// Points and beds thrown at a small grid, where they often touch, line up or double back.
fn scribble(edit rng: random.Rng) -> Survey {
  var outlines = List<List<(Position, Position)>>(), piers = List<List<Bed>>()
  size = 3 + rng.below(2)
  for _ in 0..2 {
    outlines.push(List.filled_by(size, _ => (whole_metres(edit rng), whole_metres(edit rng))))
    piers.push(List.filled_by(rng.below(3) / 2, _ => Bed {
      level: whole_metres(edit rng),
      inner: whole_metres(edit rng),
      outer: whole_metres(edit rng),
    }))
  }

  Survey {
    ..gable(),
    inner: outlines[0],
    outer: outlines[1],
    joints: [(1, 1), (2 + rng.below(size - 2), 2 + rng.below(size - 2)), (size, size)],
    left_pier: piers[0],
    right_pier: piers[1],
    fill: Fill { level: 4, unit_weight: 18 },
    proposed_loads: [post(Position(outlines[1][0].0 + 0.4), 1)],
  }
}

// Each stretch of stone on an upright line, as its bottom, its top and its block, from the lowest
// up.
fn stones_at(x: F64, survey: Survey) -> List<(F64, F64, Size)> {
  var stones = List<(F64, F64, Size)>()
  for block, corners in plain_blocks(survey) {
    for pair in crossings(corners, x).chunks(2) { stones.push((pair[0], pair[1], block)) }
  }

  stones.sorted_by(stone => stone.0)
}

test "a scribble that's accepted has no blocks that overlap, and its load is on the top one" {
  var rng = random.new(1), accepted = 0
  for _ in 0..300_000 {
    survey = scribble(edit rng)
    found = Assessment(survey) catch _ { continue }
    accepted += 1

    for step in 0..30 {
      stones = stones_at(F64(step) * 200 + 1.5, survey)
      for i in 1..stones.size { expect stones[i - 1].1 <= stones[i].0 + 1e-6 }
    }

    under_load = stones_at(F64(survey.outer[0].0.units + 400), survey)
    expect found.loading.proposed.find_where(weight => weight.force > 0) == under_load.last()?.2
  }

  expect accepted >= 300  // Only about one in 800 makes an arch.
}
