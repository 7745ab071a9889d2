import ./figures
import ./samples { floor, semicircle }
import ./survey { Bed, Fill, Metres, Position, Ratio, Stone }

type Nudge = Int where -100 <= it <= 100
type Grip = Int where 200 <= it <= 900

// A rough arch on unequal piers, with every kind of weight.
data Rough { inner: [(Nudge, Nudge); 8], outer: [(Nudge, Nudge); 8], friction: Grip }

fn nudged(outline: [(Position, Position)], by: [(Nudge, Nudge)]) -> List<(Position, Position)> {
  List.filled_by(outline.size, i => {
    (Position(outline[i].0 + Metres.units(by[i].0)), Position(outline[i].1 + Metres.units(by[i].1)))
  })
}

fn Rough.survey(self) -> Survey {
  arch = semicircle(2, 0.5, 7)
  Survey {
    ..arch,
    stone: Stone { unit_weight: 20, friction: Ratio.units(@friction) },
    inner: nudged(arch.inner, @inner),
    outer: nudged(arch.outer, @outer),
    left_pier: [Bed { level: -2, inner: -1.75, outer: -2.9 }],
    right_pier: [Bed { level: -1, inner: 1.75, outer: 2.5 }],
    fill: Fill { level: 2, unit_weight: 18 },
    existing_loads: [floor(1, 2, 2)],
    proposed_loads: [floor(-2, 0, 20)],
  }
}

fn reflect(x: Position) -> Position { 900 - x }

// The same arch, surveyed from the other end of the passage and from a distant datum.
fn from_behind(survey: Survey) -> Survey {
  Survey {
    ..survey,
    inner: survey.inner.reversed().map(((x, y)) => (reflect(x), y)),
    outer: survey.outer.reversed().map(((x, y)) => (reflect(x), y)),
    left_pier: survey.right_pier.map(bed => Bed {
      ..bed,
      inner: reflect(bed.inner),
      outer: reflect(bed.outer),
    }),
    right_pier: survey.left_pier.map(bed => Bed {
      ..bed,
      inner: reflect(bed.inner),
      outer: reflect(bed.outer),
    }),
    existing_loads: [floor(reflect(2), reflect(1), 2)],
    proposed_loads: [floor(reflect(0), reflect(-2), 20)],
  }
}

fn findings(survey: Survey) -> List<Text> {
  found = Assessment(survey)
  var all = [found.today, found.proposed].map(verdict => match verdict {
    :stands(least, greatest) => "{figures.push(least.line)} to {figures.push(greatest.line)}"
    :falls(_) => "falls"
  })

  if found.collapse is :at(line, _) { all.push(figures.carried_factor(line)) }
  all
}

test "the findings are the same from either end of the passage" (arch: Rough) {
  expect findings(arch.survey()) == findings(from_behind(arch.survey()))
}

test "the verdict agrees with the collapse load" (arch: Rough) {
  found = Assessment(arch.survey())
  expect found.stands() == match found.collapse {
    :already => false
    :at(line, _) => line.d.compare(line.scale) >= 0
    :out_of_reach => true
  }
}
