import ./assessment { Assessment }
import ./miniatures { Miniature, all_places, by_hand, factor_by_hand, shrunk }
import ./samples { bath, flat, gable, guests, post, semicircle }
import ./sites { Site }
import ./survey { Bed, Stone, Survey }

// Writes a survey for every place, and takes the first of those with the least factor.
fn worst_by_hand(survey: Survey, load: MovableLoad) -> Worst {
  if not Assessment(Survey { ..survey, movable_loads: [] }).stands() { return :falls_without_it }

  var worst = Worst.out_of_reach
  for place in all_places(load) {
    :at(line, failures) =
      Collapse.find(samples.structure_of(by_hand(survey, load, place))) else continue
    if worst is :at(_, least, _) and line.d.mul(least.scale).compare(least.d.mul(line.scale)) >= 0 {
      continue
    }

    worst = :at(place, line, failures)
  }

  worst
}

// Each movable load's worst place, once it's been compared with trying every one.
fn checked_places(survey: Survey) -> List<(Int, Int)?> {
  found = Assessment(survey).worst
  expect found == survey.movable_loads.map(load => worst_by_hand(survey, load))
  found.map(worst => if worst is :at(place, _, _) {
    (Int(place.from), Int(place.to))
  } else {
    none
  })
}

test "the worst place, its line and its hinges are those found by trying every place" (
  miniature: Miniature,
) {
  set_time_limit(120s)
  _ = checked_places(miniature.survey())
}

test "on a full-size arch, no place is worse, whether it's next door or far off" (site: Site) {
  set_time_limit(120s)
  arch = Survey { ..site.survey(), proposed_loads: [] }
  (from, to) = (arch.outer[0].0, arch.outer[arch.outer.size - 1].0)
  survey = Survey { ..arch, movable_loads: [bath(from, to, 5), guests(from, to, 2)] }
  for at, worst in Assessment(survey).worst {
    if worst is :falls_without_it { continue }
    load = survey.movable_loads[at]
    var least = Factor.unlimited(), marks = site.places.map(x => Int(x))
    if worst is :at(place, line, failures) {
      expect Assessment(by_hand(survey, load, place)).collapse == :at(line, failures)
      least = Factor.carried_by(line)
      for step in -1..=1 { marks.extend([place.from + step, place.to + step]) }
    }

    marks.retain(x => from.units <= x <= to.units)
    for left in marks {
      for right in marks.filter(x => if load is :point(_) { x == left } else { x > left }) {
        expect factor_by_hand(survey, load, Span { from: left, to: right }).compare(least) >= 0
      }
    }
  }
}

fn are_tied(survey: Survey, one: (Int, Int), other: (Int, Int)) -> Bool {
  factors = [one, other].map(((from, to)) => {
    factor_by_hand(survey, survey.movable_loads[0], Span { from, to })
  })

  factors[0].compare(factors[1]) == 0
}

test "of two places that mirror each other, the left one is taken" {
  load = each(bath(-0.016, 0.016, 1), guests(-0.016, 0.016, 1))
  survey = Survey { ..semicircle(0.015, 0.004, 8), movable_loads: [load] }
  expect checked_places(survey)[0] is some((from, to))
    and from + to < 0
    and are_tied(survey, (from, to), (-to, -from))
}

test "a stretch takes in nothing that makes no difference" {
  // The left pier never moves, so a load on its shoulder changes nothing.
  survey = Survey {
    ..shrunk(flat()),
    stone: Stone { unit_weight: 20, friction: 0.5 },
    left_pier: [Bed { level: -0.002, inner: 0, outer: -0.06 }],
    right_pier: [Bed { level: -0.002, inner: 0.016, outer: 0.04 }],
    movable_loads: [guests(-0.01, 0.012, 1)],
  }

  expect checked_places(survey) == [(0, 12)] and are_tied(survey, (0, 12), (-10, 12))
}

test "on an arch with nothing to spare, the tie may be won in the middle of a block" {
  // Its feet are exactly at their friction limit, so any load between them has a factor of 0.
  survey = Survey {
    ..shrunk(gable()),
    width: 1000,
    stone: Stone { unit_weight: 18, friction: 0.22 },
    existing_loads: [post(0, 0.08), post(0.016, 0.08)],
    movable_loads: [bath(-0.004, 0.02, 1), guests(-0.004, 0.02, 1)],
  }

  expect checked_places(survey) == [(1, 1), (0, 1)]
  expect Assessment(survey).worst.all(worst => worst is :at(_, line, _) and line.d.is_zero())
}

test "there's no worst place if the arch falls today, even if the proposed loads steady it" {
  expect Assessment(Survey {
    ..gable(),
    stone: Stone { unit_weight: 20, friction: 0.2 },
    proposed_loads: [post(0, 20), post(4, 20)],
    movable_loads: [bath(0, 4, 1)],
  }).worst == [:falls_without_it]
}

test "there's no worst place on a flat arch between solid abutments" {
  expect Assessment(Survey { ..flat(), movable_loads: [bath(0, 4, 1), guests(0, 4, 1)] }).worst
    == [:out_of_reach, :out_of_reach]
}
