import ./samples { gable, horseshoe }
import ./survey { Bed, Fill }

fn loading_of(survey: Survey) -> Loading {
  masonry = Masonry(survey)
  Loading(survey, masonry, Skyline(masonry))
}

fn newtons(weights: [Weight]) -> List<i128> { weights.map(weight => weight.force / 1_000_000) }

test "a block weighs its volume, at its centroid" {
  stone = loading_of(Survey { ..gable(), width: 2 }).stone
  expect newtons(stone) == [100_000, 100_000]

  // A triangle of 4.5 m² at x = 1, less one of 2 m² at x = 4/3.
  expect stone.map(weight => weight.moment / weight.force) == [733, 3266]
}

test "fill lies between the stone and its level, which may be under the crown" {
  for (level, expected) in [(4, 75_000), (3, 45_000), (1, 5000), (0, 0), (-1, 0)] {
    fill = Fill { level: survey.Metres(level), unit_weight: 10 }
    expect newtons(loading_of(Survey { ..gable(), fill }).fill) == [i128(expected), expected]
  }
}

test "fill rests on a pier's shoulder, and not on its battered back" {
  fill = loading_of(Survey {
    ..gable(),
    left_pier: [Bed { level: -3, inner: 0, outer: -5 }, Bed { level: -1, inner: 0, outer: -3 }],
    fill: Fill { level: 1, unit_weight: 10 },
  }).fill

  expect newtons(fill) == [0, 20_000, 5000, 5000]
  expect fill[1].moment / fill[1].force == -2000
}

test "blocks under an overhang carry no fill" {
  fill = Fill { level: 4, unit_weight: 10 }
  expect newtons(loading_of(Survey { ..horseshoe(), fill }).fill) == [0, 40_000, 40_000, 0]
}

test "a shoulder carries only the fill that's clear of an overhang" {
  loading = loading_of(Survey {
    ..horseshoe(),
    left_pier: [Bed { level: -1, inner: 0, outer: -3 }],
    right_pier: [Bed { level: -1, inner: 4, outer: 5.5 }],
    fill: Fill { level: 4, unit_weight: 10 },
  })

  expect newtons(loading.fill) == [40_000, 0, 40_000, 40_000, 0, 0]
}
