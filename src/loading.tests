import ./samples { floor, gable, horseshoe, post }
import ./survey { Bed, Fill, Metres, Position }

fn loading_of(survey: Survey) -> Loading {
  masonry = Masonry(survey)
  Loading(survey, masonry, Skyline(masonry))
}

fn newtons(weights: [Weight]) -> List<i128> { weights.map(weight => weight.force / 1_000_000) }

test "a block weighs its volume, at its centroid" {
  stone = loading_of(Survey { ..gable(), width: 2 }).stone
  expect newtons(stone) == [100_000, 100_000]

  // A triangle of 4.5 m² at x = 1, less one of 2 m² at x = 4/3.
  expect stone.map(weight => weight.moment / weight.force) == [733, 3266]
}

test "fill lies between the stone and its level, which may be under the crown" {
  for (level, expected) in [(4, 75_000), (3, 45_000), (1, 5000), (0, 0), (-1, 0)] {
    fill = Fill { level: Metres(level), unit_weight: 10 }
    expect newtons(loading_of(Survey { ..gable(), fill }).fill) == [i128(expected), expected]
  }
}

test "fill rests on a pier's shoulder, and not on its battered back" {
  fill = loading_of(Survey {
    ..gable(),
    left_pier: [Bed { level: -3, inner: 0, outer: -5 }, Bed { level: -1, inner: 0, outer: -3 }],
    fill: Fill { level: 1, unit_weight: 10 },
  }).fill

  expect newtons(fill) == [0, 20_000, 5000, 5000]
  expect fill[1].moment / fill[1].force == -2000
}

test "blocks under an overhang carry no fill" {
  fill = Fill { level: 4, unit_weight: 10 }
  expect newtons(loading_of(Survey { ..horseshoe(), fill }).fill) == [0, 40_000, 40_000, 0]
}

test "a shoulder carries only the fill that's clear of an overhang" {
  loading = loading_of(Survey {
    ..horseshoe(),
    left_pier: [Bed { level: -1, inner: 0, outer: -3 }],
    right_pier: [Bed { level: -1, inner: 4, outer: 5.5 }],
    fill: Fill { level: 4, unit_weight: 10 },
  })

  expect newtons(loading.fill) == [40_000, 0, 40_000, 40_000, 0, 0]
}

fn proposing(take proposed_loads: List<Load>) -> List<Weight> {
  loading_of(Survey { ..horseshoe(), width: 2, proposed_loads }).proposed
}

test "a point load goes to the one block on top, even over a joint or at either end" {
  expect newtons(proposing([post(-2, 3)])) == [0, 3000, 0, 0]
  expect newtons(proposing([post(-1.5, 3)])) == [0, 3000, 0, 0]
  expect newtons(proposing([post(1.999, 3)])) == [0, 3000, 0, 0]
  expect newtons(proposing([post(2, 3)])) == [0, 0, 3000, 0]
  expect newtons(proposing([post(6, 3)])) == [0, 0, 3000, 0]
}

test "a spread load is cut at the joints, and each piece acts at its middle" {
  weights = proposing([floor(1, 5, 1.5)])
  expect newtons(weights) == [0, 3000, 9000, 0]
  expect weights[1..3].map(weight => weight.moment / weight.force) == [1500, 3500]
}

test "existing loads are kept apart from proposed ones" {
  loading = loading_of(Survey {
    ..gable(),
    existing_loads: [post(0, 1), post(1, 2)],
    proposed_loads: [post(3, 4)],
  })

  expect newtons(loading.existing) == [3000, 0]
  expect newtons(loading.proposed) == [0, 4000]
}

test "a load that's partly or wholly off the masonry is refused" {
  load = each(post(-2.001, 1), post(6.001, 1), floor(-2.001, 0, 1), floor(0, 6.001, 1))
  expect proposing([load]) fails :load_off_masonry(_, -2000, 6000)
}

type Over = Int where -2000 <= it <= 6000

test "cutting a load doesn't move its centre" (a: Over, b: Over) {
  if a == b { return }
  weights = proposing([floor(Metres.units(min(a, b)), Metres.units(max(a, b)), 2)])
  expect 2 * weights.sum(weight => weight.moment) == weights.sum(weight => weight.force) * (a + b)
}
