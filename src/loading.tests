import ./mirrors { Mirror }
import ./samples { floor, gable, horseshoe, post }
import ./sites { Site, crossings, plain_blocks }
import ./survey { Bed, Fill, Metres, Position, UnitWeight }

fn loading_of(survey: Survey) -> Loading {
  masonry = Masonry(survey)
  Loading(survey, masonry, Skyline(masonry))
}

fn newtons(weights: [Weight]) -> List<i128> {
  weights.map(weight => weight.force / specks_per_newton)
}

test "a block weighs its volume, at its centroid" {
  stone = loading_of(Survey { ..gable(), width: 2 }).stone
  expect newtons(stone) == [100_000, 100_000]

  // A triangle of 4.5 m² at x = 1, less one of 2 m² at x = 4/3.
  expect stone.map(weight => weight.moment / weight.force) == [733, 3266]
}

test "fill lies between the stone and its level, which may be under the crown" {
  for (level, expected) in [(4, 75_000), (3, 45_000), (1, 5000), (0, 0), (-1, 0)] {
    fill = Fill { level: Metres(level), unit_weight: 10 }
    expect newtons(loading_of(Survey { ..gable(), fill }).fill) == [i128(expected), expected]
  }
}

test "fill rests on a pier's shoulder, and not on its battered back" {
  fill = loading_of(Survey {
    ..gable(),
    left_pier: [Bed { level: -3, inner: 0, outer: -5 }, Bed { level: -1, inner: 0, outer: -3 }],
    fill: Fill { level: 1, unit_weight: 10 },
  }).fill

  expect newtons(fill) == [0, 20_000, 5000, 5000]
  expect fill[1].moment / fill[1].force == -2000
}

test "blocks under an overhang carry no fill" {
  fill = Fill { level: 4, unit_weight: 10 }
  expect newtons(loading_of(Survey { ..horseshoe(), fill }).fill) == [0, 40_000, 40_000, 0]
}

test "a shoulder carries only the fill that's clear of an overhang" {
  loading = loading_of(Survey {
    ..horseshoe(),
    left_pier: [Bed { level: -1, inner: 0, outer: -3 }],
    right_pier: [Bed { level: -1, inner: 4, outer: 5.5 }],
    fill: Fill { level: 4, unit_weight: 10 },
  })

  expect newtons(loading.fill) == [40_000, 0, 40_000, 40_000, 0, 0]
}

fn proposing(take proposed_loads: List<Load>) -> List<Weight> {
  loading_of(Survey { ..horseshoe(), width: 2, proposed_loads }).proposed
}

test "a point load goes to the one block on top, even over a joint or at either end" {
  expect newtons(proposing([post(-2, 3)])) == [0, 3000, 0, 0]
  expect newtons(proposing([post(-1.5, 3)])) == [0, 3000, 0, 0]
  expect newtons(proposing([post(1.999, 3)])) == [0, 3000, 0, 0]
  expect newtons(proposing([post(2, 3)])) == [0, 0, 3000, 0]
  expect newtons(proposing([post(6, 3)])) == [0, 0, 3000, 0]
}

test "a spread load is cut at the joints, and each piece acts at its middle" {
  weights = proposing([floor(1, 5, 1.5)])
  expect newtons(weights) == [0, 3000, 9000, 0]
  expect weights[1..3].map(weight => weight.moment / weight.force) == [1500, 3500]
}

test "existing loads are kept apart from proposed ones" {
  loading = loading_of(Survey {
    ..gable(),
    existing_loads: [post(0, 1), post(1, 2)],
    proposed_loads: [post(3, 4)],
  })

  expect newtons(loading.existing) == [3000, 0]
  expect newtons(loading.proposed) == [0, 4000]
}

test "a load that's partly or wholly off the masonry is refused" {
  load = each(post(-2.001, 1), post(6.001, 1), floor(-2.001, 0, 1), floor(0, 6.001, 1))
  expect proposing([load]) fails :load_off_masonry(_, -2000, 6000)
}

type Over = Int where -2000 <= it <= 6000

test "cutting a load doesn't move its centre" (a: Over, b: Over) {
  if a == b { return }
  weights = proposing([floor(Metres.units(min(a, b)), Metres.units(max(a, b)), 2)])
  expect 2 * weights.sum(weight => weight.moment) == weights.sum(weight => weight.force) * (a + b)
}

test "opposite blocks of a symmetric arch balance exactly about its axis" (mirror: Mirror) {
  loading = loading_of(mirror.survey())
  for weights in [loading.stone[..], loading.fill[..], loading.proposed[..]] {
    for block, weight in weights {
      opposite = weights[weights.size - 1 - block]
      expect weight.force == opposite.force
      expect weight.moment + opposite.moment == weight.force * mirror.twice_axis()
    }
  }
}

// A weight in micronewtons that's added up from columns a millimetre wide.
data Tally { force: F64 = 0, moment: F64 = 0, columns: Int = 0 }

fn Tally.add(edit self, force: F64, x: F64) {
  @force += force
  @moment += force * x
  @columns += 1
}

fn micronewtons(specks: i128) -> F64 { F64(specks) / F64(specks_per_micronewton) }

// No x at a Site is as much as 5 m from the origin.
fn Tally.is_near(self, weight: Weight, tolerance: F64) -> Bool {
  (micronewtons(weight.force) - @force).abs() <= tolerance
    and (micronewtons(weight.moment) - @moment).abs() <= tolerance * 5000
}

data BlockTally { stone: Tally, fill: Tally, existing: Tally, proposed: Tally }

// What a square millimetre of the face weighs.
fn density(survey: Survey, unit_weight: UnitWeight) -> F64 {
  F64(survey.width) * F64(unit_weight) * 1000
}

// Adds the loads that stand on the column from x to x + 1.
fn Tally.add_loads(edit self, loads: [Load], width: Width, x: Int) {
  for load in loads {
    match load {
      :point(point) => if point.x.units == x { @add(F64(point.force) * 1e9, F64(x)) }
      :spread(spread) => if spread.from.units <= x < spread.to.units {
        @add(F64(spread.pressure) * F64(width) * 1e6, F64(x) + 0.5)
      }
    }
  }
}

fn weigh_by_columns(survey: Survey) -> List<BlockTally> {
  blocks = plain_blocks(survey)
  var tallies = blocks.map(_ => {
    BlockTally { stone: Tally {}, fill: Tally {}, existing: Tally {}, proposed: Tally {} }
  })

  var tops = Map<Int, (Size, F64)>()
  for block, corners in blocks {
    xs = corners.map(((x, _)) => x).sorted()
    for x in xs[0]..xs[xs.size - 1] {
      heights = crossings(corners, F64(x) + 0.5)
      depth = heights.chunks(2).map(pair => pair[1] - pair[0]).sum()
      tallies[block].stone.add(depth * density(survey, survey.stone.unit_weight), F64(x) + 0.5)
      top = heights[heights.size - 1]
      if tops.get(x) is some((_, highest)) and highest > top { continue }
      tops[x] = (block, top)
    }
  }

  // Things rest on the arch and on the top beds' shoulders, but not on a battered back.
  top_beds = [survey.left_pier.last(), survey.right_pier.last()].filter_map(bed => bed?.outer)
  back = (survey.outer.map(((x, _)) => x) + top_beds).sorted()
  for x in back[0].units..back[back.size - 1].units {
    (block, top) = tops[x]
    edit tally = tallies[block]
    tally.existing.add_loads(survey.existing_loads, survey.width, x)
    tally.proposed.add_loads(survey.proposed_loads, survey.width, x)
    if survey.fill is some(fill) {
      depth = max(F64(fill.level.units) - top, 0)
      tally.fill.add(depth * density(survey, fill.unit_weight), F64(x) + 0.5)
    }
  }

  tallies
}

test "each block's stone, fill and loads match a sum over thin columns" (site: Site) {
  survey = site.survey()
  loading = loading_of(survey)
  tallies = weigh_by_columns(survey)
  expect loading.stone.size == tallies.size
  for block, tally in tallies {
    expect tally.stone.is_near(loading.stone[block], density(survey, survey.stone.unit_weight))
    expect tally.existing.is_near(loading.existing[block], 1)
    expect tally.proposed.is_near(loading.proposed[block], 1)

    // The fill's corners are rounded to the millimetre, which moves each by half of one at most.
    // That's along its underside, and where its depth of up to 5 m runs out.
    square_mm = F64(tally.fill.columns) / 2 + 5000 / 4
    expect tally.fill.is_near(loading.fill[block], square_mm * density(survey, 18))
  }
}
