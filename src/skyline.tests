import ./refusal { Line }
import ./samples { gable, horseshoe }
import ./survey { Bed, Survey }

fn skyline_of(survey: Survey) -> Skyline { Skyline(Masonry(survey)) }

test "the strips run from shoulder to shoulder, and pass over what's hidden" {
  skyline = skyline_of(Survey {
    ..horseshoe(),
    left_pier: [Bed { level: -2, inner: 0, outer: -4 }, Bed { level: -1, inner: 0, outer: -3 }],
  })

  expect skyline.strips.map(strip => (strip.from, strip.block))
    == [(-3000, 1), (-2000, 3), (-1000, 3), (2000, 4), (5000, 4)]
  expect skyline.right() == 6000
}

test "a straight back is one strip, and is only cut at a joint" {
  skyline = skyline_of(Survey {
    ..gable(),
    inner: [(0, 0), (2, 2), (3, 1), (4, 0)],
    outer: [(-1, 0), (0, 1), (1, 2), (2, 3), (3, 2), (4, 1), (5, 0)],
    joints: [(1, 1), (2, 4), (3, 6), (4, 7)],
  })

  expect skyline.strips.map(strip => (strip.from, strip.block))
    == [(-1000, 0), (2000, 1), (4000, 2)]
}

// Loads on this one used to go to its lower limb, straight through the upper.
test "masonry that curls over its own back is refused" {
  hook = Survey {
    ..gable(),
    inner: [(3, 4), (0, 4), (0, 0), (5, 0)],
    outer: [(3, 3), (1, 3), (1, 1), (5, 1)],
    joints: [(1, 1), (2, 2), (3, 3), (4, 4)],
  }

  expect skyline_of(hook) fails :over_the_back(Line { feature: :inner_outline, .. })
}

type Small = Int where 0 <= it <= 4

// On a grid this small, 256 steps along a segment can't miss a stretch that's above the strip.
test "a segment covers a strip only if some point of it is above" (at: [Small; 6]) {
  edge = Segment { from: Point { x: 0, y: at[0] }, to: Point { x: 4, y: at[1] } }
  segment = Segment { from: Point { x: at[2], y: at[3] }, to: Point { x: at[4], y: at[5] } }
  places = List.filled_by(257, step => {
    (F64(at[2]) + F64((at[4] - at[2]) * step) / 256, F64(at[3]) + F64((at[5] - at[3]) * step) / 256)
  })

  expect Strip { from: 1, to: 3, block: 0, edge }.is_covered_by(segment)
    == places.any(((x, y)) => 1 < x < 3 and y > F64(at[0]) + F64(at[1] - at[0]) * x / 4)
}
