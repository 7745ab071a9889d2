import ./samples { flat, floor, gable, horseshoe, post, semicircle }
import ./survey { Bed, Metres, Survey }

fn warnings_for(survey: Survey) -> List<Warning> { find_all(Assessment(survey)) }

test "a semicircle needs more than five blocks" {
  expect warnings_for(semicircle(2, 0.3, 7)) == []
  expect warnings_for(semicircle(2, 0.3, 5)) == List.filled_by(5, i => Warning.sharp_turn(i + 1))
}

test "a block that turns right round is warned of, though its joints are in line" {
  expect warnings_for(Survey { ..semicircle(2, 0.3, 7), joints: [(1, 1), (8, 8)] })
    == [:sharp_turn(1)]
}

test "a leaning joint turns one block each way" {
  expect warnings_for(flat()) == []
  expect warnings_for(Survey { ..flat(), outer: [(0, 1), (each(1.4, 2.6), 1), (4, 1)] })
    == [:sharp_turn(1), :sharp_turn(2)]
}

test "a top bed may be 1 m below the springing's lower end, whichever end that is" {
  outer_y = Metres.units(each(-300, 0, 300))
  level = min(outer_y, 0) - 1
  on_beds_at = [(level, level), (level - 0.001, level), (level, level - 0.001)]
  warnings = on_beds_at.map(
    ((left, right)) => warnings_for(Survey {
      ..gable(),
      outer: [(-1, outer_y), (2, 3), (5, outer_y)],
      left_pier: [Bed { level: -9, inner: 0, outer: -2 }, Bed { level: left, inner: 0, outer: -2 }],
      right_pier: [Bed { level: right, inner: 4, outer: 6 }],
    }).filter(warning => warning is :low_top_bed(_))
  )

  expect warnings[0] == []
  expect warnings[1] == [:low_top_bed(:left)]
  expect warnings[2] == [:low_top_bed(:right)]
}

test "each pier is measured from its own springing" {
  ramp = Survey {
    ..gable(),
    inner: [(0, 0), (2, 1), (4, 2)],
    outer: [(0, 1), (2, 2), (4, 3)],
    left_pier: [Bed { level: -0.5, inner: 0, outer: -1 }],
    right_pier: [Bed { level: -0.5, inner: 4, outer: 5 }],
  }

  expect warnings_for(ramp) == [:low_top_bed(:right)]
  expect warnings_for(Survey { ..ramp, right_pier: [] }) == [:missing_pier(:right)]
  expect warnings_for(Survey { ..ramp, left_pier: [], right_pier: [] }) == []
}

fn pier_warnings_for(outer_y: Metres, level: Metres, inset: Metres) -> List<Warning> {
  warnings_for(Survey {
    ..gable(),
    outer: [(-1, outer_y), (2, 3), (5, outer_y)],
    left_pier: [Bed { level: -9, inner: -1, outer: -2 }, Bed { level, inner: -inset, outer: -2 }],
    right_pier: [Bed { level, inner: 4 + inset, outer: 6 }],
  }).filter(warning => warning is not :sharp_turn(_))
}

test "a top bed that's set back is warned of, unless it's within 1 mm of the springing's lower end" {
  outer_y = Metres.units(each(-300, 0, 300))
  lower = min(outer_y, 0)
  expect pier_warnings_for(outer_y, lower - 0.002, 0.001) == [:set_back(:left), :set_back(:right)]
  expect pier_warnings_for(outer_y, lower - 0.001, 0.001) == []
  expect pier_warnings_for(outer_y, lower - 0.002, 0) == []
  expect pier_warnings_for(outer_y, lower - 0.002, -0.001) == []
}

test "a pier's set-back comes after its other warning" {
  expect pier_warnings_for(0, -2, 0.1)
    == [:low_top_bed(:left), :set_back(:left), :low_top_bed(:right), :set_back(:right)]
}

test "each load over a joint is warned of, by its place in its own list" {
  survey = Survey {
    ..flat(),
    existing_loads: [post(2, 1), post(2, 1)],
    proposed_loads: [floor(2, 3, 1), post(1.999, 1), post(2, 1), post(2.001, 1)],
  }

  expect warnings_for(survey) == [
    :load_between(:existing, 1, (0, 1)),
    :load_between(:existing, 2, (0, 1)),
    :load_between(:proposed, 3, (0, 1)),
  ]
}

test "the block on top changes at the tip of an overhang, and not over a joint that it hides" {
  warnings = warnings_for(Survey {
    ..horseshoe(),
    left_pier: [Bed { level: -2, inner: 0, outer: -4 }, Bed { level: -1, inner: 0, outer: -3 }],
    proposed_loads: [post(-3, 1), post(-2, 1), post(-1, 1), post(5, 1), post(6, 1)],
  })

  expect warnings.filter(warning => warning is not :sharp_turn(_))
    == [:missing_pier(:right), :load_between(:proposed, 2, (1, 3))]
}
