import ./samples { gable, portal }
import ./survey { Bed }

fn areas(masonry: Masonry) -> List<i128> {
  List.filled_by(masonry.block_count(), block => measure(masonry.corners(block)).twice_area / 2)
}

test "joints cut the arch into blocks, which may have more than four corners" {
  expect areas(Masonry(portal())) == [2_500_000, 5_000_000, 2_500_000]
  expect areas(Masonry(Survey { ..portal(), joints: [(1, 1), (3, 3), (4, 4)] }))
    == [7_500_000, 2_500_000]
}

test "outlines that are swapped or backwards are refused" {
  Survey { inner, outer, .. } = portal()
  expect Masonry(Survey { ..portal(), inner: outer, outer: inner }) fails :inside_out(_)
  expect Masonry(Survey {
    ..portal(),
    inner: outer.reversed(),
    outer: inner.reversed(),
  }) fails :not_left_to_right
}

fn on_piers(take left_pier: List<Bed>, take right_pier: List<Bed>) -> Masonry {
  Masonry(Survey { ..gable(), left_pier, right_pier })
}

test "piers continue the chain of blocks, and may be battered or thinner than the arch" {
  masonry = on_piers(
    [Bed { level: -3, inner: 0, outer: -3 }, Bed { level: -1, inner: 0, outer: -2 }],
    [Bed { level: -2, inner: 4, outer: 4.5 }, Bed { level: -1, inner: 4, outer: 4.5 }],
  )

  expect areas(masonry) == [5_000_000, 2_000_000, 2_500_000, 2_500_000, 750_000, 500_000]
  expect [1, 2, 4, 5].map(block => masonry.block_name(block))
    == ["left pier block 2", "arch block 1", "right pier block 2", "right pier block 1"]
  expect masonry.joints[6].name() == "right pier joint 1"
  expect masonry.faces()[6] == Segment { from: point(4, -2), to: point(4.5, -2) }
}

test "a sloping springing may sit on a bed that shares its inner end" {
  survey = Survey {
    ..gable(),
    outer: [(-0.5, 0.5), (2, 3), (4.5, 0.5)],
    left_pier: [Bed { level: 0, inner: 0, outer: -1 }],
    right_pier: [Bed { level: -1, inner: 4, outer: 5 }, Bed { level: 0, inner: 4, outer: 5 }],
  }

  expect areas(Masonry(survey)) == [375_000, 2_250_000, 2_250_000, 375_000, 1_000_000]
}

test "beds that are out of order or the wrong way round are refused" {
  low = Bed { level: -2, inner: 0, outer: -1 }
  high = Bed { ..low, level: -1 }
  expect on_piers([high, low], []) fails :bed_out_of_order("left pier joint 2")
  expect on_piers([low, low], []) fails :bed_out_of_order("left pier joint 2")
  expect on_piers([], [Bed { level: 0, inner: 4, outer: 6 }]) fails :bed_above_springing(
    "right pier joint 1"
  )
  expect on_piers([Bed { level: -2, inner: -1, outer: 0 }], []) fails :crossing(_, _)
}

test "piers that run into each other are refused" {
  expect on_piers(
    [Bed { level: -2, inner: 3, outer: -1 }],
    [Bed { level: -2, inner: 1, outer: 5 }],
  ) fails :crossing(_, _)
}
