import ./samples { gable }
import ./survey { Bed, Metres }

fn portal() -> Survey {
  Survey {
    ..gable(),
    inner: [(0, 0), (0, 2), (4, 2), (4, 0)],
    outer: [(-1, 0), (-1, 3), (5, 3), (5, 0)],
    joints: [(1, 1), (2, 2), (3, 3), (4, 4)],
  }
}

fn areas(masonry: Masonry) -> List<i128> {
  List.filled_by(masonry.block_count(), block => measure(masonry.corners(block)).twice_area / 2)
}

test "joints cut the arch into blocks, which may have more than four corners" {
  expect areas(Masonry(portal())) == [2_500_000, 5_000_000, 2_500_000]
  expect areas(Masonry(Survey { ..portal(), joints: [(1, 1), (3, 3), (4, 4)] }))
    == [7_500_000, 2_500_000]
}

fn jointed(take joints: List<(Int, Int)>) -> Masonry { Masonry(Survey { ..portal(), joints }) }

test "joints out of order on either outline are refused" {
  expect jointed([(1, 1), (3, 3), (2, 2), (4, 4)]) fails :joint_out_of_order(3)
  expect jointed([(1, 1), (2, 3), (3, 2), (4, 4)]) fails :joint_out_of_order(3)
  expect jointed([(1, 1), (2, 2), (2, 3), (4, 4)]) fails :joint_out_of_order(3)
  expect jointed([(4, 4), (1, 1)]) fails :joint_out_of_order(2)
}

test "joints must name real points, and close both ends" {
  expect jointed([]) fails :too_few_joints
  expect jointed([(0, 0), (4, 4)]) fails :no_such_point(1)
  expect jointed([(1, 1), (4, 5)]) fails :no_such_point(2)
  expect jointed([(1, 1), (3, 3)]) fails :springing_without_joint
  expect jointed([(1, 2), (4, 4)]) fails :springing_without_joint
}

test "outlines that cross or touch are refused" {
  expect Masonry(Survey { ..portal(), inner: [(0, 0), (0, 4), (4, 2), (4, 0)] }) fails :crossing(
    Line { feature: :inner_outline, .. },
    Line { feature: :outer_outline, .. },
  )
  expect Masonry(Survey { ..portal(), inner: [(0, 0), (0, 3), (4, 2), (4, 0)] }) fails :crossing(
    Line { feature: :inner_outline, .. },
    Line { feature: :outer_outline, .. },
  )
  expect Masonry(Survey { ..portal(), inner: [(0, 0), (4, 2), (0, 2), (4, 0)] }) fails :crossing(
    Line { feature: :inner_outline, .. },
    Line { feature: :inner_outline, .. },
  )
  expect Masonry(Survey { ..gable(), inner: [(0, 0), (2, 3), (4, 0)] }) fails :repeated_point(
    Point { x: 2000, y: 3000 }
  )
}

test "a joint that leaves the stone is refused" {
  survey = Survey {
    ..portal(),
    inner: [(0, 0), (0, 1), (0, 2), (4, 2), (4, 0)],
    joints: [(1, 1), (2, 3), (5, 4)],
  }

  expect Masonry(survey) fails :crossing(_, Line { feature: :joint, .. })
}

test "outlines that are swapped or backwards are refused" {
  Survey { inner, outer, .. } = portal()
  expect Masonry(Survey { ..portal(), inner: outer, outer: inner }) fails :inside_out(_)
  expect Masonry(Survey {
    ..portal(),
    inner: outer.reversed(),
    outer: inner.reversed(),
  }) fails :not_left_to_right
}

fn on_piers(take left_pier: List<Bed>, take right_pier: List<Bed>) -> Masonry {
  Masonry(Survey { ..gable(), left_pier, right_pier })
}

test "piers continue the chain of blocks, and may be battered or thinner than the arch" {
  masonry = on_piers(
    [Bed { level: -3, inner: 0, outer: -3 }, Bed { level: -1, inner: 0, outer: -2 }],
    [Bed { level: -2, inner: 4, outer: 4.5 }, Bed { level: -1, inner: 4, outer: 4.5 }],
  )

  expect areas(masonry) == [5_000_000, 2_000_000, 2_500_000, 2_500_000, 750_000, 500_000]
  expect [1, 2, 4, 5].map(block => masonry.block_name(block))
    == ["left pier block 2", "arch block 1", "right pier block 2", "right pier block 1"]
  expect masonry.joints[6].name() == "right pier joint 1"
  expect masonry.faces()[6] == Segment { from: point(4, -2), to: point(4.5, -2) }
}

test "a sloping springing may sit on a bed that shares its inner end" {
  survey = Survey {
    ..gable(),
    outer: [(-0.5, 0.5), (2, 3), (4.5, 0.5)],
    left_pier: [Bed { level: 0, inner: 0, outer: -1 }],
    right_pier: [Bed { level: -1, inner: 4, outer: 5 }, Bed { level: 0, inner: 4, outer: 5 }],
  }

  expect areas(Masonry(survey)) == [375_000, 2_250_000, 2_250_000, 375_000, 1_000_000]
}

// The inner outline of the gable's left pier, whose springing has its outer end at `outer_y`.
fn inner_face(outer_y: Position, level: Position, inner: Position) -> List<Point> {
  masonry = Masonry(Survey {
    ..gable(),
    outer: [(-1, outer_y), (2, 3), (5, 0)],
    left_pier: [Bed { level, inner, outer: -2 }],
  })

  masonry.inner[..masonry.joints[1].inner + 1]
}

test "an inner face rises plumb to 1 mm under the springing's lower end, unless it starts there" {
  (outer_y, x) = (Position(Metres.units(each(-300, 0, 300))), each(Position(-0.1), Position(0.2)))
  under = Position(min(outer_y, 0) - 0.001)
  lower = Position(under - 0.001)
  expect inner_face(outer_y, lower, x) == [point(x, lower), point(x, under), point(0, 0)]
  expect inner_face(outer_y, under, x) == [point(x, under), point(0, 0)]
  expect inner_face(outer_y, lower, 0) == [point(0, lower), point(0, 0)]
}

test "a pier that's set back behind the whole of an overhanging springing is refused" {
  expect inner_face(-0.3, -2, -1.1) fails :crossing(_, _)
}

test "beds that are out of order or the wrong way round are refused" {
  low = Bed { level: -2, inner: 0, outer: -1 }
  high = Bed { ..low, level: -1 }
  expect on_piers([high, low], []) fails :bed_out_of_order("left pier joint 2")
  expect on_piers([low, low], []) fails :bed_out_of_order("left pier joint 2")
  expect on_piers([], [Bed { level: 0, inner: 4, outer: 6 }]) fails :bed_above_springing(
    "right pier joint 1"
  )
  expect on_piers([Bed { level: -2, inner: -1, outer: 0 }], []) fails :crossing(_, _)
}

test "piers that run into each other are refused" {
  expect on_piers(
    [Bed { level: -2, inner: 3, outer: -1 }],
    [Bed { level: -2, inner: 1, outer: 5 }],
  ) fails :crossing(_, _)
}
