import ./masonry { Masonry }
import ./samples { gable }
import ./survey { Metres, Position, Survey }

// The inner outline of the gable's left pier, whose springing has its outer end at `outer_y`.
fn inner_face(outer_y: Position, level: Position, inner: Position) -> List<Point> {
  masonry = Masonry(Survey {
    ..gable(),
    outer: [(-1, outer_y), (2, 3), (5, 0)],
    left_pier: [Bed { level, inner, outer: -2 }],
  })

  masonry.inner[..masonry.joints[1].inner + 1]
}

test "an inner face rises plumb to 1 mm under the springing's lower end, unless it starts there" {
  (outer_y, x) = (Position(Metres.units(each(-300, 0, 300))), each(Position(-0.1), Position(0.2)))
  under = Position(min(outer_y, 0) - 0.001)
  lower = Position(under - 0.001)
  expect inner_face(outer_y, lower, x) == [point(x, lower), point(x, under), point(0, 0)]
  expect inner_face(outer_y, under, x) == [point(x, under), point(0, 0)]
  expect inner_face(outer_y, lower, 0) == [point(0, lower), point(0, 0)]
}

test "a pier that's set back behind the whole of an overhanging springing is refused" {
  expect inner_face(-0.3, -2, -1.1) fails :crossing(_, _)
}
