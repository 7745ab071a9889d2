import ./refusal { Line }
import ./samples { gable, portal }
import ./survey { Survey }

test "outlines that cross or touch are refused" {
  expect Masonry(Survey { ..portal(), inner: [(0, 0), (0, 4), (4, 2), (4, 0)] }) fails :crossing(
    Line { feature: :inner_outline, .. },
    Line { feature: :outer_outline, .. },
  )
  expect Masonry(Survey { ..portal(), inner: [(0, 0), (0, 3), (4, 2), (4, 0)] }) fails :crossing(
    Line { feature: :inner_outline, .. },
    Line { feature: :outer_outline, .. },
  )
  expect Masonry(Survey { ..portal(), inner: [(0, 0), (4, 2), (0, 2), (4, 0)] }) fails :crossing(
    Line { feature: :inner_outline, .. },
    Line { feature: :inner_outline, .. },
  )
  expect Masonry(Survey { ..gable(), inner: [(0, 0), (2, 3), (4, 0)] }) fails :repeated_point(
    Point { x: 2000, y: 3000 }
  )
}

test "a joint that leaves the stone is refused" {
  survey = Survey {
    ..portal(),
    inner: [(0, 0), (0, 1), (0, 2), (4, 2), (4, 0)],
    joints: [(1, 1), (2, 3), (5, 4)],
  }

  expect Masonry(survey) fails :crossing(_, Line { feature: :joint, .. })
}
