import ./samples { gable, post, semicircle }
import ./survey { PointLoad, Survey }

test "the drawing has every line, and each hinge at its joint's edge" {
  drawn = svg(Assessment(Survey { ..semicircle(2, 0.3, 12), proposed_loads: [post(-1, 1)] }))
  expect drawn.count("<polyline") == 5
  expect drawn.count(">hinge<") == 4

  // The outside of the right foot is the plot's bottom right corner.
  expect drawn.contains(`<rect x="445" y="311"`)

  // The proposed load is left out of today's panel.
  expect drawn.count(">post<") == 2
}

test "a load's name can't add markup" {
  load = Load.point(PointLoad { name: "<script>&", x: 1, force: 1 })
  expect svg(Assessment(Survey { ..gable(), existing_loads: [load] }))
    .contains("&lt;script&gt;&amp;")
}
