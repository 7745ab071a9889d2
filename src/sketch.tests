import ./samples { gable, post, semicircle }
import ./sites { Site, listed_marks }
import ./statics { Failure }
import ./survey { Bed, Stone, Survey }

fn picture(survey: Survey) -> Text { text(Assessment(survey)).cut_text("  * thrust line").0 }

test "the sketch shows the line and its four hinges at collapse" {
  drawn = picture(Survey { ..semicircle(2, 0.3, 12), proposed_loads: [post(-1, 1)] })
  expect drawn.starts_with("At collapse")
  expect drawn.count("O") == 4 and drawn.contains("*")

  // The last hinge is at the outside of the right foot.
  expect drawn.trim_end().ends_with("O")
}

test "an arch that falls today is shown with hinges, and no line" {
  thin = Survey { ..semicircle(2, 0.1, 12), proposed_loads: [post(-1, 1)] }
  :falls(hinges) = Assessment(thin).today else panic("it's too thin to stand")
  drawn = picture(thin)
  expect drawn.starts_with("Today: falls")
  expect drawn.count("O") == hinges.size and not drawn.contains("*")
}

test "the sketch fits a terminal, whatever the arch's size" {
  lines = text(Assessment(each(gable(), semicircle(0.05, 0.01, 4), semicircle(5000, 1, 50))))
    .lines()
    .map(line => line.size)
  expect lines.size <= 35 and lines.all(width => width <= 80)
}

test "the sketch marks the listed failures in their cells, and nothing else" (site: Site) {
  // A very tall pier shrinks the arch, until its marks have to share cells.
  survey = site.survey()
  deep = Bed { level: -60, inner: survey.inner[0].0, outer: -20 }
  found = Assessment(each(survey, Survey { ..survey, left_pier: [deep] + survey.left_pier }))
  failures: List<Failure> = match (found.today, found.collapse) {
    (:falls(listed), _) | (_, :at(_, listed)) => listed
    else => []
  }

  // No mark hides another. A cell that has more than one kind says so.
  grid = Grid(Bounds.around(found.masonry.inner + found.masonry.outer))
  var expected = Map<(Int, Int), u8>()
  for mark in listed_marks(failures, found.survey) {
    letter: u8 = match mark.mode {
      :hinges_inner | :hinges_outer => 'O'
      :slides => 'S'
      :opens => 'X'
    }

    edit shown = expected.get_or_insert(grid.cell(Spot { x: mark.x, y: mark.y }), letter)
    if shown != letter { shown = '&' }
  }

  var drawn = Map<(Int, Int), u8>()
  for row, line in picture(found.survey).lines()[2..] {
    for column, ink in line.bytes {
      if ink.is_letter() or ink == '&' { drawn[(row, column - 2)] = ink }
    }
  }

  expect drawn == expected
}

test "a hinge isn't hidden where its joint also slides" {
  found = Assessment(Survey {
    ..gable(),
    stone: Stone { unit_weight: 22, friction: 0.3 },
    inner: [(-0.964, 0), (0, 1.669), (0.964, 0)],
    outer: [(-1.05, 0), (0, 1.768), (1.05, 0)],
    right_pier: [Bed { level: -1.5, inner: 0.964, outer: 1.45 }],
    proposed_loads: [post(0.089, 10)],
  })

  expect found.collapse is :at(_, failures)
    and failures.has(Failure { joint: 1, mode: :hinges_outer })
    and failures.has(Failure { joint: 1, mode: :slides })

  // The crown is alone on the top row.
  expect text(found).lines()[2].trim() == "&"
}
