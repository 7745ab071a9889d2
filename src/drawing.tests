import ./miniatures { by_hand }
import ./samples { bath, flat, gable, guests, post, semicircle }
import ./sites { Site, listed_marks, plain_blocks }
import ./statics { Failure, Mode }
import ./survey { Bed, PointLoad, Survey }

test "the drawing has every line, and each hinge at its joint's edge" {
  drawn = svg(Assessment(Survey { ..semicircle(2, 0.3, 12), proposed_loads: [post(-1, 1)] }))
  expect drawn.count("<polyline") == 5
  expect drawn.count(">hinge<") == 4

  // The outside of the right foot is the plot's bottom right corner.
  expect drawn.contains(`<rect x="445" y="311"`)

  // The proposed load is left out of today's panel.
  expect drawn.count(">post<") == 2
}

test "a load's name can't add markup" {
  load = Load.point(PointLoad { name: "<script>&", x: 1, force: 1 })
  expect svg(Assessment(Survey { ..gable(), existing_loads: [load] }))
    .contains("&lt;script&gt;&amp;")
}

// The text between the first `opening` and the `closing` that follows it.
fn between(source: Str, opening: Str, closing: Str) -> Str {
  (_, some(rest)) = source.cut_text(opening) else panic("there's no {opening}")
  rest.cut_text(closing).0
}

fn number(digits: Str) -> F64 { digits.to_float() else panic("{digits} isn't a number") }

fn read_points(list: Str) -> List<Spot> {
  list.words()
    .map(pair => Spot { x: number(pair.cut(',').0), y: number(pair.cut_last(',').1 else "") })
}

fn is_same_pixel(a: Spot, b: Spot) -> Bool { (a.x - b.x).abs() < 0.02 and (a.y - b.y).abs() < 0.02 }

// Whether the spot is on one of the polygon's edges.
fn is_on_outline(spot: Spot, corners: [Spot]) -> Bool {
  for i, from in corners {
    (edge, offset) = (corners[(i + 1) % corners.size] - from, spot - from)
    along = (offset.x * edge.x + offset.y * edge.y) / (edge.x * edge.x + edge.y * edge.y)
    if is_same_pixel(spot, from + edge * along.clamp(0, 1)) { return true }
  }

  false
}

test "each block is drawn with the shape that the survey gives it" (site: Site) {
  found = Assessment(site.survey())
  stones = between(svg(found), `stroke-width="0.8">`, "</g>")
  drawn = stones.split_text("<polygon").map(stone => Text(stone))[1..]
  blocks = plain_blocks(found.survey)
  expect drawn.size == blocks.size
  for block, corners in blocks {
    expected = corners.map(((x, y)) => Frame(found).pixel(Spot { x: F64(x), y: F64(y) }))
    outline = read_points(between(drawn[block], "points='", "'"))
    expect expected.all(spot => is_on_outline(spot, outline))
    expect outline.all(spot => is_on_outline(spot, expected))
  }
}

test "each panel marks its own failures, and the line at collapse runs through its hinges" (
  site: Site,
) {
  found = Assessment(site.survey())
  var listed = [found.today, found.proposed].map(verdict => match verdict {
    :stands(_, _) => List<Failure>()
    :falls(failures) => failures
  })

  if found.collapse is :at(_, failures) { listed.push(failures) }
  panels = svg(found).split_text("<svg x=").map(panel => Text(panel))[1..]
  expect panels.size == listed.size
  for at, panel in panels {
    expected = listed_marks(listed[at], found.survey)
    drawn = panel.split_text("<rect").map(mark => Text(mark))[1..]
    expect drawn.size == expected.size
    for i, mark in expected {
      centre = Spot {
        x: number(between(drawn[i], ` x="`, `"`)) + 5,
        y: number(between(drawn[i], ` y="`, `"`)) + 5,
      }

      expect is_same_pixel(centre, Frame(found).pixel(Spot { x: mark.x, y: mark.y }))
      expect between(drawn[i], "<title>", "<") == mark.name
      expect between(drawn[i], `"stroke">`, "<") == match mark.mode {
        :hinges_inner | :hinges_outer => "hinge"
        :slides => "slides"
        :opens => "comes apart"
      }

      if at == 2 and mark.mode is :hinges_inner | :hinges_outer {
        expect read_points(between(panel, `<polyline points="`, `"`))
          .any(spot => is_same_pixel(spot, centre))
      }
    }
  }
}

fn last_panel(drawn: Str) -> Text { drawn.split_text("<svg x=").last() else panic("it has one") }

test "the weakest movable load adds the panel that a survey with it in its worst place ends with" {
  arch = Survey {
    ..semicircle(2, 0.3, 12),
    existing_loads: [post(1, 0.1)],
    proposed_loads: [post(-1, 0.2)],
  }

  load = each(bath(-2, 2, 5), guests(-2, 2, 5))

  // The first has no worst place, the second is lighter, and the last ties.
  found =
    Assessment(Survey { ..arch, movable_loads: [bath(2.1, 2.15, 9), bath(-2, 2, 1), load, load] })
  :at(place, _, _) = found.worst[2] else panic("it has a worst place")
  expect found.worst[0] is :out_of_reach and svg(found).count("<svg x=") == 4
  expect last_panel(svg(found))
    == last_panel(svg(Assessment(by_hand(arch, load, place))))
      .replace(`"1000"`, `"1500"`)
      .replace("the proposed loads", "movable load 3")
}

test "the drawing is as before if no movable load has a worst place" {
  arch = each(flat(), semicircle(2, 0.1, 12))
  expect svg(Assessment(Survey { ..arch, movable_loads: [bath(0, 2, 1)] })) == svg(Assessment(arch))
}

// Whether two different words are written over each other. A letter is about 6 pixels by 11.
fn has_covered_word(panel: Str) -> Bool {
  labels = panel.split_text("</rect>")
    .map(label => Text(label))[1..]
    .map(
      label => (
        number(between(label, ` x="`, `"`)),
        number(between(label, ` y="`, `"`)),
        Text(between(label, `"stroke">`, "<")),
      )
    )

  labels.any(((x1, y1, one)) => labels.any(((x2, y2, other)) => {
    one != other and (x1 - x2).abs() < F64(3 * (one.size + other.size)) and (y1 - y2).abs() < 11
  }))
}

test "a hinge's label isn't covered where the bed beside it slides" {
  drawn = svg(Assessment(Survey {
    ..flat(),
    outer: [(0, 0.3), (2, 0.3), (4, 0.3)],
    right_pier: [Bed { level: 0, inner: 4, outer: 4.4 }],
  }))

  expect drawn.contains(">hinge<") and drawn.contains(">slides<")
  expect not has_covered_word(drawn)
}

type Near = Int where 0 <= it <= 600

test "marks that are crowded together can all be seen" (crowd: [(Mode, Near, Near); 5]) {
  marks = crowd.map(((mode, x, y)) => Mark {
    mode,
    joint_name: "joint",
    spot: Spot { x: F64(x), y: F64(y) },
    away: Spot {
      x: 0,
      y: if mode is :hinges_inner { -1 } else if mode is :hinges_outer { 1 } else { 0 },
    },
  })

  panel = draw_scene(Scene { title: "", loads: [], marks }, Frame(Assessment(gable()))).xml()
  expect panel.count("</rect>") == marks.size and not has_covered_word(panel)
  expect panel.split_text("<rect").list()[1..].all(mark => between(mark, `fill="`, `"`) == "none")
}
