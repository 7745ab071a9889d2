import ./linear { Vector }
import ./samples { bath, flat, gable, guests, post, semicircle }
import ./simplex { maximize }
import ./sites { Corner, PlainJoint, Site, crossings, plain_blocks, plain_joints }
import ./statics { Mode }
import ./survey { Force, Load, Metres, MovablePoint, Stone, Survey }
import ./weight { specks_per_newton }

fn overloaded_gable() -> Survey {
  Survey {
    ..gable(),
    stone: Stone { unit_weight: 20, friction: 0.4 },
    proposed_loads: [post(1.5, 100), post(2.5, 100)],
  }
}

test "the report gives each verdict, the pushes and the collapse load" {
  report = text(Assessment(overloaded_gable()))
  expect report.starts_with("""
    Today, the arch STANDS.
      Least outward push:    12.22 kN
      Greatest outward push: 20.00 kN

    With the proposed 200.00 kN, the arch FALLS. One way that it can give:
    """)
  expect report.contains("""
    Collapse load: 155.55 kN, which is 0.777 times the proposed loads.
      arch joint 1  hinges on its inner edge, at (0.000, 0.000)
      arch joint 1  slides
      arch joint 2  hinges on its outer edge, at (2.000, 3.000)
      arch joint 3  hinges on its inner edge, at (4.000, 0.000)
      arch joint 3  slides
      Caution: an arch that fails by sliding may give way under less than this.
    """)
}

test "the report says why a figure is missing" {
  expect text(Assessment(gable())).contains("No loads are proposed")

  wedged = text(Assessment(Survey { ..flat(), proposed_loads: [post(1, 1)] }))
  expect wedged.contains("Greatest outward push: no limit short of crushing")
  expect wedged.contains("Collapse load: no multiple of the proposed loads")

  slippery = Survey { ..overloaded_gable(), stone: Stone { unit_weight: 20, friction: 0.1 } }
  expect text(Assessment(slippery)).contains("Collapse load: none can be given")
}

test "a movable load's paragraph says why it has no worst place" {
  wedged =
    paragraphs(Assessment(Survey { ..flat(), movable_loads: [guests(0, 4, 1), bath(0, 4, 1)] }))
  reason = "has no worst place, since no multiple of it makes the arch hinge or slide."
  expect wedged[1..3] == ["Movable load 1 (guests) {reason}", "Movable load 2 (bath) {reason}"]

  fallen = paragraphs(Assessment(Survey { ..overloaded_gable(), movable_loads: [bath(0, 4, 1)] }))
  expect fallen[3] == "Movable load 1 (bath) has no worst place, since the arch falls without it."
}

test "the arch stands under a movable load with a factor of exactly 1, and falls under more" {
  // At x = 1, the least push is 11 + P / 6, and the right foot can hold 0.25 (45 + P / 4).
  arch = Survey { ..gable(), stone: Stone { unit_weight: 18, friction: 0.25 } }
  (force, verdict, factor) = each((Force(2.4), "STANDS", "1.000"), (Force(2.401), "FALLS", "0.999"))
  found = Assessment(Survey { ..arch, movable_loads: [bath(-1, 0, 1), bath(0, 1, force)] })
  expect found.carries_movable_loads() == (verdict == "STANDS")
  expect paragraphs(found)[2].starts_with("""
    Movable load 2 (bath) is worst at x = 1.000, where the arch {verdict}.
      Collapse load: 2.40 kN, which is {factor} times the load.
    """)
}

test "each control character in a movable load's name is shown as a space" {
  load = MovablePoint { name: "a\r\nb\u{0}\u{1b}~\u{7f}\u{9f}\u{a0}é", from: 0, to: 1, force: 1 }
  slippery = Survey { ..gable(), stone: Stone { unit_weight: 20, friction: 0.4 } }
  expect text(Assessment(Survey { ..slippery, movable_loads: [:point(load)] }))
    .contains("Movable load 1 (a  b  ~  \u{a0}é) is worst")
}

// The paragraphs on today, the proposed loads and collapse.
fn paragraphs(found: Assessment) -> List<Text> {
  text(found).split_text("\n\n").map(paragraph => Text(paragraph))
}

fn written(at: Corner) -> Text { "({Metres.units(at.0)}, {Metres.units(at.1)})" }

// Reads a paragraph's list as the surveyor would, by looking each name and point up in the survey.
fn read_list(paragraph: Str, survey: Survey) -> List<Failure> {
  joints = plain_joints(survey)
  paragraph.lines().filter(line => line.contains(" joint ")).map(line => {
    (name, some(rest)) = line.trim().cut_text("  ") else panic("a row has two columns")
    joint = joints.find_where(each => each.name == name) else panic("no joint is named {name}")
    wordings: List<(Mode, Text)> = [
      (:hinges_inner, "hinges on its inner edge, at {written(joints[joint].inner)}"),
      (:hinges_outer, "hinges on its outer edge, at {written(joints[joint].outer)}"),
      (:slides, "slides"),
      (:opens, "comes apart"),
    ]

    (mode, _) = wordings.first_where(((_, words)) => words == rest.trim())
      else panic("this isn't true of the survey: {line}")
    Failure { joint, mode }
  })
}

fn figure_after(label: Str, paragraph: Str) -> F64 {
  (_, some(rest)) = paragraph.cut_text(label) else panic("there's no {label}")
  rest.trim().cut(' ').0.to_float() else panic("no number follows {label}")
}

fn is_printed_as(extreme: Extreme, label: Str, paragraph: Str) -> Bool {
  if not extreme.is_limit {
    return paragraph.replace("    ", " ").contains("{label} no limit")
  }

  specks = extreme.line.a.divide_to_float(extreme.line.scale) else return false
  (figure_after(label, paragraph) - specks / F64(1000 * specks_per_newton)).abs() <= 0.005_001
}

test "each verdict is printed with its own pushes, or its own joints" (site: Site) {
  found = Assessment(site.survey())
  for stage, verdict in [found.today, found.proposed] {
    paragraph = paragraphs(found)[stage]
    expect paragraph.starts_with(if stage == 0 { "Today" } else { "With the proposed" })
    expect paragraph.contains("STANDS") == (verdict is :stands(_, _))
    expect paragraph.contains("FALLS") == (verdict is :falls(_))
    match verdict {
      :stands(least, greatest) => {
        expect is_printed_as(least, "Least outward push:", paragraph)
        expect is_printed_as(greatest, "Greatest outward push:", paragraph)
      }
      :falls(failures) => expect read_list(paragraph, found.survey) == failures
    }
  }
}

test "the collapse load is printed rounded down, with its joints" (site: Site) {
  found = Assessment(site.survey())
  paragraph = paragraphs(found)[2]
  expect paragraph.contains("none can be given") == (found.collapse is :already)
  expect paragraph.contains("no multiple") == (found.collapse is :out_of_reach)
  :at(line, failures) = found.collapse else return

  factor = line.d.divide_to_float(line.scale) else panic("a line's scale is positive")
  floor_mm = (site.places[2] - site.places[3]).abs() + 1
  load = factor * (30 + 5 * 1.5 * F64(floor_mm) / 1000)
  expect -1e-6 < factor - figure_after("which is", paragraph) < 0.001_001
  expect -1e-6 < load - figure_after("Collapse load:", paragraph) < 0.010_001
  expect not failures.is_empty() and read_list(paragraph, found.survey) == failures
  expect paragraph.contains("Caution") == paragraph.contains("slides")
}

// The ways that a joint can move as it fails. Each is the shift across, the shift up and the turn
// that it gives to the stone on one side, which is the work that it takes from each part of a
// thrust.
fn movements(joint: PlainJoint, mode: Mode, friction: Int) -> List<Vector> {
  ((x1, y1), (x2, y2)) = (joint.inner, joint.outer)
  turns = [Vector(-y1, x1, -1, 0, 0), Vector(y2, -x2, 1, 0, 0)]
  (dx, dy) = (x2 - x1, y2 - y1)
  slips =
    [1000, -1000].map(way => Vector(friction * dy + way * dx, way * dy - friction * dx, 0, 0, 0))
  match mode {
    :hinges_inner => [turns[0]]
    :hinges_outer => [turns[1]]
    :slides => slips
    :opens => slips + turns
  }
}

// Whether the joints can all move at once, each the way that's listed, while both feet stay put. By
// Farkas's lemma, a movement can take part if no thrust works on it without working against
// another.
fn is_mechanism(failures: [Failure], survey: Survey) -> Bool {
  joints = plain_joints(survey)
  ways = failures.map(
    failure => movements(joints[failure.joint], failure.mode, survey.stone.friction.units)
  )
  all = ways.join([])
  not failures.is_empty()
    and ways.all(own => own.any(movement => maximize(all, movement) is :best(_)))
}

test "four hinges only make a mechanism if they turn the right ways" {
  survey = semicircle(2, 0.3, 12)
  four = [(0, Mode.hinges_inner), (4, :hinges_outer), (8, :hinges_inner), (12, :hinges_outer)].map(
    ((joint, mode)) => Failure { joint, mode }
  )
  expect is_mechanism(four, survey)
  expect not is_mechanism(four[1..], survey)
  expect not is_mechanism(four[..3] + [Failure { joint: 12, mode: :hinges_inner }], survey)
}

test "every joint that's listed for a fall or a collapse takes part in the movement" (site: Site) {
  found = Assessment(site.survey())
  for paragraph in paragraphs(found) {
    if paragraph.contains("FALLS") or paragraph.contains("times the proposed") {
      expect is_mechanism(read_list(paragraph, found.survey), found.survey)
    }
  }
}

fn degrees(joint: PlainJoint) -> F64 {
  F64(joint.outer.1 - joint.inner.1).atan2(F64(joint.outer.0 - joint.inner.0)).to_degrees()
}

fn plain_stone_warnings(survey: Survey) -> Text {
  arch = plain_joints(survey).filter(joint => joint.name.starts_with("arch"))
  var lines = ""
  for number in 1..arch.size {
    if 30 < (degrees(arch[number]) - degrees(arch[number - 1])).abs() < 330 {
      lines.add("  arch block {number} turns by more than 30 degrees. Is a joint missing?\n")
    }
  }

  piers = [("left", survey.left_pier, arch[0]), ("right", survey.right_pier, arch[arch.size - 1])]
  has_pier = plain_joints(survey).any(joint => joint.name.contains("pier"))
  for (side, beds, springing) in piers {
    if has_pier and beds.is_empty() {
      lines.add("  {side} side springs from solid ground. Is a pier or the centre line missing?\n")
    }

    ends = [springing.inner, springing.outer]
    if not beds.is_empty() and beds.all(bed => ends.all(end => end.1 - bed.level.units > 1000)) {
      lines.add("  {side} pier has no bed within 1 m of the springing. Is one missing?\n")
    }

    // A Site's passage runs through x = 0.
    if beds.last() is some(top)
        and top.inner.units.abs() > springing.inner.0.abs()
        and ends.all(end => end.1 - top.level.units > 1) {
      lines.add("  {side} pier is set back. List a bed 1 mm under the springing.\n")
    }
  }

  lines
}

// The name of the first block that a plumb line meets as it's let down at x.
fn block_on_top(survey: Survey, x: F64) -> Text {
  names = List.filled_by(survey.left_pier.size, i => "left pier block {i + 1}")
    + List.filled_by(survey.joints.size - 1, i => "arch block {i + 1}")
    + List.filled_by(survey.right_pier.size, i => "right pier block {i + 1}").reversed()
  tops = plain_blocks(survey).map(corners => crossings(corners, x).last() else -F64.infinity())
  names[tops.find_max_by(top => top) else panic("there's a block")]
}

fn plain_load_warnings(list: Str, loads: [Load], survey: Survey) -> Text {
  var lines = ""
  for i, load in loads {
    :point(point) = load else continue
    x = F64(point.x.units)
    (left, right) = (block_on_top(survey, x - 0.5), block_on_top(survey, x + 0.5))
    if left != right {
      lines.add("  {list} load {i + 1} is between {left} and {right}. Try it 1 mm to the left.\n")
    }
  }

  lines
}

test "the warnings match a protractor and a plumb line, with a post on every corner" (site: Site) {
  var survey = site.survey()
  top_beds = [survey.left_pier.last(), survey.right_pier.last()].filter_map(bed => bed?.outer)
  var back = (survey.outer.map(((x, _)) => x) + top_beds).sorted()
  back.dedup()
  posts = back[1..back.size - 1].map(x => post(x, 0.1))
  survey.existing_loads.extend(posts)
  survey.proposed_loads.extend(posts.reversed())
  expected = plain_stone_warnings(survey)
    + plain_load_warnings("existing", survey.existing_loads, survey)
    + plain_load_warnings("proposed", survey.proposed_loads, survey)

  // Posts at the far edges add no warning, even above a battered back.
  survey.proposed_loads.extend([post(back[0], 0.1), post(back[back.size - 1], 0.1)])
  rest = paragraphs(Assessment(survey))[3..].join("\n\n")
  paragraph: Text = if expected.is_empty() { "" } else { "Check the survey:\n{expected}\n" }
  expect rest.cut_text("Forces are for a width of").0 == paragraph
}
