import ./assessment { Assessment }
import ./details
import ./drawing
import ./mirrors { Halvable }
import ./report
import ./samples { bath, floor, gable, guests, metres, post }
import ./sketch
import ./survey { Fill, Metres, Stone }

fn whole_survey(entered: Survey) -> Survey { Whole(entered).survey }

fn half_gable() -> Survey {
  Survey {
    ..gable(),
    centre_line: 2,
    inner: [(0, 0), (2, 2)],
    outer: [(-1, 0), (2, 3)],
    joints: [(1, 1), (2, 2)],
  }
}

test "a survey with no centre line is left as it is" (entered: Survey) {
  whole = Survey { ..entered, centre_line: none }
  expect whole_survey(whole) == whole
}

test "a last joint along the centre line is the crown joint" {
  expect whole_survey(half_gable()) == gable()
}

test "a keystone spans the middle, even if it's the only block" {
  expect whole_survey(Survey { ..half_gable(), joints: [(1, 1)] })
    == Survey { ..gable(), joints: [(1, 1), (3, 3)] }
}

test "a last point that's a millimetre short of the centre line isn't shared" {
  expect whole_survey(Survey { ..half_gable(), centre_line: 2.001 }) == Survey {
    ..gable(),
    inner: [(0, 0), (2, 2), (2.002, 2), (4.002, 0)],
    outer: [(-1, 0), (2, 3), (2.002, 3), (5.002, 0)],
    joints: [(1, 1), (2, 2), (3, 3), (4, 4)],
  }
}

test "one outline may have a crown where the other has none" {
  half = Survey {
    ..half_gable(),
    inner: [(0, 0), (1, 1)],
    outer: [(-1, 0), (-0.5, 1), (0, 2), (2, 3)],
    joints: [(1, 1), (2, 3)],
  }

  expect whole_survey(half) == Survey {
    ..gable(),
    inner: [(0, 0), (1, 1), (3, 1), (4, 0)],
    outer: [(-1, 0), (-0.5, 1), (0, 2), (2, 3), (4, 2), (4.5, 1), (5, 0)],
    joints: [(1, 1), (2, 3), (3, 5), (4, 7)],
  }
}

test "the right pier reflects the left, from its foot up" {
  left_pier: List<Bed> = [
    Bed { level: -3, inner: 0.5, outer: -3 },
    Bed { level: -1, inner: 0, outer: -2 },
  ]

  expect whole_survey(Survey { ..half_gable(), left_pier }) == Survey {
    ..gable(),
    left_pier,
    right_pier: [Bed { level: -3, inner: 3.5, outer: 7 }, Bed { level: -1, inner: 4, outer: 6 }],
  }
}

fn existing_loads_for(take existing_loads: List<Load>) -> List<Load> {
  whole_survey(Survey { ..half_gable(), existing_loads }).existing_loads
}

test "existing loads on either side are followed by their reflections, in the same order" {
  expect existing_loads_for([post(0.5, 3), floor(-1, 1, 2), post(4.5, 7)])
    == [post(0.5, 3), floor(-1, 1, 2), post(4.5, 7), post(3.5, 3), floor(3, 5, 2), post(-0.5, 7)]
}

test "an existing load that's its own reflection adds nothing to the list" {
  centred = each(post(2, 3), floor(1, 3, 2))
  expect existing_loads_for([centred, post(1, 3), centred])
    == [centred, post(1, 3), centred, post(3, 3)]
}

test "any other spread may end on the centre line, but not cross it" {
  expect existing_loads_for([floor(1, 2, 2), floor(2, 4, 1)])
    == [floor(1, 2, 2), floor(2, 4, 1), floor(2, 3, 2), floor(0, 2, 1)]

  across = each(floor(1, 2.5, 2), floor(1.999, 3, 2), floor(-10_000, 2.001, 2))
  expect existing_loads_for([across]) fails :load_across_centre("floor")
}

// Millimetres from the half gable's centre line.
type Near = Int where -3 <= it <= 3

// Whether the load stands at this many half millimetres from that line. Only points are at even
// ones.
fn stands_at(load: Load, halves: Int) -> Bool {
  x = 4000 + halves
  match load {
    :point(point) => 2 * point.x.units == x
    :spread(spread) => x % 2 == 1 and 2 * spread.from.units < x < 2 * spread.to.units
  }
}

test "each load stands once at its own places and their reflections, or is refused" (
  places: [(Near, Near); 3],
) {
  entered = places[..each(1..4)].map(((a, b)) => {
    (from, to) = (metres(2000 + min(a, b)), metres(2000 + max(a, b)))
    if a == b { post(from, 3) } else { floor(from, to, 2) }
  })

  is_lopsided = places[..entered.size].any(((a, b)) => a * b < 0 and a != -b)
  whole = existing_loads_for(entered) catch refusal {
    expect is_lopsided and refusal.message().contains(`"floor"`)
    return
  }

  for at in -7..=7 {
    expect whole.count(load => stands_at(load, at))
      == entered.count(load => stands_at(load, at) or stands_at(load, -at))
  }

  expect not is_lopsided
}

test "an existing load that's off the masonry is refused, however far" {
  off = Survey { ..half_gable(), existing_loads: [post(-1.001, 3)] }
  expect Assessment(off) fails :load_off_masonry("post", -1000, 5000)

  far_off = each(post(-10_000, 3), floor(-10_000, 0, 2))
  expect existing_loads_for([far_off]) fails :reflection_out_of_range(_)
}

test "the fill, and proposed and movable loads on either side, stay as they were entered" {
  whole = Survey {
    ..gable(),
    fill: Fill { level: 4, unit_weight: 18 },
    proposed_loads: [post(1, 10), floor(3, 5, 2)],
    movable_loads: [bath(2.5, 5, 1), guests(-1, 1, 2)],
  }

  Survey { centre_line, inner, outer, joints, .. } = half_gable()
  expect whole_survey(Survey { ..whole, centre_line, inner, outer, joints }) == whole
}

test "a joint has to name points of the half that was entered" {
  point = each(Int.min_value(), 0, 3, Int.max_value())
  joint = each((point, 2), (2, point))
  expect whole_survey(Survey { ..half_gable(), joints: [(1, 1), joint] }) fails :no_such_point(2)
}

test "a half is refused for whatever its whole would be" {
  empty = Survey { ..half_gable(), inner: [], outer: [], joints: [] }
  expect Assessment(empty) fails :too_few_joints

  backward = Survey { ..half_gable(), joints: [(2, 2), (1, 1)] }
  expect Assessment(backward) fails :joint_out_of_order(2)

  // These run past the centre line, lie to its right, and give both halves.
  expect Assessment(Survey { ..half_gable(), centre_line: 1.999 }) fails :crossing(_, _)
  expect Assessment(Survey { ..half_gable(), centre_line: -2 }) fails :not_left_to_right
  expect Assessment(Survey { ..gable(), centre_line: 2 }) fails :repeated_point(_)
}

test "a last joint with just one end on the centre line shares it with its reflection" {
  half = each(
    Survey { ..half_gable(), inner: [(0, 0), (1, 2)] },
    Survey { ..half_gable(), outer: [(-1, 0), (1, 3)] },
  )

  expect Assessment(half) fails :joint_out_of_order(3)
}

test "a reflection may reach the limit of a coordinate, but not pass it" {
  far = Survey { ..half_gable(), centre_line: 4999.5 }
  expect whole_survey(far).outer[3].0 == 10_000

  on_pier = Survey { ..far, left_pier: [Bed { level: -1, inner: 0, outer: -1.001 }] }
  expect whole_survey(on_pier) fails :reflection_out_of_range(_)
}

const half_passage_json: Str = embed "cases/half_passage.json"

fn half_passage() -> Survey { survey.parse(half_passage_json) }

test "centred paving counts once, so it's too light to steady a load on the haunch" {
  found = Assessment(Survey {
    ..half_passage(),
    existing_loads: [floor(-0.7, 3.7, 4)],
    proposed_loads: [post(0.238, 77.5)],
  })

  expect not found.stands() and report.text(found).contains("which is 0.996 times")
}

fn half_with_post_at(x: Position) -> Text {
  report.text(Assessment(Survey {
    ..half_passage(),
    stone: Stone { unit_weight: 22, friction: 0.4 },
    existing_loads: [post(x, 6)],
    proposed_loads: [post(2.1, 10)],
  }))
}

test "the advice on a post and its reflection leads to the weaker side" {
  expect half_with_post_at(0.752).contains(
    "  existing load 1 is between arch block 4 and arch block 5. Try it 1 mm to the left.\n"
      + "  existing load 2 is between arch block 7 and arch block 8. "
      + "It reflects load 1: try that 1 mm to the right.\n"
  )
  expect half_with_post_at(0.751).contains("which is 1.555 times")
  expect half_with_post_at(0.753).contains("which is 0.789 times")
}

// Coarse outlines may cross, and then the answer is a refusal.
fn answer(survey: Survey) -> List<Text> {
  found = Assessment(survey) catch refusal { return [refusal.message()] }
  [report.text(found), sketch.text(found), details.text(found), drawing.svg(found)]
}

test "half of a symmetric arch gets the answer of the whole" (arch: Halvable) {
  expect whole_survey(arch.half()) == arch.whole()

  // Only the advice on the post's reflection may differ.
  var expected = answer(arch.whole())
  if expected[0].lines().first_where(line => line.contains("existing load 3")) is some(line) {
    reworded =
      line.replace("Try it 1 mm to the left", "It reflects load 1: try that 1 mm to the right")
    expected[0] = expected[0].replace(line, reworded)
  }

  expect answer(arch.half()) == expected
}

fn number_after(label: Str, line: Str) -> Int? {
  (_, rest) = line.cut_text(label)
  (try rest).words().first()?.trim_suffix(":").to_int()
}

fn post_x(load: Load) -> Position {
  :point(point) = load else panic("only a post is warned of")
  point.x
}

test "following a half's advice moves the load that it warns of to the left" (arch: Halvable) {
  var half = arch.half()
  corners = arch.whole().outer.map(((x, _)) => post(x, 0.1))
  half.existing_loads = [post(arch.x(0), 1)] + half.existing_loads + corners + corners[..3]
  before = whole_survey(half).existing_loads
  for line in answer(half)[0].lines() {
    warned = number_after("existing load", line) else continue
    named = number_after("reflects load", line) else warned
    expect named <= half.existing_loads.size

    var moved = copy half
    step: Metres = if line.ends_with("1 mm to the right.") { 0.001 } else { -0.001 }
    moved.existing_loads[named - 1] = post(post_x(half.existing_loads[named - 1]) + step, 0.1)
    expect post_x(whole_survey(moved).existing_loads[warned - 1])
      == post_x(before[warned - 1]) - 0.001
  }
}
