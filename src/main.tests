// These tests run the real main on a simulated machine. They're grouped by subject.
import server/scenarios { CommandResult, read_file, run_command, write_file }
import ./samples { gable_json, half_gable_json, passage_json }

fn with_tool(scene: fn()) {
  scenarios.run(main, autostart: false, files: [("gable.json", gable_json)], scene)
}

// Runs the command on the gable's survey, with one change.
fn run_changed(from: Str, to: Str) -> CommandResult {
  run_command("-", input: gable_json.replace(from, to))
}

fn refused(message: Str) -> CommandResult {
  CommandResult { exit_code: 2, stderr: "thrust: {message}\n" }
}

// Each case is a survey, and all that the command prints for it.
const cases = embed "cases/"

fn case_file(name: Str) -> Text {
  (_, contents) = cases.first_where(file => file.0 == name) else panic("there's no case {name}")
  contents.utf8() else panic("{name} isn't text")
}

fn check_case(name: Str, exit_code: u8, command: Str = "-") {
  with_tool(() => {
    expect run_command(command, input: case_file("{name}.json"))
      == CommandResult { exit_code, stdout: case_file("{name}.txt") }
  })
}

// --- Verdicts and exit codes ---

test "a survey is read from a file or standard input" with scenarios {
  with_tool(() => {
    found = Assessment(survey.parse(gable_json))
    expect run_command("gable.json")
      == CommandResult { stdout: "{report.text(found)}\n{sketch.text(found)}" }
    expect run_command("-", input: gable_json) == run_command("gable.json")
    expect run_command("x") == refused(`"x": no such file or folder`)
  })
}

test "an arch that falls, today or under the new loads, exits with 1" with scenarios {
  with_tool(() => {
    expect run_changed(`"friction": 1`, `"friction": 0.2`).exit_code == 1
    expect run_changed(`"friction": 1`, `"friction": 0.245`).exit_code == 1
  })
}

test "a thin ring falls today, and another way with the proposed post" with scenarios {
  check_case("thin_ring", exit_code: 1)
}

test "an arch that falls today has no collapse load, though the proposed loads steady it"
    with scenarios {
  check_case("steadied_gable", exit_code: 1)
}

test "a level row has no greatest push, so its tables show a sample line" with scenarios {
  check_case("level_row", exit_code: 0, command: "- --details")
}

test "a symmetric arch of any width has hinges on both sides, and its ties go to the left"
    with scenarios {
  check_case("six_hinges", exit_code: 0)
}

// --- Refusals of any survey ---

test "a bad survey is refused with its reason" with scenarios {
  with_tool(() => {
    expect run_changed("[2, 2], [3, 3]", "[3, 3], [2, 2]")
      == refused("joint 3 is out of order: it must come after joint 2 on both outlines")
    expect run_changed("[2, 3]", "[2, 1]") == refused(
      "the inner outline from (0.000, 0.000) to (2.000, 2.000) crosses or touches "
        + "the outer outline from (-1.000, 0.000) to (2.000, 1.000)"
    )
  })
}

test "the passage is refused if its outlines cross, or two joints are swapped" with scenarios {
  with_tool(() => {
    expect run_command("-", input: passage_json.replace("[1.287, 3.485]", "[1.287, 3.9]"))
      == refused(
        "the inner outline from (0.877, 3.364) to (1.287, 3.900) crosses or touches "
          + "the outer outline from (0.752, 3.637) to (1.244, 3.782)"
      )
    expect run_command("-", input: passage_json.replace("[4, 4], [5, 5]", "[5, 5], [4, 4]"))
      == refused("joint 5 is out of order: it must come after joint 4 on both outlines")
  })
}

test "each fault in the stonework has its own message" with scenarios {
  with_tool(() => {
    joints = `"joints": [[1, 1], [2, 2], [3, 3]]`
    expect run_changed(joints, `"joints": [[1, 1]]`)
      == refused("an arch needs at least two joints, one at each springing")
    expect run_changed("[3, 3]]", "[3, 4]]")
      == refused("joint 3 names a point that its outline doesn't have")
    expect run_changed(", [3, 3]]", "]")
      == refused("the first and last joints must join the ends of the outlines")
    expect run_changed("[4, 0]", "[0, 0]")
      == refused("each outline must run from the left springing to the right")
    expect run_changed("[2, 3]", "[2, 2]")
      == refused("the outlines pass through (2.000, 2.000) twice")

    bed = `{ "level": 0, "inner": 0, "outer": -1 }`
    expect run_changed(joints, `"left_pier": [` + "{bed}], {joints}")
      == refused("left pier joint 1 is out of order: it must be below the springing")
    expect run_changed(joints, `"left_pier": [` + "{bed}, {bed}], {joints}")
      == refused("left pier joint 2 is out of order: it must be above the one before")

    hook = gable_json
      .replace("[[0, 0], [2, 2], [4, 0]]", "[[3, 5], [-1, 2], [5, 0]]")
      .replace("[[-1, 0], [2, 3], [5, 0]]", "[[3, 4], [0, 2], [5, 1]]")
    expect run_command("-", input: hook) == refused(
      "the inner outline from (3.000, 5.000) to (-1.000, 2.000) "
        + "curls over the arch's back, where the loads rest"
    )
  })
}

test "bad numbers, unknown names and misplaced loads are refused" with scenarios {
  with_tool(() => {
    expect run_changed(`"x": 1`, `"x": 6`)
      == refused(`the load "post" must lie over the masonry, which runs from x = -1.000 to 5.000`)
    expect run_changed(`"force": 10`, `"force": -10`)
      == refused(`"proposed_loads[0].force": must be more than 0 and at most 1000000`)
    expect run_changed("proposed_loads", "proposed_load")
      == refused("line 6: proposed_load isn't allowed here. Did you mean proposed_loads?")
  })
}

// --- The shapes of piers ---

test "piers that are set back have top blocks too light to hold the partition" with scenarios {
  with_tool(() => {
    outcome = run_command("- --details", input: case_file("set_back_piers.json"))
    top_blocks = outcome.stdout.lines().filter(line => line.contains("pier block 2"))
    expect top_blocks.map(line => line.words().get(4) == "13.20") == [true, true]
    expect outcome.exit_code == 1 and outcome.stdout.contains("which is 0.972 times")
  })
}

test "piers that stand proud have top blocks heavy enough to hold it" with scenarios {
  check_case("proud_piers", exit_code: 0)
}

test "a pier that's set back behind the whole of its springing is refused" with scenarios {
  with_tool(() => {
    input = gable_json
      .replace("[-1, 0]", "[-1, -0.3]")
      .replace(`"joints"`, `"left_pier": [{ "level": -2, "inner": -1.1, "outer": -2 }], "joints"`)
    expect run_command("-", input: input) == refused(
      "the inner outline from (-1.100, -0.301) to (0.000, 0.000) crosses or touches "
        + "the outer outline from (-2.000, -0.300) to (-1.000, -0.300)"
    )
  })
}

// --- Movable loads ---

fn with_movable(source: Str, fields: Str) -> Text {
  source.replace(`"joints"`, `"movable_loads": [{ "name": "tin\nbath", ` + fields + ` }], "joints"`)
}

test "guests and a bath each have a worst place, and the weaker is sketched" with scenarios {
  check_case("guests_and_bath", exit_code: 0)
}

test "a post is worst a millimetre short of a joint, with no loads proposed" with scenarios {
  check_case("movable_posts", exit_code: 1)
}

test "books bring a wider passage down, and a stove is worst at the end of its range"
    with scenarios {
  check_case("books_and_stove", exit_code: 1)
}

test "a movable load's paragraph comes before the warnings" with scenarios {
  check_case("stores_and_warning", exit_code: 0)
}

test "loads over the piers have no worst place, and leave the sketch alone" with scenarios {
  check_case("no_worst_place", exit_code: 0)
}

test "there's no worst place on an arch that falls with the proposed loads" with scenarios {
  check_case("falls_without_bath", exit_code: 1)
}

test "a movable load that makes the arch fall exits with 1" with scenarios {
  with_tool(() => {
    (force, exit_code) = each(("1", 0), ("10000", 1))
    fields = `"kind": "point", "from": -1, "to": 5, "force": ` + force
    slippery = gable_json.replace(`"friction": 1`, `"friction": 0.4`)
    expect run_command("-", input: with_movable(slippery, fields)).exit_code == exit_code
  })
}

test "an empty list of movable loads changes nothing" with scenarios {
  with_tool(() => {
    expect run_changed(`"joints"`, `"movable_loads": [], "joints"`) == run_command("gable.json")
  })
}

test "a movable load's range is refused as a spread load's is, even if the arch falls"
    with scenarios {
  with_tool(() => {
    arch = gable_json.replace(`"friction": 1`, each(`"friction": 1`, `"friction": 0.2`))
    kind = each(`"kind": "point", "force": 5`, `"kind": "spread", "pressure": 5`)
    off = `the load "tin bath" must lie over the masonry, which runs from x = -1.000 to 5.000`
    backward = `"movable_loads[0]": must have from less than to`
    for (range, message) in [
      (`"from": -1.001, "to": 5`, off),
      (`"from": -1, "to": 5.001`, off),
      (`"from": 1, "to": 1`, backward),
      (`"from": 2, "to": 1`, backward),
    ] {
      expect run_command("-", input: with_movable(arch, "{kind}, {range}")) == refused(message)
    }
  })
}

test "the bath's range can't reach past a shoulder, or be a single place" with scenarios {
  with_tool(() => {
    (range, message) = each(
      (
        `"from": 0, "to": 3.701, "force"`,
        `the load "bath" must lie over the masonry, which runs from x = -0.700 to 3.700`,
      ),
      (`"from": 1, "to": 1, "force"`, `"movable_loads[1]": must have from less than to`),
    )

    input = case_file("guests_and_bath.json").replace(`"from": -0.7, "to": 3.7, "force"`, range)
    expect run_command("-", input: input) == refused(message)
  })
}

test "a movable load's force or pressure has the usual limits" with scenarios {
  with_tool(() => {
    (kind, field) = each(("point", "force"), ("spread", "pressure"))
    amount = each("0", "1000000.001")
    fields = "\"kind\": \"{kind}\", \"from\": 0, \"to\": 1, \"{field}\": {amount}"
    expect run_command("-", input: with_movable(gable_json, fields))
      == refused("\"movable_loads[0].{field}\": must be more than 0 and at most 1000000")
  })
}

// --- Half surveys ---

test "half a survey is answered as the whole is, tables and drawing included" with scenarios {
  with_tool(() => {
    expect run_command("- --details --drawing half.svg", input: half_gable_json())
      == run_command("gable.json --details --drawing whole.svg")
    expect read_file("half.svg") == drawing.svg(Assessment(survey.parse(gable_json)))
  })
}

test "half of the passage has a keystone, and proposed loads over the whole arch" with scenarios {
  check_case("half_passage", exit_code: 0)
}

test "a half with a crown joint has its existing loads on both sides of the tables" with scenarios {
  check_case("half_crown_joint", exit_code: 0, command: "- --details")
}

test "half of a pointed arch has a movable load on its right" with scenarios {
  check_case("half_pointed", exit_code: 0)
}

test "a half survey may have an empty right pier, but no beds in it" with scenarios {
  with_tool(() => {
    half = case_file("half_passage.json").replace(`"fill"`, `"right_pier": [], "fill"`)
    expect run_command("-", input: half) == CommandResult { stdout: case_file("half_passage.txt") }

    foot = `{"level": 0, "inner": 3, "outer": 3.7}`
    beds = each(foot, foot + `, {"level": 1, "inner": 3, "outer": 3.7}`)
    expect run_command("-", input: half.replace("[]", "[{beds}]")) == refused(
      "a survey with a centre_line can't list beds in right_pier: it's the reflection of left_pier"
    )
  })
}

test "a half's proposed load can't reach past the reflected shoulder" with scenarios {
  with_tool(() => {
    half = case_file("half_passage.json")
    expect run_command("-", input: half.replace(`"to": 3.7`, `"to": 3.701`)) == refused(
      `the load "guest room floor" must lie over the masonry, which runs from x = -0.700 to 3.700`
    )
  })
}

test "the centre line and the reflections have a coordinate's limits" with scenarios {
  with_tool(() => {
    (centre, message) = each(
      ("10000.001", `"centre_line": must be -10000 to 10000`),
      ("-10000.001", `"centre_line": must be -10000 to 10000`),
      ("5000", "the reflection of x = -1.000 in the centre_line must be -10000 to 10000"),
      ("-5000", "the reflection of x = 2.000 in the centre_line must be -10000 to 10000"),
    )

    input = half_gable_json().replace(`"centre_line": 2`, `"centre_line": ` + centre)
    expect run_command("-", input: input) == refused(message)
  })
}

fn with_existing(source: Str, fields: Str) -> Text {
  source.replace(`"joints"`, `"existing_loads": [{ ` + fields + ` }], "joints"`)
}

test "a post on a half's centre line counts once" with scenarios {
  with_tool(() => {
    post = `"kind": "point", "name": "post", "x": 1.5, "force": 6`
    outcome = run_command("-", input: with_existing(case_file("half_passage.json"), post))
    expect outcome.exit_code == 0 and outcome.stdout.contains("which is 1.749 times")
  })
}

test "paving that's centred on a half's centre line counts once" with scenarios {
  check_case("half_paving", exit_code: 0)
}

test "other paving that crosses the centre line is refused by name" with scenarios {
  with_tool(() => {
    paving = `"kind": "spread", "name": "paving", "from": -0.7, "to": 1.501, "pressure": 4`
    expect run_command("-", input: with_existing(case_file("half_passage.json"), paving))
      == refused(
        `the existing load "paving" crosses the centre_line: it must end there, or be centred on it`
      )
  })
}

// --- Warnings ---

test "all five kinds of warning come in one paragraph, in order" with scenarios {
  with_tool(() => {
    input = gable_json
      .replace(`"x": 1`, `"x": 2`)
      .replace(`"joints"`, `"right_pier": [{ "level": -2, "inner": 4.1, "outer": 6 }], "joints"`)
    expect run_command("-", input: input).stdout.contains("""
      Check the survey:
        arch block 1 turns by more than 30 degrees. Is a joint missing?
        arch block 2 turns by more than 30 degrees. Is a joint missing?
        left side springs from solid ground. Is a pier or the centre line missing?
        right pier has no bed within 1 m of the springing. Is one missing?
        right pier is set back. List a bed 1 mm under the springing.
        proposed load 1 is between arch block 1 and arch block 2. Try it 1 mm to the left.

      Forces are for
      """)
  })
}

test "an arch that falls is warned of too, by a block, a pier and both lists of loads"
    with scenarios {
  check_case("falls_with_warnings", exit_code: 1)
}

test "the passage with only four joints has a warning for each block" with scenarios {
  check_case("four_joints", exit_code: 0)
}

test "a millimetre takes a block past 30 degrees" with scenarios {
  check_case("near_30_degrees", exit_code: 0)
}

test "piers that are entered by their feet alone are warned of" with scenarios {
  check_case("pier_feet", exit_code: 0)
}

test "piers that are set back are warned of" with scenarios {
  check_case("set_back_piers", exit_code: 1)
}

test "a missing left pier is warned of before the right one's bed" with scenarios {
  check_case("no_left_pier", exit_code: 0)
}

test "a half that lacks its centre line is warned of" with scenarios {
  check_case("no_centre_line", exit_code: 0)
}

test "a post over a joint is warned of, and still goes to the right" with scenarios {
  check_case("post_over_joint", exit_code: 0)
}

test "a spread load, and posts at the far edges or beside a joint, get no warning" with scenarios {
  check_case("no_warning", exit_code: 0)
}

test "a reflected post over a joint is warned of by its own number, and names the entered one"
    with scenarios {
  check_case("half_posts", exit_code: 1)
}

test "a reflection names its own load, though one before that has no reflection" with scenarios {
  check_case("half_centre_post", exit_code: 0)
}

test "a post on a half's crown joint gets its whole's advice" with scenarios {
  check_case("half_crown_post", exit_code: 0)
}

// --- Saving the drawing ---

test "the drawing is saved, but never over the survey" with scenarios {
  with_tool(() => {
    expect run_command("gable.json --drawing gable.svg") == run_command("gable.json")
    expect read_file("gable.svg") == drawing.svg(Assessment(survey.parse(gable_json)))
    expect run_command("gable.json --drawing ./gable.json")
      == refused("the drawing would overwrite a survey")
    expect read_file("gable.json") == gable_json
    expect run_command("gable.json --drawing missing/gable.svg").exit_code == 3
  })
}

test "the passage's survey is left as it was, if the drawing is given its name" with scenarios {
  with_tool(() => {
    write_file("passage.json", passage_json)
    expect run_command("passage.json --drawing passage.json")
      == refused("the drawing would overwrite a survey")
    expect read_file("passage.json") == passage_json
  })
}

test "the drawing isn't saved over a survey that came by standard input" with scenarios {
  with_tool(() => {
    outcome = run_command("- --drawing gable.json", input: gable_json)
    expect read_file("gable.json") == gable_json
    expect outcome.exit_code == 2
  })
}

// This is what the shell makes of `thrust --drawing *.json`.
test "the drawing isn't saved over another survey" with scenarios {
  with_tool(() => {
    write_file("east.json", gable_json)
    outcome = run_command("--drawing east.json gable.json")
    expect read_file("east.json") == gable_json
    expect outcome.exit_code == 2
  })
}

test "the drawing replaces an old drawing, but no survey, however it's named" with scenarios {
  with_tool(() => {
    command = each(
      "gable.json --drawing kept",
      "- --drawing kept",
      "kept --drawing kept",
      "./kept --drawing kept",
    )

    // The last two aren't finished, and are just as costly to lose.
    start = each("", "\n  ", "\u{feff}")
    kept =
      start + each(gable_json, gable_json.replace("width", "widht"), gable_json.first_bytes(40))
    write_file("kept", kept)
    expect run_command(command, input: gable_json).exit_code == 2
    expect read_file("kept") == kept

    write_file("old.svg", each("", "<svg></svg>"))
    expect run_command("gable.json --drawing old.svg").exit_code == 0
    expect read_file("old.svg") == drawing.svg(Assessment(survey.parse(gable_json)))
  })
}
