// These tests run the real main on a simulated machine.
import server/scenarios { CommandResult, run_command }

const gable = """
  \{
    "width": 1,
    "stone": \{ "unit_weight": 20, "friction": 1 },
    "inner": [[0, 0], [2, 2], [4, 0]],
    "outer": [[-1, 0], [2, 3], [5, 0]],
    "joints": [[1, 1], [2, 2], [3, 3]]
  }
  """

fn with_tool(scene: fn()) {
  scenarios.run(main, autostart: false, files: [("gable.json", gable)], scene)
}

// Runs the command on the gable's survey, with one change.
fn run_changed(from: Str, to: Str) -> CommandResult {
  run_command("-", input: gable.replace(from, to))
}

fn refused(message: Str) -> CommandResult {
  CommandResult { exit_code: 2, stderr: "thrust: {message}\n" }
}

test "a survey is read from a file or standard input" with scenarios {
  with_tool(() => {
    expect run_command("gable.json") == CommandResult { stdout: "2 blocks\n" }
    expect run_command("-", input: gable) == run_command("gable.json")
    expect run_command("x") == refused(`"x": no such file or folder`)
  })
}

test "a bad survey is refused with its reason" with scenarios {
  with_tool(() => {
    expect run_changed("[2, 2], [3, 3]", "[3, 3], [2, 2]")
      == refused("joint 3 is out of order: it must come after joint 2 on both outlines")
    expect run_changed("[2, 3]", "[2, 1]") == refused(
      "the inner outline from (0.000, 0.000) to (2.000, 2.000) crosses or touches "
        + "the outer outline from (-1.000, 0.000) to (2.000, 1.000)"
    )
  })
}
