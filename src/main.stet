// The command: reads a survey, and prints what it finds.
import cli
import io
import json
import system
import ./assessment { Assessment }
import ./details
import ./drawing
import ./refusal { Refusal }
import ./report
import ./sketch
import ./survey
import ./symmetry

// Finds whether a line of thrust fits inside a stone arch and its piers, and what added load would
// make it collapse. Exits with 0 if the arch stands today, with the proposed loads, and with each
// movable load at its worst place, 1 if it doesn't, 2 if the survey is refused, and 3 if the output
// can't be written.
data Options {
  survey: cli.FileOrDash,  // the survey, in JSON, or - for standard input
  details: Bool,           // also list each block's loads, and where the lines cross each joint
  drawing: cli.File?,      // also save a scale drawing, as SVG
}

Options is cli.Cli { survey as "SURVEY", drawing as "--drawing FILE" }

const exit_stands: u8 = 0
const exit_falls: u8 = 1
const exit_refused: u8 = 2
const exit_output_lost: u8 = 3

fn run(options: Options) -> u8 {
  // 0 means that the whole arch which was surveyed has its safe lines, and 1 that it hasn't.
  claim if succeeds and result <= 1 {
    last survey.parse returned surveyed
      and last Assessment.new returned found
      and symmetry.stands_for(surveyed, found.survey)
      and (result == 0) == (found.has_safe_lines() and found.has_safe_line_everywhere())
  }

  // Nothing is saved over a survey.
  claim before io.save(path, _, _) { last holds_survey(path) returned false }

  surveyed = survey.parse(io.reader_or_stdin(options.survey.path()).read_all())
  found = Assessment(surveyed)
  if options.drawing is some(file) {
    is_taken = holds_survey(file.path()) catch e { return complain(exit_output_lost, "{e}") }
    if is_taken {
      return complain(exit_refused, "the drawing would overwrite a survey")
    }

    io.save(file.path(), drawing.svg(found)) catch e { return complain(exit_output_lost, "{e}") }
  }

  var output = "{report.text(found)}\n{sketch.text(found)}"
  if options.details { output.add("\n{details.text(found)}") }
  io.write_stdout(output) catch e { return complain(exit_output_lost, "{e}") }

  if found.stands() and found.carries_movable_loads() { exit_stands } else { exit_falls }
}

// This goes by what the file holds, since a survey that's piped in has no name to compare.
fn holds_survey(path: Path) -> Bool {
  io.stat(path) is some(stat) and stat.kind is :file and survey.looks_like_one(io.read(path))
}

fn complain(exit_code: u8, message: Str) -> u8 {
  io.report(exit_code, "thrust: {system.unquoted_line(message)}")
}

fn main() -> u8 {
  // Unless the command line was wrong or asked for help, the exit code is the one from `run`.
  claim run called or cli.read<Options> failed _
  claim every run(_) returned exit_code { result == exit_code }
  claim if run failed _ { result == 2 }

  options = cli.read<Options>("thrust") catch e { return cli.report(e) }
  run(options) catch failure {
    match failure {
      io.Error(e) => complain(exit_refused, "{e}")
      json.Error(e) => complain(exit_refused, "{e}")
      Refusal(refusal) => complain(exit_refused, refusal.message())
    }
  }
}
