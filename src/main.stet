// The command: reads a survey, and prints what it finds.
import cli
import io
import json
import system
import ./masonry { Masonry }
import ./refusal { Refusal }
import ./survey

// Finds whether a line of thrust fits inside a stone arch and its piers, and what added load would
// make it collapse.
data Options {
  survey: cli.FileOrDash,  // the survey, in JSON, or - for standard input
}

Options is cli.Cli { survey as "SURVEY" }

const exit_refused: u8 = 2

fn run(options: Options) -> u8 {
  surveyed = survey.parse(io.reader_or_stdin(options.survey.path()).read_all())
  Console.print(Masonry(surveyed).block_count().with_noun("block", "blocks"))
  0
}

fn complain(exit_code: u8, message: Str) -> u8 {
  io.report(exit_code, "thrust: {system.unquoted_line(message)}")
}

fn main() -> u8 {
  options = cli.read<Options>("thrust") catch e { return cli.report(e) }
  run(options) catch failure {
    match failure {
      io.Error(e) => complain(exit_refused, "{e}")
      json.Error(e) => complain(exit_refused, "{e}")
      Refusal(refusal) => complain(exit_refused, refusal.message())
    }
  }
}
