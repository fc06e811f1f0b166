// The command: reads a survey, prints the report on it, and saves its maps.
import cli
import io
import system
import ./atlas { Atlas }
import ./grouping { Percent }
import ./report
import ./survey
import ./svg_map

// Finds the straight boundaries between the words in a dialect survey.
data Options {
  survey: cli.FileOrDash,  // a CSV file headed village,x,y,THING,..., or - for standard input
  alike: Percent = 80,     // how alike two words' splits have to be, to be grouped
  no_maps: Bool,           // leave the maps out of the report
  svg: cli.File?,          // also draw the maps in this file
}

Options is cli.Cli {
  survey as "SURVEY", alike as "--alike PERCENT", svg as "--svg FILE"
}

// Why a run stopped early.
data Failure { exit_code: u8, message: Text }

const bad_survey: u8 = 1
const bad_arguments: u8 = 2
const cannot_write: u8 = 3

fn read_survey(file: cli.FileOrDash) -> survey.Survey {
  bytes = io.reader_or_stdin(file.path()).read_all() catch e {
    fail Failure { exit_code: bad_arguments, message: "{e}" }
  }

  text = bytes.utf8()
    else fail Failure { exit_code: bad_survey, message: "the survey isn't UTF-8 text" }
  survey.parse(text) catch e { fail Failure { exit_code: bad_survey, message: e.message() } }
}

fn refuse_to_overwrite_survey(options: Options) {
  survey_path = options.survey.path() else return
  svg = options.svg else return
  is_same = io.is_same_file(survey_path, svg.path()) catch e {
    fail Failure { exit_code: bad_arguments, message: "{e}" }
  }

  if is_same {
    fail Failure { exit_code: bad_arguments, message: "--svg names the survey itself" }
  }
}

fn run(options: Options) {
  refuse_to_overwrite_survey(options)
  atlas = Atlas.of(read_survey(options.survey), options.alike)

  // The file comes first, so that it's saved even if the report's reader stops early.
  if options.svg is some(file) {
    io.save_or_print(file.path(), add => add(svg_map.sheet(atlas))) catch e {
      fail Failure { exit_code: cannot_write, message: "{e}" }
    }
  }

  io.with_stdout(print => print(report.text(atlas, with_maps: not options.no_maps))) catch e {
    fail Failure { exit_code: cannot_write, message: "the report is incomplete: {e}" }
  }
}

fn main() -> u8 {
  options = cli.read<Options>("isogloss") catch e { return cli.report(e) }
  run(options) catch failure {
    return io.report(failure.exit_code, "isogloss: {system.unquoted_line(failure.message)}")
  }

  0
}
