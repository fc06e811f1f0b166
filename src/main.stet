// The command: reads a survey, prints the report on it or a draft list, and saves its maps.
import cli
import io
import system
import ./atlas { Atlas }
import ./draft { Minimum }
import ./equation { Notation }
import ./grouping { Percent }
import ./report
import ./survey { Slash, Survey }
import ./svg_map
import ./word_list { Choice }

// Finds the straight boundaries between the words in a dialect survey.
data Options {
  survey: cli.FileOrDash,  // a CSV file headed village,x,y,THING,..., or - for standard input
  alike: Percent = 80,     // how alike two words' splits have to be, to be grouped
  list: cli.File?,         // find just the boundaries in this CSV file, headed thing,words,against
  draft: Minimum?,         // print a list of every two words with N or more villages on each side
  decimal: Bool,           // write each line in decimals, as y = mx + k or x = my + k
  no_maps: Bool,           // leave the maps out of the report
  svg: cli.File?,          // also draw the maps in this file
} where draft is none or (list is none and svg is none), "--draft can't go with --list or --svg"

Options is cli.Cli {
  survey as "SURVEY",
  alike as "--alike PERCENT",
  list as "--list FILE",
  draft as "--draft N",
  svg as "--svg FILE"
}

// Why a run stopped early.
data Failure { exit_code: u8, message: Text }

const bad_input: u8 = 1
const bad_arguments: u8 = 2
const cannot_write: u8 = 3

const sheet_start = "<svg "

// There's one way to change a file, and it's taken only if the file was last seen to be empty, or
// to begin as a sheet does.
claim never uses files except [files.read, io.save_or_print]

claim before io.save_or_print(out, _) {
  out is some(path)
    and last io.stat(checked) returned found
    and checked == path
    and every contents: List<u8> {
      if found is some(stat)
          and stat.kind == :file
          and stat.size != 0
          and io.holds(path.display(), contents) {
        contents.starts_with("<svg ")
      }
    }
}

// Whether there's a file that may hold something other than maps. A pipe doesn't say which file it
// came from, so this goes by what the file holds.
fn must_keep(path: Path) -> Bool {
  stat = io.stat(path) else return false
  if stat.kind != :file or stat.size == 0 { return false }

  start = io.open(path).read_exact(0, sheet_start.size) else return true
  not start.starts_with(sheet_start)
}

fn refuse_to_lose(path: Path) {
  is_kept = must_keep(path) catch e { fail Failure { exit_code: cannot_write, message: "{e}" } }

  if is_kept {
    reason = "it isn't empty and doesn't begin with \"{sheet_start}\""
    fail Failure {
      exit_code: bad_arguments,
      message: "--svg won't replace \"{path.display()}\", since {reason}",
    }
  }
}

// Finding the lines can take minutes, in which the file may have been filled, so this looks again.
fn save_sheet(path: Path, sheet: Str) {
  refuse_to_lose(path)
  io.save_or_print(path, add => add(sheet)) catch e {
    fail Failure { exit_code: cannot_write, message: "{e}" }
  }
}

fn read_input(path: Path?) -> List<u8> {
  io.reader_or_stdin(path).read_all() catch e {
    fail Failure { exit_code: bad_arguments, message: "{e}" }
  }
}

fn read_survey(file: cli.FileOrDash, slash: Slash) -> Survey {
  bytes = read_input(file.path())
  text = bytes.utf8()
    else fail Failure { exit_code: bad_input, message: "the survey isn't UTF-8 text" }
  survey.parse(text, slash) catch e { fail Failure { exit_code: bad_input, message: e.message() } }
}

fn read_list(file: cli.File, survey: Survey) -> List<Choice> {
  bytes = read_input(file.path())
  word_list.parse(word_list.decoded(bytes), survey) catch e {
    fail Failure { exit_code: bad_input, message: "list {e.message()}" }
  }
}

fn read_atlas(options: Options) -> Atlas {
  list = options.list else return Atlas.of(read_survey(options.survey, :in_a_word), options.alike)
  parted = read_survey(options.survey, :between_words)
  Atlas.of_list(parted, read_list(list, parted), options.alike)
}

fn print_draft(file: cli.FileOrDash, minimum: Minimum) {
  text = draft.text(read_survey(file, :between_words), minimum)
  io.with_stdout(print => print(text)) catch e {
    fail Failure { exit_code: cannot_write, message: "the draft is incomplete: {e}" }
  }
}

fn run(options: Options) {
  if options.draft is some(minimum) { return print_draft(options.survey, minimum) }
  if options.svg is some(file) { refuse_to_lose(file.path()) }
  atlas = read_atlas(options)
  notation: Notation = if options.decimal { :decimals } else { :whole_numbers }

  // The file comes first, so that it's saved even if the report's reader stops early.
  if options.svg is some(file) { save_sheet(file.path(), svg_map.sheet(atlas, notation)) }

  with_maps = not options.no_maps
  io.with_stdout(print => print(report.text(atlas, with_maps, notation))) catch e {
    fail Failure { exit_code: cannot_write, message: "the report is incomplete: {e}" }
  }
}

fn main() -> u8 {
  options = cli.read<Options>("isogloss") catch e { return cli.report(e) }
  run(options) catch failure {
    return io.report(failure.exit_code, "isogloss: {system.unquoted_line(failure.message)}")
  }

  0
}
