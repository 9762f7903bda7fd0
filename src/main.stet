// The command line: reads a study, solves it and writes the results.
import cli
import cores
import io
import system
import ./analysis
import ./drawing
import ./layout
import ./outcome { Trial }
import ./ranking
import ./report
import ./study { Study }

// Calculates the contact pressure under each roller profile and load case in STUDY, a JSON file or
// - for standard input, and recommends the profile with the lowest worst-case peak.
data Options {
  study: cli.FileOrDash,
  svg: cli.File?,  // draw every case's pressure map in this file
}

Options is cli.Cli { study as "STUDY" }

// From this many patches, a case's lists fill huge pages, which are quicker to get. On a smaller
// grid they would only waste memory.
const large_grid = 1 << 18

// Each case holds the message for the user.
type CommandError = bad_input(Text) | write_failed(Text)

// A study that's piped in has no name, so its file can only be known by what it holds.
fn is_the_study(output: Path, input: cli.FileOrDash, source: [u8]) -> Bool {
  if input.path() is some(named) and io.is_same_file(named, output) { return true }
  io.stat(output) is some(found)
    and found.kind is :file
    and found.size == source.size
    and io.read(output) == source
}

// A link to standard output's file doesn't count, and nor does /dev/stdout, which is one. The sheet
// is printed through those, ahead of the report, and replaces nothing.
fn is_the_report(output: Path) -> Bool {
  io.stat_no_follow(output) is some(found)
    and found.kind is :file
    and io.is_same_file(output, "/dev/stdout")
}

// Returns the study, and the bytes that it was read from.
fn read_study(input: cli.FileOrDash) -> (Study, List<u8>) {
  source = io.reader_or_stdin(input.path()).read_all() catch e {
    fail CommandError.bad_input("{e}")
  }

  given = study.parse(source) catch e { fail CommandError.bad_input(e.message) }
  (given, source)
}

// Fails if the sheet would replace the study or the report.
fn check_sheet_file(file: cli.File, input: cli.FileOrDash, source: [u8]) {
  {
    if is_the_study(file.path(), input, source) {
      fail CommandError.bad_input("{file.text()} is the study, so it can't be an output")
    }

    if is_the_report(file.path()) {
      fail CommandError.bad_input(
        "{file.text()} is where the report is going, so it can't be the sheet"
      )
    }
  } catch io.Error(e) {
    fail CommandError.bad_input("{e}")
  }
}

fn print_report(given: Study, trials: [Trial]) {
  claim if succeeds { io.printed() == report.text(given, trials).bytes }

  io.with_stdout(add => add(report.text(given, trials))) catch e {
    fail CommandError.write_failed("the report is incomplete: {e}")
  }
}

// Returns whether a profile could be recommended.
fn run(options: Options) -> Bool {
  (given, source) = read_study(options.study)
  if options.svg is some(file) { check_sheet_file(file, options.study, source) }
  if given.solver.patches_along * given.solver.patches_across >= large_grid {
    cores.use_huge_pages()
  }

  trials = analysis.run(given, if options.svg is none { 0 } else { layout.panel_width })

  // The sheet comes before the report, since printing to a closed pipe ends the program.
  if options.svg is some(file) {
    io.save_or_print(file.path(), add => drawing.svg(given, trials, add)) catch e {
      fail CommandError.write_failed("{e}")
    }
  }

  print_report(given, trials)
  ranking.recommend(given.load_cases, trials) is not none
}

fn report_error(exit_code: u8, message: Str) -> u8 {
  io.report(exit_code, "roller: {system.unquoted_line(message)}")
}

fn main() -> u8 {
  // The study that's solved is the one that was read, and it's solved once.
  claim before analysis.run(given, _) {
    last study.parse returned parsed and identical(parsed, given)
  }

  claim analysis.run.calls.size <= 1

  // A file is only written once it's known to be neither the study nor the report.
  claim before io.save_or_print(_, _) { last is_the_study returned false }
  claim before io.save_or_print(_, _) { last is_the_report returned false }

  // The report is printed once, from that study's results.
  claim print_report.calls.size <= 1
  claim before print_report(given, trials) {
    any analysis.run(solved, _) returned found {
      identical(solved, given) and identical(found, trials)
    }
  }

  // So is the sheet drawn from them.
  claim before drawing.svg(given, trials, _) {
    any analysis.run(solved, _) returned found {
      identical(solved, given) and identical(found, trials)
    }
  }

  // Unless it only showed its help, an exit code of 0 or 1 means that the whole report was printed,
  // and 0 that it recommends a profile.
  claim if result <= 1 {
    after cli.read<Options> returned _ {
      any print_report(given, trials) returned _ {
        (result == 0) == (ranking.recommend(given.load_cases, trials) is not none)
      }
    }
  }

  options = cli.read<Options>("roller") catch e { return cli.report(e) }
  has_recommendation = run(options) catch e {
    return match e {
      :bad_input(message) => report_error(2, message)
      :write_failed(message) => report_error(3, message)
    }
  }

  if has_recommendation { 0 } else { 1 }
}
