// balloons SCRIPT LETTERING
//
// Reads the two files and prints the corrections. README.md describes the formats.
import cli
import io
import system
import ./entries { Mistake }
import ./lettering
import ./report
import ./review
import ./script

// Checks a manga's lettering against its script, and prints the corrections by page.
data Options {
  script: cli.File,     // the dialogue, with a row such as "NAME: words" for each line
  lettering: cli.File,  // each page's panels, balloons and marks
}

Options is cli.Cli { script as "SCRIPT", lettering as "LETTERING" }

// Each case holds the message for the user.
type Failure = bad_input(Text) | output_lost(Text)

fn load<T: Owned>(file: cli.File, parse: fn(Str) -> T fails Mistake) -> T {
  text = io.read_text(file.path()) catch e { fail Failure.bad_input(e.unquoted()) }
  parse(text) catch e { fail Failure.bad_input("{file.text()}:{e.row}: {e.message}") }
}

// Returns true if there's nothing to correct.
fn run(options: Options) -> Bool {
  lines = load(options.script, text => script.read(text))
  pages = load(options.lettering, text => lettering.read(text))
  book = review.check(lines, pages)
  io.with_stdout(add => add(report.corrections(book))) catch e {
    fail Failure.output_lost("the output is incomplete: {e.text()}")
  }

  book.corrections.is_empty()
}

fn report_error(exit_code: u8, message: Str) -> u8 {
  io.report(exit_code, "balloons: {system.unquoted_line(message)}")
}

fn main() -> u8 {
  options = cli.read<Options>("balloons") catch e { return cli.report(e) }
  is_clean = run(options) catch failure {
    return match failure {
      :bad_input(message) => report_error(2, message)
      :output_lost(message) => report_error(3, message)
    }
  }

  if is_clean { 0 } else { 1 }
}
