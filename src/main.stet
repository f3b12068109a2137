// loopsafe [FILE]
//
// Reads a kernel from the file, or from standard input, and reports on each of its loop nests.
import cli
import io
import scan
import system
import ./analysis
import ./solver

// Decides whether a kernel's loops may be run in parallel or reordered.
data Options {
  file: cli.FileOrDash?,
  effort: Size = solver.default_effort,  // leave a question undecided after this many inequalities
}

Options is cli.Cli { file as "FILE" }

const exit_refused = 1
const exit_bad_input = 2
const exit_output_lost = 3

// The parser only ends a line at LF, so after any of these a comment would run on and hide code.
// CR LF has to come before CR.
const other_newlines: List<Text> = ["\r\n", "\r", "\u{85}", "\u{2028}", "\u{2029}"]

// Bytes that aren't UTF-8 are harmless in a comment, and the parser refuses them anywhere else.
fn read_source(file: cli.FileOrDash?) -> Text {
  path = if file is some(named) { named.path() } else { none }
  var source: Text = io.reader_or_stdin(path).read_all().utf8_lossy().trim_prefix("\u{feff}")
  for newline in other_newlines { source = source.replace(newline, "\n") }
  source
}

fn report_error(exit_code: u8, message: Str) -> u8 {
  io.report(exit_code, "loopsafe: {system.unquoted_line(message)}")
}

fn main() -> u8 {
  options = cli.read<Options>("loopsafe") catch e { return cli.report(e) }
  source = read_source(options.file) catch e { return report_error(exit_bad_input, "{e}") }
  outcome = analysis.analyze(source, options.effort) catch mistake {
    place = scan.position(source, mistake.at)
    name = options.file?.text() else "-"
    return report_error(exit_bad_input, "{name}:{place.line}:{place.column}: {mistake.message}")
  }

  io.write_stdout(outcome.report()) catch e {
    return report_error(exit_output_lost, "the output is incomplete: {e.text()}")
  }

  if outcome.has_refusal() { exit_refused } else { 0 }
}
