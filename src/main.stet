// loopsafe [FILE]
//
// Reads a kernel from the file, or from standard input, and reports on each of its loop nests.
import cli
import io
import scan
import system
import ./extent
import ./kernel { Nest }
import ./planner { Planner }
import ./report
import ./resolve
import ./solver

// Decides whether a kernel's loops may be run in parallel or reordered.
data Options {
  file: cli.FileOrDash?,
  effort: Size = solver.default_effort,  // leave a question undecided after this many inequalities
}

Options is cli.Cli { file as "FILE" }

const exit_refused = 1
const exit_bad_input = 2
const exit_output_lost = 3

// Bytes that aren't UTF-8 are harmless in a comment, and the parser refuses them anywhere else.
fn read_source(file: cli.FileOrDash?) -> Text {
  path = if file is some(named) { named.path() } else { none }
  io.reader_or_stdin(path).read_all().utf8_lossy().trim_prefix("\u{feff}")
}

data Outcome { report: Text, has_refusal: Bool }

fn analyze(nests: [Nest], effort: Size) -> Outcome {
  var sections = List<Text>(), approved = 0, refused = 0
  for nest in nests {
    for access in nest.accesses {
      extent.check(access, effort)
      if access.mode is not :read and extent.never_runs(access, effort) {
        sections.push(report.never_runs(access))
      }
    }

    outermost = nest.loops.first() else continue
    var plan = Planner(nest.accesses, effort)
    sections.push(report.dependence_list(outermost, plan.dependences))
    for request in nest.requests {
      verdict = plan.decide(request.change)
      if verdict is :approved(_) { approved += 1 } else { refused += 1 }
      var section = report.decision(request, verdict)
      if verdict is :approved(_) and request.change.moved_loops().first() is some(moved) {
        section.add(
          report.new_order(nest.loops.filter(counter => counter.band == moved.band), plan.schedule)
        )
      }

      sections.push(section)
    }
  }

  sections.push(report.totals(approved, refused))
  Outcome { report: sections.join("\n"), has_refusal: refused > 0 }
}

fn report_error(exit_code: u8, message: Str) -> u8 {
  io.report(exit_code, "loopsafe: {system.unquoted_line(message)}")
}

fn main() -> u8 {
  options = cli.read<Options>("loopsafe") catch e { return cli.report(e) }
  source = read_source(options.file) catch e { return report_error(exit_bad_input, "{e}") }
  outcome = analyze(resolve.read_kernel(source), options.effort) catch mistake {
    place = scan.position(source, mistake.at)
    name = options.file?.text() else "-"
    return report_error(exit_bad_input, "{name}:{place.line}:{place.column}: {mistake.message}")
  }

  io.write_stdout(outcome.report) catch e {
    return report_error(exit_output_lost, "the output is incomplete: {e.text()}")
  }

  if outcome.has_refusal { exit_refused } else { 0 }
}
