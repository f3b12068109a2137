// These helpers run the real main on a simulated machine. The tests here are about its input and
// output, and those in command/ are about what it says of a kernel, with a file for each subject.
import random
import server/scenarios { CommandResult, run_command, start_command, write_file }
import ./helpers { pick }
import ./sample_kernels { random_kernel }

pub fn with_tool(scene: fn()) { scenarios.run(main, autostart: false, scene) }

// Runs the tool on a kernel, with an input line for each item.
pub fn run_on(lines: [Str], options: Str = "") -> CommandResult {
  run_command(options, input: lines.join("\n"))
}

pub fn text_of(lines: [Str]) -> Text { lines.map(line => "{line}\n").join("") }

// What a kernel gets if it has a mistake. The message begins with its line and column.
pub fn rejection(message: Str) -> CommandResult {
  CommandResult { exit_code: 2, stderr: "loopsafe: -:{message}\n" }
}

// What a kernel gets if its one request is `parallel`, just above a nest with no dependences.
pub fn plain_approval(counter: Str, request_line: Int) -> CommandResult {
  CommandResult {
    stdout: text_of([
      "Loop {counter} at line {request_line + 1} has 0 dependences",
      "",
      "APPROVED parallel {counter} (line {request_line})",
      "",
      "1 request: 1 approved, 0 refused",
    ]),
  }
}

test "a mistake is reported with its place, and exits with 2" with scenarios {
  with_tool(() => {
    write_file("fir.kernel", "array x[9]\nx[0] = y")
    expect run_command("fir.kernel")
      == CommandResult { exit_code: 2, stderr: "loopsafe: fir.kernel:2:8: y isn't declared\n" }
    expect run_command("-", input: "}")
      == CommandResult { exit_code: 2, stderr: "loopsafe: -:1:1: this } closes nothing\n" }
    expect run_command("missing")
      == CommandResult { exit_code: 2, stderr: "loopsafe: \"missing\": no such file or folder\n" }
  })
}

test "a byte-order mark, CR LF and Latin-1 in a comment are accepted" with scenarios {
  with_tool(() => {
    write_file("in", concat(["\u{feff}// h", [0xe4], "\r\nfor i in 0..2 \{}\r\n"]))
    expect run_command("in").stdout.starts_with("Loop i at line 2 has 0 dependences\n")
  })
}

test "a comment ends at a carriage return" with scenarios {
  with_tool(() => {
    result = run_on([
      `array x[10] parallel i for i in 0..9 {`,
      "  x[i] = 1  // Start with ones.\r  x[i] = x[i + 1]",
      "}",
    ])
    expect result.stdout.contains(
      "REFUSED parallel i (line 1)\n  anti dependence x[i + 1] (line 3)"
    )
    expect result.exit_code == 1
  })
}

// These are all of the ways to end a line in the Unicode standard's section 5.8.
const newlines: List<Text> = ["\n", "\r\n", "\r", "\u{85}", "\u{2028}", "\u{2029}"]

test "comments and the way that lines end change nothing" (seed: u32, has_mistake: Bool)
    with scenarios {
  var rng = random.new(seed), plain = "", dressed = ""
  for line in random_kernel(seed).source.lines() {
    plain.add("{line}\n")
    comment = if rng.chance(0.5) { "// t = 0 }" } else { "" }
    dressed.add("{line} {comment}{pick(edit rng, newlines)}")
  }

  last_line = if has_mistake { "t = unknown" } else { "" }
  with_tool(() => {
    expect run_on([dressed + last_line]) == run_on([plain + last_line])
  })
}

test "lost output exits with 3" with scenarios {
  with_tool(() => {
    write_file("in", "for i in 0..2 \{}")
    process = start_command("in")
    process.close_output()
    expect process.wait_for_exit(1m) == 3
  })
}
