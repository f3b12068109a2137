// These helpers run the real main on a simulated machine. The tests here are about its input and
// output, and those in command/ are about what it says of a kernel, with a file for each subject.
import random
import server/scenarios { CommandResult, run_command, start_command, write_file }
import ./sample_kernels { random_kernel }

pub fn with_tool(scene: fn()) { scenarios.run(main, autostart: false, scene) }

// Runs the tool on a kernel, with an input line for each item.
pub fn run_on(lines: [Str], options: Str = "") -> CommandResult {
  run_command(options, input: lines.join("\n"))
}

pub fn text_of(lines: [Str]) -> Text { lines.map(line => "{line}\n").join("") }

// What a kernel gets if it has a mistake. The message begins with its line and column.
pub fn rejection(message: Str) -> CommandResult {
  CommandResult { exit_code: 2, stderr: "loopsafe: -:{message}\n" }
}

// What a kernel gets if its one request is `parallel`, just above a nest with no dependences.
pub fn plain_approval(counter: Str, request_line: Int) -> CommandResult {
  CommandResult {
    stdout: text_of([
      "Loop {counter} at line {request_line + 1} has 0 dependences",
      "",
      "APPROVED parallel {counter} (line {request_line})",
      "",
      "1 request: 1 approved, 0 refused",
    ]),
  }
}

test "a mistake is reported with its place, and exits with 2" with scenarios {
  with_tool(() => {
    write_file("fir.kernel", "array x[9]\nx[0] = y")
    expect run_command("fir.kernel")
      == CommandResult { exit_code: 2, stderr: "loopsafe: fir.kernel:2:8: y isn't declared\n" }
    expect run_command("-", input: "}")
      == CommandResult { exit_code: 2, stderr: "loopsafe: -:1:1: this } closes nothing\n" }
    expect run_command("missing")
      == CommandResult { exit_code: 2, stderr: "loopsafe: \"missing\": no such file or folder\n" }
  })
}

test "a weight for each block of carriers is only read" with scenarios {
  with_tool(() => {
    result = run_on([
      "param n in 12..=3276 step 12",
      "array w[64][n / 12]",
      "array x[14][n]",
      "array y[64][14][n]",
      "parallel f",
      `for a in 0..64 { for s in 0..14 { for f in 0..n {`,
      "  y[a][s][f] = w[a][f / 12] * x[s][f]",
      `} } }`,
    ])
    expect result == CommandResult {
      stdout: text_of([
        "Loop a at line 6 has 0 dependences",
        "",
        "APPROVED parallel f (line 5)",
        "",
        "1 request: 1 approved, 0 refused",
      ]),
    }
  })
}

test "a shift around a ring collides only if it comes full circle" with scenarios {
  with_tool(() => {
    result = run_on([
      "array bins[4096]",
      "array grid[4097]",
      "parallel f",
      `for f in 0..4096 { bins[(f + 2458) % 4096] = grid[f] }`,
      "parallel f",
      `for f in 0..=4096 { bins[(f + 2458) % 4096] = grid[f] }`,
    ])
    expect result == CommandResult {
      exit_code: 1,
      stdout: text_of([
        "Loop f at line 4 has 0 dependences",
        "",
        "APPROVED parallel f (line 3)",
        "",
        "Loop f at line 6 has 1 dependence",
        "  output  bins[(f + 2458) % 4096] (line 6) -> bins[(f + 2458) % 4096] (line 6)  (f <)",
        "",
        "REFUSED parallel f (line 5)",
        "  output dependence bins[(f + 2458) % 4096] (line 6) -> bins[(f + 2458) % 4096] (line 6), direction (f <)",
        "    first  f=0     writes bins[2458]",
        "    then   f=4096  writes bins[2458]",
        "    loop f could run these at the same time",
        "",
        "2 requests: 1 approved, 1 refused",
      ]),
    }
  })
}

test "a negative counter's quotient rounds toward 0" with scenarios {
  with_tool(() => {
    result = run_on(["array y[3]", "parallel k", `for k in -3..=3 step 2 { y[k / 2 + 1] = k }`])
    expect result == CommandResult {
      exit_code: 1,
      stdout: text_of([
        "Loop k at line 3 has 1 dependence",
        "  output  y[k / 2 + 1] (line 3) -> y[k / 2 + 1] (line 3)  (k <)",
        "",
        "REFUSED parallel k (line 2)",
        "  output dependence y[k / 2 + 1] (line 3) -> y[k / 2 + 1] (line 3), direction (k <)",
        "    first  k=-1  writes y[1]",
        "    then   k=1   writes y[1]",
        "    loop k could run these at the same time",
        "",
        "1 request: 0 approved, 1 refused",
      ]),
    }
  })
}

test "tiles that end at a minimum don't overlap" with scenarios {
  with_tool(() => {
    result = run_on([
      "param n in 12..=3276 step 12",
      "array x[n]",
      "parallel t",
      "swap t, f",
      `for t in 0..(n + 63) / 64 {`,
      `  for f in max(64 * t - 1, -1)..min(64 * t + 63, n - 1) { x[f + 1] *= 2 }`,
      `}`,
    ])
    expect result == CommandResult {
      stdout: text_of([
        "Loop t at line 5 has 0 dependences",
        "",
        "APPROVED parallel t (line 3)",
        "",
        "APPROVED swap t, f (line 4), on top of 1 approved request",
        "  the order is now f, t",
        "  the bounds need rewriting, since those of f use a loop that's now inside it",
        "",
        "2 requests: 2 approved, 0 refused",
      ]),
    }
  })
}

test "a clamped subscript collides at the edge" with scenarios {
  with_tool(() => {
    result = run_on([
      "array y[64][273]",
      "parallel a",
      `for a in 0..64 { for f in 0..3276 step 12 { y[a][f / 12 % 273] = 0 } }`,
      "parallel p",
      `for p in 0..273 { y[0][min(p + 1, 272)] = p }`,
    ])
    expect result == CommandResult {
      exit_code: 1,
      stdout: text_of([
        "Loop a at line 3 has 0 dependences",
        "",
        "APPROVED parallel a (line 2)",
        "",
        "Loop p at line 5 has 1 dependence",
        "  output  y[0][min(p + 1, 272)] (line 5) -> y[0][min(p + 1, 272)] (line 5)  (p <)",
        "",
        "REFUSED parallel p (line 4)",
        "  output dependence y[0][min(p + 1, 272)] (line 5) -> y[0][min(p + 1, 272)] (line 5), direction (p <)",
        "    first  p=271  writes y[0][272]",
        "    then   p=272  writes y[0][272]",
        "    loop p could run these at the same time",
        "",
        "2 requests: 1 approved, 1 refused",
      ]),
    }
  })
}

test "the README's tiles cut through a block" with scenarios {
  with_tool(() => {
    result = run_on([
      "param n in 12..=3276 step 12",
      "array x[n] array w[n / 12] array power[n / 12] array bins[4096]",
      "parallel b",
      `for b in 0..n step 64 {`,
      `  for f in b..min(b + 64, n) {`,
      "    bins[(f + 2458) % 4096] = w[f / 12] * x[f]",
      "    power[f / 12] += abs(x[f])",
      `  }`,
      `}`,
    ])
    expect result == CommandResult {
      exit_code: 1,
      stdout: text_of([
        "Loop b at line 4 has 2 dependences",
        "  sum  power[f / 12] (line 7) -> power[f / 12] (line 7)  (b <, f <)",
        "  sum  power[f / 12] (line 7) -> power[f / 12] (line 7)  (b =, f <)",
        "",
        "REFUSED parallel b (line 3)",
        "  sum dependence power[f / 12] (line 7) -> power[f / 12] (line 7), direction (b <, f <)",
        "    first  n=72 b=0 f=60   adds to power[5]",
        "    then   n=72 b=64 f=64  adds to power[5]",
        "    loop b could run these at the same time",
        "    if these additions may come in any order, declare above them: sum power",
        "",
        "1 request: 0 approved, 1 refused",
      ]),
    }
  })
}

test "each iteration has its own element of a flat buffer" with scenarios {
  with_tool(() => {
    expect run_on([
      "array x[64 * 14 * 4096]",
      "parallel p",
      `for p in 0..273 { for a in 0..64 { for s in 0..14 { for k in 0..12 {`,
      "  x[(14 * a + s) * 4096 + 12 * p + k] = 0",
      `} } } }`,
    ]) == plain_approval("p", 2)
  })
}

test "the tiles of a flat buffer don't overlap" with scenarios {
  with_tool(() => {
    expect run_on([
      "array x[64 * 14 * 3276]",
      "parallel b",
      `for b in 0..3264 step 64 { for a in 0..64 { for s in 0..14 { for f in b..b + 64 {`,
      "  x[(14 * a + s) * 3276 + f] = 0",
      `} } } }`,
    ]) == plain_approval("b", 2)
  })
}

test "loops that step from the outer counter only depend on each other within it" with scenarios {
  with_tool(() => {
    result = run_on([
      "param n in 12..=3276 step 12",
      "array x[60000]",
      "parallel a",
      `for a in 0..4 { for b in a..64 step 12 { for c in a..n step 12 {`,
      "  x[a + 12 * c] = x[4 * a + 3 * b + 16 * c + 12]",
      `} } }`,
    ])
    expect result == CommandResult {
      stdout: text_of([
        "Loop a at line 4 has 4 dependences",
        "  anti    x[4 * a + 3 * b + 16 * c + 12] (line 5) -> x[a + 12 * c] (line 5)  (a =, b <, c <)",
        "  anti    x[4 * a + 3 * b + 16 * c + 12] (line 5) -> x[a + 12 * c] (line 5)  (a =, b =, c <)",
        "  flow    x[a + 12 * c] (line 5) -> x[4 * a + 3 * b + 16 * c + 12] (line 5)  (a =, b <, c >)",
        "  output  x[a + 12 * c] (line 5) -> x[a + 12 * c] (line 5)                   (a =, b <, c =)",
        "",
        "APPROVED parallel a (line 3)",
        "",
        "1 request: 1 approved, 0 refused",
      ]),
    }
  })
}

test "interleaved workers don't meet" with scenarios {
  with_tool(() => {
    expect run_on([
      "param n in 64..=61440 step 64",
      "array x[n]",
      "parallel p",
      `for p in 0..9 step 3 { for f in p..n step 16 { for k in 0..3 { x[f + k] = 0 } } }`,
    ]) == plain_approval("p", 3)
  })
}

test "interleaved workers stay inside an array with no room to spare" with scenarios {
  with_tool(() => {
    expect run_on([
      "param n in 16..=61440 step 16",
      "array x[n]",
      "parallel p",
      `for p in 0..12 step 3 { for f in p..n step 32 { for k in 0..3 { x[f + k] = 0 } } }`,
    ]) == plain_approval("p", 3)
  })
}

test "a byte-order mark, CR LF and Latin-1 in a comment are accepted" with scenarios {
  with_tool(() => {
    write_file("in", concat(["\u{feff}// h", [0xe4], "\r\nfor i in 0..2 \{}\r\n"]))
    expect run_command("in").stdout.starts_with("Loop i at line 2 has 0 dependences\n")
  })
}

test "a comment ends at a carriage return" with scenarios {
  with_tool(() => {
    result = run_on([
      `array x[10] parallel i for i in 0..9 {`,
      "  x[i] = 1  // Start with ones.\r  x[i] = x[i + 1]",
      "}",
    ])
    expect result.stdout.contains(
      "REFUSED parallel i (line 1)\n  anti dependence x[i + 1] (line 3)"
    )
    expect result.exit_code == 1
  })
}

// These are all of the ways to end a line in the Unicode standard's section 5.8.
const newlines: List<Text> = ["\n", "\r\n", "\r", "\u{85}", "\u{2028}", "\u{2029}"]

test "comments and the way that lines end change nothing" (seed: u32, has_mistake: Bool)
    with scenarios {
  var rng = random.new(seed), plain = "", dressed = ""
  for line in random_kernel(seed).source.lines() {
    plain.add("{line}\n")
    comment = if rng.chance(0.5) { "// t = 0 }" } else { "" }
    dressed.add("{line} {comment}{newlines[rng.below(newlines.size)]}")
  }

  last_line = if has_mistake { "t = unknown" } else { "" }
  with_tool(() => {
    expect run_on([dressed + last_line]) == run_on([plain + last_line])
  })
}

test "lost output exits with 3" with scenarios {
  with_tool(() => {
    write_file("in", "for i in 0..2 \{}")
    process = start_command("in")
    process.close_output()
    expect process.wait_for_exit(1m) == 3
  })
}
