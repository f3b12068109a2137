// These helpers run the real main on a simulated machine. The tests here are about its input and
// output, and those in command/ are about what it says of a kernel, with a file for each subject.
import random
import server/scenarios { CommandResult, run_command, start_command, write_file }
import ./sample_kernels { random_kernel }

pub fn with_tool(scene: fn()) { scenarios.run(main, autostart: false, scene) }

// Runs the tool on a kernel, with an input line for each item.
pub fn run_on(lines: [Str], options: Str = "") -> CommandResult {
  run_command(options, input: lines.join("\n"))
}

pub fn text_of(lines: [Str]) -> Text { lines.map(line => "{line}\n").join("") }

// What a kernel gets if it has a mistake. The message begins with its line and column.
pub fn rejection(message: Str) -> CommandResult {
  CommandResult { exit_code: 2, stderr: "loopsafe: -:{message}\n" }
}

// What a kernel gets if its one request is `parallel`, just above a nest with no dependences.
pub fn plain_approval(counter: Str, request_line: Int) -> CommandResult {
  CommandResult {
    stdout: text_of([
      "Loop {counter} at line {request_line + 1} has 0 dependences",
      "",
      "APPROVED parallel {counter} (line {request_line})",
      "",
      "1 request: 1 approved, 0 refused",
    ]),
  }
}

test "a collision says which parameters it takes" with scenarios {
  with_tool(() => {
    result =
      run_on([`param n in 1..=64 array x[200] parallel i for i in 0..n { x[i] = x[i + 63] }`])
    expect result.stdout.contains(
      "first  n=64 i=0   reads x[63]\n    then   n=64 i=63  writes x[63]\n"
    )
  })
}

test "parameters that a nest doesn't use don't use up its effort" with scenarios {
  with_tool(() => {
    unused = List.filled_by(each(0, 10), index => "param p{index} in 12..=96 step 12").join(" ")
    nest = `array x[14][99] parallel f for s in 1..14 { for f in 0..99 { x[s][f] = x[s - 1][f] } }`
    expect run_on([unused, nest], "--effort 1000").stdout.contains("APPROVED parallel f")
  })
}

test "an unused parameter that depends on a used one gets no kernel rejected" with scenarios {
  with_tool(() => {
    expect run_on([
      "param n in 16..=1228800 step 16",
      "param m in 0..n step 12",
      "array x[n]",
      "parallel p",
      `for p in 0..6 step 3 { for f in p..n step 24 { x[f + 2] = 0 } }`,
    ]) == plain_approval("p", 4)
  })
}

test "an unused parameter may have the widest of ranges" with scenarios {
  with_tool(() => {
    result = run_on([
      "param seed in -1..=9223372036854775807",
      "array x[9]",
      `for i in 0..8 { x[i] = x[i + 1] }`,
    ])
    expect result == CommandResult {
      stdout: text_of([
        "Loop i at line 3 has 1 dependence",
        "  anti  x[i + 1] (line 3) -> x[i] (line 3)  (i <)",
        "",
        "0 requests: 0 approved, 0 refused",
      ]),
    }
  })
}

test "an unused parameter is shown nearest to 0, or at its start if it has a step" with scenarios {
  with_tool(() => {
    result = run_on([
      "param gain in -9..=-3",
      "param n in 1..=2",
      "param m in n + 20..0 step -4",
      "array x[3]",
      "parallel f",
      `for f in 0..n { x[f + 1] = x[f] }`,
    ])
    expect result == CommandResult {
      exit_code: 1,
      stdout: text_of([
        "Loop f at line 6 has 1 dependence",
        "  flow  x[f + 1] (line 6) -> x[f] (line 6)  (f <)",
        "",
        "REFUSED parallel f (line 5)",
        "  flow dependence x[f + 1] (line 6) -> x[f] (line 6), direction (f <)",
        "    first  gain=-3 n=2 m=22 f=0  writes x[1]",
        "    then   gain=-3 n=2 m=22 f=1  reads x[1]",
        "    loop f could run these at the same time",
        "",
        "1 request: 0 approved, 1 refused",
      ]),
    }
  })
}

test "an unused parameter is shown with an allowed value, even one beyond 64 bits" with scenarios {
  with_tool(() => {
    result = run_on([
      "param n in 1..=8",
      "param huge in 4611686018427387904 * n..=4611686018427387904 * n",
      "param wide in -4611686018427387904 * n..=-5",
      `array x[15] parallel i for i in 0..n { x[i] = x[i + 7] }`,
    ])
    expect result == CommandResult {
      exit_code: 1,
      stdout: text_of([
        "Loop i at line 4 has 1 dependence",
        "  anti  x[i + 7] (line 4) -> x[i] (line 4)  (i <)",
        "",
        "REFUSED parallel i (line 4)",
        "  anti dependence x[i + 7] (line 4) -> x[i] (line 4), direction (i <)",
        "    first  n=8 huge=36893488147419103232 wide=-5 i=0  reads x[7]",
        "    then   n=8 huge=36893488147419103232 wide=-5 i=7  writes x[7]",
        "    loop i could run these at the same time",
        "",
        "1 request: 0 approved, 1 refused",
      ]),
    }
  })
}

test "a mistake is reported with its place, and exits with 2" with scenarios {
  with_tool(() => {
    write_file("fir.kernel", "array x[9]\nx[0] = y")
    expect run_command("fir.kernel")
      == CommandResult { exit_code: 2, stderr: "loopsafe: fir.kernel:2:8: y isn't declared\n" }
    expect run_command("-", input: "}")
      == CommandResult { exit_code: 2, stderr: "loopsafe: -:1:1: this } closes nothing\n" }
    expect run_command("missing")
      == CommandResult { exit_code: 2, stderr: "loopsafe: \"missing\": no such file or folder\n" }
  })
}

test "nothing is approved in a kernel that leaves an array" with scenarios {
  with_tool(() => {
    expect run_on([
      "array x[2][9]",
      `parallel s for s in 0..2 { for f in 0..=9 {`,
      "  x[s][f] = 0 } }",
    ])
      == CommandResult {
        exit_code: 2,
        stderr: "loopsafe: -:3:3: x[0][9] is outside the array x[2][9] when s=0 f=9\n",
      }
  })
}

test "a read or a sum can't leave its array either" with scenarios {
  with_tool(() => {
    (statement, column) = each(("x[s][f] = x[s][f + 1]", 11), ("x[s][f + 1] += 1", 1))
    expect run_on([`array x[2][9] parallel s for s in 0..2 { for f in 0..9 {`, statement, "} }"])
      == CommandResult {
        exit_code: 2,
        stderr: "loopsafe: -:2:{column}: x[0][9] is outside the array x[2][9] when s=0 f=8\n",
      }
  })
}

test "a statement outside the loops can't leave its array" with scenarios {
  with_tool(() => {
    expect run_on(["array x[9] x[0] = x[9]"]) == CommandResult {
      exit_code: 2,
      stderr: "loopsafe: -:1:19: x[9] is outside the array x[9]\n",
    }
  })
}

test "an unused parameter can't take a value from an earlier one" with scenarios {
  with_tool(() => {
    expect run_on([
      "param n in 4..=8",
      "param k in 4..n",
      "array x[16]",
      "parallel f",
      `for f in 0..5 { x[f] = x[f + n] }`,
    ]) == rejection("2:7: k has no values when n=4")
  })
}

test "a parameter with an empty range is a mistake, even at the end" with scenarios {
  with_tool(() => {
    expect run_on([
      "param n in 64..64",
      "array x[65]",
      "parallel f",
      `for f in 0..n { x[f + 1] = x[f] }`,
    ]) == rejection("1:7: n has no values")
    expect run_on([
      "array x[8]",
      "parallel f",
      `for f in 0..8 { x[f] = 1 }`,
      "param k in 1..=8 step -1",
    ]) == rejection("4:7: k has no values")
  })
}

test "one empty range is found among a billion times a billion" with scenarios {
  with_tool(() => {
    expect run_on([
      "param a in 1..=1000000000",
      "param b in 1..=1000000000",
      "param k in a + b..2000000000",
    ]) == rejection("3:7: k has no values when a=1000000000 b=1000000000")
  })
}

test "a parameter that can't be shown to have a value is a mistake" with scenarios {
  with_tool(() => {
    expect run_on(["param n in 1..=8", "param k in 0..n"], "--effort 0")
      == rejection("2:7: couldn't show that k always has a value")
  })
}

test "a value that a step skips is no reason to reject, and nor is an empty loop" with scenarios {
  with_tool(() => {
    result = run_on([
      "param n in 0..=20 step 12",
      "param k in n..=12",
      "array x[24]",
      "parallel f",
      `for f in 0..n { x[f] = x[f + k] }`,
      `for f in 8..0 { x[f] = 0 }`,
    ])
    expect result == CommandResult {
      stdout: text_of([
        "Loop f at line 5 has 0 dependences",
        "",
        "APPROVED parallel f (line 4)",
        "",
        "WARNING the assignment to x[f] (line 6) never runs, because a range is empty",
        "",
        "Loop f at line 6 has 0 dependences",
        "",
        "1 request: 1 approved, 0 refused",
      ]),
    }
  })
}

test "a scalar with a forgotten * after it is a mistake" with scenarios {
  with_tool(() => {
    expect run_on([
      "scalar g",
      "sum g",
      "array y[8]",
      "parallel i",
      `for i in 0..8 { g += 1; y[i] = g (i + 1) }`,
    ]) == rejection("5:32: g is a scalar, not a function")
  })
}

test "a scalar that's called in a subscript is named only if that's in a value" with scenarios {
  with_tool(() => {
    expect run_on(["array x[8] scalar g", `for i in 0..8 { x[i] = x[min(1 + g(i), 7)] }`])
      == rejection("2:34: g is a scalar, not a function")
    expect run_on(["array x[8] scalar g", `for i in 0..8 { x[min(1 + g(i), 7)] += 1 }`])
      == rejection("2:27: expected a linear integer expression, but this calls a function")
  })
}

test "an array called max is reported before a mistake in the search's arguments" with scenarios {
  with_tool(() => {
    expect run_on([
      "array max[2] scalar best",
      "peak best",
      `for k in 0..8 { best = max(best, unknown) }`,
    ]) == rejection("3:24: max is an array, so its subscripts go in square brackets")
  })
}

test "a scalar can't share its name with a function that's called" with scenarios {
  with_tool(() => {
    expect run_on([
      "array x[8]",
      "parallel i",
      `for i in 0..8 {`,
      "  scalar max",
      "  max = 1 + abs(max(max, x[i]))",
      "}",
    ]) == rejection("5:17: max is a scalar, not a function")
  })
}

test "a function may have the name of a scalar that isn't in scope" with scenarios {
  with_tool(() => {
    result = run_on([
      "array x[8]",
      "array y[8]",
      `for i in 0..8 { scalar max; max = x[i] }`,
      "parallel i",
      `for i in 0..8 { y[i] = max(min(x[i], 1), 0) }`,
      "scalar min",
    ])
    expect result == CommandResult {
      stdout: text_of([
        "Loop i at line 3 has 0 dependences",
        "",
        "Loop i at line 5 has 0 dependences",
        "",
        "APPROVED parallel i (line 4)",
        "",
        "1 request: 1 approved, 0 refused",
      ]),
    }
  })
}

test "a weight for each block of carriers is only read" with scenarios {
  with_tool(() => {
    result = run_on([
      "param n in 12..=3276 step 12",
      "array w[64][n / 12]",
      "array x[14][n]",
      "array y[64][14][n]",
      "parallel f",
      `for a in 0..64 { for s in 0..14 { for f in 0..n {`,
      "  y[a][s][f] = w[a][f / 12] * x[s][f]",
      `} } }`,
    ])
    expect result == CommandResult {
      stdout: text_of([
        "Loop a at line 6 has 0 dependences",
        "",
        "APPROVED parallel f (line 5)",
        "",
        "1 request: 1 approved, 0 refused",
      ]),
    }
  })
}

test "a shift around a ring collides only if it comes full circle" with scenarios {
  with_tool(() => {
    result = run_on([
      "array bins[4096]",
      "array grid[4097]",
      "parallel f",
      `for f in 0..4096 { bins[(f + 2458) % 4096] = grid[f] }`,
      "parallel f",
      `for f in 0..=4096 { bins[(f + 2458) % 4096] = grid[f] }`,
    ])
    expect result == CommandResult {
      exit_code: 1,
      stdout: text_of([
        "Loop f at line 4 has 0 dependences",
        "",
        "APPROVED parallel f (line 3)",
        "",
        "Loop f at line 6 has 1 dependence",
        "  output  bins[(f + 2458) % 4096] (line 6) -> bins[(f + 2458) % 4096] (line 6)  (f <)",
        "",
        "REFUSED parallel f (line 5)",
        "  output dependence bins[(f + 2458) % 4096] (line 6) -> bins[(f + 2458) % 4096] (line 6), direction (f <)",
        "    first  f=0     writes bins[2458]",
        "    then   f=4096  writes bins[2458]",
        "    loop f could run these at the same time",
        "",
        "2 requests: 1 approved, 1 refused",
      ]),
    }
  })
}

test "a negative counter's quotient rounds toward 0" with scenarios {
  with_tool(() => {
    result = run_on(["array y[3]", "parallel k", `for k in -3..=3 step 2 { y[k / 2 + 1] = k }`])
    expect result == CommandResult {
      exit_code: 1,
      stdout: text_of([
        "Loop k at line 3 has 1 dependence",
        "  output  y[k / 2 + 1] (line 3) -> y[k / 2 + 1] (line 3)  (k <)",
        "",
        "REFUSED parallel k (line 2)",
        "  output dependence y[k / 2 + 1] (line 3) -> y[k / 2 + 1] (line 3), direction (k <)",
        "    first  k=-1  writes y[1]",
        "    then   k=1   writes y[1]",
        "    loop k could run these at the same time",
        "",
        "1 request: 0 approved, 1 refused",
      ]),
    }
  })
}

test "a negative remainder leaves its array" with scenarios {
  with_tool(() => {
    result = run_on([
      "array ring[8]",
      "array y[1000000000]",
      "parallel f",
      `for f in 0..1000000000 { y[f] = ring[(f - 1) % 8] }`,
    ])
    expect result == rejection("4:33: ring[-1] is outside the array ring[8] when f=0")
  })
}

test "tiles that end at a minimum don't overlap" with scenarios {
  with_tool(() => {
    result = run_on([
      "param n in 12..=3276 step 12",
      "array x[n]",
      "parallel t",
      "swap t, f",
      `for t in 0..(n + 63) / 64 {`,
      `  for f in max(64 * t - 1, -1)..min(64 * t + 63, n - 1) { x[f + 1] *= 2 }`,
      `}`,
    ])
    expect result == CommandResult {
      stdout: text_of([
        "Loop t at line 5 has 0 dependences",
        "",
        "APPROVED parallel t (line 3)",
        "",
        "APPROVED swap t, f (line 4), on top of 1 approved request",
        "  the order is now f, t",
        "  the bounds need rewriting, since those of f use a loop that's now inside it",
        "",
        "2 requests: 2 approved, 0 refused",
      ]),
    }
  })
}

test "a clamped subscript collides at the edge" with scenarios {
  with_tool(() => {
    result = run_on([
      "array y[64][273]",
      "parallel a",
      `for a in 0..64 { for f in 0..3276 step 12 { y[a][f / 12 % 273] = 0 } }`,
      "parallel p",
      `for p in 0..273 { y[0][min(p + 1, 272)] = p }`,
    ])
    expect result == CommandResult {
      exit_code: 1,
      stdout: text_of([
        "Loop a at line 3 has 0 dependences",
        "",
        "APPROVED parallel a (line 2)",
        "",
        "Loop p at line 5 has 1 dependence",
        "  output  y[0][min(p + 1, 272)] (line 5) -> y[0][min(p + 1, 272)] (line 5)  (p <)",
        "",
        "REFUSED parallel p (line 4)",
        "  output dependence y[0][min(p + 1, 272)] (line 5) -> y[0][min(p + 1, 272)] (line 5), direction (p <)",
        "    first  p=271  writes y[0][272]",
        "    then   p=272  writes y[0][272]",
        "    loop p could run these at the same time",
        "",
        "2 requests: 1 approved, 1 refused",
      ]),
    }
  })
}

test "the README's tiles cut through a block" with scenarios {
  with_tool(() => {
    result = run_on([
      "param n in 12..=3276 step 12",
      "array x[n] array w[n / 12] array power[n / 12] array bins[4096]",
      "parallel b",
      `for b in 0..n step 64 {`,
      `  for f in b..min(b + 64, n) {`,
      "    bins[(f + 2458) % 4096] = w[f / 12] * x[f]",
      "    power[f / 12] += abs(x[f])",
      `  }`,
      `}`,
    ])
    expect result == CommandResult {
      exit_code: 1,
      stdout: text_of([
        "Loop b at line 4 has 2 dependences",
        "  sum  power[f / 12] (line 7) -> power[f / 12] (line 7)  (b <, f <)",
        "  sum  power[f / 12] (line 7) -> power[f / 12] (line 7)  (b =, f <)",
        "",
        "REFUSED parallel b (line 3)",
        "  sum dependence power[f / 12] (line 7) -> power[f / 12] (line 7), direction (b <, f <)",
        "    first  n=72 b=0 f=60   adds to power[5]",
        "    then   n=72 b=64 f=64  adds to power[5]",
        "    loop b could run these at the same time",
        "    if these additions may come in any order, declare above them: sum power",
        "",
        "1 request: 0 approved, 1 refused",
      ]),
    }
  })
}

test "a parameter's range can be emptied by rounding" with scenarios {
  with_tool(() => {
    result = run_on([
      "param n in 11..=3276",
      "param k in 0..n / 12",
      "array x[273]",
      "parallel p",
      `for p in 0..k { x[p] = 0 }`,
    ])
    expect result == rejection("2:7: k has no values when n=11")
  })
}

test "each iteration has its own element of a flat buffer" with scenarios {
  with_tool(() => {
    expect run_on([
      "array x[64 * 14 * 4096]",
      "parallel p",
      `for p in 0..273 { for a in 0..64 { for s in 0..14 { for k in 0..12 {`,
      "  x[(14 * a + s) * 4096 + 12 * p + k] = 0",
      `} } } }`,
    ]) == plain_approval("p", 2)
  })
}

test "the tiles of a flat buffer don't overlap" with scenarios {
  with_tool(() => {
    expect run_on([
      "array x[64 * 14 * 3276]",
      "parallel b",
      `for b in 0..3264 step 64 { for a in 0..64 { for s in 0..14 { for f in b..b + 64 {`,
      "  x[(14 * a + s) * 3276 + f] = 0",
      `} } } }`,
    ]) == plain_approval("b", 2)
  })
}

test "loops that step from the outer counter only depend on each other within it" with scenarios {
  with_tool(() => {
    result = run_on([
      "param n in 12..=3276 step 12",
      "array x[60000]",
      "parallel a",
      `for a in 0..4 { for b in a..64 step 12 { for c in a..n step 12 {`,
      "  x[a + 12 * c] = x[4 * a + 3 * b + 16 * c + 12]",
      `} } }`,
    ])
    expect result == CommandResult {
      stdout: text_of([
        "Loop a at line 4 has 4 dependences",
        "  anti    x[4 * a + 3 * b + 16 * c + 12] (line 5) -> x[a + 12 * c] (line 5)  (a =, b <, c <)",
        "  anti    x[4 * a + 3 * b + 16 * c + 12] (line 5) -> x[a + 12 * c] (line 5)  (a =, b =, c <)",
        "  flow    x[a + 12 * c] (line 5) -> x[4 * a + 3 * b + 16 * c + 12] (line 5)  (a =, b <, c >)",
        "  output  x[a + 12 * c] (line 5) -> x[a + 12 * c] (line 5)                   (a =, b <, c =)",
        "",
        "APPROVED parallel a (line 3)",
        "",
        "1 request: 1 approved, 0 refused",
      ]),
    }
  })
}

test "interleaved workers don't meet" with scenarios {
  with_tool(() => {
    expect run_on([
      "param n in 64..=61440 step 64",
      "array x[n]",
      "parallel p",
      `for p in 0..9 step 3 { for f in p..n step 16 { for k in 0..3 { x[f + k] = 0 } } }`,
    ]) == plain_approval("p", 3)
  })
}

test "interleaved workers stay inside an array with no room to spare" with scenarios {
  with_tool(() => {
    expect run_on([
      "param n in 16..=61440 step 16",
      "array x[n]",
      "parallel p",
      `for p in 0..12 step 3 { for f in p..n step 32 { for k in 0..3 { x[f + k] = 0 } } }`,
    ]) == plain_approval("p", 3)
  })
}

test "a byte-order mark, CR LF and Latin-1 in a comment are accepted" with scenarios {
  with_tool(() => {
    write_file("in", concat(["\u{feff}// h", [0xe4], "\r\nfor i in 0..2 \{}\r\n"]))
    expect run_command("in").stdout.starts_with("Loop i at line 2 has 0 dependences\n")
  })
}

test "a comment ends at a carriage return" with scenarios {
  with_tool(() => {
    result = run_on([
      `array x[10] parallel i for i in 0..9 {`,
      "  x[i] = 1  // Start with ones.\r  x[i] = x[i + 1]",
      "}",
    ])
    expect result.stdout.contains(
      "REFUSED parallel i (line 1)\n  anti dependence x[i + 1] (line 3)"
    )
    expect result.exit_code == 1
  })
}

// These are all of the ways to end a line in the Unicode standard's section 5.8.
const newlines: List<Text> = ["\n", "\r\n", "\r", "\u{85}", "\u{2028}", "\u{2029}"]

test "comments and the way that lines end change nothing" (seed: u32, has_mistake: Bool)
    with scenarios {
  var rng = random.new(seed), plain = "", dressed = ""
  for line in random_kernel(seed).source.lines() {
    plain.add("{line}\n")
    comment = if rng.chance(0.5) { "// t = 0 }" } else { "" }
    dressed.add("{line} {comment}{newlines[rng.below(newlines.size)]}")
  }

  last_line = if has_mistake { "t = unknown" } else { "" }
  with_tool(() => {
    expect run_on([dressed + last_line]) == run_on([plain + last_line])
  })
}

test "lost output exits with 3" with scenarios {
  with_tool(() => {
    write_file("in", "for i in 0..2 \{}")
    process = start_command("in")
    process.close_output()
    expect process.wait_for_exit(1m) == 3
  })
}
