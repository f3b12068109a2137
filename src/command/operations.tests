// Blocks, rings and edges: subscripts and bounds with /, %, min and max.
import server/scenarios { CommandResult }
import ../main { run_on, text_of, with_tool }

test "a weight for each block of carriers is only read" with scenarios {
  with_tool(() => {
    result = run_on([
      "param n in 12..=3276 step 12",
      "array w[64][n / 12]",
      "array x[14][n]",
      "array y[64][14][n]",
      "parallel f",
      `for a in 0..64 { for s in 0..14 { for f in 0..n {`,
      "  y[a][s][f] = w[a][f / 12] * x[s][f]",
      `} } }`,
    ])
    expect result == CommandResult {
      stdout: text_of([
        "Loop a at line 6 has 0 dependences",
        "",
        "APPROVED parallel f (line 5)",
        "",
        "1 request: 1 approved, 0 refused",
      ]),
    }
  })
}

test "a shift around a ring collides only if it comes full circle" with scenarios {
  with_tool(() => {
    result = run_on([
      "array bins[4096]",
      "array grid[4097]",
      "parallel f",
      `for f in 0..4096 { bins[(f + 2458) % 4096] = grid[f] }`,
      "parallel f",
      `for f in 0..=4096 { bins[(f + 2458) % 4096] = grid[f] }`,
    ])
    expect result == CommandResult {
      exit_code: 1,
      stdout: text_of([
        "Loop f at line 4 has 0 dependences",
        "",
        "APPROVED parallel f (line 3)",
        "",
        "Loop f at line 6 has 1 dependence",
        "  output  bins[(f + 2458) % 4096] (line 6) -> bins[(f + 2458) % 4096] (line 6)  (f <)",
        "",
        "REFUSED parallel f (line 5)",
        "  output dependence bins[(f + 2458) % 4096] (line 6) -> bins[(f + 2458) % 4096] (line 6), direction (f <)",
        "    first  f=0     writes bins[2458]",
        "    then   f=4096  writes bins[2458]",
        "    loop f could run these at the same time",
        "",
        "2 requests: 1 approved, 1 refused",
      ]),
    }
  })
}

test "a negative counter's quotient rounds toward 0" with scenarios {
  with_tool(() => {
    result = run_on(["array y[3]", "parallel k", `for k in -3..=3 step 2 { y[k / 2 + 1] = k }`])
    expect result == CommandResult {
      exit_code: 1,
      stdout: text_of([
        "Loop k at line 3 has 1 dependence",
        "  output  y[k / 2 + 1] (line 3) -> y[k / 2 + 1] (line 3)  (k <)",
        "",
        "REFUSED parallel k (line 2)",
        "  output dependence y[k / 2 + 1] (line 3) -> y[k / 2 + 1] (line 3), direction (k <)",
        "    first  k=-1  writes y[1]",
        "    then   k=1   writes y[1]",
        "    loop k could run these at the same time",
        "",
        "1 request: 0 approved, 1 refused",
      ]),
    }
  })
}

test "tiles that end at a minimum don't overlap" with scenarios {
  with_tool(() => {
    result = run_on([
      "param n in 12..=3276 step 12",
      "array x[n]",
      "parallel t",
      "swap t, f",
      `for t in 0..(n + 63) / 64 {`,
      `  for f in max(64 * t - 1, -1)..min(64 * t + 63, n - 1) { x[f + 1] *= 2 }`,
      `}`,
    ])
    expect result == CommandResult {
      stdout: text_of([
        "Loop t at line 5 has 0 dependences",
        "",
        "APPROVED parallel t (line 3)",
        "",
        "APPROVED swap t, f (line 4), on top of 1 approved request",
        "  the order is now f, t",
        "  the bounds need rewriting, since those of f use a loop that's now inside it",
        "",
        "2 requests: 2 approved, 0 refused",
      ]),
    }
  })
}

test "a clamped subscript collides at the edge" with scenarios {
  with_tool(() => {
    result = run_on([
      "array y[64][273]",
      "parallel a",
      `for a in 0..64 { for f in 0..3276 step 12 { y[a][f / 12 % 273] = 0 } }`,
      "parallel p",
      `for p in 0..273 { y[0][min(p + 1, 272)] = p }`,
    ])
    expect result == CommandResult {
      exit_code: 1,
      stdout: text_of([
        "Loop a at line 3 has 0 dependences",
        "",
        "APPROVED parallel a (line 2)",
        "",
        "Loop p at line 5 has 1 dependence",
        "  output  y[0][min(p + 1, 272)] (line 5) -> y[0][min(p + 1, 272)] (line 5)  (p <)",
        "",
        "REFUSED parallel p (line 4)",
        "  output dependence y[0][min(p + 1, 272)] (line 5) -> y[0][min(p + 1, 272)] (line 5), direction (p <)",
        "    first  p=271  writes y[0][272]",
        "    then   p=272  writes y[0][272]",
        "    loop p could run these at the same time",
        "",
        "2 requests: 1 approved, 1 refused",
      ]),
    }
  })
}

test "the README's tiles cut through a block" with scenarios {
  with_tool(() => {
    result = run_on([
      "param n in 12..=3276 step 12",
      "array x[n] array w[n / 12] array power[n / 12] array bins[4096]",
      "parallel b",
      `for b in 0..n step 64 {`,
      `  for f in b..min(b + 64, n) {`,
      "    bins[(f + 2458) % 4096] = w[f / 12] * x[f]",
      "    power[f / 12] += abs(x[f])",
      `  }`,
      `}`,
    ])
    expect result == CommandResult {
      exit_code: 1,
      stdout: text_of([
        "Loop b at line 4 has 2 dependences",
        "  sum  power[f / 12] (line 7) -> power[f / 12] (line 7)  (b <, f <)",
        "  sum  power[f / 12] (line 7) -> power[f / 12] (line 7)  (b =, f <)",
        "",
        "REFUSED parallel b (line 3)",
        "  sum dependence power[f / 12] (line 7) -> power[f / 12] (line 7), direction (b <, f <)",
        "    first  n=72 b=0 f=60   adds to power[5]",
        "    then   n=72 b=64 f=64  adds to power[5]",
        "    loop b could run these at the same time",
        "    if these additions may come in any order, declare above them: sum power",
        "",
        "1 request: 0 approved, 1 refused",
      ]),
    }
  })
}
