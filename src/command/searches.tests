// Searches for a max or a min, and how they mix with each other and with sums.
import server/scenarios { CommandResult }
import ../main { rejection, run_on, text_of, with_tool }

test "a declared search may run in any order" with scenarios {
  with_tool(() => {
    result = run_on([
      "array x[839]",
      "scalar best",
      "peak best",
      "parallel k",
      `for k in 0..839 { best = max(best, abs(x[k])) }`,
    ])
    expect result == CommandResult {
      stdout: text_of([
        "Loop k at line 5 has 1 dependence",
        "  peak  best (line 5) -> best (line 5)  (k <)",
        "",
        "APPROVED parallel k (line 4)",
        "  relies on the declared peak best, whose updates may be reordered or overlap",
        "",
        "1 request: 1 approved, 0 refused",
      ]),
    }
  })
}

test "a search for each block may change places and be parallel" with scenarios {
  with_tool(() => {
    result = run_on([
      "param n in 12..=3276 step 12",
      "array h[14][n] array floor[n / 12]",
      "peak floor",
      "swap s, f",
      "parallel f",
      `for s in 0..14 {`,
      `  for f in 0..n {`,
      "    floor[f / 12] = (min(abs(h[s][f]), floor[f / 12]))",
      "  }",
      "}",
    ])
    expect result == CommandResult {
      stdout: text_of([
        "Loop s at line 6 has 2 dependences",
        "  peak  floor[f / 12] (line 8) -> floor[f / 12] (line 8)  (s <, f *)",
        "  peak  floor[f / 12] (line 8) -> floor[f / 12] (line 8)  (s =, f <)",
        "",
        "APPROVED swap s, f (line 4)",
        "  relies on the declared peak floor, whose updates may be reordered or overlap",
        "  the order is now f, s",
        "",
        "APPROVED parallel f (line 5), on top of 1 approved request",
        "  relies on the declared peak floor, whose updates may be reordered or overlap",
        "",
        "2 requests: 2 approved, 0 refused",
      ]),
    }
  })
}

test "a sum's declaration doesn't declare a search" with scenarios {
  with_tool(() => {
    result = run_on([
      "array x[2]",
      "scalar best",
      "sum best",
      "parallel k",
      `for k in 0..2 { best = max(x[k], best) }`,
    ])
    expect result == CommandResult {
      exit_code: 1,
      stdout: text_of([
        "Loop k at line 5 has 1 dependence",
        "  peak  best (line 5) -> best (line 5)  (k <)",
        "",
        "REFUSED parallel k (line 4)",
        "  peak dependence best (line 5) -> best (line 5), direction (k <)",
        "    first  k=0  updates best",
        "    then   k=1  updates best",
        "    loop k could run these at the same time",
        "    if these updates may come in any order, declare above them: peak best",
        "",
        "1 request: 0 approved, 1 refused",
      ]),
    }
  })
}

test "a peak's declaration ends with its loop" with scenarios {
  with_tool(() => {
    result = run_on([
      "array x[2] scalar low",
      "parallel j",
      `for j in 0..2 { peak low; low = min(low, x[j]) }`,
      "parallel k",
      `for k in 0..2 { low = min(low, x[k]) }`,
    ])
    expect result == CommandResult {
      exit_code: 1,
      stdout: text_of([
        "Loop j at line 3 has 1 dependence",
        "  peak  low (line 3) -> low (line 3)  (j <)",
        "",
        "APPROVED parallel j (line 2)",
        "  relies on the declared peak low, whose updates may be reordered or overlap",
        "",
        "Loop k at line 5 has 1 dependence",
        "  peak  low (line 5) -> low (line 5)  (k <)",
        "",
        "REFUSED parallel k (line 4)",
        "  peak dependence low (line 5) -> low (line 5), direction (k <)",
        "    first  k=0  updates low",
        "    then   k=1  updates low",
        "    loop k could run these at the same time",
        "    if these updates may come in any order, declare above them: peak low",
        "",
        "2 requests: 1 approved, 1 refused",
      ]),
    }
  })
}

test "only an array or a scalar can be a peak" with scenarios {
  with_tool(() => {
    result = run_on([
      "const n = 4",
      "peak n",
    ])
    expect result == rejection("2:6: n isn't an array or a scalar")
  })
}

test "any other use of a declared peak keeps its order" with scenarios {
  with_tool(() => {
    result = run_on([
      "array x[2] array y[2]",
      "scalar best",
      "peak best",
      "parallel k",
      `for k in 0..2 {`,
      "  best = max(best, x[k])",
      "  y[k] = best",
      "}",
    ])
    expect result == CommandResult {
      exit_code: 1,
      stdout: text_of([
        "Loop k at line 5 has 4 dependences",
        "  peak  best (line 6) -> best (line 6)  (k <)",
        "  flow  best (line 6) -> best (line 7)  (k <)",
        "  flow  best (line 6) -> best (line 7)  (k =)",
        "  anti  best (line 7) -> best (line 6)  (k <)",
        "",
        "REFUSED parallel k (line 4)",
        "  flow dependence best (line 6) -> best (line 7), direction (k <)",
        "    first  k=0  updates best",
        "    then   k=1  reads best",
        "    loop k could run these at the same time",
        "  anti dependence best (line 7) -> best (line 6), direction (k <)",
        "    first  k=0  reads best",
        "    then   k=1  updates best",
        "    loop k could run these at the same time",
        "",
        "1 request: 0 approved, 1 refused",
      ]),
    }
  })
}

test "what only looks like a search is a read and a write" with scenarios {
  with_tool(() => {
    result = run_on([
      "array x[2] array m[3]",
      "scalar t",
      "peak m",
      "peak t",
      "parallel k",
      `for k in 0..2 { m[k + 1] = max(m[k], x[k]) }`,
      `for j in 0..2 { t = 2 * max(t, x[j]) }`,
    ])
    expect result == CommandResult {
      exit_code: 1,
      stdout: text_of([
        "Loop k at line 6 has 1 dependence",
        "  flow  m[k + 1] (line 6) -> m[k] (line 6)  (k <)",
        "",
        "REFUSED parallel k (line 5)",
        "  flow dependence m[k + 1] (line 6) -> m[k] (line 6), direction (k <)",
        "    first  k=0  writes m[1]",
        "    then   k=1  reads m[1]",
        "    loop k could run these at the same time",
        "",
        "Loop j at line 7 has 3 dependences",
        "  anti    t (line 7) -> t (line 7)  (j <)",
        "  flow    t (line 7) -> t (line 7)  (j <)",
        "  output  t (line 7) -> t (line 7)  (j <)",
        "",
        "1 request: 0 approved, 1 refused",
      ]),
    }
  })
}

test "a max and a min keep their order, and no declaration is suggested" with scenarios {
  with_tool(() => {
    (one, other) = each(("max", "min"), ("min", "max"))
    result = run_on([
      "array x[2] array m[3] {each("", "peak m")}",
      `parallel k for k in 0..2 {`,
      "  m[k + 1] = {one}(m[k + 1], x[k])",
      "  m[k] = {other}(m[k], 3)",
      "}",
    ])
    expect result == CommandResult {
      exit_code: 1,
      stdout: text_of([
        "Loop k at line 2 has 1 dependence",
        "  peak  m[k + 1] (line 3) -> m[k] (line 4)  (k <)",
        "",
        "REFUSED parallel k (line 2)",
        "  peak dependence m[k + 1] (line 3) -> m[k] (line 4), direction (k <)",
        "    first  k=0  updates m[1]",
        "    then   k=1  updates m[1]",
        "    loop k could run these at the same time",
        "    a max and a min have to keep their order, even in a declared peak",
        "",
        "1 request: 0 approved, 1 refused",
      ]),
    }
  })
}

test "a min keeps its order with a max, whichever argument is its target" with scenarios {
  with_tool(() => {
    result = run_on([
      "array x[2] array m[3]",
      "peak m",
      "parallel k",
      `for k in 0..2 {`,
      "  m[k + 1] = min(x[k], m[k + 1])",
      "  m[k] = max(m[k], 0)",
      "}",
    ])
    expect result == CommandResult {
      exit_code: 1,
      stdout: text_of([
        "Loop k at line 4 has 1 dependence",
        "  peak  m[k + 1] (line 5) -> m[k] (line 6)  (k <)",
        "",
        "REFUSED parallel k (line 3)",
        "  peak dependence m[k + 1] (line 5) -> m[k] (line 6), direction (k <)",
        "    first  k=0  updates m[1]",
        "    then   k=1  updates m[1]",
        "    loop k could run these at the same time",
        "    a max and a min have to keep their order, even in a declared peak",
        "",
        "1 request: 0 approved, 1 refused",
      ]),
    }
  })
}

test "an addition and a search keep their order, even if both are declared" with scenarios {
  with_tool(() => {
    result = run_on([
      "scalar t sum t peak t",
      `parallel k for k in 0..2 {`,
      "  t += k",
      "  t = max(t, 3)",
      "}",
    ])
    expect result.exit_code == 1
    expect result.stdout.ends_with(text_of([
      "REFUSED parallel k (line 2)",
      "  flow dependence t (line 3) -> t (line 4), direction (k <)",
      "    first  k=0  adds to t",
      "    then   k=1  updates t",
      "    loop k could run these at the same time",
      "  flow dependence t (line 4) -> t (line 3), direction (k <)",
      "    first  k=0  updates t",
      "    then   k=1  adds to t",
      "    loop k could run these at the same time",
      "",
      "1 request: 0 approved, 1 refused",
    ]))
  })
}

test "an approval names both a sum and a peak, which may be called peak" with scenarios {
  with_tool(() => {
    result = run_on([
      "array x[4096]",
      "scalar energy scalar peak",
      "sum energy",
      "peak peak",
      "parallel k",
      `for k in 0..4096 {`,
      "  energy += abs(x[k])",
      "  peak = max(peak, abs(x[k]))",
      "}",
    ])
    expect result == CommandResult {
      stdout: text_of([
        "Loop k at line 6 has 2 dependences",
        "  sum   energy (line 7) -> energy (line 7)  (k <)",
        "  peak  peak (line 8) -> peak (line 8)      (k <)",
        "",
        "APPROVED parallel k (line 5)",
        "  relies on the declared sum energy, whose additions may be reordered or overlap",
        "  relies on the declared peak peak, whose updates may be reordered or overlap",
        "",
        "1 request: 1 approved, 0 refused",
      ]),
    }
  })
}

test "one array may hold a sum and both searches, in different elements" with scenarios {
  with_tool(() => {
    result = run_on([
      "array x[9] array stats[3] sum stats peak stats",
      `parallel k for k in 0..9 {`,
      "  stats[0] = max(stats[0], x[k])",
      "  stats[1] += x[k]",
      "  stats[2] = min(stats[2], x[k])",
      "}",
    ])
    expect result.stdout.ends_with(text_of([
      "APPROVED parallel k (line 2)",
      "  relies on the declared peak stats, whose updates may be reordered or overlap",
      "  relies on the declared sum stats, whose additions may be reordered or overlap",
      "",
      "1 request: 1 approved, 0 refused",
    ]))
  })
}
