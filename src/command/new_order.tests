// What's said about a swap or a reorder: the new order, and the bounds and steps to rewrite.
import server/scenarios { CommandResult }
import ../main { run_on, text_of, with_tool }

test "a swap says what the new order is, or why there isn't one" with scenarios {
  with_tool(() => {
    result = run_on([
      `array r[9][9]`,
      `swap i, j for i in 0..9 { for j in 0..=i { r[i][j] = 0 } }`,
      `swap i, j for i in 0..9 { r[i][0] = 0 for j in 1..9 { r[i][j] = 1 } }`,
      `swap i, j for i in 1..9 { for j in 0..8 { r[i][j] = r[i - 1][j + 1] } }`,
    ])
    expect result.stdout == text_of([
      "Loop i at line 2 has 0 dependences",
      "",
      "APPROVED swap i, j (line 2)",
      "  the order is now j, i",
      "  the bounds need rewriting, since those of j use a loop that's now inside it",
      "",
      "Loop i at line 3 has 0 dependences",
      "",
      "REFUSED swap i, j (line 3)",
      "  loops i and j aren't perfectly nested, so they can't change places",
      "",
      "Loop i at line 4 has 1 dependence",
      "  flow  r[i][j] (line 4) -> r[i - 1][j + 1] (line 4)  (i <, j >)",
      "",
      "REFUSED swap i, j (line 4)",
      "  flow dependence r[i][j] (line 4) -> r[i - 1][j + 1] (line 4), direction (i <, j >)",
      "    first  i=1 j=1  writes r[1][1]",
      "    then   i=2 j=0  reads r[1][1]",
      "    loop j could run these in the opposite order",
      "",
      "3 requests: 1 approved, 2 refused",
    ])
  })
}

test "bounds need rewriting if either end uses a loop that's now inside" with scenarios {
  with_tool(() => {
    range = each("i..9", "0..i", "8..=i step -1", "i..0 step -2")
    result =
      run_on(["array r[9][9] swap i, j for i in 0..9 \{ for j in {range} \{ r[i][j] = 0 } }"])
    expect result.stdout.contains(text_of([
      "APPROVED swap i, j (line 1)",
      "  the order is now j, i",
      "  the bounds need rewriting, since those of j use a loop that's now inside it",
    ]))
  })
}

test "a step may need rewriting if it skips values from a start that uses an inner loop"
    with scenarios {
  with_tool(() => {
    result = run_on([
      "array x[2][12] array y[4][12]",
      "swap p, f",
      `for p in 0..2 { for f in p..12 step 2 { x[p][f] = 0 } }`,
      "swap p, f",
      `for p in 0..4 { for f in 0..3 * p + 1 step 2 { y[p][f] = 0 } }`,
      "swap p, f",
      `for p in 0..2 { for f in 11 - p..=0 step -2 { x[p][f] = 1 } }`,
      "swap p, f",
      `for p in 0..4 step 2 { for f in 11 - p..=0 step -1 { y[p][f] = 1 } }`,
    ])

    var expected = List<Text>()
    for (line, has_warning) in [(2, true), (4, false), (6, true), (8, false)] {
      expected.extend([
        "Loop p at line {line + 1} has 0 dependences",
        "",
        "APPROVED swap p, f (line {line})",
        "  the order is now f, p",
        "  the bounds need rewriting, since those of f use a loop that's now inside it",
      ])
      if has_warning { expected.push("  the step of f may need rewriting too") }
      expected.push("")
    }

    expected.push("4 requests: 4 approved, 0 refused\n")
    expect result == CommandResult { stdout: expected.join("\n") }
  })
}

test "each warning about a step is directly under its own loop's bounds" with scenarios {
  with_tool(() => {
    result = run_on([
      "reorder j, k, m, i",
      `for i in 0..4 { for j in i / 2..9 step 3 { for k in j..i + 9 step 2 { for m in i..9 step 2 {`,
      `} } } }`,
    ])
    expect result.stdout.contains(text_of([
      "  the order is now j, k, m, i",
      "  the bounds need rewriting, since those of j use a loop that's now inside it",
      "  the step of j may need rewriting too",
      "  the bounds need rewriting, since those of k use a loop that's now inside it",
      "  the bounds need rewriting, since those of m use a loop that's now inside it",
      "  the step of m may need rewriting too",
      "",
    ]))
  })
}

test "the new order has just the loops that are perfectly nested with those that moved"
    with scenarios {
  with_tool(() => {
    result = run_on([
      `for a in 0..9 { scalar u reorder k, i`,
      `  for i in 0..9 { for j in 0..9 { for k in 0..9 { scalar v for b in 0..9 { v = u } } } }`,
      "}",
    ])
    expect result.stdout.contains("APPROVED reorder k, i (line 1)\n  the order is now k, j, i\n\n")
  })
}
