// Kernels that are rejected because they leave an array, or call an array or a scalar.
import server/scenarios { CommandResult }
import ../main { rejection, run_on, text_of, with_tool }

test "nothing is approved in a kernel that leaves an array" with scenarios {
  with_tool(() => {
    expect run_on([
      "array x[2][9]",
      `parallel s for s in 0..2 { for f in 0..=9 {`,
      "  x[s][f] = 0 } }",
    ])
      == CommandResult {
        exit_code: 2,
        stderr: "loopsafe: -:3:3: x[0][9] is outside the array x[2][9] when s=0 f=9\n",
      }
  })
}

test "a read or a sum can't leave its array either" with scenarios {
  with_tool(() => {
    (statement, column) = each(("x[s][f] = x[s][f + 1]", 11), ("x[s][f + 1] += 1", 1))
    expect run_on([`array x[2][9] parallel s for s in 0..2 { for f in 0..9 {`, statement, "} }"])
      == CommandResult {
        exit_code: 2,
        stderr: "loopsafe: -:2:{column}: x[0][9] is outside the array x[2][9] when s=0 f=8\n",
      }
  })
}

test "a statement outside the loops can't leave its array" with scenarios {
  with_tool(() => {
    expect run_on(["array x[9] x[0] = x[9]"]) == CommandResult {
      exit_code: 2,
      stderr: "loopsafe: -:1:19: x[9] is outside the array x[9]\n",
    }
  })
}

test "a negative remainder leaves its array" with scenarios {
  with_tool(() => {
    result = run_on([
      "array ring[8]",
      "array y[1000000000]",
      "parallel f",
      `for f in 0..1000000000 { y[f] = ring[(f - 1) % 8] }`,
    ])
    expect result == rejection("4:33: ring[-1] is outside the array ring[8] when f=0")
  })
}

test "a scalar with a forgotten * after it is a mistake" with scenarios {
  with_tool(() => {
    expect run_on([
      "scalar g",
      "sum g",
      "array y[8]",
      "parallel i",
      `for i in 0..8 { g += 1; y[i] = g (i + 1) }`,
    ]) == rejection("5:32: g is a scalar, not a function")
  })
}

test "a scalar that's called in a subscript is named only if that's in a value" with scenarios {
  with_tool(() => {
    expect run_on(["array x[8] scalar g", `for i in 0..8 { x[i] = x[min(1 + g(i), 7)] }`])
      == rejection("2:34: g is a scalar, not a function")
    expect run_on(["array x[8] scalar g", `for i in 0..8 { x[min(1 + g(i), 7)] += 1 }`])
      == rejection("2:27: expected a linear integer expression, but this calls a function")
  })
}

test "an array called max is reported before a mistake in the search's arguments" with scenarios {
  with_tool(() => {
    expect run_on([
      "array max[2] scalar best",
      "peak best",
      `for k in 0..8 { best = max(best, unknown) }`,
    ]) == rejection("3:24: max is an array, so its subscripts go in square brackets")
  })
}

test "a scalar can't share its name with a function that's called" with scenarios {
  with_tool(() => {
    expect run_on([
      "array x[8]",
      "parallel i",
      `for i in 0..8 {`,
      "  scalar max",
      "  max = 1 + abs(max(max, x[i]))",
      "}",
    ]) == rejection("5:17: max is a scalar, not a function")
  })
}

test "a function may have the name of a scalar that isn't in scope" with scenarios {
  with_tool(() => {
    result = run_on([
      "array x[8]",
      "array y[8]",
      `for i in 0..8 { scalar max; max = x[i] }`,
      "parallel i",
      `for i in 0..8 { y[i] = max(min(x[i], 1), 0) }`,
      "scalar min",
    ])
    expect result == CommandResult {
      stdout: text_of([
        "Loop i at line 3 has 0 dependences",
        "",
        "Loop i at line 5 has 0 dependences",
        "",
        "APPROVED parallel i (line 4)",
        "",
        "1 request: 1 approved, 0 refused",
      ]),
    }
  })
}
