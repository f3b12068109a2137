// The list of dependences, the verdicts on requests, and the iterations that are shown.
import server/scenarios { CommandResult }
import ../main { run_on, text_of, with_tool }

test "each nest's dependences are listed" with scenarios {
  with_tool(() => {
    result = run_on([
      `array x[14][12] array last[12]`,
      `for s in 1..14 { for f in 0..12 {`,
      `  x[s][f] = x[s - 1][11 - f]`,
      `} }`,
      `last[0] = 0`,
      `for f in 0..12 { last[f] = x[13][f] }`,
    ])
    expect result == CommandResult {
      stdout: text_of([
        "Loop s at line 2 has 1 dependence",
        "  flow  x[s][f] (line 3) -> x[s - 1][11 - f] (line 3)  (s <, f <>)",
        "",
        "Loop f at line 6 has 0 dependences",
        "",
        "0 requests: 0 approved, 0 refused",
      ]),
    }
  })
}

test "a refusal names the iterations, and exits with 1" with scenarios {
  with_tool(() => {
    result = run_on([
      `array x[14][12]`,
      `parallel s`,
      `parallel f`,
      `for s in 1..14 { for f in 0..12 { x[s][f] = x[s - 1][f] } }`,
    ])
    expect result == CommandResult {
      exit_code: 1,
      stdout: text_of([
        "Loop s at line 4 has 1 dependence",
        "  flow  x[s][f] (line 4) -> x[s - 1][f] (line 4)  (s <, f =)",
        "",
        "REFUSED parallel s (line 2)",
        "  flow dependence x[s][f] (line 4) -> x[s - 1][f] (line 4), direction (s <, f =)",
        "    first  s=1 f=0  writes x[1][0]",
        "    then   s=2 f=0  reads x[1][0]",
        "    loop s could run these at the same time",
        "",
        "APPROVED parallel f (line 3)",
        "",
        "2 requests: 1 approved, 1 refused",
      ]),
    }
  })
}

test "a verdict says that earlier requests were taken into account" with scenarios {
  with_tool(() => {
    result = run_on([
      `array x[9][9] parallel j swap i, j`,
      `for i in 1..9 { for j in 1..9 { x[i][j] = x[i - 1][j - 1] } }`,
    ])
    expect result.stdout.contains("APPROVED parallel j (line 1)\n")
    expect result.stdout.contains("REFUSED swap i, j (line 1), on top of 1 approved request\n")
  })
}

test "a private array frees its own loop, but no loop inside it" with scenarios {
  with_tool(() => {
    result = run_on([
      "swap s, f",
      "parallel s",
      "parallel f",
      `for s in 5..6 {`,
      "  array u[2]",
      `  for f in 0..2 { u[1] = f }`,
      "}",
    ])
    expect result == CommandResult {
      exit_code: 1,
      stdout: text_of([
        "Loop s at line 4 has 1 dependence",
        "  output  u[1] (line 6) -> u[1] (line 6)  (s =, f <)",
        "",
        "REFUSED swap s, f (line 1)",
        "  loops s and f aren't perfectly nested, so they can't change places",
        "",
        "APPROVED parallel s (line 2)",
        "",
        "REFUSED parallel f (line 3), on top of 1 approved request",
        "  output dependence u[1] (line 6) -> u[1] (line 6), direction (s =, f <)",
        "    first  s=5 f=0  writes u[1]",
        "    then   s=5 f=1  writes u[1]",
        "    loop f could run these at the same time",
        "",
        "3 requests: 1 approved, 2 refused",
      ]),
    }
  })
}

test "a private element is shown as it was written" with scenarios {
  with_tool(() => {
    result = run_on([`parallel j for i in 5..9 { array u[2] for j in 0..9 { u[1] = j } }`])
    expect result.stdout.contains("first  i=5 j=0  writes u[1]\n    then   i=5 j=1  writes u[1]\n")
  })
}

test "a statement that never runs gets a warning" with scenarios {
  with_tool(() => {
    result = run_on([`scalar t parallel i for i in 9..0 { t = i }`])
    expect result.exit_code == 0
    expect result.stdout.starts_with(
      "WARNING the assignment to t (line 1) never runs, because a range is empty\n"
    )
  })
}
