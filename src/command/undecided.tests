// What's said when a dependence can't be decided with the effort that's allowed.
import server/scenarios { CommandResult }
import ../main { run_on, text_of, with_tool }

test "what can't be decided is refused, with no iterations" with scenarios {
  with_tool(() => {
    lines = [`array x[9] parallel i for i in 0..9 { x[i] = 0 }`]
    expect run_on(lines).exit_code == 0
    expect run_on(lines, "--effort 5") == CommandResult {
      exit_code: 1,
      stdout: text_of([
        "Loop i at line 1 has 1 dependence",
        "  output  x[i] (line 1) -> x[i] (line 1)  (i <)  undecided",
        "",
        "REFUSED parallel i (line 1)",
        "  output dependence x[i] (line 1) -> x[i] (line 1)",
        "    undecided: the tests couldn't show that loop i keeps its order",
        "",
        "1 request: 0 approved, 1 refused",
      ]),
    }
  })
}

test "with no effort, even a scalar's collision is undecided" with scenarios {
  with_tool(() => {
    result = run_on(["scalar t", "parallel i", `for i in 0..8 { t = i }`], "--effort 0")
    expect result == CommandResult {
      exit_code: 1,
      stdout: text_of([
        "Loop i at line 3 has 1 dependence",
        "  output  t (line 3) -> t (line 3)  (i <)  undecided",
        "",
        "REFUSED parallel i (line 2)",
        "  output dependence t (line 3) -> t (line 3)",
        "    undecided: the tests couldn't show that loop i keeps its order",
        "",
        "1 request: 0 approved, 1 refused",
      ]),
    }
  })
}

test "the list marks an undecided dependence at any depth" with scenarios {
  with_tool(() => {
    result = run_on([`scalar t for i in 0..9 { for j in 0..9 { t = 0 } }`], "--effort 0")
    expect result.stdout.starts_with(text_of([
      "Loop i at line 1 has 2 dependences",
      "  output  t (line 1) -> t (line 1)  (i <, j *)  undecided",
      "  output  t (line 1) -> t (line 1)  (i =, j <)  undecided",
    ]))
  })
}

test "an inner loop's direction that wasn't decided is marked" with scenarios {
  with_tool(() => {
    lines = [`array x[9][9] for i in 1..9 { for j in 0..9 { x[i][j] = x[i - 1][j] } }`]
    for effort in 10..400 by 10 {
      row = run_on(lines, "--effort {effort}").stdout
          .lines()
          .first_where(line => line.contains("flow") and line.contains("(i <"))
        else panic("the dependence isn't listed")
      expect row.ends_with("(i <, j =)") or row.ends_with("undecided")
    }
  })
}
