// Parameters: the values that are shown, those that nothing uses, and ranges that can be empty.
import server/scenarios { CommandResult }
import ../main { plain_approval, rejection, run_on, text_of, with_tool }

test "a collision says which parameters it takes" with scenarios {
  with_tool(() => {
    result =
      run_on([`param n in 1..=64 array x[200] parallel i for i in 0..n { x[i] = x[i + 63] }`])
    expect result.stdout.contains(
      "first  n=64 i=0   reads x[63]\n    then   n=64 i=63  writes x[63]\n"
    )
  })
}

test "an unused parameter is shown nearest to 0, or at its start if it has a step" with scenarios {
  with_tool(() => {
    result = run_on([
      "param gain in -9..=-3",
      "param n in 1..=2",
      "param m in n + 20..0 step -4",
      "array x[3]",
      "parallel f",
      `for f in 0..n { x[f + 1] = x[f] }`,
    ])
    expect result == CommandResult {
      exit_code: 1,
      stdout: text_of([
        "Loop f at line 6 has 1 dependence",
        "  flow  x[f + 1] (line 6) -> x[f] (line 6)  (f <)",
        "",
        "REFUSED parallel f (line 5)",
        "  flow dependence x[f + 1] (line 6) -> x[f] (line 6), direction (f <)",
        "    first  gain=-3 n=2 m=22 f=0  writes x[1]",
        "    then   gain=-3 n=2 m=22 f=1  reads x[1]",
        "    loop f could run these at the same time",
        "",
        "1 request: 0 approved, 1 refused",
      ]),
    }
  })
}

test "an unused parameter is shown with an allowed value, even one beyond 64 bits" with scenarios {
  with_tool(() => {
    result = run_on([
      "param n in 1..=8",
      "param huge in 4611686018427387904 * n..=4611686018427387904 * n",
      "param wide in -4611686018427387904 * n..=-5",
      `array x[15] parallel i for i in 0..n { x[i] = x[i + 7] }`,
    ])
    expect result == CommandResult {
      exit_code: 1,
      stdout: text_of([
        "Loop i at line 4 has 1 dependence",
        "  anti  x[i + 7] (line 4) -> x[i] (line 4)  (i <)",
        "",
        "REFUSED parallel i (line 4)",
        "  anti dependence x[i + 7] (line 4) -> x[i] (line 4), direction (i <)",
        "    first  n=8 huge=36893488147419103232 wide=-5 i=0  reads x[7]",
        "    then   n=8 huge=36893488147419103232 wide=-5 i=7  writes x[7]",
        "    loop i could run these at the same time",
        "",
        "1 request: 0 approved, 1 refused",
      ]),
    }
  })
}

test "parameters that a nest doesn't use don't use up its effort" with scenarios {
  with_tool(() => {
    unused = List.filled_by(each(0, 10), index => "param p{index} in 12..=96 step 12").join(" ")
    nest = `array x[14][99] parallel f for s in 1..14 { for f in 0..99 { x[s][f] = x[s - 1][f] } }`
    expect run_on([unused, nest], "--effort 1000").stdout.contains("APPROVED parallel f")
  })
}

test "an unused parameter that depends on a used one gets no kernel rejected" with scenarios {
  with_tool(() => {
    expect run_on([
      "param n in 16..=1228800 step 16",
      "param m in 0..n step 12",
      "array x[n]",
      "parallel p",
      `for p in 0..6 step 3 { for f in p..n step 24 { x[f + 2] = 0 } }`,
    ]) == plain_approval("p", 4)
  })
}

test "an unused parameter may have the widest of ranges" with scenarios {
  with_tool(() => {
    result = run_on([
      "param seed in -1..=9223372036854775807",
      "array x[9]",
      `for i in 0..8 { x[i] = x[i + 1] }`,
    ])
    expect result == CommandResult {
      stdout: text_of([
        "Loop i at line 3 has 1 dependence",
        "  anti  x[i + 1] (line 3) -> x[i] (line 3)  (i <)",
        "",
        "0 requests: 0 approved, 0 refused",
      ]),
    }
  })
}

test "an unused parameter can't take a value from an earlier one" with scenarios {
  with_tool(() => {
    expect run_on([
      "param n in 4..=8",
      "param k in 4..n",
      "array x[16]",
      "parallel f",
      `for f in 0..5 { x[f] = x[f + n] }`,
    ]) == rejection("2:7: k has no values when n=4")
  })
}

test "a parameter with an empty range is a mistake, even at the end" with scenarios {
  with_tool(() => {
    expect run_on([
      "param n in 64..64",
      "array x[65]",
      "parallel f",
      `for f in 0..n { x[f + 1] = x[f] }`,
    ]) == rejection("1:7: n has no values")
    expect run_on([
      "array x[8]",
      "parallel f",
      `for f in 0..8 { x[f] = 1 }`,
      "param k in 1..=8 step -1",
    ]) == rejection("4:7: k has no values")
  })
}

test "one empty range is found among a billion times a billion" with scenarios {
  with_tool(() => {
    expect run_on([
      "param a in 1..=1000000000",
      "param b in 1..=1000000000",
      "param k in a + b..2000000000",
    ]) == rejection("3:7: k has no values when a=1000000000 b=1000000000")
  })
}

test "a parameter's range can be emptied by rounding" with scenarios {
  with_tool(() => {
    result = run_on([
      "param n in 11..=3276",
      "param k in 0..n / 12",
      "array x[273]",
      "parallel p",
      `for p in 0..k { x[p] = 0 }`,
    ])
    expect result == rejection("2:7: k has no values when n=11")
  })
}

test "a parameter that can't be shown to have a value is a mistake" with scenarios {
  with_tool(() => {
    expect run_on(["param n in 1..=8", "param k in 0..n"], "--effort 0")
      == rejection("2:7: couldn't show that k always has a value")
  })
}

test "a value that a step skips is no reason to reject, and nor is an empty loop" with scenarios {
  with_tool(() => {
    result = run_on([
      "param n in 0..=20 step 12",
      "param k in n..=12",
      "array x[24]",
      "parallel f",
      `for f in 0..n { x[f] = x[f + k] }`,
      `for f in 8..0 { x[f] = 0 }`,
    ])
    expect result == CommandResult {
      stdout: text_of([
        "Loop f at line 5 has 0 dependences",
        "",
        "APPROVED parallel f (line 4)",
        "",
        "WARNING the assignment to x[f] (line 6) never runs, because a range is empty",
        "",
        "Loop f at line 6 has 0 dependences",
        "",
        "1 request: 1 approved, 0 refused",
      ]),
    }
  })
}
