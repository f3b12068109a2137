// Sums, with and without their declarations.
import server/scenarios { CommandResult, run_command, write_file }
import ../main { run_on, text_of, with_tool }

test "a sum is pointed out, and approved once it's declared" with scenarios {
  with_tool(() => {
    nest = `parallel a for a in 0..4 { power = power + x[a] * x[a] }`
    expect run_on(["array x[4] scalar power", nest, "sum power", nest]).stdout == text_of([
      "Loop a at line 2 has 1 dependence",
      "  sum  power (line 2) -> power (line 2)  (a <)",
      "",
      "REFUSED parallel a (line 2)",
      "  sum dependence power (line 2) -> power (line 2), direction (a <)",
      "    first  a=0  adds to power",
      "    then   a=1  adds to power",
      "    loop a could run these at the same time",
      "    if these additions may come in any order, declare above them: sum power",
      "",
      "Loop a at line 4 has 1 dependence",
      "  sum  power (line 4) -> power (line 4)  (a <)",
      "",
      "APPROVED parallel a (line 4)",
      "  relies on the declared sum power, whose additions may be reordered or overlap",
      "",
      "2 requests: 1 approved, 1 refused",
    ])
  })
}

test "loops that change places say which sum they rely on" with scenarios {
  with_tool(() => {
    request = each("swap i, j", "reorder j, i")
    result = run_on(["scalar t sum t {request}", `for i in 0..9 { for j in 0..9 { t += 1 } }`])
    expect result.stdout.contains(text_of([
      "APPROVED {request} (line 1)",
      "  relies on the declared sum t, whose additions may be reordered or overlap",
      "  the order is now j, i",
    ]))
  })
}

test "the README's antennas are combined in any order" with scenarios {
  with_tool(() => {
    write_file("combine.kernel", text_of([
      "array x[4][14][12] array y[14][12]",
      "sum y",
      "reorder f, s, a",
      "parallel f",
      "parallel a",
      `for a in 0..4 { for s in 0..14 { for f in 0..12 {`,
      "  y[s][f] += x[a][s][f]",
      "} } }",
    ]))
    expect run_command("combine.kernel") == CommandResult {
      stdout: text_of([
        "Loop a at line 6 has 1 dependence",
        "  sum  y[s][f] (line 7) -> y[s][f] (line 7)  (a <, s =, f =)",
        "",
        "APPROVED reorder f, s, a (line 3)",
        "  the order is now f, s, a",
        "",
        "APPROVED parallel f (line 4), on top of 1 approved request",
        "",
        "APPROVED parallel a (line 5), on top of 2 approved requests",
        "  relies on the declared sum y, whose additions may be reordered or overlap",
        "",
        "3 requests: 3 approved, 0 refused",
      ]),
    }
  })
}

test "a sum for each block may be declared" with scenarios {
  with_tool(() => {
    result = run_on([
      "array x[3276]",
      "array p[274]",
      "sum p",
      "parallel f",
      `for f in 0..3276 { p[(f + 1) / 12] = p[(1 + f) / 12] + abs(x[f]) % 256 }`,
    ])
    expect result == CommandResult {
      stdout: text_of([
        "Loop f at line 5 has 1 dependence",
        "  sum  p[(f + 1) / 12] (line 5) -> p[(f + 1) / 12] (line 5)  (f <)",
        "",
        "APPROVED parallel f (line 4)",
        "  relies on the declared sum p, whose additions may be reordered or overlap",
        "",
        "1 request: 1 approved, 0 refused",
      ]),
    }
  })
}
