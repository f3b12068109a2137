// Flat buffers, stepped loops and interleaved workers, which real_sizes.tests also draws at random.
import server/scenarios { CommandResult }
import ../main { plain_approval, run_on, text_of, with_tool }

test "each iteration has its own element of a flat buffer" with scenarios {
  with_tool(() => {
    expect run_on([
      "array x[64 * 14 * 4096]",
      "parallel p",
      `for p in 0..273 { for a in 0..64 { for s in 0..14 { for k in 0..12 {`,
      "  x[(14 * a + s) * 4096 + 12 * p + k] = 0",
      `} } } }`,
    ]) == plain_approval("p", 2)
  })
}

test "the tiles of a flat buffer don't overlap" with scenarios {
  with_tool(() => {
    expect run_on([
      "array x[64 * 14 * 3276]",
      "parallel b",
      `for b in 0..3264 step 64 { for a in 0..64 { for s in 0..14 { for f in b..b + 64 {`,
      "  x[(14 * a + s) * 3276 + f] = 0",
      `} } } }`,
    ]) == plain_approval("b", 2)
  })
}

test "loops that step from the outer counter only depend on each other within it" with scenarios {
  with_tool(() => {
    result = run_on([
      "param n in 12..=3276 step 12",
      "array x[60000]",
      "parallel a",
      `for a in 0..4 { for b in a..64 step 12 { for c in a..n step 12 {`,
      "  x[a + 12 * c] = x[4 * a + 3 * b + 16 * c + 12]",
      `} } }`,
    ])
    expect result == CommandResult {
      stdout: text_of([
        "Loop a at line 4 has 4 dependences",
        "  anti    x[4 * a + 3 * b + 16 * c + 12] (line 5) -> x[a + 12 * c] (line 5)  (a =, b <, c <)",
        "  anti    x[4 * a + 3 * b + 16 * c + 12] (line 5) -> x[a + 12 * c] (line 5)  (a =, b =, c <)",
        "  flow    x[a + 12 * c] (line 5) -> x[4 * a + 3 * b + 16 * c + 12] (line 5)  (a =, b <, c >)",
        "  output  x[a + 12 * c] (line 5) -> x[a + 12 * c] (line 5)                   (a =, b <, c =)",
        "",
        "APPROVED parallel a (line 3)",
        "",
        "1 request: 1 approved, 0 refused",
      ]),
    }
  })
}

test "interleaved workers don't meet" with scenarios {
  with_tool(() => {
    expect run_on([
      "param n in 64..=61440 step 64",
      "array x[n]",
      "parallel p",
      `for p in 0..9 step 3 { for f in p..n step 16 { for k in 0..3 { x[f + k] = 0 } } }`,
    ]) == plain_approval("p", 3)
  })
}

test "interleaved workers stay inside an array with no room to spare" with scenarios {
  with_tool(() => {
    expect run_on([
      "param n in 16..=61440 step 16",
      "array x[n]",
      "parallel p",
      `for p in 0..12 step 3 { for f in p..n step 32 { for k in 0..3 { x[f + k] = 0 } } }`,
    ]) == plain_approval("p", 3)
  })
}
