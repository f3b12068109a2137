// Resolves a statement inside two loops, and returns the message and what it points at.
pub fn mistake_in(statement: Str) -> Text {
  source = "array x[9] scalar t for i in 0..3 \{ for j in 0..3 \{ {statement} } }"
  _ = read_kernel(source) catch e { return "{source[e.at..].first_bytes(1)}: {e.message}" }
  "none"
}

test "a counter's name is free again after its loop" {
  nests = read_kernel("scalar t for i in 0..3 \{ t = 1 } t = 2 for i in 0..4 \{ t = 3 }")
  expect nests.map(nest => nest.loops.map(counter => counter.variable)) == [[0], [], [0]]
}

expect mistake_in("y[i] = 0") == "y: y isn't declared"
expect mistake_in("for i in 0..3 \{}") == "i: i is already declared"
expect mistake_in("for k in 0..k \{}") == "k: k isn't declared"
expect mistake_in("for k in 0..3 \{} t = k") == "k: k isn't declared"
expect mistake_in("for k in 0..3 step 0 \{}") == "k: k has a step of 0"
expect mistake_in("for k in 0..3 step i \{}") == "i: this has to be a constant"

expect mistake_in("parallel i for k in 0..3 \{}")
  == "i: i isn't the loop after this request, or one inside it"

expect mistake_in("parallel k for m in 0..3 \{ for k in 0..3 \{} for k in 0..3 \{} }")
  == "k: k names several loops, so put the request just before the one you mean"

expect mistake_in(`swap k, k for k in 0..3 {}`) == "k: k is named twice"
expect mistake_in(`swap k for k in 0..3 {}`) == "s: swap takes two loops, as in i, j"

expect mistake_in(`reorder k for k in 0..3 {}`)
  == "r: reorder takes two or more loops, as in k, i, j"

expect mistake_in(`parallel k, m for k in 0..3 { for m in 0..3 {} }`)
  == "p: parallel takes one loop"

expect mistake_in("param n in 0..3") == "n: n is a parameter, so it belongs outside the loops"

test "a peak gets the messages that a sum does" {
  keyword = each("sum", "peak")
  expect mistake_in("{keyword} y") == "y: y isn't declared"
  expect mistake_in("{keyword} i") == "i: i isn't an array or a scalar"
}
