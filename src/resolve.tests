import big { Integer }
import random { Rng }
import ./sample_kernels { operate }

fn accesses_in(source: Str) -> List<Text> {
  read_kernel(source)
    .flat_map(nest => nest.accesses.map(access => "{access.mode.verb()} {access.text}"))
}

// Resolves a statement inside two loops, and returns the message and what it points at.
fn mistake_in(statement: Str) -> Text {
  source = "array x[9] scalar t for i in 0..3 \{ for j in 0..3 \{ {statement} } }"
  _ = read_kernel(source) catch e { return "{source[e.at..].first_bytes(1)}: {e.message}" }
  "none"
}

test "subscripts and bounds become linear expressions" {
  [nest] = read_kernel("""
    const n = 25 / 2
    array x[1000]
    for i in n..0 step -2 \{
      for j in i..=2 * n \{ x[n * (i - 1) - -j * 2 + 0 * i * j] = 0 }
    }
    """)
    else panic("expected one nest")

  [i, j] = nest.loops else panic("expected two loops")
  expect (i.first, i.last, i.step) == (formula.constant(12), formula.constant(1), -2)
  expect (j.variable, j.first, j.last) == (2, formula.variable(0), formula.constant(24))
  expect nest.accesses[0].subscripts is [only]
    and only.terms.is_empty()
    and only.linear == linear.Linear([12, 0, 2], -12)
  expect nest.accesses[0].line == 4
}

// An integer expression, and its value when n, i and j have the values in `point`.
data Written { text: Text, value: Int }

const point: List<Int> = [10_007, -101, 13]

// Only a constant can be a divisor or a second factor.
fn random_sum(edit rng: Rng, depth: Int, is_constant: Bool) -> Written {
  var sum = random_product(edit rng, depth, is_constant)
  for _ in 0..rng.below(3) {
    term = random_product(edit rng, depth, is_constant)
    sum = if rng.chance(0.5) {
      Written { text: "{sum.text} + {term.text}", value: sum.value + term.value }
    } else {
      Written { text: "{sum.text} - {term.text}", value: sum.value - term.value }
    }
  }

  sum
}

fn random_product(edit rng: Rng, depth: Int, is_constant: Bool) -> Written {
  count = rng.between(1, 3)
  variable_at = if is_constant { count } else { rng.below(count) }
  var product = random_operand(edit rng, depth, variable_at != 0)
  for index in 1..count {
    factor = random_operand(edit rng, depth, variable_at != index)
    product = if index != variable_at and factor.value != 0 and rng.chance(0.5) {
      operator = if rng.chance(0.5) { "/" } else { "%" }
      Written {
        text: "{product.text} {operator} {factor.text}",
        value: operate(operator, product.value, factor.value),
      }
    } else {
      Written { text: "{product.text} * {factor.text}", value: product.value * factor.value }
    }
  }

  product
}

fn random_operand(edit rng: Rng, depth: Int, is_constant: Bool) -> Written {
  if rng.chance(0.2) {
    negated = random_operand(edit rng, depth, is_constant)
    return Written { text: "-{negated.text}", value: -negated.value }
  }

  if depth > 0 and rng.chance(0.3) {
    inner = random_sum(edit rng, depth - 1, is_constant)
    return Written { text: "({inner.text})", value: inner.value }
  }

  if depth > 0 and rng.chance(0.1) {
    name = if rng.chance(0.5) { "min" } else { "max" }
    one = random_sum(edit rng, depth - 1, is_constant)
    other = random_sum(edit rng, depth - 1, is_constant)
    return Written {
      text: "{name}({one.text}, {other.text})",
      value: operate(name, one.value, other.value),
    }
  }

  if not is_constant and rng.chance(0.8) {
    variable = rng.below(3)
    return Written { text: ["n", "i", "j"][variable], value: point[variable] }
  }

  number = rng.below(8)
  Written { text: if number == 7 { "seven" } else { "{number}" }, value: number }
}

test "a subscript, a bound and a size have the value that was written" (seed: u32) {
  var rng = random.new(seed)
  Written { text, value } = random_sum(edit rng, 2, false)
  [nest] = read_kernel("""
    const seven = 7 param n in 0..9
    for i in 0..9 \{ for j in 0..9 \{
      array x[{text}] for k in {text}..={text} \{ x[{text}] = 0 }
    } }
    """)
    else panic("expected one nest")

  write = nest.accesses[0]
  k = nest.loops[2]
  for read in [write.subscripts[2], write.sizes[0], k.first, k.last] {
    expect read.evaluate(point.map(number => Integer.from_int(number))).to_int() == value
  }
}

expect accesses_in("array x[9] scalar t for i in 0..3 \{ t *= f(x[i], i) / x[i + 0] - x[2] }")
  == ["reads t", "reads x[i]", "reads x[2]", "writes t"]

test "in a value, % reads its operands, and any divisor will do" {
  expect accesses_in("array x[9] scalar t t = t % 4 + 1") == ["reads t", "writes t"]
  expect accesses_in("array x[9] scalar t t = x[0] % x[1] % 0 / 0.5")
    == ["reads x[0]", "reads x[1]", "writes t"]
}

fn constant_called(text: Str) -> Int {
  read_kernel("const c = {text} for i in c..0 \{}")[0].loops[0].first.linear.constant
}

test "a constant's division rounds toward 0, and % is what it leaves" {
  expect ["-7 / 2", "7 / -2", "-7 % 2", "7 % -2", "-7 % -2", "2 * 7 % 4 * 3"].map(constant_called)
    == [-3, -3, -1, 1, -1, 6]
}

test "a counter's name is free again after its loop" {
  nests = read_kernel("scalar t for i in 0..3 \{ t = 1 } t = 2 for i in 0..4 \{ t = 3 }")
  expect nests.map(nest => nest.loops.map(counter => counter.variable)) == [[0], [], [0]]
}

const not_linear_start = "expected a linear integer expression, but this"

expect mistake_in("x[i * j] = 0") == "j: {not_linear_start} multiplies two variables"
expect mistake_in("x[i / 2 * (j % 2)] = 0") == "j: {not_linear_start} multiplies two variables"
expect mistake_in("x[x[i]] = 0") == "x: {not_linear_start} depends on stored data"
expect mistake_in("x[f(i)] = 0") == "f: {not_linear_start} calls a function"
expect mistake_in("x[0.5] = 0") == "0: {not_linear_start} isn't an integer"
expect mistake_in("x[1 / 0] = 0") == "0: this divides by 0"
expect mistake_in("x[1 % 0] = 0") == "0: this divides by 0"
expect mistake_in("x[9223372036854775808] = 0") == "9: this doesn't fit in 64 bits"
expect mistake_in("x[4294967296 * 4294967296] = 0") == "4: this doesn't fit in 64 bits"
expect mistake_in("y[i] = 0") == "y: y isn't declared"
expect mistake_in("t = f(x)") == "x: x needs 1 subscript"
expect mistake_in("x[i] = x(i + 1)") == "x: x is an array, so its subscripts go in square brackets"
expect mistake_in("scalar max max = max(max, x[i])") == "m: max is a scalar, not a function"
expect mistake_in("t[i] = 0") == "t: t needs 0 subscripts"
expect mistake_in("i = 0") == "i: i isn't an array or a scalar"
expect mistake_in("x[i[0]] = 0") == "i: i isn't an array"
expect mistake_in("for i in 0..3 \{}") == "i: i is already declared"
expect mistake_in("for k in 0..k \{}") == "k: k isn't declared"
expect mistake_in("for k in 0..3 \{} t = k") == "k: k isn't declared"
expect mistake_in("for k in 0..3 step 0 \{}") == "k: k has a step of 0"
expect mistake_in("for k in 0..3 step i \{}") == "i: this has to be a constant"

expect mistake_in("parallel i for k in 0..3 \{}")
  == "i: i isn't the loop after this request, or one inside it"

expect mistake_in("parallel k for m in 0..3 \{ for k in 0..3 \{} for k in 0..3 \{} }")
  == "k: k names several loops, so put the request just before the one you mean"

expect mistake_in(`swap k, k for k in 0..3 {}`) == "k: k is named twice"
expect mistake_in(`swap k for k in 0..3 {}`) == "s: swap takes two loops, as in i, j"

expect mistake_in(`reorder k for k in 0..3 {}`)
  == "r: reorder takes two or more loops, as in k, i, j"

expect mistake_in(`parallel k, m for k in 0..3 { for m in 0..3 {} }`)
  == "p: parallel takes one loop"

expect mistake_in("param n in 0..3") == "n: n is a parameter, so it belongs outside the loops"

// Each kind of place in a value, with V where an operand can stand.
const places: List<Text> = [
  "V", "-V", "1 + V", "V + x[i]", "x[i] - V", "2 * V", "1 / (V)", "V % 2", "2 % V", "f(i, V)",
]

fn statement_with(operand: Str) -> Text {
  value = each(places).replace("V", each(places + ["x[V]", "x[1 - 2 * V]"])).replace("V", operand)
  "x[i] {each("=", "+=", "*=")} {value}"
}

test "a scalar can't be called anywhere in a value" {
  expect mistake_in(statement_with(each("t()", "t (i + 1)"))) == "t: t is a scalar, not a function"
}

test "any other call in a subscript or a range just isn't linear" {
  for statement in ["x[t(i)] = 0", "x[t(i)] += 1", `for k in 0..t(i) {}`, "array y[t(i)]"] {
    expect mistake_in(statement) == "t: {not_linear_start} calls a function"
  }

  expect mistake_in("t = x[x(i)]") == "x: {not_linear_start} calls a function"
  expect mistake_in("t = x[j(i)]") == "j: {not_linear_start} calls a function"
}

expect mistake_in("const c = 2 t = c(1) + i(1)") == "none"
expect mistake_in("t = y + t(i)") == "y: y isn't declared"

// Each kind of place for an integer expression, with E where it stands.
fn statement_around(expression: Str) -> Text {
  each(
    "x[E] = 0",
    "t = x[E]",
    "t = t + x[1 + E]",
    `for k in E..9 {}`,
    `for k in 0..E {}`,
    "array y[E]",
    "const c = E",
  ).replace("E", expression)
}

test "a divisor is a constant other than 0" {
  (divisor, problem) = each(
    ("j", "j: this has to be a constant"),
    ("(j / 2)", "j: this has to be a constant"),
    ("min(j, 2)", "m: this has to be a constant"),
    ("0", "0: this divides by 0"),
    ("(j - j)", "j: this divides by 0"),
    ("min(0, 2)", "m: this divides by 0"),
    ("t", "t: {not_linear_start} depends on stored data"),
  )
  expect mistake_in(statement_around("{each("i", "8")} {each("/", "%")} {divisor}")) == problem
}

test "min and max take two integers" {
  name = each("min", "max")
  expect mistake_in(statement_around("{name}({each("", "i", "1, 2, 3")})"))
    == "m: {name} takes two integers"
  expect mistake_in(statement_around("{name}(i, 0.5)")) == "0: {not_linear_start} isn't an integer"
  expect mistake_in("t = {name}(i) + {name}(t, 0.5, j)") == "none"
}

test "min and max can't be called while a scalar or an array has their name" {
  name = each("min", "max")
  statement = statement_around("{name}({each("1, 2", "1")})")
  expect mistake_in("scalar {name} {statement}") == "m: {name} is a scalar, not a function"
  expect mistake_in("array {name}[2] {statement}")
    == "m: {name} is an array, so its subscripts go in square brackets"
}

expect mistake_in(`const min = 1 for max in 0..9 { x[min(min, max(max, 2))] = 0 }`) == "none"
expect mistake_in(`for k in 0..9 step max(7 % 4, 2) {}`) == "none"
expect mistake_in(`for k in 0..9 step i / 2 {}`) == "i: this has to be a constant"
expect constant_called("min(3, -7 / 2) * max(2, 9 % 5)") == -12
expect mistake_in("x[i{" / 2".repeat(499)}] = 0") == "none"
expect mistake_in("x[i{" % 2".repeat(100_000)}] = 0") == "2: this is nested too deeply"
expect mistake_in("x[8{" / 1".repeat(1000)}] = 0") == "none"

fn is_sum(target: Str, read: Str) -> Bool {
  accesses_in("array p[9] for f in 0..9 \{ for g in 0..9 \{ p[{target}] = p[{read}] + 1 } }")
    == ["adds to p[{target}]"]
}

test "a sum's subscripts apply the same operations to the same operands" {
  expect is_sum("(f + 1) / 2", "(1 + f) / 2")
  expect is_sum("f / 2 + g % 3", "g % (1 + 2) + (f + g - g) / 2")
  expect is_sum("2 * min(f, g)", "min(g, f) + min(f, g)")
  expect is_sum("f + g / 2 - g / 2", "f")
  expect not is_sum("f / 2", each("f / 3", "f % 2", "g / 2", "f / -2", "(f + 1) / 2", "f / 2 * 2"))
  expect not is_sum("min(f, g)", "max(f, g)")
}

fn accesses_of(statement: Str) -> Text {
  accesses_in("array x[9] scalar t for i in 0..3 \{ {statement} }").join(", ")
}

test "a search is one access, with its arguments in either order" {
  statement = each("t = M(t, x[i])", "t = M(x[i], t)", "t = ((M((t), (2 * f(x[i])))))")
  expect accesses_of(statement.replace("M", each("max", "min"))) == "reads x[i], updates t"
}

expect accesses_of("x[i / 2] = max(x[i], x[(i + 0) / 2])") == "reads x[i], updates x[i / 2]"
expect accesses_of("const max = 1 t = max(t, max)") == "updates t"

test "any further mention of a search's target is a read" {
  value = each("max(t, t)", "max(t, t + 1)", "min(-t, t)", "max(max(t, 1), t)")
  expect accesses_of("t = {value}") == "reads t, updates t"
}

test "any other statement with max or min isn't a search" {
  statement = each(
    "t = 2 * M(t, i)",
    "t = M(t, i) + 0",
    "t = -M(t, i)",
    "t = M(t)",
    "t = M(t, i, 1)",
    "t = M(-t, i)",
    "t = M(i, t + 0)",
    "t = M(M(t, i), 1)",
    "t = abs(M(t, i))",
    "t = fM(t, i)",
    "t = add(t, i)",
    "t *= M(t, i)",
  ).replace("M", each("max", "min"))
  expect accesses_of(statement) == "reads t, writes t"
}

expect accesses_of("t += max(t, i)") == "reads t, adds to t"
expect accesses_of("x[i] = max(x[i + 1], t)") == "reads x[i + 1], reads t, writes x[i]"

test "a search's first mistake is the one that's reported" {
  expect mistake_in("x[i] = max(y, x[z])") == "y: y isn't declared"
  expect mistake_in("x[i] = max(x[z], {each("y", "x[y]", "x[i]")})") == "z: z isn't declared"
  expect mistake_in("scalar min x[i] = min(x[z], 1)") == "m: min is a scalar, not a function"
  expect mistake_in("scalar min t = min(t, y)") == "m: min is a scalar, not a function"
  expect mistake_in("array max[2] t = max(t, 1)")
    == "m: max is an array, so its subscripts go in square brackets"
}

test "a mistake in what may be a sum's own element is reported before those in its other terms" {
  expect mistake_in("x[i] = y + x[z]") == "z: z isn't declared"
  expect mistake_in("x[i] = y - x[z]") == "y: y isn't declared"
}

test "a peak gets the messages that a sum does" {
  keyword = each("sum", "peak")
  expect mistake_in("{keyword} y") == "y: y isn't declared"
  expect mistake_in("{keyword} i") == "i: i isn't an array or a scalar"
}
