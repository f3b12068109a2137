import big { Integer }
import random { Rng }
import ./resolve { mistake_in, read_kernel }
import ./sample_kernels { operate }

test "subscripts and bounds become linear expressions" {
  [nest] = read_kernel("""
    const n = 25 / 2
    array x[1000]
    for i in n..0 step -2 \{
      for j in i..=2 * n \{ x[n * (i - 1) - -j * 2 + 0 * i * j] = 0 }
    }
    """)
    else panic("expected one nest")

  [i, j] = nest.loops else panic("expected two loops")
  expect (i.first, i.last, i.step) == (formula.constant(12), formula.constant(1), -2)
  expect (j.variable, j.first, j.last) == (2, formula.variable(0), formula.constant(24))
  expect nest.accesses[0].subscripts is [only]
    and only.terms.is_empty()
    and only.linear == linear.Linear([12, 0, 2], -12)
  expect nest.accesses[0].line == 4
}

// An integer expression, and its value when n, i and j have the values in `point`.
data Written { text: Text, value: Int }

const point: List<Int> = [10_007, -101, 13]

// Only a constant can be a divisor or a second factor.
fn random_sum(edit rng: Rng, depth: Int, is_constant: Bool) -> Written {
  var sum = random_product(edit rng, depth, is_constant)
  for _ in 0..rng.below(3) {
    term = random_product(edit rng, depth, is_constant)
    sum = if rng.chance(0.5) {
      Written { text: "{sum.text} + {term.text}", value: sum.value + term.value }
    } else {
      Written { text: "{sum.text} - {term.text}", value: sum.value - term.value }
    }
  }

  sum
}

fn random_product(edit rng: Rng, depth: Int, is_constant: Bool) -> Written {
  count = rng.between(1, 3)
  variable_at = if is_constant { count } else { rng.below(count) }
  var product = random_operand(edit rng, depth, variable_at != 0)
  for index in 1..count {
    factor = random_operand(edit rng, depth, variable_at != index)
    product = if index != variable_at and factor.value != 0 and rng.chance(0.5) {
      operator = if rng.chance(0.5) { "/" } else { "%" }
      Written {
        text: "{product.text} {operator} {factor.text}",
        value: operate(operator, product.value, factor.value),
      }
    } else {
      Written { text: "{product.text} * {factor.text}", value: product.value * factor.value }
    }
  }

  product
}

fn random_operand(edit rng: Rng, depth: Int, is_constant: Bool) -> Written {
  if rng.chance(0.2) {
    negated = random_operand(edit rng, depth, is_constant)
    return Written { text: "-{negated.text}", value: -negated.value }
  }

  if depth > 0 and rng.chance(0.3) {
    inner = random_sum(edit rng, depth - 1, is_constant)
    return Written { text: "({inner.text})", value: inner.value }
  }

  if depth > 0 and rng.chance(0.1) {
    name = if rng.chance(0.5) { "min" } else { "max" }
    one = random_sum(edit rng, depth - 1, is_constant)
    other = random_sum(edit rng, depth - 1, is_constant)
    return Written {
      text: "{name}({one.text}, {other.text})",
      value: operate(name, one.value, other.value),
    }
  }

  if not is_constant and rng.chance(0.8) {
    variable = rng.below(3)
    return Written { text: ["n", "i", "j"][variable], value: point[variable] }
  }

  number = rng.below(8)
  Written { text: if number == 7 { "seven" } else { "{number}" }, value: number }
}

test "a subscript, a bound and a size have the value that was written" (seed: u32) {
  var rng = random.new(seed)
  Written { text, value } = random_sum(edit rng, 2, false)
  [nest] = read_kernel("""
    const seven = 7 param n in 0..9
    for i in 0..9 \{ for j in 0..9 \{
      array x[{text}] for k in {text}..={text} \{ x[{text}] = 0 }
    } }
    """)
    else panic("expected one nest")

  write = nest.accesses[0]
  k = nest.loops[2]
  for read in [write.subscripts[2], write.sizes[0], k.first, k.last] {
    expect read.evaluate(point.map(number => Integer.from_int(number))).to_int() == value
  }
}

fn constant_called(text: Str) -> Int {
  read_kernel("const c = {text} for i in c..0 \{}")[0].loops[0].first.linear.constant
}

test "a constant's division rounds toward 0, and % is what it leaves" {
  expect ["-7 / 2", "7 / -2", "-7 % 2", "7 % -2", "-7 % -2", "2 * 7 % 4 * 3"].map(constant_called)
    == [-3, -3, -1, 1, -1, 6]
}

const not_linear_start = "expected a linear integer expression, but this"

expect mistake_in("x[i * j] = 0") == "j: {not_linear_start} multiplies two variables"
expect mistake_in("x[i / 2 * (j % 2)] = 0") == "j: {not_linear_start} multiplies two variables"
expect mistake_in("x[x[i]] = 0") == "x: {not_linear_start} depends on stored data"
expect mistake_in("x[f(i)] = 0") == "f: {not_linear_start} calls a function"
expect mistake_in("x[0.5] = 0") == "0: {not_linear_start} isn't an integer"
expect mistake_in("x[1 / 0] = 0") == "0: this divides by 0"
expect mistake_in("x[1 % 0] = 0") == "0: this divides by 0"
expect mistake_in("x[9223372036854775808] = 0") == "9: this doesn't fit in 64 bits"
expect mistake_in("x[4294967296 * 4294967296] = 0") == "4: this doesn't fit in 64 bits"
expect mistake_in("x[i[0]] = 0") == "i: i isn't an array"

test "any other call in a subscript or a range just isn't linear" {
  for statement in ["x[t(i)] = 0", "x[t(i)] += 1", `for k in 0..t(i) {}`, "array y[t(i)]"] {
    expect mistake_in(statement) == "t: {not_linear_start} calls a function"
  }

  expect mistake_in("t = x[x(i)]") == "x: {not_linear_start} calls a function"
  expect mistake_in("t = x[j(i)]") == "j: {not_linear_start} calls a function"
}

// Each kind of place for an integer expression, with E where it stands.
fn statement_around(expression: Str) -> Text {
  each(
    "x[E] = 0",
    "t = x[E]",
    "t = t + x[1 + E]",
    `for k in E..9 {}`,
    `for k in 0..E {}`,
    "array y[E]",
    "const c = E",
  ).replace("E", expression)
}

test "a divisor is a constant other than 0" {
  (divisor, problem) = each(
    ("j", "j: this has to be a constant"),
    ("(j / 2)", "j: this has to be a constant"),
    ("min(j, 2)", "m: this has to be a constant"),
    ("0", "0: this divides by 0"),
    ("(j - j)", "j: this divides by 0"),
    ("min(0, 2)", "m: this divides by 0"),
    ("t", "t: {not_linear_start} depends on stored data"),
  )
  expect mistake_in(statement_around("{each("i", "8")} {each("/", "%")} {divisor}")) == problem
}

test "min and max take two integers" {
  name = each("min", "max")
  expect mistake_in(statement_around("{name}({each("", "i", "1, 2, 3")})"))
    == "m: {name} takes two integers"
  expect mistake_in(statement_around("{name}(i, 0.5)")) == "0: {not_linear_start} isn't an integer"
  expect mistake_in("t = {name}(i) + {name}(t, 0.5, j)") == "none"
}

test "min and max can't be called while a scalar or an array has their name" {
  name = each("min", "max")
  statement = statement_around("{name}({each("1, 2", "1")})")
  expect mistake_in("scalar {name} {statement}") == "m: {name} is a scalar, not a function"
  expect mistake_in("array {name}[2] {statement}")
    == "m: {name} is an array, so its subscripts go in square brackets"
}

expect mistake_in(`const min = 1 for max in 0..9 { x[min(min, max(max, 2))] = 0 }`) == "none"
expect mistake_in(`for k in 0..9 step max(7 % 4, 2) {}`) == "none"
expect mistake_in(`for k in 0..9 step i / 2 {}`) == "i: this has to be a constant"
expect constant_called("min(3, -7 / 2) * max(2, 9 % 5)") == -12
expect mistake_in("x[i{" / 2".repeat(499)}] = 0") == "none"
expect mistake_in("x[i{" % 2".repeat(100_000)}] = 0") == "2: this is nested too deeply"
expect mistake_in("x[8{" / 1".repeat(1000)}] = 0") == "none"
