import ./resolve { mistake_in, read_kernel }

fn all_accesses(source: Str) -> List<Text> {
  read_kernel(source)
    .flat_map(nest => nest.accesses.map(access => "{access.mode.verb()} {access.text}"))
}

fn accesses_of(statement: Str) -> Text {
  all_accesses("array x[9] scalar t for i in 0..3 \{ {statement} }").join(", ")
}

expect all_accesses("array x[9] scalar t for i in 0..3 \{ t *= f(x[i], i) / x[i + 0] - x[2] }")
  == ["reads t", "reads x[i]", "reads x[2]", "writes t"]

test "in a value, % reads its operands, and any divisor will do" {
  expect all_accesses("array x[9] scalar t t = t % 4 + 1") == ["reads t", "writes t"]
  expect all_accesses("array x[9] scalar t t = x[0] % x[1] % 0 / 0.5")
    == ["reads x[0]", "reads x[1]", "writes t"]
}

expect mistake_in("t = f(x)") == "x: x needs 1 subscript"
expect mistake_in("x[i] = x(i + 1)") == "x: x is an array, so its subscripts go in square brackets"
expect mistake_in("scalar max max = max(max, x[i])") == "m: max is a scalar, not a function"
expect mistake_in("t[i] = 0") == "t: t needs 0 subscripts"
expect mistake_in("i = 0") == "i: i isn't an array or a scalar"

// Each kind of place in a value, with V where an operand can stand.
const places: List<Text> = [
  "V", "-V", "1 + V", "V + x[i]", "x[i] - V", "2 * V", "1 / (V)", "V % 2", "2 % V", "f(i, V)",
]

fn statement_with(operand: Str) -> Text {
  value = each(places).replace("V", each(places + ["x[V]", "x[1 - 2 * V]"])).replace("V", operand)
  "x[i] {each("=", "+=", "*=")} {value}"
}

test "a scalar can't be called anywhere in a value" {
  expect mistake_in(statement_with(each("t()", "t (i + 1)"))) == "t: t is a scalar, not a function"
}

expect mistake_in("const c = 2 t = c(1) + i(1)") == "none"
expect mistake_in("t = y + t(i)") == "y: y isn't declared"

fn is_sum(target: Str, read: Str) -> Bool {
  all_accesses("array p[9] for f in 0..9 \{ for g in 0..9 \{ p[{target}] = p[{read}] + 1 } }")
    == ["adds to p[{target}]"]
}

test "a sum's subscripts apply the same operations to the same operands" {
  expect is_sum("(f + 1) / 2", "(1 + f) / 2")
  expect is_sum("f / 2 + g % 3", "g % (1 + 2) + (f + g - g) / 2")
  expect is_sum("2 * min(f, g)", "min(g, f) + min(f, g)")
  expect is_sum("f + g / 2 - g / 2", "f")
  expect not is_sum("f / 2", each("f / 3", "f % 2", "g / 2", "f / -2", "(f + 1) / 2", "f / 2 * 2"))
  expect not is_sum("min(f, g)", "max(f, g)")
}

test "a search is one access, with its arguments in either order" {
  statement = each("t = M(t, x[i])", "t = M(x[i], t)", "t = ((M((t), (2 * f(x[i])))))")
  expect accesses_of(statement.replace("M", each("max", "min"))) == "reads x[i], updates t"
}

expect accesses_of("x[i / 2] = max(x[i], x[(i + 0) / 2])") == "reads x[i], updates x[i / 2]"
expect accesses_of("const max = 1 t = max(t, max)") == "updates t"

test "any further mention of a search's target is a read" {
  value = each("max(t, t)", "max(t, t + 1)", "min(-t, t)", "max(max(t, 1), t)")
  expect accesses_of("t = {value}") == "reads t, updates t"
}

test "any other statement with max or min isn't a search" {
  statement = each(
    "t = 2 * M(t, i)",
    "t = M(t, i) + 0",
    "t = -M(t, i)",
    "t = M(t)",
    "t = M(t, i, 1)",
    "t = M(-t, i)",
    "t = M(i, t + 0)",
    "t = M(M(t, i), 1)",
    "t = abs(M(t, i))",
    "t = fM(t, i)",
    "t = add(t, i)",
    "t *= M(t, i)",
  ).replace("M", each("max", "min"))
  expect accesses_of(statement) == "reads t, writes t"
}

expect accesses_of("t += max(t, i)") == "reads t, adds to t"
expect accesses_of("x[i] = max(x[i + 1], t)") == "reads x[i + 1], reads t, writes x[i]"

test "a search's first mistake is the one that's reported" {
  expect mistake_in("x[i] = max(y, x[z])") == "y: y isn't declared"
  expect mistake_in("x[i] = max(1, x[z])") == "z: z isn't declared"
  expect mistake_in("x[i] = max(x[z], {each("y", "x[y]", "x[i]")})") == "z: z isn't declared"
  expect mistake_in("scalar min x[i] = min(x[z], 1)") == "m: min is a scalar, not a function"
  expect mistake_in("scalar min t = min(t, y)") == "m: min is a scalar, not a function"
  expect mistake_in("array max[2] t = max(t, 1)")
    == "m: max is an array, so its subscripts go in square brackets"
}

test "a mistake in what may be a sum's own element is reported before those in its other terms" {
  expect mistake_in("x[i] = y + x[z]") == "z: z isn't declared"
  expect mistake_in("x[i] = y - x[z]") == "y: y isn't declared"
}
