import ./resolve
import ./solver

// Returns "yes" or "no" for each request.
fn answers(source: Str) -> Text {
  [nest] = resolve.read_kernel("array x[99] array y[99][99] scalar t {source}")
    else panic("expected one nest")
  var plan = Planner(nest.accesses, solver.default_effort), words = List<Str>()
  for request in nest.requests {
    words.push(if plan.decide(request.change) is :approved(_) { "yes" } else { "no" })
  }

  words.join(" ")
}

test "a loop is parallel unless it carries a dependence" {
  expect answers(`parallel i for i in 0..9 { x[i] = x[i] * t }`) == "yes"
  expect answers(`parallel i for i in 0..9 { x[i] = x[i + 1] }`) == "no"
  expect answers(`parallel i for i in 0..9 { x[i + 1] = x[i] }`) == "no"
  expect answers(`parallel i for i in 0..9 { t = x[i] }`) == "no"
}

test "a read counts wherever it stands in a statement" {
  value = each(
    "max(0, x[i + 1])",
    "f(x[i], 1, g(2, x[i + 1]))",
    "x[i] * 2 / x[i + 1]",
    "1 + 2 * (3 - x[i + 1])",
    "-x[i + 1]",
    "x[i] + 1 - x[i + 1]",
  )
  operator = each("=", "+=", "-=", "*=", "/=")
  expect answers("parallel i for i in 0..9 \{ x[i] {operator} {value} }") == "no"
}

test "an outer loop keeps the order for those inside it" {
  expect answers(
    `parallel i parallel j for i in 1..9 { for j in 0..9 { y[i][j] = y[i - 1][j + 1] } }`
  ) == "no yes"
  expect answers(`parallel i parallel j for i in 0..9 { for j in 1..9 { y[i][j] = y[i][j - 1] } }`)
    == "yes no"
}

test "loops that follow each other don't stop each other from being parallel" {
  source = """
    parallel i
    for i in 0..9 \{
      parallel j for j in 0..9 \{ x[j] = y[i][j] }
      parallel j for j in 0..9 \{ y[i][j] = x[8 - j] }
    }
    """
  expect answers(source) == "no yes yes"
}

fn in_square(requests: Str, statement: Str) -> Text {
  answers("{requests} for i in 1..9 \{ for j in 1..9 \{ {statement} } }")
}

test "a swap is refused if it turns a dependence around" {
  expect in_square("swap i, j", "y[i][j] = y[i - 1][j - 1] + y[i][j - 1] + y[i - 1][j]") == "yes"
  expect in_square("swap i, j", "y[i][j] = y[i - 1][j + 1]") == "no"
  expect in_square("reorder j, i reorder i, j", "y[i][j] = y[i + 1][j - 1]") == "no yes"
}

test "a loop that counts down turns the directions around" {
  loops = "swap i, j for i in 1..9 \{ for j in 9..0 step -1 \{"
  expect answers("{loops} y[i][j] = y[i - 1][j + 1] } }") == "yes"
  expect answers("{loops} y[i][j] = y[i - 1][j - 1] } }") == "no"
}

test "requests that are safe alone aren't approved together" {
  diagonal = "y[i][j] = y[i - 1][j - 1]"
  expect in_square("parallel j swap i, j", diagonal) == "yes no"
  expect in_square("swap i, j parallel j", diagonal) == "yes no"
  expect in_square("swap i, j parallel i swap i, j", diagonal) == "yes yes no"
}

test "a refused request changes nothing" {
  expect in_square("swap i, j parallel j", "y[i][j] = y[i - 1][j + 1]") == "no yes"
}

test "a swap answers for the loops that it jumps over" {
  loops = "for i in 1..4 \{ for j in 1..4 \{ for k in 1..4 \{ y[9 * i + j][k] = y[9 * (i - 1) + j + 1][k] } } }"
  expect answers("swap i, k {loops}") == "no"
  expect answers("reorder k, i, j {loops}") == "yes"
}

test "only perfectly nested loops change places" {
  expect answers(`swap i, j for i in 0..9 { x[i] = 0 for j in 0..9 { y[i][j] = 0 } }`) == "no"
  expect answers(`swap j, k for i in 0..9 { for j in 0..9 {} for k in 0..9 {} }`) == "no"
  expect answers(`swap i, j for i in 0..9 { const n = 9 for j in 0..n { y[i][j] = 0 } }`) == "yes"
}

fn over_a_sum(body: Str) -> Text { answers("parallel i for i in 1..9 \{ sum t sum x {body} }") }

test "a sum may be reordered only if it's declared" {
  expect in_square("parallel i", "t += y[i][j]") == "no"
  expect answers(`parallel i for i in 0..9 { sum x t += x[i] }`) == "no"
  expect answers(`parallel i swap i, j for i in 0..9 { sum t for j in 0..9 { t += y[i][j] } }`)
    == "yes yes"
}

test "each way of writing a simple sum is recognized" {
  body = each(
    "t += i",
    "t -= i",
    "t = t + i",
    "t = i + t",
    "t = i - (1 - t) - 2",
    "t += 1 t -= i",
    "x[2 * 3] = x[6] + i",
  )
  expect over_a_sum(body) == "yes"
}

test "what only looks like a sum is refused" {
  body = each(
    "t = t",
    "t = i - t",
    "t = 2 * t + i",
    "t = t + t",
    "t += t * i",
    "t *= i",
    "t /= i",
    "t /= i t += 1",
    "t = f(t + i)",
    "x[i] = x[i - 1] + 1",
    "x[i] += x[i - 1]",
  )
  expect over_a_sum(body) == "no"
}

test "any other use of a declared sum keeps its order" {
  expect over_a_sum(each("t += i y[i][0] = t", "t = 0 t += i", "x[0] += i x[i - 1] = 0")) == "no"
  expect over_a_sum("x[0] += i x[i] = 0") == "yes"
}

test "a declaration lasts until the end of its loop" {
  source = `for i in 0..9 { parallel j for j in 0..9 { sum t t += 1 } parallel j for j in 0..9 { t += 1 } }`
  expect answers(source) == "yes no"
  expect answers(`parallel i for i in 0..9 { t += 1 sum t t += 2 }`) == "no"
}

test "a search may be reordered only if a peak for its own target is in force" {
  search = "t = {each("max", "min")}(t, y[i][j])"
  expect in_square("peak t parallel i swap i, j", search) == "yes yes"
  expect in_square("{each("", "sum t", "peak x")} parallel i swap i, j", search) == "no no"
  expect in_square("parallel i", "{search} peak t {search}") == "no"
  expect in_square("peak t parallel i", "t += y[i][j]") == "no"
}

test "a peak between two loops doesn't keep them from being swapped" {
  expect answers(`swap i, j for i in 0..9 { peak t for j in 0..9 { t = max(t, j) } }`) == "yes"
}

test "two declared contributions change their order only if they combine in the same way" {
  contributions = ["T += i", "T = max(T, i)", "T = min(T, j)"]
  one = contributions[each(0..3)]
  other = contributions[each(0..3)]
  declarations = "sum x peak x parallel i swap i, j"
  expect in_square(declarations, "{one} {other}".replace("T", "x[0]"))
    == if one == other { "yes yes" } else { "no no" }
  expect in_square(declarations, "{one.replace("T", "x[0]")} {other.replace("T", "x[1]")}")
    == "yes yes"
}

test "what's declared inside a loop is private to each iteration" {
  expect answers(`parallel i for i in 0..9 { t = x[i] x[i] = t * t }`) == "no"
  expect answers(`parallel i for i in 0..9 { scalar u u = x[i] x[i] = u * u }`) == "yes"
  expect answers(`parallel i parallel j for i in 0..9 { array u[2] for j in 0..9 { u[1] = j } }`)
    == "yes no"
}

test "a private variable between two loops keeps them from being swapped" {
  expect answers(`swap i, j for i in 0..9 { scalar u for j in 0..9 { u = j } }`) == "no"
  expect in_square("swap i, j", "scalar u u = y[i][j] y[i][j] = u * u") == "yes"
}

fn for_any(parameters: Str, statement: Str) -> Text {
  answers("{parameters} parallel i for i in 0..n \{ {statement} }")
}

test "a request has to be safe for every value of a parameter" {
  expect for_any("param n in 1..=40", "x[i] = x[i + n]") == "yes"
  expect for_any("param n in 1..=40", "x[i] = x[i + 40]") == "yes"
  expect for_any("param n in 1..=41", "x[i] = x[i + 40]") == "no"
}

test "a parameter's range may have a step, and use an earlier one" {
  expect for_any("param n in 1..=9 param gap in n..=20", "x[i] = x[i + gap]") == "yes"
  expect for_any("param n in 1..=9 param gap in n - 1..=20", "x[i] = x[i + gap]") == "no"
  expect for_any("const n = 9 param odd in 1..20 step 2", "x[2 * i] = x[2 * i + odd]") == "yes"
}
