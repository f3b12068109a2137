import ./resolve
import ./solver

// Returns "yes" or "no" for each request.
fn answers(source: Str) -> Text {
  [nest] = resolve.read_kernel("array x[99] array y[99][99] scalar t {source}")
    else panic("expected one nest")
  var plan = Planner(nest.accesses, solver.default_effort), words = List<Str>()
  for request in nest.requests {
    words.push(if plan.decide(request.change) is :approved { "yes" } else { "no" })
  }

  words.join(" ")
}

test "a loop is parallel unless it carries a dependence" {
  expect answers(`parallel i for i in 0..9 { x[i] = x[i] * t }`) == "yes"
  expect answers(`parallel i for i in 0..9 { x[i] = x[i + 1] }`) == "no"
  expect answers(`parallel i for i in 0..9 { x[i + 1] = x[i] }`) == "no"
  expect answers(`parallel i for i in 0..9 { t = x[i] }`) == "no"
}

test "an outer loop keeps the order for those inside it" {
  expect answers(
    `parallel i parallel j for i in 1..9 { for j in 0..9 { y[i][j] = y[i - 1][j + 1] } }`
  ) == "no yes"
  expect answers(`parallel i parallel j for i in 0..9 { for j in 1..9 { y[i][j] = y[i][j - 1] } }`)
    == "yes no"
}

test "loops that follow each other don't stop each other from being parallel" {
  source = """
    parallel i
    for i in 0..9 \{
      parallel j for j in 0..9 \{ x[j] = y[i][j] }
      parallel j for j in 0..9 \{ y[i][j] = x[8 - j] }
    }
    """
  expect answers(source) == "no yes yes"
}
