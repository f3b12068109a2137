// Compares what's said about random parameters with what listing all of their values shows.
import random { Rng }
import ./analysis { analyze, survives }
import ./helpers { NumbersOfAnySize, pick }
import ./sample_kernels { operate }
import ./solver

// There's a factor for each parameter above. The total may then go through an operation, with a
// constant as its second operand.
data Bound { offset: Int, factors: List<Int>, operation: (Text, Int)? }
data Declared { start: Bound, end: Bound, includes_end: Bool, step: Int }

fn random_bound(edit rng: Rng, offset: Int, above: Size) -> Bound {
  factors = List.filled_by(above, _ => pick(edit rng, [0, 0, 0, 0, 1, 1, -1, 2]))
  operation: (Text, Int) = (pick(edit rng, ["/", "%", "min", "max"]), pick(edit rng, [2, 3, 5, -2]))
  Bound { offset, factors, operation: if rng.chance(0.25) { operation } else { none } }
}

fn random_parameters(seed: Int) -> List<Declared> {
  var rng = random.new(seed), all = List<Declared>()
  for above in 0..rng.between(1, 4) {
    step = pick(edit rng, [1, 1, 2, 3, 5, -1, -2, -4])
    first = rng.between(-2, 2)
    last = first + rng.between(-1, 9) * step.sign()
    start = random_bound(edit rng, first, above)
    end = random_bound(edit rng, last, above)
    all.push(Declared { start, end, includes_end: rng.chance(0.5), step })
  }

  all
}

fn Bound.text(self) -> Text {
  var text = "{@offset}"
  for index, factor in @factors {
    if factor != 0 { text.add(" + {factor} * p{index}") }
  }

  (operator, operand) = @operation else return text
  if operator.size == 1 { "({text}) {operator} {operand}" } else { "{operator}({text}, {operand})" }
}

fn header(all: [Declared]) -> Text {
  var text = ""
  for index, declared in all {
    Declared { start, end, includes_end, step } = declared
    dots = if includes_end { "..=" } else { ".." }
    text.add("param p{index} in {start.text()}{dots}{end.text()} step {step}\n")
  }

  text
}

fn Bound.value(self, above: [Int]) -> Int {
  var total = @offset
  for index, factor in @factors { total += factor * above[index] }
  (operator, operand) = @operation else return total
  operate(operator, total, operand)
}

fn Declared.values(self, above: [Int]) -> List<Int> {
  var values = List<Int>(), value = @start.value(above)
  end = @end.value(above)
  while (end - value) * @step > 0 or (@includes_end and value == end) {
    values.push(value)
    value += @step
  }

  values
}

fn combinations(all: [Declared]) -> List<List<Int>> {
  last = all.last() else return [[]]
  combinations(all[..all.size - 1])
    .flat_map(above => last.values(above).map(value => above + [value]))
}

// Returns each true message about the first parameter that can be left with no values.
fn true_messages(all: [Declared]) -> List<Text> {
  for index, declared in all {
    gaps = combinations(all[..index]).filter(above => declared.values(above).is_empty())
    if gaps.is_empty() { continue }
    if (declared.start.factors + declared.end.factors).all(factor => factor == 0) {
      return ["p{index} has no values"]
    }

    return gaps.map(above => {
      values = List.filled_by(index, other => "p{other}={above[other]}")
      "p{index} has no values when {values.join(" ")}"
    })
  }

  []
}

fn problem_in(source: Str, effort: Size = solver.default_effort) -> Text {
  _ = analyze(source, effort) catch mistake { return mistake.message }
  "none"
}

test "a kernel is rejected exactly when a parameter can be left with no values" (seed: u32) {
  all = random_parameters(seed)
  messages = true_messages(all)
  problem = problem_in(header(all))
  if messages.is_empty() { expect problem == "none" } else { expect messages.has(problem) }
}

test "with too little effort, a parameter is judged rightly or not at all" (seed: u32, effort: u8) {
  all = random_parameters(seed)
  messages = true_messages(all)
  problem = problem_in(header(all), effort)
  expect (problem.starts_with("couldn't show that p") and problem.ends_with(" always has a value"))
    or if messages.is_empty() { problem == "none" } else { messages.has(problem) }
}

test "a collision counts at any declared value, whatever parameters follow" (
  seed: u32,
  which: u16,
) {
  all = random_parameters(seed)
  index = Int(which) % all.size
  for value in Set.of(combinations(all[..index + 1]).map(values => values[index])) {
    // The two iterations collide only if the parameter has this value.
    nest = "parallel i for i in 0..2 \{ x[999 + 2 * (p{index} - {value}) + i] = x[999] }"
    outcome = analyze("{header(all)} array x[9999] {nest}", solver.default_effort) catch mistake {
      expect true_messages(all).has(mistake.message)
      return
    }

    expect outcome.has_refusal()
  }
}

test "the values that are shown are allowed, whichever parameter is used" (seed: u32, which: u16) {
  all = random_parameters(seed)
  if not true_messages(all).is_empty() { return }

  used = "p{Int(which) % all.size}"
  allowed = combinations(all).map(values => {
    List.filled_by(all.size, index => "p{index}={values[index]}").join(" ")
  })

  nest = "parallel i for i in 0..2 \{ x[999 + {used}] = 0 }"
  report = analyze("{header(all)} array x[9999] {nest}", solver.default_effort).report()
  expect allowed.any(
    run => report.contains("first  {run} i=0") and report.contains("then   {run} i=1")
  )

  problem = problem_in("{header(all)} array x[0] x[{used}] = 0")
  expect allowed.any(run => problem.ends_with(" is outside the array x[0] when {run}"))
}

test "an unused parameter doesn't make a later range harder to accept" (seed: u32, effort: u8) {
  [first, ..] = random_parameters(seed) else panic("there's always a parameter")
  range = each("p0..=p0 + 999 step 12", "4611686018427387904 * p0..=4611686018427387904 * p0")
  above = header([first])
  unused = "param unused in {range}"
  if problem_in("{above} {unused}", effort) != "none" { return }

  rest = header(random_parameters(seed)).trim_prefix(above)
  words = problem_in("{above} {unused} {rest}", effort).words().list()
  expect words.filter(word => not word.starts_with("unused=")).join(" ")
    == problem_in("{above} {rest}", effort)
}

test "a constant range is settled with no effort, however wide it is" {
  most = Int.max_value()
  for range in ["0..={most}", "-{most}..={most}", "{most}..=-{most} step -1", "{most}..={most}"] {
    expect problem_in("param n in {range}", effort: 0) == "none"
  }

  expect problem_in("param n in 0..9 step 2 param k in {most}..=-{most}", effort: 0)
    == "k has no values"
}

test "what can't be decided is rejected" {
  message = "couldn't show that k always has a value"
  expect problem_in("param n in 1..=8 param k in 0..n") == "none"
  expect problem_in("param n in 1..=8 param k in 0..n", effort: 0) == message
  expect problem_in("param n in 1..=8 param k in -{Int.max_value()} * n..n") == message
}

test "the values that are shown are those of every parameter above, and of nothing else" {
  source = """
    param unused in 7..=7 const c = 3 for i in 0..9 step 2 \{}
    param n in 1..=20 step 6 param k in n..19 param later in 0..0
    """

  expect problem_in(source) == "k has no values when unused=7 n=19"
}

test "a range uses a parameter unless it cancels out" {
  expect problem_in("param n in 5..=5 param k in n..n") == "k has no values when n=5"
  expect problem_in("param n in 5..=5 param k in n - n..0") == "k has no values"
}

expect problem_in("param n in 0..0 t = 1") == "n has no values"

test "ranges of any size get a report or a mistake" (numbers: NumbersOfAnySize) {
  n = numbers.values()
  survives("""
    param a in {n[0]}..={n[1]} step {n[2]}
    param b in a..={n[3]} step {n[4]}
    param k in {n[5]} * a..{n[6]} * b + {n[7]}
    """)
}
