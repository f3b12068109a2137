// Compares what's said about random parameters with what listing all of their values shows.
import random { Rng }
import ./analysis { analyze }
import ./solver

// There's a factor for each parameter above.
data Bound { offset: Int, factors: List<Int> }
data Declared { start: Bound, end: Bound, includes_end: Bool, step: Int }

fn random_bound(edit rng: Rng, offset: Int, above: Size) -> Bound {
  Bound { offset, factors: List.filled_by(above, _ => [0, 0, 0, 0, 1, 1, -1, 2][rng.below(8)]) }
}

fn random_parameters(seed: Int) -> List<Declared> {
  var rng = random.new(seed), all = List<Declared>()
  for above in 0..rng.between(1, 4) {
    step = [1, 1, 2, 3, 5, -1, -2, -4][rng.below(8)]
    first = rng.between(-2, 2)
    last = first + rng.between(-1, 9) * step.sign()
    start = random_bound(edit rng, first, above)
    end = random_bound(edit rng, last, above)
    all.push(Declared { start, end, includes_end: rng.chance(0.5), step })
  }

  all
}

fn Bound.text(self) -> Text {
  var text = "{@offset}"
  for index, factor in @factors {
    if factor != 0 { text.add(" + {factor} * p{index}") }
  }

  text
}

fn header(all: [Declared]) -> Text {
  var text = ""
  for index, declared in all {
    Declared { start, end, includes_end, step } = declared
    dots = if includes_end { "..=" } else { ".." }
    text.add("param p{index} in {start.text()}{dots}{end.text()} step {step}\n")
  }

  text
}

fn Bound.value(self, above: [Int]) -> Int {
  var total = @offset
  for index, factor in @factors { total += factor * above[index] }
  total
}

fn Declared.values(self, above: [Int]) -> List<Int> {
  var values = List<Int>(), value = @start.value(above)
  end = @end.value(above)
  while (end - value) * @step > 0 or (@includes_end and value == end) {
    values.push(value)
    value += @step
  }

  values
}

fn combinations(all: [Declared]) -> List<List<Int>> {
  last = all.last() else return [[]]
  combinations(all[..all.size - 1])
    .flat_map(above => last.values(above).map(value => above + [value]))
}

// Returns each true message about the first parameter that can be left with no values.
fn true_messages(all: [Declared]) -> List<Text> {
  for index, declared in all {
    gaps = combinations(all[..index]).filter(above => declared.values(above).is_empty())
    if gaps.is_empty() { continue }
    if (declared.start.factors + declared.end.factors).all(factor => factor == 0) {
      return ["p{index} has no values"]
    }

    return gaps.map(above => {
      values = List.filled_by(index, other => "p{other}={above[other]}")
      "p{index} has no values when {values.join(" ")}"
    })
  }

  []
}

fn problem_in(source: Str, effort: Size = solver.default_effort) -> Text {
  _ = analyze(source, effort) catch mistake { return mistake.message }
  "none"
}

test "a kernel is rejected exactly when a parameter can be left with no values" (seed: u32) {
  all = random_parameters(seed)
  messages = true_messages(all)
  problem = problem_in(header(all))
  if messages.is_empty() { expect problem == "none" } else { expect messages.has(problem) }
}

test "with too little effort, a parameter is judged rightly or not at all" (seed: u32, effort: u8) {
  all = random_parameters(seed)
  messages = true_messages(all)
  problem = problem_in(header(all), effort)
  expect (problem.starts_with("couldn't show that p") and problem.ends_with(" always has a value"))
    or if messages.is_empty() { problem == "none" } else { messages.has(problem) }
}

test "a collision counts at any declared value, whatever parameters follow" (seed: u32, pick: u16) {
  all = random_parameters(seed)
  index = Int(pick) % all.size
  for value in Set.of(combinations(all[..index + 1]).map(values => values[index])) {
    // The two iterations collide only if the parameter has this value.
    nest = "parallel i for i in 0..2 \{ x[999 + 2 * (p{index} - {value}) + i] = x[999] }"
    outcome = analyze("{header(all)} array x[9999] {nest}", solver.default_effort) catch mistake {
      expect true_messages(all).has(mistake.message)
      return
    }

    expect outcome.has_refusal()
  }
}
