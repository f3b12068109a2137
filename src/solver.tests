import random
import ./linear { Number }

fn between(variable: Size, low: Number, high: Number) -> List<Linear> {
  x = linear.variable(variable)
  [x.minus(linear.constant(low)), linear.constant(high).minus(x)]
}

fn is_zero(row: Linear) -> List<Linear> { [row, row.times(-1)] }

fn is_solution(rows: [Linear], values: [Int]) -> Bool { rows.all(row => row.evaluate(values) >= 0) }

test "divisibility rules out 2x + 4y = 7, however large the range" {
  expect solve(is_zero(Linear([2, 4], -7)), 2, default_effort) == :impossible
}

test "bounds rule out x = y + 100 when both are below 100" {
  rows = between(0, 0, 99) + between(1, 0, 99) + is_zero(Linear([1, -1], -100))
  expect solve(rows, 2, default_effort) == :impossible
}

test "equations that each have solutions may have none in common" {
  // x = 2y and x = 2z + 1
  expect solve(is_zero(Linear([1, -2], 0)) + is_zero(Linear([1, 0, -2], -1)), 3, default_effort)
    == :impossible
}

test "a region with fractions but no integers is impossible" {
  // 27 <= 11x + 13y <= 45 and -10 <= 7x - 9y <= 4, from Pugh's paper on the Omega test.
  rows = [Linear([11, 13], -27), Linear([-11, -13], 45), Linear([7, -9], 10), Linear([-7, 9], 4)]
  expect solve(rows, 2, default_effort) == :impossible
}

test "one solution is found among a billion values" {
  rows = between(0, 0, 1_000_000_000) + between(1, 0, 3299) + is_zero(Linear([1, -3301], -999))
  expect solve(rows + between(1, 3299, 5000), 2, default_effort)
    == :found([3299 * 3301 + 999, 3299])
}

test "running out of effort or of bits is undecided" {
  expect solve(between(0, 1, 5), 1, 0) == :undecided

  huge = Int.max_value()
  expect solve(between(0, 2, 3) + is_zero(Linear([huge, -1], 0)), 2, default_effort) == :undecided
}

// Tries every point whose values are all from -3 to 3.
fn has_small_solution(rows: [Linear], width: Size, chosen: [Int]) -> Bool {
  if chosen.size == width { return is_solution(rows, chosen) }
  [-3, -2, -1, 0, 1, 2, 3].any(value => has_small_solution(rows, width, chosen + [value]))
}

fn random_rows(edit rng: random.Rng, width: Size) -> List<Linear> {
  var rows = List<Linear>()
  for variable in 0..width { rows.append(between(variable, -rng.below(4), rng.below(4))) }
  for _ in 0..rng.between(1, 4) {
    row = Linear(List<Number>.filled_by(width, _ => rng.between(-9, 9)), rng.between(-12, 12))
    rows.append(if rng.chance(0.3) { is_zero(row) } else { [row] })
  }

  rows
}

test "each strategy agrees with trying every point" (seed: u32, strategy: Strategy) {
  var rng = random.new(seed)
  for width in 1..=4 {
    rows = random_rows(edit rng, width)
    answer = attempt(rows, width, strategy, default_effort)
    if has_small_solution(rows, width, []) {
      expect answer is :found(values) and is_solution(rows, values)
    } else {
      expect answer == :impossible
    }
  }
}

fn random_fork(edit rng: random.Rng, width: Size) -> Fork {
  rows = List.filled_by(
    3,
    _ => Linear(
      List<Number>.filled_by(width, _ => rng.between(1, 3) * rng.between(-1, 1)),
      rng.between(-4, 4),
    ),
  )
  Fork { test: rows[0], then: rows[1], otherwise: rows[2] }
}

// Returns the rows with those of each way of taking the forks.
fn ways_through(rows: [Linear], forks: [Fork]) -> List<List<Linear>> {
  [fork, ..] = forks else return [copy rows]
  below = linear.constant(-1).minus(fork.test)
  ways_through(rows + [fork.test, fork.then], forks[1..])
    + ways_through(rows + [below, fork.otherwise], forks[1..])
}

test "with forks, the answer agrees with trying every point" (seed: u32) {
  var rng = random.new(seed)
  rows = between(0, -3, 3) + between(1, -2, 3) + between(2, -3, 1)
  forks = List.filled_by(4, _ => random_fork(edit rng, 3)).filter(fork => fork.width() > 0)
  ways = ways_through(rows, forks)
  for strategy in Strategy.all {
    match attempt(rows, 3, strategy, default_effort, forks) {
      :found(values) => expect ways.any(way => is_solution(way, values))
      :impossible => expect not ways.any(way => has_small_solution(way, 3, []))
      :undecided => panic("{strategy} gave up")
    }
  }

  for effort in [20, 200, default_effort] {
    match solve(rows, 3, effort, forks) {
      :found(values) => expect ways.any(way => is_solution(way, values))
      :impossible => expect not ways.any(way => has_small_solution(way, 3, []))
      :undecided => expect effort < default_effort
    }
  }
}

test "unrelated forks aren't tried in every combination" {
  // Each variable has to be at least 5 away from 0, which the last one can't be.
  forks = List.filled_by(60, index => {
    x = linear.variable(index)
    Fork { test: x, then: x.plus_constant(-5), otherwise: linear.constant(-5).minus(x) }
  })

  expect solve(between(59, -4, 4), 60, 200, forks) == :impossible
}

test "unrelated problems can be solved together exactly when each can alone" (seed: u32) {
  var rng = random.new(seed)
  one = random_rows(edit rng, 2)
  other = random_rows(edit rng, 2)
  rows = one.map(row => row.on(:first)) + other.map(row => row.on(:second))
  is_possible = has_small_solution(one, 2, []) and has_small_solution(other, 2, [])

  // With less effort, one group or both are left to bisection, or are undecided.
  for effort in [5, 19, 60, 200, default_effort] {
    match solve(rows, 4, effort) {
      :found(values) => expect is_solution(rows, values)
      :impossible => expect not is_possible
      :undecided => expect effort < default_effort
    }
  }
}

test "bisection settles an equation that's too much for elimination" {
  weights: List<Number> = [41_113, -27_449, 33_331, -48_271, 19_997, -37_003, 45_007, -12_347]
  var box = List<Linear>()
  for variable in 0..8 { box.append(between(variable, 0, 7)) }

  reachable = box + is_zero(Linear(weights, -Linear(weights, 0).evaluate([3, 1, 4, 1, 5, 2, 6, 5])))
  expect attempt(reachable, 8, :eliminate, default_effort / 20) == :undecided
  expect solve(reachable, 8, default_effort) is :found(values) and is_solution(reachable, values)

  // The terms add up to at most 976,136.
  expect attempt(box + is_zero(Linear(weights, -976_137)), 8, :bisect, 100) == :impossible
}

test "slicing settles a thin region at a slant, however long it is" {
  // p and q are both f / 12, and r is f / 18. Then 3r - p - q is never as much as 2.
  var rows = between(0, 0, 1_000_000_000)
  for left in [Linear([1, -12], 0), Linear([1, 0, -12], 0), Linear([1, 0, 0, -18], 0)] {
    rows.append([left, left.times(-1).plus_constant(-left.coefficient(left.width() - 1) - 1)])
  }

  expect attempt(rows + [Linear([0, -1, -1, 3], -2)], 4, :slice, 2000) == :impossible
  expect attempt(rows + [Linear([0, -1, -1, 3], -1)], 4, :slice, 2000) is :found(_)
}
