import big { Integer }
import random { Rng }
import ./helpers { pick }
import ./solver { default_effort }

fn between(value: Formula, low: Int, high: Int) -> List<Formula> {
  [value.plus_constant(-low), value.times(-1).plus_constant(high)]
}

test "a negative dividend leaves a negative remainder" {
  x = formula.variable(0)
  left = formula.apply(:remainder(x, each(8, -8)))
  expect solve(between(x, -1, 1_000_000_000) + between(left, -9, -1), 1, default_effort)
    == :found([-1])
  expect solve(between(x, -1_000_000_000, 0) + between(left, 1, 9), 1, default_effort)
    == :impossible
}

fn random_formula(edit rng: Rng, depth: Int) -> Formula {
  var total = formula.constant(rng.between(-4, 4))
  for index in 0..2 {
    total = formula.combine(1, total, rng.between(-2, 2), formula.variable(index))
  }

  if depth == 0 or rng.chance(0.3) { return total }

  operand = random_formula(edit rng, depth - 1)
  divisor = rng.between(1, 5) * if rng.chance(0.7) { 1 } else { -1 }
  operation: Operation = match rng.below(4) {
    0 => :quotient(operand, divisor)
    1 => :remainder(operand, divisor)
    2 => :min(operand, random_formula(edit rng, depth - 1))
    else => :max(operand, random_formula(edit rng, depth - 1))
  }

  formula.combine(rng.below(2), total, pick(edit rng, [1, 1, -1, 3]), formula.apply(operation))
}

fn is_solution(rows: [Formula], values: [Int]) -> Bool {
  exact = values.map(value => Integer.from_int(value))
  rows.all(row => row.evaluate(exact).sign() >= 0)
}

test "the answer agrees with trying every point" (seed: u32) {
  var rng = random.new(seed)
  rows = between(formula.variable(0), -6, 6)
    + between(formula.variable(1), -6, 6)
    + between(random_formula(edit rng, 2), 0, rng.below(2))
    + [random_formula(edit rng, 2)]
  is_possible = List
    .filled_by(169, index => [index / 13 - 6, index % 13 - 6])
    .any(values => is_solution(rows, values))
  for effort in [50, 500, default_effort] {
    match solve(rows, 2, effort) {
      :found(values) => expect values.size == 2 and is_solution(rows, values)
      :impossible => expect not is_possible
      :undecided => expect effort < default_effort
    }
  }
}

test "running out of bits is undecided" {
  x = formula.variable(0)
  widest = formula.apply(:min(x.times(Int.max_value()), x.times(-Int.max_value())))
  expect solve([widest], 1, default_effort) == :undecided
}
