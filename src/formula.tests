import random

fn Formula.at(self, values: [Int]) -> Int {
  @evaluate(values.map(value => Integer.from_int(value))).to_int() else panic("it's too large")
}

fn quotient(dividend: Formula, divisor: Divisor) -> Formula { apply(:quotient(dividend, divisor)) }

test "division rounds toward 0, for a variable as for a constant" {
  (dividend, divisor, whole, left) =
    each((7, 2, 3, 1), (-7, 2, -3, -1), (7, -2, -3, 1), (-7, -2, 3, -1), (-6, 3, -2, 0))
  expect quotient(constant(dividend), divisor) == constant(whole)
  expect apply(:remainder(constant(dividend), divisor)) == constant(left)
  expect quotient(variable(0), divisor).at([dividend]) == whole
  expect apply(:remainder(variable(0), divisor)).at([dividend]) == left
}

test "min and max don't mind the order of their operands" {
  x = variable(0)
  expect apply(:min(x, constant(3))) == apply(:min(constant(3), x))
  expect apply(:max(x, variable(1))) == apply(:max(variable(1), x))
  expect [-5, 5].map(value => apply(:min(x, constant(3))).at([value])) == [-5, 3]
  expect [-5, 5].map(value => apply(:max(x, constant(3))).at([value])) == [3, 5]
  expect apply(:max(constant(-1), constant(-2))) == constant(-1)
}

// Each of these differs from the others.
fn assorted() -> List<Formula> {
  x = variable(0)
  [
    x,
    quotient(x, 2),
    quotient(x, -2),
    quotient(x.plus_constant(1), 2),
    quotient(variable(1), 2),
    quotient(quotient(x, 2), 2),
    quotient(quotient(x, 2).times(3), 2),
    apply(:remainder(x, 2)),
    apply(:min(x, constant(2))),
    apply(:max(x, constant(2))),
  ]
}

test "terms are gathered in any order, and keep their values" (seed: u32, point: [i8; 2]) {
  var rng = random.new(seed), parts = assorted().map(part => part.times(rng.between(1, 5)))
  values = point.map(value => Int(value))
  var total = constant(0)
  for part in parts { total = total.plus(part) }
  expect total.terms.size == parts.size - 1
  expect total.at(values) == parts.sum(part => part.at(values))

  rng.shuffle(edit parts)
  var shuffled = constant(0), left = copy total
  for part in parts {
    shuffled = shuffled.plus(part)
    left = left.minus(part)
  }

  expect shuffled == total and left == constant(0) and total.times(0) == constant(0)
}

test "arithmetic never wraps" {
  largest = quotient(variable(0), 2).times(Int.max_value())
  expect largest.times(2) fails linear.Overflow {}
  expect largest.plus(largest) fails linear.Overflow {}
  expect "{largest.evaluate([Integer.from_int(4)])}" == "18446744073709551614"
}

test "a variable inside an operation is used" {
  nested = apply(:max(variable(0), quotient(variable(2), 4)))
  expect [0, 1, 2, 3].map(index => nested.uses(Size(index))) == [true, false, true, false]
  expect nested.width() == 3
}

test "renumbering keeps a formula's value" (first: [i8; 2], second: [i8; 2]) {
  both: List<Int> = [first[0], second[0], first[1], second[1]]
  for part in assorted() {
    expect part.on(:first).at(both) == part.at([first[0], first[1]])
    expect part.on(:second).at(both) == part.at([second[0], second[1]])
  }
}
