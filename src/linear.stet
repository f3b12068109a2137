// Linear expressions over numbered integer variables. Subscripts, loop bounds and the solver's
// constraints are all of this kind. The arithmetic is exact, or else fails with Overflow.

pub data Overflow {}

// Leaves out the lowest Int, so that a number can always be negated.
pub type Number = Int where it > Int.min_value()

// constant + coefficients[0] * x0 + coefficients[1] * x1 + …
// The list has no zeros at its end, so `==` compares what two expressions mean.
pub type Linear { pub readonly coefficients: List<Number>, pub readonly constant: Number }

pub fn Linear.new(take coefficients: List<Number>, constant: Number) -> Linear {
  while coefficients.last() == 0 { _ = coefficients.pop() }
  Linear { coefficients, constant }
}

pub fn constant(number: Number) -> Linear { Linear([], number) }

pub fn variable(index: Size) -> Linear {
  var coefficients = List<Number>.filled(index, 0)
  coefficients.push(1)
  Linear(coefficients, 0)
}

// The variables that are numbered this or higher don't appear.
pub fn Linear.width(self) -> Size { @coefficients.size }

pub fn Linear.is_constant(self) -> Bool { @coefficients.is_empty() }

pub fn Linear.coefficient(self, index: Size) -> Number {
  if index < @width() { @coefficients[index] } else { 0 }
}

// Returns a * x + b * y.
pub fn weighted_sum(a: Int, x: Int, b: Int, y: Int) -> Number {
  left = a.checked_mul(x) else fail Overflow {}
  right = b.checked_mul(y) else fail Overflow {}
  total = left.checked_add(right) else fail Overflow {}
  Number.of(total) else fail Overflow {}
}

// Returns a * x + b * y.
pub fn combine(a: Int, x: Linear, b: Int, y: Linear) -> Linear {
  width = max(x.width(), y.width())
  var coefficients = List<Number>.filled(width, 0)
  for index in 0..width {
    coefficients[index] = weighted_sum(a, x.coefficient(index), b, y.coefficient(index))
  }

  Linear(coefficients, weighted_sum(a, x.constant, b, y.constant))
}

pub fn Linear.plus(self, other: Linear) -> Linear { combine(1, self, 1, other) }

pub fn Linear.minus(self, other: Linear) -> Linear { combine(1, self, -1, other) }

pub fn Linear.times(self, factor: Int) -> Linear { combine(factor, self, 0, self) }

pub fn Linear.plus_constant(self, amount: Int) -> Linear {
  Linear { coefficients: @coefficients, constant: weighted_sum(1, @constant, 1, amount) }
}

// `values` needs an item for each variable that appears.
pub fn Linear.evaluate(self, values: [Int]) -> Number {
  require @width() <= values.size

  var total: Number = @constant
  for index in 0..@width() {
    total = weighted_sum(1, total, @coefficients[index], values[index])
  }

  total
}

// The divisibility test. Returns an expression with the smallest coefficients that's at least 0 for
// the same integers as this one. 2x - 1 becomes x - 1, and -2x + 1 becomes -x, so together they
// show that 2x = 1 has no solution.
pub fn Linear.reduced(take self) -> Linear {
  var divisor = 0
  for coefficient in @coefficients { divisor = divisor.gcd(coefficient) }
  if divisor <= 1 { return self }

  Linear(@coefficients.map(coefficient => coefficient / divisor), @constant.floor_div(divisor))
}
