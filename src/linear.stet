// Linear expressions over numbered integer variables. The solver's constraints are all of this
// kind. The arithmetic is exact, or else fails with Overflow.
import big { Integer }

part proofs/linear

pub data Overflow {}

// Leaves out the lowest Int, so that a number can always be negated.
pub type Number = Int where it > Int.min_value()

// constant + coefficients[0] * x0 + coefficients[1] * x1 + …
// The list has no zeros at its end, so `==` compares what two expressions mean.
pub type Linear { pub readonly coefficients: List<Number>, pub readonly constant: Number }

// A value for each variable, of any size. Those past the end of the list are 0.
pub spec data Point { values: List<Int> }

pub spec fn Point.at(self, index: Int) -> Int {
  if 0 <= index < @values.size { @values[index] } else { 0 }
}

pub spec fn point_of(values: [Integer]) -> Point {
  Point { values: values.map(number => number.value()) }
}

pub spec fn Point.moved(self, variable: Size, distance: Int) -> Point {
  opaque

  claim every index: Size {
    result.at(index) == @at(index) + if index == variable { distance } else { 0 }
  }

  Point {
    values: range_list(0, max(@values.size, variable + 1))
      .map(index => @at(index) + if index == variable { distance } else { 0 }),
  }
}

// Adds up the first `count` terms.
pub spec fn dot(coefficients: [Number], point: Point, count: Int) -> Int {
  if count <= 0 { return 0 }
  dot(coefficients, point, count - 1) + item(coefficients, count - 1) * point.at(count - 1)
}

pub spec fn item(coefficients: [Number], index: Int) -> Int {
  if 0 <= index < coefficients.size { coefficients[index] } else { 0 }
}

pub spec fn Linear.value(self, point: Point) -> Int {
  opaque
  @constant + dot(@coefficients, point, @coefficients.size)
}

pub fn Linear.new(take coefficients: List<Number>, constant: Number) -> Linear {
  claim result.constant == constant
  claim every index: Size { result.coefficient(index) == item(old coefficients, index) }
  claim every point: Point {
    result.value(point) == constant + dot(old coefficients, point, (old coefficients).size)
  }

  while coefficients.last() == 0 { _ = coefficients.pop() }

  Linear { coefficients, constant }
}

pub fn constant(number: Number) -> Linear {
  claim every point: Point { result.value(point) == number }

  Linear([], number)
}

pub fn variable(index: Size) -> Linear {
  claim every point: Point { result.value(point) == point.at(index) }

  var coefficients = List<Number>.filled(index + 1, 0)
  coefficients[index] = 1
  prove every point: Point { dot(coefficients, point, index) == 0 }

  Linear(coefficients, 0)
}

// The variables that are numbered this or higher don't appear.
pub fn Linear.width(self) -> Size { @coefficients.size }

pub fn Linear.is_constant(self) -> Bool { @coefficients.is_empty() }

pub fn Linear.coefficient(self, index: Size) -> Number {
  if index < @width() { @coefficients[index] } else { 0 }
}

// Returns a * x + b * y.
pub fn weighted_sum(a: Int, x: Int, b: Int, y: Int) -> Number {
  claim if succeeds { result == a * x + b * y }

  left = a.checked_mul(x) else fail Overflow {}
  right = b.checked_mul(y) else fail Overflow {}
  total = left.checked_add(right) else fail Overflow {}
  Number.of(total) else fail Overflow {}
}

// Returns a * x + b * y.
pub fn combine(a: Int, x: Linear, b: Int, y: Linear) -> Linear {
  claim if succeeds {
    every index: Size {
      result.coefficient(index) == a * x.coefficient(index) + b * y.coefficient(index)
    }
  }

  claim if succeeds {
    every point: Point {
      result.value(point) == a * x.value(point) + b * y.value(point)
    }
  }

  width = max(x.width(), y.width())
  var coefficients = List<Number>.filled(width, 0)
  for index in 0..width {
    coefficients[index] = weighted_sum(a, x.coefficient(index), b, y.coefficient(index))
  }

  prove every point: Point {
    dot(coefficients, point, width) + a * x.constant + b * y.constant
      == a * x.value(point) + b * y.value(point)
  } by {
    dot_is_linear(coefficients, a, x.coefficients, b, y.coefficients, point, width)

    // The shorter expression acts as if it were padded with zeros.
    zeros_add_nothing(x.coefficients, point, width)
    zeros_add_nothing(y.coefficients, point, width)  // Either may be the shorter.
  }

  Linear(coefficients, weighted_sum(a, x.constant, b, y.constant))
}

pub fn Linear.plus(self, other: Linear) -> Linear {
  claim if succeeds {
    every point: Point { result.value(point) == @value(point) + other.value(point) }
  }

  combine(1, self, 1, other)
}

pub fn Linear.minus(self, other: Linear) -> Linear {
  claim if succeeds {
    every point: Point { result.value(point) == @value(point) - other.value(point) }
  }

  combine(1, self, -1, other)
}

pub fn Linear.times(self, factor: Int) -> Linear {
  claim if succeeds {
    every point: Point { result.value(point) == factor * @value(point) }
  }

  combine(factor, self, 0, self)
}

pub fn Linear.plus_constant(self, amount: Int) -> Linear {
  claim if succeeds {
    every point: Point { result.value(point) == @value(point) + amount }
  }

  Linear { coefficients: @coefficients, constant: weighted_sum(1, @constant, 1, amount) }
}

// `values` needs an item for each variable that appears.
pub fn Linear.evaluate(self, values: [Int]) -> Number {
  require @width() <= values.size
  claim if succeeds { result == @value(Point { values }) }

  var total: Number = @constant
  for index in 0..@width() {
    total = weighted_sum(1, total, @coefficients[index], values[index])
  }

  total
}

// Like `evaluate`, but slower, and for numbers of any size.
pub fn Linear.evaluate_exactly(self, values: [Integer]) -> Integer {
  require @width() <= values.size
  claim result.value() == @value(point_of(values))

  var total = Integer.from_int(@constant)
  for index, coefficient in @coefficients {
    if coefficient != 0 { total = total.add(values[index].mul_int(coefficient)) }
  }

  total
}

// The divisibility test. Returns an expression with the smallest coefficients that's at least 0 for
// the same integers as this one. 2x - 1 becomes x - 1, and -2x + 1 becomes -x, so together they
// show that 2x = 1 has no solution.
pub fn Linear.reduced(self) -> Linear {
  claim every point: Point { (result.value(point) >= 0) == (@value(point) >= 0) }

  var divisor = 0
  for index, coefficient in @coefficients {
    // The divisor goes into every coefficient so far, so dividing them loses nothing.
    invariant every done in 0..index { divides(divisor, @coefficients[done]) }

    spec before = divisor
    divisor = divisor.gcd(coefficient)
    if divisor == 1 { return self }

    // The new divisor goes into the old one, and so into all that the old one did.
    prove every done in 0..index { divides(divisor, @coefficients[done]) } by {
      divides_is_transitive(divisor, before, @coefficients[done])
    }
  }

  if divisor <= 1 { return self }

  coefficients: List<Number> = @coefficients.map(coefficient => coefficient / divisor)
  prove every point: Point {
    (@constant.floor_div(divisor) + dot(coefficients, point, @width()) >= 0) == (@value(point) >= 0)
  } by {
    dot_is_linear(@coefficients, divisor, coefficients, 0, coefficients, point, @width())
    rounding_keeps_sign(dot(coefficients, point, @width()), divisor, @constant)
  }

  Linear(coefficients, @constant.floor_div(divisor))
}

// The variables of two points in one: the first's have the even numbers, and the second's the odd.
pub spec fn interleave(first: Point, second: Point) -> Point {
  opaque

  claim every index: Size { result.at(2 * index) == first.at(index) }
  claim every index: Size { result.at(2 * index + 1) == second.at(index) }

  size = 2 * max(first.values.size, second.values.size)
  Point {
    values: range_list(0, size)
      .map(index => if index % 2 == 0 { first.at(index / 2) } else { second.at(index / 2) }),
  }
}

pub table Side | offset: Size {
  first        | 0
  second       | 1
}

// Renumbers the variables, to be about one of two interleaved points.
pub fn Linear.on(self, side: Side) -> Linear {
  claim every first: Point, second: Point {
    result.value(interleave(first, second)) == @value(if side is :first { first } else { second })
  }

  spread = List<Number>.filled_by(2 * @width(), index => if index % 2 == side.offset {
    @coefficients[index / 2]
  } else {
    0
  })

  prove every first: Point, second: Point {
    @constant + dot(spread, interleave(first, second), 2 * @width())
      == @value(if side is :first { first } else { second })
  } by {
    dot_on_side(spread, @coefficients, side, first, second, @width())
  }

  Linear(spread, @constant)
}
