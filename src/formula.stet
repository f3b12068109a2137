// The integer expressions of subscripts, bounds and sizes: a linear expression, plus multiples of
// quotients, remainders, minimums and maximums. The arithmetic is exact, or else fails with
// Overflow.
import big { Integer }
import ./linear { Linear, Number, Point, Side, interleave, point_of, weighted_sum }

part proofs/formula

// The terms are gathered and sorted, so `==` says whether two formulas apply the same operations to
// the same operands.
pub type Formula { pub readonly linear: Linear, pub readonly terms: List<Term> }

pub data Term { factor: Number, operation: Frozen<Operation> }
pub type Divisor = Number where it != 0

pub type Operation =
  | quotient(Formula, Divisor)
  | remainder(Formula, Divisor)
  | min(Formula, Formula)
  | max(Formula, Formula)

pub spec fn Formula.value(self, point: Point) -> Int {
  @linear.value(point) + @terms.sum(term => term.factor * term.operation.value_at(point))
}

pub spec fn total_of(terms: [Term], point: Point) -> Int {
  terms.sum(term => term.factor * term.operation.value_at(point))
}

// Division rounds toward 0.
pub spec fn Operation.value_at(self, point: Point) -> Int {
  match self {
    :quotient(dividend, divisor) => dividend.value(point) / divisor
    :remainder(dividend, divisor) => dividend.value(point) % divisor
    :min(one, other) => min(one.value(point), other.value(point))
    :max(one, other) => max(one.value(point), other.value(point))
  }
}

pub fn constant(number: Number) -> Formula {
  claim every point: Point { result.value(point) == number }

  Formula { linear: linear.constant(number), terms: [] }
}

pub fn variable(index: Size) -> Formula {
  claim every point: Point { result.value(point) == point.at(index) }

  Formula { linear: linear.variable(index), terms: [] }
}

pub fn Formula.into_parts(take self) -> (Linear, List<Term>) { (take @linear, take @terms) }

pub fn Formula.is_constant(self) -> Bool { @linear.is_constant() and @terms.is_empty() }

// On constants, an operation gives a constant.
pub fn apply(take operation: Operation) -> Formula {
  claim if succeeds {
    every point: Point { result.value(point) == (old operation).value_at(point) }
  }

  if operation.has_constant_operands() {
    return constant(operation.evaluate([]).to_int() else panic("the result outgrew its operands"))
  }

  sorted: Operation = match take operation {
    :min(one, other) if other.sort_key() < one.sort_key() => :min(other, one)
    :max(one, other) if other.sort_key() < one.sort_key() => :max(other, one)
    as_written => as_written
  }

  Formula { linear: linear.constant(0), terms: [Term { factor: 1, operation: Frozen.of(sorted) }] }
}

fn Operation.has_constant_operands(self) -> Bool {
  match self {
    :quotient(dividend, _) | :remainder(dividend, _) => dividend.is_constant()
    :min(one, other) | :max(one, other) => one.is_constant() and other.is_constant()
  }
}

// Only equal formulas have the same key. The order that it gives them means nothing.
fn Formula.sort_key(self) -> List<Int> {
  var key: List<Int> = [@terms.size, @linear.width(), @linear.constant]
  for coefficient in @linear.coefficients { key.push(coefficient) }
  for term in @terms {
    key.push(term.factor)
    key.append(term.operation.sort_key())
  }

  key
}

fn Operation.sort_key(self) -> List<Int> {
  match self {
    :quotient(dividend, divisor) => [0, divisor] + dividend.sort_key()
    :remainder(dividend, divisor) => [1, divisor] + dividend.sort_key()
    :min(one, other) => [2] + one.sort_key() + other.sort_key()
    :max(one, other) => [3] + one.sort_key() + other.sort_key()
  }
}

// Returns a * x + b * y.
pub fn combine(a: Int, x: Formula, b: Int, y: Formula) -> Formula {
  claim if succeeds {
    every point: Point {
      result.value(point) == a * x.value(point) + b * y.value(point)
    }
  }

  var terms = List<Term>()
  if a != 0 {
    for index, term in x.terms {
      invariant every point: Point {
        total_of(terms, point) == a * total_of(x.terms[..index], point)
      }

      terms.push(Term { ..term, factor: weighted_sum(a, term.factor, 0, 0) })
    }
  }

  if b != 0 {
    for index, term in y.terms {
      invariant every point: Point {
        total_of(terms, point)
          == a * total_of(x.terms, point) + b * total_of(y.terms[..index], point)
      }

      gather(edit terms, b, term)
    }
  }

  Formula { linear: linear.combine(a, x.linear, b, y.linear), terms }
}

// Adds a multiple of a term to some sorted ones.
fn gather(edit terms: List<Term>, weight: Int, added: Term) {
  claim if succeeds {
    every point: Point {
      total_of(terms, point)
        == total_of(old terms, point) + weight * added.factor * added.operation.value_at(point)
    }
  }

  key = added.operation.sort_key()
  place = terms.partition_point(term => term.operation.sort_key() < key)
  is_there = place < terms.size and terms[place].operation == added.operation
  factor =
    weighted_sum(1, if is_there { terms.remove(place).factor } else { 0 }, weight, added.factor)
  if factor != 0 { terms.insert(place, Term { ..added, factor }) }
}

pub fn Formula.plus(self, other: Formula) -> Formula {
  claim if succeeds {
    every point: Point { result.value(point) == @value(point) + other.value(point) }
  }

  combine(1, self, 1, other)
}

pub fn Formula.minus(self, other: Formula) -> Formula {
  claim if succeeds {
    every point: Point { result.value(point) == @value(point) - other.value(point) }
  }

  combine(1, self, -1, other)
}

pub fn Formula.times(self, factor: Int) -> Formula {
  claim if succeeds {
    every point: Point { result.value(point) == factor * @value(point) }
  }

  combine(factor, self, 0, self)
}

pub fn Formula.plus_constant(take self, amount: Int) -> Formula {
  claim if succeeds {
    every point: Point { result.value(point) == (old self).value(point) + amount }
  }

  Formula { linear: @linear.plus_constant(amount), terms: take @terms }
}

// `values` needs an item for each variable that appears.
pub fn Formula.evaluate(self, values: [Integer]) -> Integer {
  claim result.value() == @value(point_of(values))

  var total = @linear.evaluate_exactly(values)
  for term in @terms {
    total = total.add(term.operation.evaluate(values).mul_int(term.factor))
  }

  total
}

fn Operation.evaluate(self, values: [Integer]) -> Integer {
  claim result.value() == @value_at(point_of(values))

  match self {
    :quotient(dividend, divisor) => divide(dividend.evaluate(values), divisor).quotient
    :remainder(dividend, divisor) => divide(dividend.evaluate(values), divisor).remainder
    :min(one, other) => in_order(one.evaluate(values), other.evaluate(values)).0
    :max(one, other) => in_order(one.evaluate(values), other.evaluate(values)).1
  }
}

fn divide(dividend: Integer, divisor: Divisor) -> big.Division {
  claim result.quotient.value() == dividend.value() / divisor
  claim result.remainder.value() == dividend.value() % divisor

  dividend.div_rem_truncated(Integer.from_int(divisor)) else panic("a divisor is never 0")
}

fn in_order(take one: Integer, take other: Integer) -> (Integer, Integer) {
  if one.compare(other) <= 0 { (one, other) } else { (other, one) }
}

// The variable is in the formula, perhaps inside an operation.
pub spec fn Formula.mentions(self, variable: Size) -> Bool {
  @linear.coefficient(variable) != 0 or any term in @terms { term.operation.mentions(variable) }
}

pub spec fn Operation.mentions(self, variable: Size) -> Bool {
  match self {
    :quotient(dividend, _) | :remainder(dividend, _) => dividend.mentions(variable)
    :min(one, other) | :max(one, other) => one.mentions(variable) or other.mentions(variable)
  }
}

pub fn Formula.uses(self, variable: Size) -> Bool {
  claim result == @mentions(variable)

  @linear.coefficient(variable) != 0 or @terms.any(term => term.operation.uses(variable))
}

fn Operation.uses(self, variable: Size) -> Bool {
  claim result == @mentions(variable)

  match self {
    :quotient(dividend, _) | :remainder(dividend, _) => dividend.uses(variable)
    :min(one, other) | :max(one, other) => one.uses(variable) or other.uses(variable)
  }
}

// The variables that are numbered this or higher don't appear.
pub fn Formula.width(self) -> Size {
  claim every variable: Size {
    if @mentions(variable) { variable < result }
  }

  var width = @linear.width()
  for term in @terms { width = max(width, term.operation.width()) }
  width
}

fn Operation.width(self) -> Size {
  claim every variable: Size {
    if @mentions(variable) { variable < result }
  }

  match self {
    :quotient(dividend, _) | :remainder(dividend, _) => dividend.width()
    :min(one, other) | :max(one, other) => max(one.width(), other.width())
  }
}

// How deeply its operations nest.
pub fn Formula.depth(self) -> Int {
  var deepest = 0
  for term in @terms { deepest = max(deepest, term.operation.depth()) }
  deepest
}

fn Operation.depth(self) -> Int {
  1 + match self {
    :quotient(dividend, _) | :remainder(dividend, _) => dividend.depth()
    :min(one, other) | :max(one, other) => max(one.depth(), other.depth())
  }
}

// Renumbers the variables, to be about one of two interleaved points.
pub fn Formula.on(self, side: Side) -> Formula {
  claim every first: Point, second: Point {
    result.value(interleave(first, second)) == @value(if side is :first { first } else { second })
  }

  var terms = List<Term>()
  for term in @terms {
    terms.push(Term { ..term, operation: Frozen.of(term.operation.on(side)) })
  }

  Formula { linear: @linear.on(side), terms }
}

fn Operation.on(self, side: Side) -> Operation {
  claim every first: Point, second: Point {
    result.value_at(interleave(first, second))
      == @value_at(if side is :first { first } else { second })
  }

  match self {
    :quotient(dividend, divisor) => :quotient(dividend.on(side), divisor)
    :remainder(dividend, divisor) => :remainder(dividend.on(side), divisor)
    :min(one, other) => :min(one.on(side), other.on(side))
    :max(one, other) => :max(one.on(side), other.on(side))
  }
}
