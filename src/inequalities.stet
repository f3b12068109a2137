// Decides whether some formulas can all be at least 0. Each operation in them gets a variable of
// its own, with rows and a fork that leave it just its real value. The solver does the rest.
import ./answer { Answer }
import ./constraints { Fork, solves }
import ./formula { Divisor, Formula, Operation }
import ./linear { Linear, Point, combine }
import ./solver

pub spec fn hold_at(point: Point, rows: [Formula]) -> Bool {
  every row in rows { row.value(point) >= 0 }
}

// Adds the two rows which say that `difference` is 0.
pub fn add_equation(edit rows: List<Formula>, take difference: Formula) {
  claim if succeeds {
    every point: Point {
      hold_at(point, rows) == (hold_at(point, old rows) and (old difference).value(point) == 0)
    }
  }

  opposite = difference.times(-1)
  rows.push(difference)
  rows.push(opposite)
}

// A solution has `width` values.
pub fn solve(take rows: List<Formula>, width: Size, effort: Size) -> Answer<List<Int>> {
  claim if result is :impossible {
    every point: Point { not hold_at(point, old rows) }
  }

  var variables = Variables { width }
  for row in rows { variables.add_all_in(row) }

  problem = variables.problem(rows) catch linear.Overflow(_) { return :undecided }

  // No solution is lost: adding the operations' values to one solves the problem.
  prove every point: Point {
    if hold_at(point, old rows) {
      solves(variables.extended(point), problem.rows, problem.forks)
    }
  }

  match solver.solve(problem.rows, width + variables.operations.size, effort, problem.forks) {
    :found(values) => :found(values[..width])
    :impossible => :impossible
    :undecided => :undecided
  }
}

// The kernel's own variables come first, and then there's one for each operation.
data Variables { width: Size, operations: List<Operation> = [] }

data Problem { rows: List<Linear> = [], forks: List<Fork> = [] }

// `wide` is `point`, followed by the real value of each operation there.
spec fn Variables.extend(self, point: Point, wide: Point) -> Bool {
  every index in 0..@width { wide.at(index) == point.at(index) }
    and every index in 0..@operations.size {
      wide.at(@width + index) == @operations[index].value_at(point)
    }
}

spec fn Variables.extended(self, point: Point) -> Point {
  opaque

  claim @extend(point, result)

  Point {
    values: range_list(0, @width).map(index => point.at(index))
      + @operations.map(operation => operation.value_at(point)),
  }
}

fn Variables.add_all_in(edit self, row: Formula) {
  for term in row.terms { @add(term.operation) }
}

fn Variables.add(edit self, operation: Operation) {
  if @operations.has(operation) { return }
  match operation {
    :quotient(dividend, _) => @add_all_in(dividend)
    :remainder(dividend, divisor) => @add(:quotient(copy dividend, divisor))
    :min(one, other) | :max(one, other) => {
      @add_all_in(one)
      @add_all_in(other)
    }
  }

  @operations.push(operation)
}

fn Variables.variable_for(self, operation: Operation) -> Linear {
  claim every point: Point, wide: Point {
    if @extend(point, wide) { result.value(wide) == operation.value_at(point) }
  }

  linear.variable(@width + (@operations.find(operation) else panic("every operation was added")))
}

fn Variables.linear_form(self, take row: Formula) -> Linear {
  require row.linear.width() <= @width
  claim if succeeds {
    every point: Point, wide: Point {
      if @extend(point, wide) { result.value(wide) == (old row).value(point) }
    }
  }

  var (form, terms) = row.into_parts()

  for index, term in terms {
    invariant every point: Point, wide: Point {
      if @extend(point, wide) {
        form.value(wide) == (old row).linear.value(point) + formula.total_of(terms[..index], point)
      }
    }

    form = combine(1, form, term.factor, @variable_for(term.operation))
  }

  form
}

fn Variables.problem(self, take rows: List<Formula>) -> Problem {
  claim if succeeds {
    every point: Point, wide: Point {
      if @extend(point, wide) and hold_at(point, old rows) {
        solves(wide, result.rows, result.forks)
      }
    }
  }

  var problem = Problem {}
  problem.rows.reserve(rows.size)
  for row in take rows { problem.rows.push(@linear_form(row)) }
  for operation in @operations {
    definition = @definition(operation)
    problem.rows.append(definition.rows)
    problem.forks.append(definition.forks)
  }

  problem
}

fn Variables.definition(self, operation: Operation) -> Problem {
  claim if succeeds {
    every point: Point, wide: Point {
      if @extend(point, wide) { solves(wide, result.rows, result.forks) }
    }
  }

  own = @variable_for(operation)
  match operation {
    :quotient(dividend, divisor) => is_quotient(own, @linear_form(dividend), divisor)
    :remainder(dividend, divisor) => {
      quotient = @variable_for(:quotient(dividend, divisor))
      error = combine(1, @linear_form(dividend), -divisor, quotient).minus(own)
      Problem { rows: [error, error.times(-1)] }
    }
    :min(one, other) => is_min(own, @linear_form(one), @linear_form(other))
    :max(one, other) =>
      is_min(own.times(-1), @linear_form(one).times(-1), @linear_form(other).times(-1))
  }
}

// What's left over is smaller than the divisor, and doesn't have the opposite sign to the dividend.
fn is_quotient(quotient: Linear, dividend: Linear, divisor: Divisor) -> Problem {
  claim if succeeds {
    every point: Point {
      solves(point, result.rows, result.forks)
        == (quotient.value(point) == dividend.value(point) / divisor)
    }
  }

  left = combine(1, dividend, -divisor, quotient)
  negated = left.times(-1)
  Problem {
    rows: [left.plus_constant(divisor.abs() - 1), negated.plus_constant(divisor.abs() - 1)],
    forks: [Fork { test: dividend, then: left, otherwise: negated }],
  }
}

// It's no more than either operand, and no less than the smaller.
fn is_min(least: Linear, one: Linear, other: Linear) -> Problem {
  claim if succeeds {
    every point: Point {
      solves(point, result.rows, result.forks)
        == (least.value(point) == min(one.value(point), other.value(point)))
    }
  }

  Problem {
    rows: [one.minus(least), other.minus(least)],
    forks: [Fork { test: other.minus(one), then: least.minus(one), otherwise: least.minus(other) }],
  }
}
