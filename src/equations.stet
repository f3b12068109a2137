// Uses an equation among the rows to remove a variable. Every strategy does this.
import ./constraints { has_no_solution, satisfies }
import ./linear { Linear, Number, Point, combine }
import ./strategy { Attempt }

// `row` is 0 in every solution, and `pivot` is its variable with the smallest coefficient.
pub data Equation { row: Linear, pivot: Size }

pub fn Equation.pivot_size(self) -> Int { @row.coefficient(@pivot).abs() }

pub spec fn Equation.follows_from(self, rows: [Linear]) -> Bool {
  every point: Point {
    if satisfies(point, rows) { @row.value(point) == 0 }
  }
}

pub fn simplest_equation(rows: [Linear]) -> Equation? {
  claim if succeeds and result is some(equation) { equation.follows_from(rows) }

  known = Set.of(rows)
  var simplest: Equation? = none
  for row in rows {
    if not known.has(row.times(-1)) { continue }
    equation = Equation { row, pivot: smallest_term(row) }
    if equation.pivot_size() == 1 { return equation }
    if not (simplest is some(best) and best.pivot_size() <= equation.pivot_size()) {
      simplest = equation
    }
  }

  simplest
}

fn smallest_term(row: Linear) -> Size {
  row.coefficients.find_min_by(coefficient => (coefficient == 0, coefficient.abs()))
    else panic("simplify drops constant rows")
}

// Replaces the pivot x with x + shift. If its coefficient is 1 or -1, that removes it. Otherwise
// it's a round of Euclid's algorithm, which makes the equation's other coefficients smaller.
pub fn solve_equation(edit attempt: Attempt, rows: [Linear], equation: Equation) -> List<Int>? {
  proved require equation.follows_from(rows)
  claim if succeeds and result is none { has_no_solution(rows) }

  Equation { row, pivot } = equation
  shift = if equation.pivot_size() == 1 {
    row.times(-row.coefficient(pivot))
  } else {
    euclid_shift(row, pivot)
  }

  changed = substitute(rows, pivot, shift)

  // No solution is lost: moving one back by the shift gives a solution of the changed rows.
  prove every point: Point {
    if satisfies(point, rows) { satisfies(point.moved(pivot, -shift.value(point)), changed) }
  } by {
    linear.value_after_move(shift, point, pivot, -shift.value(point))
  }

  var values = try attempt.find(changed)
  values[pivot] = linear.variable(pivot).plus(shift).evaluate(values)
  values
}

fn euclid_shift(row: Linear, pivot: Size) -> Linear {
  claim result.coefficient(pivot) == 0

  var coefficients = List<Number>.filled(row.width(), 0)
  for index in 0..row.width() {
    if index != pivot {
      coefficients[index] = -(row.coefficient(index) / row.coefficient(pivot))
    }
  }

  Linear(coefficients, 0)
}

spec fn is_shifted(changed: Linear, row: Linear, variable: Size, shift: Linear) -> Bool {
  every point: Point {
    changed.value(point) == row.value(point) + row.coefficient(variable) * shift.value(point)
  }
}

fn substitute(rows: [Linear], variable: Size, shift: Linear) -> List<Linear> {
  claim if succeeds { result.size == rows.size }
  claim if succeeds {
    every index in 0..rows.size { is_shifted(result[index], rows[index], variable, shift) }
  }

  var changed = List<Linear>()
  for row in rows {
    weight = row.coefficient(variable)
    changed.push(if weight == 0 { row } else { combine(1, row, weight, shift) })
  }

  changed
}
