// Decides whether linear inequalities have a solution in integers. Each *row* is an expression that
// has to be at least 0, and an equation is two opposite rows.
//
// It removes one variable at a time: by an equation if there is one, and otherwise by comparing
// each of the variable's lower bounds with each of its upper bounds (Fourier-Motzkin elimination).
// Every row is divided by its coefficients' greatest common divisor on the way.
import ./linear { Linear, Number, combine }

pub type Answer = solution(List<Int>) | impossible | undecided

// The problem is NP-complete, so a search gives up after it has made a given number of rows.
pub const default_effort = 1_000_000

type Budget { rows_left: Size }
type OutOfEffort {}

fn Budget.spend(edit self, rows: Size) {
  if rows > @rows_left { fail OutOfEffort {} }
  @rows_left -= rows
}

// A solution has `width` values, and they tend to be close to 0.
pub fn solve(rows: [Linear], width: Size, effort: Size) -> Answer {
  require rows.all(row => row.width() <= width)

  var budget = Budget { rows_left: effort }
  found = search(rows, width, edit budget) catch _ { return :undecided }
  if found is some(values) { :solution(values) } else { :impossible }
}

// Returns none if there's no solution, and fails if it can't tell.
fn search(given: [Linear], width: Size, edit budget: Budget) -> List<Int>? {
  max_depth 1_000

  rows = try simplify(given)
  if rows.is_empty() { return List.filled(width, 0) }

  budget.spend(rows.size)
  if simplest_equation(rows) is some(equation) {
    solve_equation(rows, equation, width, edit budget)
  } else {
    eliminate(rows, cheapest_variable(rows, width), width, edit budget)
  }
}

// Reduces the rows, and drops those that say nothing or say less than a parallel one. Returns none
// if a row is a negative constant.
fn simplify(rows: [Linear]) -> List<Linear>? {
  var tightest = Map<List<Number>, Linear>()
  for given in rows {
    row = given.reduced()
    if row.is_constant() {
      if row.constant < 0 { return none }
    } else if not (tightest.get(row.coefficients) is some(kept) and kept.constant <= row.constant) {
      tightest[row.coefficients] = row
    }
  }

  tightest.values()
}

// `row` is 0 in every solution, and `pivot` is its variable with the smallest coefficient.
data Equation { row: Linear, pivot: Size }

fn Equation.pivot_size(self) -> Int { @row.coefficient(@pivot).abs() }

fn simplest_equation(rows: [Linear]) -> Equation? {
  known = Set.of(rows)
  var simplest: Equation? = none
  for row in rows {
    if not known.has(row.times(-1)) { continue }
    equation = Equation { row, pivot: smallest_term(row) }
    if equation.pivot_size() == 1 { return equation }
    if not (simplest is some(best) and best.pivot_size() <= equation.pivot_size()) {
      simplest = equation
    }
  }

  simplest
}

fn smallest_term(row: Linear) -> Size {
  row.coefficients.find_min_by(coefficient => (coefficient == 0, coefficient.abs()))
    else panic("simplify drops constant rows")
}

// Replaces the pivot x with x + shift. If its coefficient is 1 or -1, that removes it. Otherwise
// it's a step of Euclid's algorithm, which makes the equation's other coefficients smaller.
fn solve_equation(
  rows: [Linear],
  equation: Equation,
  width: Size,
  edit budget: Budget,
) -> List<Int>? {
  Equation { row, pivot } = equation
  shift = if equation.pivot_size() == 1 {
    row.times(-row.coefficient(pivot))
  } else {
    euclid_shift(row, pivot)
  }

  var values = try search(substitute(rows, pivot, shift), width, edit budget)
  values[pivot] = linear.variable(pivot).plus(shift).evaluate(values)
  values
}

fn euclid_shift(row: Linear, pivot: Size) -> Linear {
  var coefficients = List<Number>.filled(row.width(), 0)
  for index in 0..row.width() {
    if index != pivot {
      coefficients[index] = -(row.coefficient(index) / row.coefficient(pivot))
    }
  }

  Linear(coefficients, 0)
}

fn substitute(rows: [Linear], variable: Size, shift: Linear) -> List<Linear> {
  var changed = List<Linear>()
  for row in rows {
    changed.push(combine(1, row, row.coefficient(variable), shift))
  }

  changed
}

// Prefers a variable whose elimination is exact, because all of its bounds on one side have a
// coefficient of 1, and then one that makes few rows.
fn cheapest_variable(rows: [Linear], width: Size) -> Size {
  var cheapest: (Bool, Int, Size)? = none
  for variable in 0..width {
    lower = rows.count(row => row.coefficient(variable) > 0)
    upper = rows.count(row => row.coefficient(variable) < 0)
    if lower + upper == 0 { continue }

    may_skip_integers = rows.any(row => row.coefficient(variable) > 1)
      and rows.any(row => row.coefficient(variable) < -1)
    cost = (may_skip_integers, lower * upper - lower - upper, variable)
    if not (cheapest is some(best) and best < cost) { cheapest = cost }
  }

  (cheapest else panic("simplify drops constant rows")).2
}

// The bounds test. Solves for the other variables, and then fits this one between its bounds.
fn eliminate(rows: [Linear], variable: Size, width: Size, edit budget: Budget) -> List<Int>? {
  var values = try search(shadow(rows, variable, edit budget), width, edit budget)
  values[variable] = 0
  (low, high) = room_for(variable, rows, values)
  if low <= high {
    values[variable] = min(max(0, low), high)
    return values
  }

  // The variable would have to be a fraction, between `high` and `low`. Try each side of it.
  split(rows, linear.variable(variable).plus_constant(-low), width, edit budget)
}

// Returns what the rows imply about the other variables.
fn shadow(rows: [Linear], variable: Size, edit budget: Budget) -> List<Linear> {
  var implied = rows.filter(row => row.coefficient(variable) == 0)
  upper_bounds = rows.filter(row => row.coefficient(variable) < 0)
  for lower in rows {
    if lower.coefficient(variable) <= 0 { continue }
    budget.spend(upper_bounds.size)
    for upper in upper_bounds {
      implied.push(combine(-upper.coefficient(variable), lower, lower.coefficient(variable), upper))
    }
  }

  implied
}

// Returns the variable's lowest and highest integer value. `values` has 0 for it.
fn room_for(variable: Size, rows: [Linear], values: [Int]) -> (Number, Number) {
  var low: Number = -Int.max_value(), high: Number = Int.max_value()
  for row in rows {
    coefficient = row.coefficient(variable)
    if coefficient > 0 {
      low = max(low, (-row.evaluate(values)).ceil_div(coefficient))
    }

    if coefficient < 0 {
      high = min(high, row.evaluate(values).floor_div(-coefficient))
    }
  }

  (low, high)
}

// Searches where `cut` is negative, and then where it isn't.
fn split(rows: [Linear], cut: Linear, width: Size, edit budget: Budget) -> List<Int>? {
  search(rows + [cut.times(-1).plus_constant(-1)], width, edit budget)
    else search(rows + [cut], width, edit budget)
}
