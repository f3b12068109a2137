// Halves the narrowest of the variables' ranges, again and again, until elimination can take over.
import ./constraints { has_no_solution, implies, satisfies, simplify }
import ./elimination
import ./linear { Linear, Point, combine }
import ./strategy { Attempt }

pub fn find(edit attempt: Attempt, take rows: List<Linear>) -> List<Int>? {
  claim if succeeds and result is none { has_no_solution(old rows) }

  // The rows are replaced, so that a deep search doesn't hold two sets of them at every level.
  rows = try simplify(with_implied_bounds(rows))
  if narrowest_cut(rows, attempt.width) is some(cut) {
    attempt.split(rows, cut)
  } else {
    elimination.find(edit attempt, rows)
  }
}

// A *bound* is a row with just one variable. Once it's reduced, its coefficient is 1 or -1.
fn is_bound(row: Linear) -> Bool { row.coefficients.count(coefficient => coefficient != 0) == 1 }

// Adds the bound that each row gives each of its variables when the others are at their extremes.
// With all of them there, a negative constant shows that the row is out of reach (Banerjee's test).
fn with_implied_bounds(rows: [Linear]) -> List<Linear> {
  claim if succeeds { implies(rows, result) }

  bounds = rows.filter(is_bound)
  var all = copy rows
  for row in rows {
    invariant implies(rows, all)

    for kept in 0..row.width() + 1 {
      if kept < row.width() and row.coefficient(kept) == 0 { continue }
      implied = at_extremes(row, bounds, kept)
      if implied.is_constant() or is_bound(implied) { all.push(implied) }
    }
  }

  all
}

// Replaces each variable except `kept` with the bound that makes the row largest, if it has one.
fn at_extremes(row: Linear, bounds: [Linear], kept: Size) -> Linear {
  claim if succeeds {
    every point: Point {
      if satisfies(point, bounds) { result.value(point) >= row.value(point) }
    }
  }

  var implied = copy row
  for bound in bounds {
    variable = bound.width() - 1
    weight = -implied.coefficient(variable) * bound.coefficient(variable)
    if variable != kept and weight > 0 { implied = combine(1, implied, weight, bound) }
  }

  implied
}

// With this few variables left, elimination is faster than bisection.
const few_variables = 3

// Returns a row that holds in the upper half of the narrowest range. Returns none if it's better to
// remove a variable, because there are few or one has a single value.
fn narrowest_cut(rows: [Linear], width: Size) -> Linear? {
  bounds = rows.filter(is_bound)
  var narrowest: (Int, Linear)? = none, bounded_count = 0
  for variable in 0..width {
    lower = bounds.first_where(bound => bound.coefficient(variable) > 0) else continue
    upper = bounds.first_where(bound => bound.coefficient(variable) < 0) else continue
    span = lower.plus(upper).constant
    if span == 0 { return none }

    bounded_count += 1
    if not (narrowest is some((best, _)) and best <= span) {
      narrowest = (span, lower.plus_constant(-(span / 2) - 1))
    }
  }

  if bounded_count <= few_variables { return none }
  (try narrowest).1
}
