// Removes one variable at a time: by an equation if there is one, and otherwise by comparing each
// of the variable's lower bounds with each of its upper bounds (Fourier-Motzkin elimination).
import ./budget { Budget }
import ./constraints { has_no_solution, implies }
import ./equations { simplest_equation, solve_equation }
import ./linear { Linear, Number, combine }
import ./strategy { Attempt }

pub fn find(edit attempt: Attempt, rows: [Linear]) -> List<Int>? {
  claim if succeeds and result is none { has_no_solution(rows) }

  if simplest_equation(rows) is some(equation) {
    solve_equation(edit attempt, rows, equation)
  } else {
    eliminate(edit attempt, rows, cheapest_variable(rows, attempt.width))
  }
}

// Prefers a variable whose elimination is exact, because all of its bounds on one side have a
// coefficient of 1, and then one that makes few rows.
fn cheapest_variable(rows: [Linear], width: Size) -> Size {
  var cheapest: (Bool, Int, Size)? = none
  for variable in 0..width {
    lower = rows.count(row => row.coefficient(variable) > 0)
    upper = rows.count(row => row.coefficient(variable) < 0)
    if lower + upper == 0 { continue }

    may_skip_integers = rows.any(row => row.coefficient(variable) > 1)
      and rows.any(row => row.coefficient(variable) < -1)
    cost = (may_skip_integers, lower * upper - lower - upper, variable)
    if not (cheapest is some(best) and best < cost) { cheapest = cost }
  }

  (cheapest else panic("simplify drops constant rows")).2
}

// The bounds test. Solves for the other variables, and then fits this one between its bounds.
fn eliminate(edit attempt: Attempt, rows: [Linear], variable: Size) -> List<Int>? {
  claim if succeeds and result is none { has_no_solution(rows) }

  implied = shadow(rows, variable, edit attempt.budget)
  var values = try attempt.find(implied)
  values[variable] = 0
  (low, high) = room_for(variable, rows, values)
  if low <= high {
    values[variable] = min(max(0, low), high)
    return values
  }

  // The variable would have to be a fraction, between `high` and `low`. Try each side of it.
  attempt.split(rows, linear.variable(variable).plus_constant(-low))
}

// Returns what the rows imply about the other variables.
fn shadow(rows: [Linear], variable: Size, edit budget: Budget) -> List<Linear> {
  claim if succeeds { implies(rows, result) }

  var implied = rows.filter(row => row.coefficient(variable) == 0)
  upper_bounds = rows.filter(row => row.coefficient(variable) < 0)
  for lower in rows {
    if lower.coefficient(variable) <= 0 { continue }
    budget.spend(upper_bounds.size)
    for upper in upper_bounds {
      implied.push(combine(-upper.coefficient(variable), lower, lower.coefficient(variable), upper))
    }
  }

  implied
}

// Returns the variable's lowest and highest integer value. `values` has 0 for it.
fn room_for(variable: Size, rows: [Linear], values: [Int]) -> (Number, Number) {
  var low: Number = -Int.max_value(), high: Number = Int.max_value()
  for row in rows {
    coefficient = row.coefficient(variable)
    if coefficient > 0 {
      low = max(low, (-row.evaluate(values)).ceil_div(coefficient))
    }

    if coefficient < 0 {
      high = min(high, row.evaluate(values).floor_div(-coefficient))
    }
  }

  (low, high)
}
