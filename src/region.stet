// The points, with fractions too, where some rows are at least 0. The simplex method proposes that
// there are none, and a proved check decides.
import big { Integer }
import ./budget { Budget }
import ./constraints { has_no_solution, satisfies }
import ./linear { Linear, Point, dot, item }
import ./simplex { Multiple, Tableau }
import ./whole { Fraction }

part proofs/region

pub type Region { pub readonly rows: List<Linear>, tableau: Tableau }

// All of space, for the variables that these rows use.
pub fn Region.new(rows: [Linear]) -> Region {
  claim result.rows.is_empty()

  var variables = Set<Size>()
  for row in rows {
    for variable, coefficient in row.coefficients {
      if coefficient != 0 { _ = variables.add(variable) }
    }
  }

  Region { rows: [], tableau: Tableau(variables.keys().sorted()) }
}

pub fn Region.variables(self) -> List<Size> { @tableau.variable_numbers() }

// Returns the part where these rows hold too, or none if that's empty.
pub fn Region.cut_by(self, rows: [Linear], edit budget: Budget) -> Region? {
  claim if succeeds {
    if result is some(part) { part.rows == @rows + rows } else { has_no_solution(@rows + rows) }
  }

  // Copying a row takes about a quarter as long as making one.
  budget.spend_wide((@rows.size + rows.size).ceil_div(4), @tableau.size())
  all = copy @rows + rows
  var tableau = copy @tableau
  for row in rows {
    multiples = tableau.add(row, edit budget) else continue
    if not refutes(multiples, all) { panic("the simplex method's evidence is wrong") }
    return none
  }

  Region { rows: all, tableau }
}

data Weighted { weight: Integer, row: Linear }

// The multiples add up to a negative constant, so one of their rows is always negative.
fn refutes(multiples: [Multiple], rows: [Linear]) -> Bool {
  claim if result { has_no_solution(rows) }

  parts = multiples.map(multiple => Weighted {
    weight: multiple.weight.integer(),
    row: rows[multiple.row],
  })

  if parts.any(part => part.weight.sign() < 0) { return false }

  var width: Size = 0
  for part in parts { width = max(width, part.row.width()) }
  for variable in 0..width {
    invariant every done in 0..variable { coefficient_total(parts, done) == 0 }

    if total(parts, variable).sign() != 0 { return false }
  }

  if total(parts, none).sign() >= 0 { return false }

  proof rows_are_refuted(rows, parts, width)
  true
}

// Adds up the weighted coefficients of a variable, or with none, the weighted constants.
fn total(parts: [Weighted], variable: Size?) -> Integer {
  claim result.value()
    == if variable is some(own) { coefficient_total(parts, own) } else { constant_total(parts) }

  var sum = Integer.from_int(0)
  for index, part in parts {
    invariant sum.value()
      == if variable is some(own) {
        coefficient_total(parts[..index], own)
      } else {
        constant_total(parts[..index])
      }

    number = if variable is some(own) { part.row.coefficient(own) } else { part.row.constant }
    if number != 0 { sum = sum.add(part.weight.mul_int(number)) }
  }

  sum
}

// The least and the most that an expression can be. None means that there's no limit.
pub data Span { low: Fraction?, high: Fraction? }

pub fn Region.span(edit self, form: Linear, edit budget: Budget) -> Span {
  claim @rows == old @rows

  high = @tableau.highest(form, edit budget)
  low = @tableau.highest(form.times(-1), edit budget)
    .map(most => Fraction { ..most, numerator: most.numerator.negated() })
  Span { low, high }
}

// Returns `width` values that are in the region, if the corner that it's at has no fractions.
pub fn Region.whole_corner(self, width: Size) -> List<Int>? { @tableau.whole_corner(width) }
