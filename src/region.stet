// The points, with fractions too, where some rows are at least 0. The simplex method proposes that
// there are none, and a proved check decides.
import big { Integer }
import ./budget { Budget }
import ./linear { Linear }
import ./simplex { Multiple, Tableau }
import ./solver { has_no_solution }
import ./whole { Fraction }

pub type Region { pub readonly rows: List<Linear>, tableau: Tableau }

// All of space, for the variables that these rows use.
pub fn Region.new(rows: [Linear]) -> Region {
  claim result.rows.is_empty()

  var variables = Set<Size>()
  for row in rows {
    for variable, coefficient in row.coefficients {
      if coefficient != 0 { _ = variables.add(variable) }
    }
  }

  Region { rows: [], tableau: Tableau(variables.keys().sorted()) }
}

pub fn Region.variables(self) -> List<Size> { @tableau.variable_numbers() }

// Returns the part where these rows hold too, or none if that's empty.
pub fn Region.cut_by(self, rows: [Linear], edit budget: Budget) -> Region? {
  claim if succeeds {
    if result is some(part) { part.rows == @rows + rows } else { has_no_solution(@rows + rows) }
  }

  all = copy @rows + rows
  var tableau = copy @tableau
  for row in rows {
    multiples = tableau.add(row, edit budget) else continue
    if not refutes(multiples, all) { panic("the simplex method's evidence is wrong") }
    return none
  }

  Region { rows: all, tableau }
}

// The multiples add up to a negative constant, so one of their rows is always negative.
fn refutes(multiples: [Multiple], rows: [Linear]) -> Bool {
  claim if result { has_no_solution(rows) }

  weights = multiples.map(multiple => multiple.weight.integer())
  used = multiples.map(multiple => rows[multiple.row])
  if weights.any(weight => weight.sign() < 0) { return false }

  var width: Size = 0
  for row in used { width = max(width, row.width()) }
  for variable in 0..width {
    if total(weights, used.map(row => Int(row.coefficient(variable)))).sign() != 0 { return false }
  }

  total(weights, used.map(row => Int(row.constant))).sign() < 0
}

fn total(weights: [Integer], numbers: [Int]) -> Integer {
  var sum = Integer.from_int(0)
  for index, number in numbers {
    if number != 0 { sum = sum.add(weights[index].mul_int(number)) }
  }

  sum
}

// The least and the most that an expression can be. None means that there's no limit.
pub data Span { low: Fraction?, high: Fraction? }

pub fn Region.span(edit self, form: Linear, edit budget: Budget) -> Span {
  claim @rows == old @rows

  high = @tableau.highest(form, edit budget)
  low = @tableau.highest(form.times(-1), edit budget)
    .map(most => Fraction { ..most, numerator: most.numerator.negated() })
  Span { low, high }
}

// Returns `width` values that are in the region, if the corner that it's at has no fractions.
pub fn Region.whole_corner(self, width: Size) -> List<Int>? { @tableau.whole_corner(width) }
