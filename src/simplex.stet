// The simplex method, in exact arithmetic. It keeps a corner of the region where some rows are at
// least 0, allowing fractions, and walks from corner to corner. Nothing here is proved, so when it
// finds that a region is empty, it gives evidence that can be checked.
import ./budget { Budget }
import ./linear { Linear }
import ./whole { Fraction, Whole, weighted_sum }

// (cells[0] + cells[1] * y1 + cells[2] * y2 + …) / denominator, where each y is a column's value.
// At the corner every column is 0.
data Line { cells: List<Whole>, denominator: Whole }

// Each variable and each row is a line. A column begins as a variable, and `tight` has the row that
// it has come to stand for. No row's line uses a column that's still a variable.
pub type Tableau { variables: Map<Size, Line>, rows: List<Line>, tight: List<Size?> }

// The row at this place, multiplied by a positive weight.
pub data Multiple { row: Size, weight: Whole }

pub fn Tableau.new(variables: [Size]) -> Tableau {
  size = variables.size + 1
  var lines = Map<Size, Line>()
  for index, variable in variables {
    cells = List<Whole>.filled_by(size, column => :small(if column == index + 1 { 1 } else { 0 }))
    lines[variable] = Line { cells, denominator: :small(1) }
  }

  Tableau { variables: lines, rows: [], tight: List.filled(size, none) }
}

pub fn Tableau.size(self) -> Size { @variables.size }

pub fn Tableau.variable_numbers(self) -> List<Size> { @variables.keys() }

// Adds a row that has to be at least 0. If it can't be, this returns multiples of the rows that add
// up to a negative constant, and the tableau is of no more use.
pub fn Tableau.add(edit self, row: Linear, edit budget: Budget) -> List<Multiple>? {
  added = @rows.size
  @rows.push(@line_for(row, edit budget))
  if @free_column(@rows[added]) is some(column) { @pivot(added, column, edit budget) }

  while @rows[added].cells[0].sign() < 0 {
    column = @rising_column(@rows[added]) else return @evidence(added)
    @pivot(@blocking_row(column) else added, column, edit budget)
  }

  none
}

// The row is negative at the corner, and every tight row can only take from it.
fn Tableau.evidence(self, row: Size) -> List<Multiple> {
  var multiples: List<Multiple> = [Multiple { row, weight: @rows[row].denominator }]
  for column, cell in @rows[row].cells {
    if @tight[column] is some(tight) and cell.sign() != 0 {
      multiples.push(Multiple { row: tight, weight: cell.negated() })
    }
  }

  multiples
}

// Returns the expression's highest value in the region, or none if there's no limit.
pub fn Tableau.highest(edit self, form: Linear, edit budget: Budget) -> Fraction? {
  goal = @rows.size
  @rows.push(@line_for(form, edit budget))
  var has_limit = @free_column(@rows[goal]) is none
  while has_limit and @rising_column(@rows[goal]) is some(column) {
    if @blocking_row(column) is some(row) {
      @pivot(row, column, edit budget)
    } else {
      has_limit = false
    }
  }

  line = @rows.remove(goal)
  if has_limit { line.at_corner() } else { none }
}

// Returns `width` values, or none if any of the corner's is a fraction.
pub fn Tableau.whole_corner(self, width: Size) -> List<Int>? {
  if @variables.any((_, line) => not line.at_corner().is_whole()) { return none }

  var values = List.filled(width, 0)
  for variable, line in @variables { values[variable] = line.at_corner().floor().number() }
  values
}

fn Line.at_corner(self) -> Fraction { Fraction { numerator: @cells[0], denominator: @denominator } }

fn Tableau.line_for(self, form: Linear, edit budget: Budget) -> Line {
  var total = Line { cells: List<Whole>.filled(@tight.size, :small(0)), denominator: :small(1) }
  total.cells[0] = :small(form.constant)
  for variable, coefficient in form.coefficients {
    if coefficient == 0 { continue }
    budget.spend_wide(1, @tight.size)
    line = @variables.get(variable) else panic("the tableau was made without this variable")
    total.mix(line.denominator, total.denominator.times(:small(coefficient)), line)
    total.reduce()
  }

  total
}

// Multiplies the cells and the denominator by `scale`, and adds a multiple of another line's cells.
fn Line.mix(edit self, scale: Whole, weight: Whole, other: Line) {
  for column in 0..@cells.size {
    if other.cells[column] is :small(0) and (scale is :small(1) or @cells[column] is :small(0)) {
      continue
    }

    @cells[column] = weighted_sum(scale, @cells[column], weight, other.cells[column])
  }

  @denominator = @denominator.times(scale)
}

fn Line.reduce(edit self) {
  var common = copy @denominator
  for cell in reverse @cells {
    if common is :small(1) { return }
    if cell is not :small(0) { common = common.gcd(cell) }
  }

  for edit cell in @cells {
    if cell is not :small(0) { cell = cell.floor_div(common) }
  }

  @denominator = @denominator.floor_div(common)
}

fn Tableau.free_column(self, line: Line) -> Size? {
  for column in 1..@tight.size {
    if @tight[column] is none and line.cells[column].sign() != 0 { return column }
  }

  none
}

// Returns a column that raises the line. Both here and in `blocking_row`, the earliest row wins,
// which keeps the walk from going in circles (Bland's rule).
fn Tableau.rising_column(self, line: Line) -> Size? {
  var best: (Size, Size)? = none
  for column, cell in line.cells {
    row = @tight[column] else continue
    if cell.sign() > 0 and not (best is some((earlier, _)) and earlier < row) {
      best = (row, column)
    }
  }

  (try best).1
}

// Returns the row that's first to reach 0 as the column grows.
fn Tableau.blocking_row(self, column: Size) -> Size? {
  var nearest: (Fraction, Size)? = none
  for row, line in @rows {
    if line.cells[column].sign() >= 0 { continue }
    distance = Fraction { numerator: line.cells[0], denominator: line.cells[column].negated() }
    if not (nearest is some((best, _)) and not distance.is_below(best)) {
      nearest = (distance, row)
    }
  }

  (try nearest).1
}

// Makes the column stand for the row.
fn Tableau.pivot(edit self, row: Size, column: Size, edit budget: Budget) {
  // Solve the row's line for what the column stood for.
  var solved = copy @rows[row]
  swap(edit solved.denominator, edit solved.cells[column])
  for index, edit cell in solved.cells {
    if (index == column) == (solved.denominator.sign() < 0) { cell = cell.negated() }
  }

  if solved.denominator.sign() < 0 { solved.denominator = solved.denominator.negated() }

  for _, edit line in @variables { line.substitute(column, solved, edit budget) }
  for edit line in @rows { line.substitute(column, solved, edit budget) }
  @tight[column] = row
}

fn Line.substitute(edit self, column: Size, solved: Line, edit budget: Budget) {
  if @cells[column] is :small(0) { return }
  budget.spend_wide(1, @cells.size)
  weight = replace(edit @cells[column], :small(0))
  @mix(solved.denominator, weight, solved)
  @reduce()
}
