// Decides whether linear inequalities have a solution in integers.
//
// It removes one variable at a time: by an equation if there is one, and otherwise by comparing
// each of the variable's lower bounds with each of its upper bounds (Fourier-Motzkin elimination).
// Every row is divided by its coefficients' greatest common divisor on the way. That settles
// most subscripts at once, whatever the loops' sizes. But steps, flat buffers and quotients make
// long, thin regions, along which it would go a value at a time, so the second search is the one in
// slicing.stet. The last halves the variables' ranges, which suits many variables with few values.
//
// A *fork* chooses between two rows, and both of its sides may have to be searched. Forks come with
// quotients, for which halving is too slow, so there the last search is slicing.
import ./budget { Budget }
import ./constraints { Fork, has_no_solution, implies, is_unsolvable, satisfies, simplify }
import ./grouping { Group, independent_groups, merge }
import ./linear { Linear, Number, Point, combine }
import ./region { Region }
import ./slicing

pub type Answer = solution(List<Int>) | impossible | undecided

pub const default_effort = 1_000_000

type Strategy = eliminate | bisect | slice
type Search { width: Size, strategy: Strategy, budget: Budget }

// A solution has `width` values, and unless it took slicing, they tend to be close to 0.
pub fn solve(rows: [Linear], width: Size, effort: Size, forks: [Fork] = []) -> Answer {
  require rows.all(row => row.width() <= width)
  require forks.all(fork => 0 < fork.width() <= width)
  claim if result is :impossible { is_unsolvable(rows, forks) }

  groups = independent_groups(simplify(rows) else return :impossible, forks)

  // Every group has a quick try first, since one that's impossible saves the long search on all the
  // others.
  share = effort / 20
  var values = List.filled(width, 0), hard_groups = List<Group>()
  for group in groups {
    invariant every hard in hard_groups { hard.is_part_of(rows, forks) }

    match quick_try(group, width, share) {
      :solution(own) => merge(edit values, own)
      :impossible => return :impossible
      :undecided => hard_groups.push(group)
    }
  }

  var is_decided = true
  for group in hard_groups {
    strategy: Strategy = if group.forks.is_empty() { :bisect } else { :slice }
    match attempt(group.rows, width, strategy, effort - share, group.forks) {
      :solution(own) => merge(edit values, own)
      :impossible => return :impossible
      :undecided => is_decided = false
    }
  }

  if is_decided { :solution(values) } else { :undecided }
}

// Elimination is the fastest when it works. It then makes about as many rows for each variable as
// it was given, so one that takes far more is likely to be going a value at a time.
fn quick_try(group: Group, width: Size, share: Size) -> Answer {
  claim if result is :impossible { is_unsolvable(group.rows, group.forks) }

  if not group.forks.is_empty() {
    return attempt(group.rows, width, :eliminate, share / 10, group.forks)
  }

  eliminated =
    attempt(group.rows, width, :eliminate, min(share, 2 * group.rows.size * group.rows.size))
  if eliminated is not :undecided { return eliminated }

  sliced = attempt(group.rows, width, :slice, share)
  if sliced is not :undecided { return sliced }

  // Slicing gets slow with many variables, where a longer elimination may still finish.
  attempt(group.rows, width, :eliminate, share)
}

fn attempt(
  rows: [Linear],
  width: Size,
  strategy: Strategy,
  effort: Size,
  forks: [Fork] = [],
) -> Answer {
  claim if result is :impossible { is_unsolvable(rows, forks) }

  var search = Search { width, strategy, budget: Budget { rows_left: effort } }
  found = search.find_with(rows, forks) catch _ { return :undecided }
  if found is some(values) { :solution(values) } else { :impossible }
}

// With this few forks left, slicing each combination is faster than slicing without them.
const few_forks = 6

// Unless there are few, a fork is left out until a solution breaks it.
fn Search.find_with(edit self, rows: [Linear], forks: [Fork]) -> List<Int>? {
  max_depth 1_000
  claim if succeeds and result is none { is_unsolvable(rows, forks) }

  if forks.is_empty() { return @find(rows) }

  var group = if @strategy is :slice { try @settle(rows, forks) } else { Group { rows, forks } }
  next = if @strategy is :slice and 0 < group.forks.size <= few_forks {
    0
  } else {
    values = try @find(group.rows)
    group.forks.find_where(fork => fork.is_broken_by(values)) else return values
  }

  (upper, lower) = group.forks.remove(next).sides()
  @find_with(group.rows + upper, group.forks) else @find_with(group.rows + lower, group.forks)
}

// Replaces each fork that can only go one way with that side's rows. Most are like that, as when a
// dividend is never negative. Returns none if it finds that there's no solution.
fn Search.settle(edit self, rows: [Linear], forks: [Fork]) -> Group? {
  claim if succeeds {
    if result is some(group) { group.is_part_of(rows, forks) } else { is_unsolvable(rows, forks) }
  }

  space = Region(rows + forks.flat_map(fork => [fork.test, fork.then, fork.otherwise]))
  var part = try space.cut_by(rows, edit @budget), open = List<Fork>()
  for fork in forks {
    (upper, lower) = fork.sides()
    match (part.cut_by(upper, edit @budget), part.cut_by(lower, edit @budget)) {
      (none, none) => return none
      (some(only), none) | (none, some(only)) => part = only
      (some(_), some(_)) => open.push(fork)
    }
  }

  Group { rows: part.rows, forks: open }
}

// Returns none if there's no solution, and fails if it can't tell.
fn Search.find(edit self, given: [Linear]) -> List<Int>? {
  max_depth 1_000
  claim if succeeds and result is none { has_no_solution(given) }

  var rows = try simplify(given)
  if rows.is_empty() { return List.filled(@width, 0) }

  @budget.spend(rows.size)
  if @strategy is :slice { return @slice(rows) }
  if @strategy is :bisect {
    rows = try simplify(with_implied_bounds(rows))
    if narrowest_cut(rows, @width) is some(cut) { return @split(rows, cut) }
  }

  if simplest_equation(rows) is some(equation) {
    @solve_equation(rows, equation)
  } else {
    @eliminate(rows, cheapest_variable(rows, @width))
  }
}

// Slicing is faster with fewer variables, so the easy equations go first, unless that makes the
// coefficients too large.
fn Search.slice(edit self, rows: [Linear]) -> List<Int>? {
  claim if succeeds and result is none { has_no_solution(rows) }

  if simplest_equation(rows) is some(equation) and equation.pivot_size() == 1 {
    { return @solve_equation(rows, equation) } catch linear.Overflow(_) {}
  }

  slicing.find(rows, @width, edit @budget)
}

// `row` is 0 in every solution, and `pivot` is its variable with the smallest coefficient.
data Equation { row: Linear, pivot: Size }

fn Equation.pivot_size(self) -> Int { @row.coefficient(@pivot).abs() }

spec fn Equation.follows_from(self, rows: [Linear]) -> Bool {
  every point: Point {
    if satisfies(point, rows) { @row.value(point) == 0 }
  }
}

fn simplest_equation(rows: [Linear]) -> Equation? {
  claim if succeeds and result is some(equation) { equation.follows_from(rows) }

  known = Set.of(rows)
  var simplest: Equation? = none
  for row in rows {
    if not known.has(row.times(-1)) { continue }
    equation = Equation { row, pivot: smallest_term(row) }
    if equation.pivot_size() == 1 { return equation }
    if not (simplest is some(best) and best.pivot_size() <= equation.pivot_size()) {
      simplest = equation
    }
  }

  simplest
}

fn smallest_term(row: Linear) -> Size {
  row.coefficients.find_min_by(coefficient => (coefficient == 0, coefficient.abs()))
    else panic("simplify drops constant rows")
}

// Replaces the pivot x with x + shift. If its coefficient is 1 or -1, that removes it. Otherwise
// it's a step of Euclid's algorithm, which makes the equation's other coefficients smaller.
fn Search.solve_equation(edit self, rows: [Linear], equation: Equation) -> List<Int>? {
  proved require equation.follows_from(rows)
  claim if succeeds and result is none { has_no_solution(rows) }

  Equation { row, pivot } = equation
  shift = if equation.pivot_size() == 1 {
    row.times(-row.coefficient(pivot))
  } else {
    euclid_shift(row, pivot)
  }

  changed = substitute(rows, pivot, shift)

  // No solution is lost: moving one back by the shift gives a solution of the changed rows.
  prove every point: Point {
    if satisfies(point, rows) { satisfies(point.moved(pivot, -shift.value(point)), changed) }
  } by {
    linear.value_after_move(shift, point, pivot, -shift.value(point))
  }

  var values = try @find(changed)
  values[pivot] = linear.variable(pivot).plus(shift).evaluate(values)
  values
}

fn euclid_shift(row: Linear, pivot: Size) -> Linear {
  claim result.coefficient(pivot) == 0

  var coefficients = List<Number>.filled(row.width(), 0)
  for index in 0..row.width() {
    if index != pivot {
      coefficients[index] = -(row.coefficient(index) / row.coefficient(pivot))
    }
  }

  Linear(coefficients, 0)
}

spec fn is_shifted(changed: Linear, row: Linear, variable: Size, shift: Linear) -> Bool {
  every point: Point {
    changed.value(point) == row.value(point) + row.coefficient(variable) * shift.value(point)
  }
}

fn substitute(rows: [Linear], variable: Size, shift: Linear) -> List<Linear> {
  claim if succeeds { result.size == rows.size }
  claim if succeeds {
    every index in 0..rows.size { is_shifted(result[index], rows[index], variable, shift) }
  }

  var changed = List<Linear>()
  for row in rows {
    weight = row.coefficient(variable)
    changed.push(if weight == 0 { row } else { combine(1, row, weight, shift) })
  }

  changed
}

// Prefers a variable whose elimination is exact, because all of its bounds on one side have a
// coefficient of 1, and then one that makes few rows.
fn cheapest_variable(rows: [Linear], width: Size) -> Size {
  var cheapest: (Bool, Int, Size)? = none
  for variable in 0..width {
    lower = rows.count(row => row.coefficient(variable) > 0)
    upper = rows.count(row => row.coefficient(variable) < 0)
    if lower + upper == 0 { continue }

    may_skip_integers = rows.any(row => row.coefficient(variable) > 1)
      and rows.any(row => row.coefficient(variable) < -1)
    cost = (may_skip_integers, lower * upper - lower - upper, variable)
    if not (cheapest is some(best) and best < cost) { cheapest = cost }
  }

  (cheapest else panic("simplify drops constant rows")).2
}

// The bounds test. Solves for the other variables, and then fits this one between its bounds.
fn Search.eliminate(edit self, rows: [Linear], variable: Size) -> List<Int>? {
  claim if succeeds and result is none { has_no_solution(rows) }

  implied = @shadow(rows, variable)
  var values = try @find(implied)
  values[variable] = 0
  (low, high) = room_for(variable, rows, values)
  if low <= high {
    values[variable] = min(max(0, low), high)
    return values
  }

  // The variable would have to be a fraction, between `high` and `low`. Try each side of it.
  @split(rows, linear.variable(variable).plus_constant(-low))
}

// Returns what the rows imply about the other variables.
fn Search.shadow(edit self, rows: [Linear], variable: Size) -> List<Linear> {
  claim if succeeds { implies(rows, result) }

  var implied = rows.filter(row => row.coefficient(variable) == 0)
  upper_bounds = rows.filter(row => row.coefficient(variable) < 0)
  for lower in rows {
    if lower.coefficient(variable) <= 0 { continue }
    @budget.spend(upper_bounds.size)
    for upper in upper_bounds {
      implied.push(combine(-upper.coefficient(variable), lower, lower.coefficient(variable), upper))
    }
  }

  implied
}

// Returns the variable's lowest and highest integer value. `values` has 0 for it.
fn room_for(variable: Size, rows: [Linear], values: [Int]) -> (Number, Number) {
  var low: Number = -Int.max_value(), high: Number = Int.max_value()
  for row in rows {
    coefficient = row.coefficient(variable)
    if coefficient > 0 {
      low = max(low, (-row.evaluate(values)).ceil_div(coefficient))
    }

    if coefficient < 0 {
      high = min(high, row.evaluate(values).floor_div(-coefficient))
    }
  }

  (low, high)
}

// Searches where `cut` is negative, and then where it isn't.
fn Search.split(edit self, rows: [Linear], cut: Linear) -> List<Int>? {
  claim if succeeds and result is none { has_no_solution(rows) }

  @find(rows + [cut.times(-1).plus_constant(-1)]) else @find(rows + [cut])
}

// A *bound* is a row with just one variable. Once it's reduced, its coefficient is 1 or -1.
fn is_bound(row: Linear) -> Bool { row.coefficients.count(coefficient => coefficient != 0) == 1 }

// Adds the bound that each row gives each of its variables when the others are at their extremes.
// With all of them there, a negative constant shows that the row is out of reach (Banerjee's test).
fn with_implied_bounds(rows: [Linear]) -> List<Linear> {
  claim if succeeds { implies(rows, result) }

  bounds = rows.filter(is_bound)
  var all = copy rows
  for row in rows {
    invariant implies(rows, all)

    for kept in 0..row.width() + 1 {
      if kept < row.width() and row.coefficient(kept) == 0 { continue }
      implied = at_extremes(row, bounds, kept)
      if implied.is_constant() or is_bound(implied) { all.push(implied) }
    }
  }

  all
}

// Replaces each variable except `kept` with the bound that makes the row largest, if it has one.
fn at_extremes(row: Linear, bounds: [Linear], kept: Size) -> Linear {
  claim if succeeds {
    every point: Point {
      if satisfies(point, bounds) { result.value(point) >= row.value(point) }
    }
  }

  var implied = copy row
  for bound in bounds {
    variable = bound.width() - 1
    weight = -implied.coefficient(variable) * bound.coefficient(variable)
    if variable != kept and weight > 0 { implied = combine(1, implied, weight, bound) }
  }

  implied
}

// With this few variables left, elimination is faster than bisection.
const few_variables = 3

// Returns a row that holds in the upper half of the narrowest range. Returns none if it's better to
// remove a variable, because there are few or one has a single value.
fn narrowest_cut(rows: [Linear], width: Size) -> Linear? {
  bounds = rows.filter(is_bound)
  var narrowest: (Int, Linear)? = none, bounded_count = 0
  for variable in 0..width {
    lower = bounds.first_where(bound => bound.coefficient(variable) > 0) else continue
    upper = bounds.first_where(bound => bound.coefficient(variable) < 0) else continue
    span = lower.plus(upper).constant
    if span == 0 { return none }

    bounded_count += 1
    if not (narrowest is some((best, _)) and best <= span) {
      narrowest = (span, lower.plus_constant(-(span / 2) - 1))
    }
  }

  if bounded_count <= few_variables { return none }
  (try narrowest).1
}
