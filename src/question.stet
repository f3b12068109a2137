// Puts questions about a kernel's iterations to the solver.
//
// A parameter that a question doesn't use has a value whatever the others are, so it can't change
// the answer. It's left out, which keeps it from making the question harder, and is given an
// allowed value afterward. Callers pass every parameter, and get a value for every one.
import big { Integer }
import ./answer { Answer }
import ./formula { Formula, combine }
import ./inequalities { add_equation, hold_at }
import ./kernel { Access, Counter, allow }
import ./linear { Overflow, Point, Side, interleave }

// Looks for an iteration of the loops in which `wanted` is at least 0. It has `width` values.
pub fn find_iteration(
  parameters: [Counter],
  loops: [Counter],
  take wanted: Formula,
  width: Size,
  effort: Size,
) -> Answer<List<Integer>> {
  claim if result is :impossible {
    every iteration: Point {
      if allow(parameters + loops, iteration) { (old wanted).value(iteration) < 0 }
    }
  }

  used = used_parameters(parameters, loops, [wanted])
  var rows = range_rows(parameters, used, loops) catch Overflow(_) { return :undecided }
  rows.push(wanted)
  match inequalities.solve(rows, width, effort) {
    :found(solution) => :found(with_allowed_parameters(solution, parameters))
    :impossible => :impossible
    :undecided => :undecided
  }
}

// Whether the access is known to have no iteration at all.
pub fn never_runs(access: Access, effort: Size) -> Bool {
  used = used_parameters(access.parameters, access.loops, [])
  rows = range_rows(access.parameters, used, access.loops) catch Overflow(_) { return false }
  inequalities.solve(rows, access.width, effort) is :impossible
}

pub spec fn collide(source: Access, sink: Access, first: Point, second: Point) -> Bool {
  source.array == sink.array
    and source.runs_in(first)
    and sink.runs_in(second)
    and every parameter in source.parameters {
      first.at(parameter.variable) == second.at(parameter.variable)
    }
    and source.subscripts.size == sink.subscripts.size
    and every index in 0..source.subscripts.size {
      source.subscripts[index].value(first) == sink.subscripts[index].value(second)
    }
}

// Looks for an iteration of each access, with the same parameters and the same subscripts. `order`
// has further rows, about the loops' counters in both iterations, interleaved.
pub fn find_pair(
  source: Access,
  sink: Access,
  take order: List<Formula>,
  effort: Size,
) -> Answer<(List<Integer>, List<Integer>)> {
  claim if result is :impossible {
    every first: Point, second: Point {
      not (collide(source, sink, first, second) and hold_at(interleave(first, second), old order))
    }
  }

  var rows = pair_rows(source, sink) catch Overflow(_) { return :undecided }
  rows.append(order)
  match inequalities.solve(rows, 2 * max(source.width, sink.width), effort) {
    :found(both) => :found((iteration_on(:first, source, both), iteration_on(:second, sink, both)))
    :impossible => :impossible
    :undecided => :undecided
  }
}

fn iteration_on(side: Side, access: Access, both: [Int]) -> List<Integer> {
  own = List.filled_by(access.width, variable => both[2 * variable + side.offset])
  with_allowed_parameters(own, access.parameters)
}

fn pair_rows(source: Access, sink: Access) -> List<Formula> {
  claim if succeeds {
    every first: Point, second: Point {
      if collide(source, sink, first, second) { hold_at(interleave(first, second), result) }
    }
  }

  used = used_parameters(source.parameters, source.loops, source.subscripts)
    .union(used_parameters(sink.parameters, sink.loops, sink.subscripts))
  var rows = List<Formula>()
  rows.reserve(4 * (source.width + sink.width))
  for row in range_rows(source.parameters, used, source.loops) { rows.push(row.on(:first)) }
  for row in range_rows(sink.parameters, used, sink.loops) { rows.push(row.on(:second)) }
  for parameter in source.parameters {
    if used.has(parameter.variable) { add_equation(edit rows, lead_of(:second, parameter)) }
  }

  for index, subscript in source.subscripts {
    add_equation(edit rows, sink.subscripts[index].on(:second).minus(subscript.on(:first)))
  }

  rows
}

// Returns how far one of two interleaved iterations is ahead of the other, as the counter runs.
pub fn lead_of(side: Side, counter: Counter) -> Formula {
  sign = if side is :second { counter.step.sign() } else { -counter.step.sign() }
  first = formula.variable(2 * counter.variable)
  second = formula.variable(2 * counter.variable + 1)
  combine(sign, second, -sign, first)
}

// Returns the variables of the parameters that the loops or the formulas use, even by way of
// another parameter's range.
fn used_parameters(parameters: [Counter], loops: [Counter], formulas: [Formula]) -> Set<Size> {
  var places = List<Size>()
  for place, parameter in reverse parameters {
    variable = parameter.variable
    if formulas.any(used => used.uses(variable))
        or loops.any(counter => counter.has_range_with(variable))
        or places.any(later => parameters[later].has_range_with(variable)) {
      places.push(place)
    }
  }

  Set.of(places.map(place => parameters[place].variable))
}

// Returns the rows that keep the loops, and the parameters that are `used`, within their ranges.
fn range_rows(parameters: [Counter], used: Set<Size>, loops: [Counter]) -> List<Formula> {
  claim if succeeds {
    every iteration: Point {
      if allow(parameters + loops, iteration) { hold_at(iteration, result) }
    }
  }

  var rows = List<Formula>()
  for parameter in parameters {
    if used.has(parameter.variable) { rows.append(parameter.rows()) }
  }

  for counter in loops { rows.append(counter.rows()) }
  rows
}

// Replaces each parameter's value with an allowed one, unless it's allowed already. The solver
// leaves an unused parameter at 0, which its range may not have.
fn with_allowed_parameters(solution: [Int], parameters: [Counter]) -> List<Integer> {
  var values = solution.map(value => Integer.from_int(value))
  for parameter in parameters {
    if parameter.takes_value_in(values) { continue }

    // It takes the end that's nearer to 0, unless its step might skip that.
    first = parameter.first.evaluate(values)
    last = parameter.last.evaluate(values)
    takes_last = not parameter.skips_values() and last.abs().compare(first.abs()) < 0
    values[parameter.variable] = if takes_last { last } else { first }
  }

  values
}
