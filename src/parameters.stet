// A kernel's parameters. Every question is about the runs that all of them allow together, so one
// whose range could be empty would hide the collisions for some values of those above it.
import big { Integer }
import ./answer { Answer }
import ./formula
import ./kernel { Counter, allow }
import ./linear { Point, point_of }
import ./question { find_iteration }
import ./syntax { Mistake }

part proofs/parameters

spec fn agree_on(counters: [Counter], one: Point, other: Point) -> Bool {
  every counter in counters { one.at(counter.variable) == other.at(counter.variable) }
}

// Whatever values are declared for the first few parameters, there's a run of all that has them.
spec fn keep_every_value(counters: [Counter]) -> Bool {
  every count in 0..=counters.size, declared: Point {
    if allow(counters[..count], declared) {
      any run: Point {
        allow(counters, run) and agree_on(counters[..count], run, declared)
      }
    }
  }
}

pub type Parameters { pub readonly counters: List<Counter> }
  claim keep_every_value(@counters)

pub fn Parameters.new() -> Parameters { Parameters { counters: [] } }

// Fails with a Mistake unless the parameter has a value for all values of those above it.
pub fn Parameters.add(edit self, parameter: Counter, effort: Size) {
  require is_numbered_after(parameter, @counters)
  claim if succeeds { @counters == old @counters + [parameter] }

  answer = find_empty_range(parameter, @counters, effort) catch linear.Overflow(_) { :undecided }
  problem = match answer {
    :impossible => {
      proof adding_keeps_every_value(@counters, parameter)
      @counters.push(parameter)
      return
    }
    :undecided => "couldn't show that {parameter.name} always has a value"
    :found(values) => if has_constant_range(parameter) {
      "{parameter.name} has no values"
    } else {
      "{parameter.name} has no values when {kernel.values_text(@counters, values)}"
    }
  }

  fail Mistake { at: parameter.at, message: problem }
}

// No range so far, including the parameter's own, depends on its variables.
fn is_numbered_after(parameter: Counter, above: [Counter]) -> Bool {
  max(parameter.first.width(), parameter.last.width()) <= parameter.variable
    and above.all(counter => {
      max(counter.first.width(), counter.last.width()) <= parameter.variable
        and counter.variable + counter.variable_count() <= parameter.variable
    })
}

fn has_constant_range(parameter: Counter) -> Bool {
  parameter.first.is_constant() and parameter.last.is_constant()
}

// A step doesn't matter here, since it never skips a range's first value.
spec fn is_empty_in(parameter: Counter, run: Point) -> Bool {
  first = parameter.first.value(run)
  last = parameter.last.value(run)
  if parameter.step > 0 { first > last } else { first < last }
}

// Looks for values of the parameters above that leave this one with none. A constant range doesn't
// need any.
fn find_empty_range(parameter: Counter, above: [Counter], effort: Size) -> Answer<List<Integer>> {
  claim if succeeds and result is :impossible {
    every run: Point { not (allow(above, run) and is_empty_in(parameter, run)) }
  }

  claim if succeeds and result is :found(values) {
    is_empty_in(parameter, point_of(values))
      and (has_constant_range(parameter) or allow(above, point_of(values)))
  }

  // Comparing the two ends takes no effort, and can't overflow as subtracting them might.
  if has_constant_range(parameter) {
    return if is_empty_for(parameter, []) { :found([]) } else { :impossible }
  }

  overshoot = parameter.first.minus(parameter.last).times(parameter.step.sign())
  match find_iteration(above, [], overshoot.plus_constant(-1), parameter.variable, effort) {
    :impossible => :impossible
    :undecided => :undecided
    :found(values) => {
      for counter in above {
        if not counter.takes_value_in(values) { panic("the solver's values aren't allowed") }
      }

      if not is_empty_for(parameter, values) { panic("the solver's values don't empty the range") }
      :found(values)
    }
  }
}

fn is_empty_for(parameter: Counter, values: [Integer]) -> Bool {
  claim result == is_empty_in(parameter, point_of(values))

  parameter.first.evaluate(values).compare(parameter.last.evaluate(values)) == parameter.step.sign()
}
