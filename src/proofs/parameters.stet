part of parameters

// Gives the parameter its first value. Later variables are 0, including its number of steps.
spec fn with_first_value(run: Point, parameter: Counter) -> Point {
  opaque

  claim every index in 0..parameter.variable { result.at(index) == run.at(index) }
  claim result.at(parameter.variable) == parameter.first.value(run)
  claim result.at(parameter.variable + 1) == 0

  Point {
    values: range_list(0, parameter.variable).map(index => run.at(index))
      + [parameter.first.value(run)],
  }
}

proof fn first_value_is_allowed(above: [Counter], parameter: Counter, run: Point) {
  require is_numbered_after(parameter, above), allow(above, run), not is_empty_in(parameter, run)
  claim allow(above + [parameter], with_first_value(run, parameter))
  claim agree_on(above, with_first_value(run, parameter), run)

  prove every counter in above + [parameter] {
    counter.allows(with_first_value(run, parameter))
  } by {
    formula.value_is_same(counter.first, run, with_first_value(run, parameter))
    formula.value_is_same(counter.last, run, with_first_value(run, parameter))
  }
}

proof fn adding_keeps_every_value(above: [Counter], parameter: Counter) {
  require is_numbered_after(parameter, above), keep_every_value(above)
  require every run: Point { not (allow(above, run) and is_empty_in(parameter, run)) }
  claim keep_every_value(above + [parameter])

  prove every run: Point {
    if allow(above, run) {
      allow(above + [parameter], with_first_value(run, parameter))
        and agree_on(above, with_first_value(run, parameter), run)
    }
  } by {
    first_value_is_allowed(above, parameter, run)
  }
}
