// Checks that a subscript stays inside its array. The analysis compares subscripts one dimension at
// a time, so it would miss the collisions of one that ran over into the next row or another array.
import big { Integer }
import ./formula { Formula }
import ./kernel { Access }
import ./linear { Point }
import ./question { find_iteration }
import ./syntax { Mistake }

pub spec fn stays_inside(access: Access) -> Bool {
  every dimension in 0..access.sizes.size { stays_inside_in(access, dimension) }
}

spec fn stays_inside_in(access: Access, dimension: Int) -> Bool {
  every iteration: Point {
    index =
      access.subscripts[access.subscripts.size - access.sizes.size + dimension].value(iteration)
    not access.runs_in(iteration) or 0 <= index < access.sizes[dimension].value(iteration)
  }
}

pub fn check(access: Access, effort: Size) {
  claim if succeeds { stays_inside(access) }

  for dimension, size in access.sizes {
    subscript = access.written_part(access.subscripts)[dimension]
    {
      refuse_if_below(subscript, formula.constant(0), access, effort)
      refuse_if_below(size.plus_constant(-1), subscript, access, effort)
    } catch linear.Overflow(_) {
      fail undecided(access)
    }
  }
}

fn refuse_if_below(value: Formula, limit: Formula, access: Access, effort: Size) {
  claim if succeeds {
    every iteration: Point {
      if access.runs_in(iteration) { value.value(iteration) >= limit.value(iteration) }
    }
  }

  shortfall = limit.minus(value).plus_constant(-1)
  if shortfall.is_constant() and shortfall.linear.constant < 0 { return }

  match find_iteration(access.parameters, access.loops, shortfall, access.width, effort) {
    :impossible => {}
    :undecided => fail undecided(access)
    :found(values) => fail overrun(access, values)
  }
}

fn undecided(access: Access) -> Mistake {
  Mistake { at: access.at, message: "couldn't show that {access.text} stays inside its array" }
}

fn overrun(access: Access, values: [Integer]) -> Mistake {
  element = access.element_in(values) else panic("the solver's iteration is outside its loops")
  declared = access.element_text(access.sizes.map(size => size.evaluate(values)))
  moment = if values.is_empty() { "" } else { " when {access.iteration_text(values)}" }
  Mistake {
    at: access.at,
    message: "{access.element_text(element)} is outside the array {declared}{moment}",
  }
}
