// Looks for an iteration of one access and an iteration of another that touch the same element.
import big { Integer }
import ./answer { Answer }
import ./formula { Formula, combine }
import ./inequalities { hold_at }
import ./kernel { Access, Counter }
import ./linear { Point, Side, interleave, point_of }

// Where the second iteration is, compared with the first, in the order in which a loop runs.
pub table Direction | symbol: Str {
  later             | "<"
  same              | "="
  earlier           | ">"
}

pub spec fn direction_in(counter: Counter, first: Point, second: Point) -> Direction {
  from = first.at(counter.variable)
  to = second.at(counter.variable)
  if from == to { :same } else if (from < to) == (counter.step > 0) { :later } else { :earlier }
}

pub spec fn collide(source: Access, sink: Access, first: Point, second: Point) -> Bool {
  source.array == sink.array
    and source.runs_in(first)
    and sink.runs_in(second)
    and every parameter in source.parameters {
      first.at(parameter.variable) == second.at(parameter.variable)
    }
    and source.subscripts.size == sink.subscripts.size
    and every index in 0..source.subscripts.size {
      source.subscripts[index].value(first) == sink.subscripts[index].value(second)
    }
}

// Narrows a search to the iterations that have this direction in one loop.
pub data Condition { counter: Counter, direction: Direction }

pub spec fn meet(conditions: [Condition], first: Point, second: Point) -> Bool {
  every condition in conditions {
    direction_in(condition.counter, first, second) == condition.direction
  }
}

// Only this module can make one, and it checks each against the loops and the subscripts.
pub type Collision {
  pub readonly source: Frozen<Access>,
  pub readonly sink: Frozen<Access>,
  pub readonly first: List<Integer>,
  pub readonly second: List<Integer>,
  pub readonly element: List<Integer>,
}
  // Both iterations lie within their loops' bounds, and address exactly the same element.
  claim collide(@source, @sink, point_of(@first), point_of(@second))
  claim @source.addresses(point_of(@first), @element)

pub fn Collision.direction(self, counter: Counter) -> Direction {
  claim result == direction_in(counter, point_of(@first), point_of(@second))

  order = @first[counter.variable].compare(@second[counter.variable])
  if order == 0 { :same } else if (order < 0) == (counter.step > 0) { :later } else { :earlier }
}

pub fn find_collision(
  source: Frozen<Access>,
  sink: Frozen<Access>,
  conditions: [Condition],
  effort: Size,
) -> Answer<Collision> {
  claim if result is :impossible {
    every first: Point, second: Point {
      not (collide(source, sink, first, second) and meet(conditions, first, second))
    }
  }

  claim if result is :found(collision) {
    collision.source == source
      and collision.sink == sink
      and meet(conditions, point_of(collision.first), point_of(collision.second))
  }

  if source.array != sink.array or contradict(conditions) { return :impossible }

  rows = rows_for(source, sink, conditions) catch linear.Overflow(_) { return :undecided }
  match inequalities.solve(rows, 2 * max(source.width, sink.width), effort) {
    :impossible => :impossible
    :undecided => :undecided
    :found(values) => {
      collision = checked(source, sink, values)
      for condition in conditions {
        if collision.direction(condition.counter) != condition.direction {
          panic("the solver's iterations have the wrong direction")
        }
      }

      :found(collision)
    }
  }
}

// Deciding this without the solver keeps a hard subscript from leaving an easy question undecided.
fn contradict(conditions: [Condition]) -> Bool {
  conditions.any(
    one => conditions.any(
      other => one.direction != other.direction and one.counter == other.counter
    )
  )
}

// The rows are about both iterations, interleaved.
fn rows_for(source: Access, sink: Access, conditions: [Condition]) -> List<Formula> {
  claim if succeeds {
    every first: Point, second: Point {
      if collide(source, sink, first, second) and meet(conditions, first, second) {
        hold_at(interleave(first, second), result)
      }
    }
  }

  used = source.parameters_for(source.subscripts).union(sink.parameters_for(sink.subscripts))
  var rows = List<Formula>()
  rows.reserve(4 * (source.width + sink.width))
  for row in source.rows(used) { rows.push(row.on(:first)) }
  for row in sink.rows(used) { rows.push(row.on(:second)) }
  for parameter in source.parameters {
    if not used.has(parameter.variable) { continue }
    rows.append(Condition { counter: parameter, direction: :same }.rows())
  }

  for index, subscript in source.subscripts {
    rows.append(equal(subscript, sink.subscripts[index]))
  }

  for condition in conditions { rows.append(condition.rows()) }
  rows
}

// Says that one expression has the value in the first iteration that the other has in the second.
fn equal(in_first: Formula, in_second: Formula) -> List<Formula> {
  claim if succeeds {
    every first: Point, second: Point {
      if in_first.value(first) == in_second.value(second) {
        hold_at(interleave(first, second), result)
      }
    }
  }

  difference = in_second.on(:second).minus(in_first.on(:first))
  [difference, difference.times(-1)]
}

fn Condition.rows(self) -> List<Formula> {
  claim if succeeds {
    every first: Point, second: Point {
      if direction_in(@counter, first, second) == @direction {
        hold_at(interleave(first, second), result)
      }
    }
  }

  sign = @counter.step.sign()
  from = formula.variable(2 * @counter.variable)
  to = formula.variable(2 * @counter.variable + 1)
  match @direction {
    :same => [combine(sign, to, -sign, from), combine(sign, from, -sign, to)]
    :later => [combine(sign, to, -sign, from).plus_constant(-1)]
    :earlier => [combine(sign, from, -sign, to).plus_constant(-1)]
  }
}

// Takes the solver's values apart, and tests them without relying on the rows.
fn checked(source: Frozen<Access>, sink: Frozen<Access>, values: [Int]) -> Collision {
  require source.array == sink.array
  claim result.source == source and result.sink == sink

  first = iteration_of(source, :first, values)
  second = iteration_of(sink, :second, values)
  element = source.element_in(first) else panic("the solver's iteration is outside its loops")
  if sink.element_in(second) != element { panic("the solver's iterations don't collide") }
  if source.parameters.any(parameter => first[parameter.variable] != second[parameter.variable]) {
    panic("the solver's iterations are from different runs")
  }

  Collision { source, sink, first, second, element }
}

fn iteration_of(access: Access, side: Side, values: [Int]) -> List<Integer> {
  own = List.filled_by(access.width, variable => values[2 * variable + side.offset])
  kernel.with_every_parameter(own, access.parameters)
}
