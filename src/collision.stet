// Looks for an iteration of one access and an iteration of another that touch the same element.
import big { Integer }
import ./answer { Answer }
import ./formula { Formula }
import ./inequalities { add_equation, hold_at }
import ./kernel { Access, Counter }
import ./linear { Point, interleave, point_of }
import ./question { collide, find_pair, lead_of }

// Where the second iteration is, compared with the first, in the order in which a loop runs.
pub table Direction | symbol: Str {
  later             | "<"
  same              | "="
  earlier           | ">"
}

pub spec fn direction_in(counter: Counter, first: Point, second: Point) -> Direction {
  from = first.at(counter.variable)
  to = second.at(counter.variable)
  if from == to { :same } else if (from < to) == (counter.step > 0) { :later } else { :earlier }
}

// Narrows a search to the iterations that have this direction in one loop.
pub data Condition { counter: Counter, direction: Direction }

pub spec fn meet(conditions: [Condition], first: Point, second: Point) -> Bool {
  every condition in conditions {
    direction_in(condition.counter, first, second) == condition.direction
  }
}

// Only this module can make one, and it checks each against the loops and the subscripts.
pub type Collision {
  pub readonly source: Frozen<Access>,
  pub readonly sink: Frozen<Access>,
  pub readonly first: List<Integer>,
  pub readonly second: List<Integer>,
  pub readonly element: List<Integer>,
}
  // Both iterations lie within their loops' bounds, and address exactly the same element.
  claim collide(@source, @sink, point_of(@first), point_of(@second))
  claim @source.addresses(point_of(@first), @element)

pub fn Collision.direction(self, counter: Counter) -> Direction {
  claim result == direction_in(counter, point_of(@first), point_of(@second))

  order = @first[counter.variable].compare(@second[counter.variable])
  if order == 0 { :same } else if (order < 0) == (counter.step > 0) { :later } else { :earlier }
}

pub fn find_collision(
  source: Frozen<Access>,
  sink: Frozen<Access>,
  conditions: [Condition],
  effort: Size,
) -> Answer<Collision> {
  claim if result is :impossible {
    every first: Point, second: Point {
      not (collide(source, sink, first, second) and meet(conditions, first, second))
    }
  }

  claim if result is :found(collision) {
    collision.source == source
      and collision.sink == sink
      and meet(conditions, point_of(collision.first), point_of(collision.second))
  }

  if source.array != sink.array or contradict(conditions) { return :impossible }

  order = rows_for(conditions) catch linear.Overflow(_) { return :undecided }
  match find_pair(source, sink, order, effort) {
    :impossible => :impossible
    :undecided => :undecided
    :found((first, second)) => {
      collision = checked(source, sink, first, second)
      for condition in conditions {
        if collision.direction(condition.counter) != condition.direction {
          panic("the solver's iterations have the wrong direction")
        }
      }

      :found(collision)
    }
  }
}

// Deciding this without the solver keeps a hard subscript from leaving an easy question undecided.
fn contradict(conditions: [Condition]) -> Bool {
  conditions.any(
    one => conditions.any(
      other => one.direction != other.direction and one.counter == other.counter
    )
  )
}

// The rows are about both iterations, interleaved.
fn rows_for(conditions: [Condition]) -> List<Formula> {
  claim if succeeds {
    every first: Point, second: Point {
      if meet(conditions, first, second) { hold_at(interleave(first, second), result) }
    }
  }

  var rows = List<Formula>()
  rows.reserve(2 * conditions.size)
  for Condition { counter, direction } in conditions {
    match direction {
      :later => rows.push(lead_of(:second, counter).plus_constant(-1))
      :earlier => rows.push(lead_of(:first, counter).plus_constant(-1))
      :same => add_equation(edit rows, lead_of(:second, counter))
    }
  }

  rows
}

// Tests the solver's iterations without relying on the rows.
fn checked(
  source: Frozen<Access>,
  sink: Frozen<Access>,
  take first: List<Integer>,
  take second: List<Integer>,
) -> Collision {
  require source.array == sink.array
  claim result.source == source and result.sink == sink

  element = source.element_in(first) else panic("the solver's iteration is outside its loops")
  if sink.element_in(second) != element { panic("the solver's iterations don't collide") }
  if source.parameters.any(parameter => first[parameter.variable] != second[parameter.variable]) {
    panic("the solver's iterations are from different runs")
  }

  Collision { source, sink, first, second, element }
}
