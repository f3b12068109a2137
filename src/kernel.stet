// What the analysis knows about a kernel: its loops, and the elements that they read and write.
//
// An *iteration* is a value for each variable in scope. The parameters are numbered first, and then
// the loops from the outside in, so two accesses agree on the numbers of those that they share.
// The values may be of any size, so that an iteration can always be checked and shown.
import big { Integer }
import ./formula { Formula, combine }
import ./inequalities { hold_at }
import ./linear { Number, Point, point_of }
import ./reduction { Combiner, Reduction }

// A loop's counter goes from `first` by `step`, and doesn't pass `last`. If it skips values, the
// variable after its own holds the number of steps taken. `at`, its place in the source, is its id.
// Loops have the same `band` if they're perfectly nested, with nothing else between them.
//
// A parameter is described in the same way, but it has just one of its values for a whole run.
pub data Counter {
  name: Text,
  at: Size,
  line: Int,
  band: Size,
  variable: Size,
  first: Formula,
  last: Formula,
  step: Number,
} where step != 0

pub fn Counter.skips_values(self) -> Bool { @step.abs() > 1 }

pub fn Counter.variable_count(self) -> Size {
  if @skips_values() { 2 } else { 1 }
}

// Changing the other counter's value changes neither of this one's bounds.
pub spec fn Counter.ignores(self, other: Counter) -> Bool {
  every iteration: Point, distance: Int {
    changed = iteration.moved(other.variable, distance)
    @first.value(changed) == @first.value(iteration)
      and @last.value(changed) == @last.value(iteration)
  }
}

pub fn Counter.has_bound_with(self, other: Counter) -> Bool {
  claim result or @ignores(other)

  prove every iteration: Point, distance: Int {
    if not @first.mentions(other.variable) and not @last.mentions(other.variable) {
      changed = iteration.moved(other.variable, distance)
      @first.value(changed) == @first.value(iteration)
        and @last.value(changed) == @last.value(iteration)
    }
  } by {
    formula.value_is_same(@first, iteration.moved(other.variable, distance), iteration)
    formula.value_is_same(@last, iteration.moved(other.variable, distance), iteration)
  }

  @has_range_with(other.variable)
}

pub spec fn Counter.allows(self, iteration: Point) -> Bool {
  value = iteration.at(@variable)
  first = @first.value(iteration)
  last = @last.value(iteration)
  is_in_range = if @step > 0 { first <= value <= last } else { first >= value >= last }
  is_in_range and (-1 <= @step <= 1 or value == first + @step * iteration.at(@variable + 1))
}

pub spec fn allow(counters: [Counter], run: Point) -> Bool {
  every counter in counters { counter.allows(run) }
}

// Returns the counter's bounds as rows for the solver.
pub fn Counter.rows(self) -> List<Formula> {
  claim if succeeds {
    every iteration: Point {
      if @allows(iteration) { hold_at(iteration, result) }
    }
  }

  value = formula.variable(@variable)
  sign = @step.sign()
  var rows: List<Formula> = [
    combine(sign, value, -sign, @first),
    combine(sign, @last, -sign, value),
  ]
  if @skips_values() {
    remainder = combine(sign, rows[0], -@step, formula.variable(@variable + 1))
    rows.push(remainder)
    rows.push(remainder.times(-1))
  }

  rows
}

pub fn Counter.takes_value_in(self, values: [Integer]) -> Bool {
  claim result == @allows(point_of(values))

  value = values[@variable]
  first = @first.evaluate(values)
  last = @last.evaluate(values)
  is_in_range = value.compare(first) != -@step.sign() and value.compare(last) != @step.sign()
  is_in_range
    and (not @skips_values() or value.compare(first.add(values[@variable + 1].mul_int(@step))) == 0)
}

pub fn Counter.has_range_with(self, variable: Size) -> Bool {
  @first.uses(variable) or @last.uses(variable)
}

// Such as "n=64 i=0 j=3".
pub fn values_text(counters: [Counter], values: [Integer]) -> Text {
  counters.map(counter => "{counter.name}={values[counter.variable]}").join(" ")
}

// A contribution to a reduction reads and writes its element, only to combine a value with it.
pub type Mode = read | write | combine(Combiner, is_declared: Bool)

pub fn Mode.verb(self) -> Str {
  match self {
    :read => "reads"
    :write => "writes"
    :combine(combiner, _) => combiner.reduction.verb
  }
}

// One mention of an array or a scalar. `array` and `statement` are places in the source, which
// serve as ids. `loops` are those around it, the outermost first, and `width` counts the variables
// in scope.
//
// What's declared inside loops is new in each of their iterations. So its subscripts begin with
// those loops' counters, and `sizes` only covers the subscripts that were written.
pub data Access {
  array: Size,
  name: Text,
  subscripts: List<Formula>,
  sizes: List<Formula>,
  mode: Mode,
  text: Text,
  at: Size,
  line: Int,
  statement: Size,
  parameters: List<Counter>,
  loops: List<Counter>,
  width: Size,
} where sizes.size <= subscripts.size

// Leaves out what only says whose private copy an element is in.
pub fn Access.written_part<T>(self, subscripts: [T]) -> [T] { subscripts.last_items(@sizes.size) }

// The iteration lies within the range of every parameter, and of every loop around the access.
pub spec fn Access.runs_in(self, iteration: Point) -> Bool {
  allow(@parameters + @loops, iteration)
}

pub fn Access.iteration_text(self, values: [Integer]) -> Text {
  values_text(@parameters + @loops, values)
}

pub fn Access.element_text(self, element: [Integer]) -> Text {
  @name + @written_part(element).map(index => "[{index}]").join("")
}

pub spec fn Access.addresses(self, iteration: Point, element: [Integer]) -> Bool {
  element.size == @subscripts.size and every index in 0..element.size {
    @subscripts[index].value(iteration) == element[index].value()
  }
}

// Returns the element that it addresses, or none if that iteration never runs.
pub fn Access.element_in(self, values: [Integer]) -> List<Integer>? {
  claim if result is some(element) {
    @runs_in(point_of(values)) and @addresses(point_of(values), element)
  }

  for counter in @parameters + @loops {
    if not counter.takes_value_in(values) { return none }
  }

  var element = List<Integer>()
  for subscript in @subscripts { element.push(subscript.evaluate(values)) }
  element
}

// `swap` exchanges the places of two loops. `reorder` gives some loops the places that they hold
// between them, the outermost first.
pub type Change = parallel(Counter) | swap(Counter, Counter) | reorder(List<Counter>)

pub fn Change.moved_loops(self) -> List<Counter> {
  match self {
    :parallel(_) => []
    :swap(one, other) => [one, other]
    :reorder(loops) => loops
  }
}

pub data Request { change: Change, text: Text, at: Size, line: Int }

// An outermost loop and all that's in it, or a statement outside any loop. Nests always run one
// after another, so each is analyzed alone.
pub data Nest {
  loops: List<Counter> = [],
  accesses: List<Frozen<Access>> = [],
  requests: List<Request> = [],
} where requests.is_empty() or not loops.is_empty()
