// What has been declared at one place in a kernel, and which loops are around that place.
import scan { LineIndex }
import ./formula { Formula }
import ./kernel { Counter }
import ./linear { Number }
import ./parameters { Parameters }
import ./reduction { Reduction }
import ./syntax { Name, about }

// Constants, parameters and counters are all integers, and can't be assigned to.
pub type Meaning = integer(Formula) | storage(Storage)

// `owners` are the counters of the loops around the declaration.
pub data Storage { id: Size, owners: List<Formula>, sizes: List<Formula> }

// How much had been declared when a loop began. The rest ends with the loop.
data Mark { names: Size, reductions: Size, width: Size }

// `reductions` has each `sum` and `peak` that's in force, with the id of its storage. `width`
// counts the variables of the parameters and the loops.
pub type Scope {
  pub readonly lines: LineIndex,
  pub readonly names: Map<Text, Meaning> = Map(),
  pub readonly reductions: List<(Reduction, Size)> = [],
  pub readonly parameters: Parameters = Parameters(),
  pub readonly loops: List<Counter> = [],
  pub readonly width: Size = 0,
  marks: List<Mark> = [],
}

pub fn Scope.new(source: Str) -> Scope { Scope { lines: LineIndex(source) } }

pub fn Scope.declare_constant(edit self, name: Name, value: Number) {
  @declare(name, :integer(formula.constant(value)))
}

pub fn Scope.declare_storage(edit self, name: Name, take sizes: List<Formula>) {
  owners = @loops.map(counter => formula.variable(counter.variable))
  @declare(name, :storage(Storage { id: name.at, owners, sizes }))
}

pub fn Scope.declare_reduction(edit self, reduction: Reduction, name: Name) {
  @reductions.push((reduction, @storage(name).id))
}

// `effort` is for showing that the parameter always has a value.
pub fn Scope.declare_parameter(edit self, parameter: Counter, effort: Size) {
  @declare_counter(parameter)

  // The proof that no value is lost needs each parameter to be numbered after those above it.
  // `width` sees to that, but it isn't proved to, so `add` checks against each of them.
  // allow(slow-guard): it runs once for each `param`, whose own formula is as long as that list.
  @parameters.add(parameter, effort)
}

pub fn Scope.enter_loop(edit self, counter: Counter) {
  @marks.push(Mark { names: @names.size, reductions: @reductions.size, width: @width })
  @declare_counter(counter)
  @loops.push(counter)
}

pub fn Scope.leave_loop(edit self) {
  outer = @marks.pop() else panic("no loop was entered")
  _ = @loops.pop()
  @reductions.truncate(outer.reductions)
  @width = outer.width
  while @names.size > outer.names {
    newest = copy @names.key_at(@names.size - 1)
    _ = @names.swap_remove(newest)
  }
}

fn Scope.declare_counter(edit self, counter: Counter) {
  require counter.variable == @width

  @declare(Name { text: counter.name, at: counter.at }, :integer(formula.variable(@width)))
  @width += counter.variable_count()
}

fn Scope.declare(edit self, name: Name, take meaning: Meaning) {
  if @names.has(name.text) { fail about(name, "is already declared") }
  @names[name.text] = meaning
}

pub fn Scope.meaning(self, name: Name) -> read Meaning {
  @names.get(name.text) else fail about(name, "isn't declared")
}

pub fn Scope.storage(self, name: Name) -> Storage {
  :storage(storage) = @meaning(name) else fail about(name, "isn't an array or a scalar")
  storage
}

pub fn Scope.reject_called_storage(self, name: Name) {
  @reject_called_scalar(name)

  // Other languages index with x(i). Taking that for a call would hide the read.
  if @names.get(name.text) is some(:storage(_)) {
    fail about(name, "is an array, so its subscripts go in square brackets")
  }
}

// `g (i + 1)` may be a product with its `*` forgotten. Taking that for a call would hide the read.
pub fn Scope.reject_called_scalar(self, name: Name) {
  if @names.get(name.text) is some(:storage(storage)) and storage.sizes.is_empty() {
    fail about(name, "is a scalar, not a function")
  }
}
