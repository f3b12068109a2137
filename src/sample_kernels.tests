// Makes small random kernels, and runs them an iteration at a time. It shares no code with the
// analyzer, so that the two can be compared.
import random { Rng }
import ./helpers { pick }

// The first factor is for the parameter n, and the rest are for the loops around it.
pub data Formula { factors: List<Int>, offset: Int, extras: List<Extra> = [] }

// A multiple of one of the four operations. For / and %, `right` is a constant.
pub data Extra { factor: Int, operator: Text, left: Formula, right: Formula }

// `owners` counts the loops around its declaration. Each of their iterations has its own copy.
pub data Storage { name: Text, rank: Size, owners: Size = 0 }
pub data Place { storage: Storage, subscripts: List<Formula>, text: Text }

// `may_reorder` says that the `sum` or the `peak` that its form needs is in force for the target.
pub data Assignment { line: Int, form: Form, target: Place, inputs: List<Place>, may_reorder: Bool }

pub data Loop {
  name: Text,
  start: Formula,
  end: Formula,
  includes_end: Bool,
  step: Int,
  has_storage: Bool,
  body: List<Node>,
}

pub type Node = assignment(Assignment) | for_loop(Loop)
pub data Request { action: Text, loops: List<Text>, line: Int }

pub fn Request.text(self) -> Text { "{@action} {@loops.join(", ")}" }

// A sum only adds to its target, or takes from it. A search keeps the largest or the smallest
// value. An update uses the old value in some other way.
pub table Effect | keyword: Str? {
  overwrite      | none
  update         | none
  sum            | "sum"
  largest        | "peak"
  smallest       | "peak"
}

// The ways of writing an assignment. T stands for the target, and V for a value.
pub table Form  | pattern: Str        | effect: Effect {
  call          | "T = f(V)"          | :overwrite
  product       | "T = 2 * V"         | :overwrite
  plus_equals   | "T += V"            | :sum
  minus_equals  | "T -= V"            | :sum
  plus          | "T = 2 * V + T"     | :sum
  minus         | "T = T - V"         | :sum
  minus_twice   | "T = 1 - (V - T)"   | :sum
  max_first     | "T = max(T, V)"     | :largest
  max_second    | "T = (max(V, T))"   | :largest
  min_first     | "T = min((T), V)"   | :smallest
  min_second    | "T = min(V, T)"     | :smallest
  times_equals  | "T *= V"            | :update
  divide_equals | "T /= V"            | :update
  taken_away    | "T = f(V) - T"      | :update
  negated       | "T = -(T + f(V))"   | :update
  scaled        | "T = 2 * T + f(V)"  | :update
  scaled_max    | "T = 2 * max(T, V)" | :update
  min_of_three  | "T = min(T, V, 1)"  | :update
}

// The requests are in the order in which they're written.
pub data Kernel { source: Text, parameter_values: List<Int>, requests: List<Request>, root: Loop }

// Ranges for the parameter n, and the values in each.
const parameter_ranges: List<(Text, List<Int>)> = [
  ("1..=2", [1, 2]),
  ("1..3", [1, 2]),
  ("0..=3 step 2", [0, 2]),
  ("-1..3 step 2", [-1, 1]),
  ("2..=-1 step -3", [2, -1]),
  ("-7 % 2..=min(7 / 4, 2) step max(2, 1)", [-1, 1]),
]

// What a statement can use. `counters` begins with the parameter n, and `declared` has lines such
// as "sum x".
data Scope { counters: List<Text>, storage: List<Storage>, declared: List<Text> = [] }

// Half of the kernels are linear, since those take another path through the solver.
type Writer {
  rng: Rng,
  is_linear: Bool,
  operations_left: Int = 0,
  lines: List<Text>,
  loops: List<Text> = [],
  requests: List<Request> = [],
}

pub fn random_kernel(seed: Int) -> Kernel {
  var writer = Writer { rng: random.new(seed), is_linear: seed % 2 == 0, lines: [] }
  var scope = Scope {
    counters: ["n"],
    storage: List.filled_by(3, rank => Storage { name: ["t", "x", "y"][rank], rank }),
  }

  for storage in copy scope.storage {
    for keyword in ["sum", "peak"] {
      if writer.rng.chance(0.5) { scope.declared.push("{keyword} {storage.name}") }
    }
  }

  (range, parameter_values) = pick(edit writer.rng, parameter_ranges)
  declarations = scope.storage.map(declaration) + scope.declared
  writer.lines.push("param n in {range} {declarations.join(" ")}")
  root = writer.for_loop(scope, 4)
  requests = writer.requests.sorted_by(request => request.line)
  Kernel { source: writer.lines.join("\n"), parameter_values, requests, root }
}

fn declaration(storage: Storage) -> Text {
  kind = if storage.rank == 0 { "scalar" } else { "array" }
  "{kind} {storage.name}{"[999]".repeat(storage.rank)}"
}

// Gives every dimension of every array this size.
pub fn Kernel.source_with_size(self, size: Int) -> Text { @source.replace("[999]", "[{size}]") }

fn Writer.request(edit self, loops: [Text], line: Int) -> Request {
  count = @rng.between(1, min(3, loops.size))
  action = if count == 1 {
    "parallel"
  } else if count == 2 and @rng.chance(0.7) {
    "swap"
  } else {
    "reorder"
  }

  Request { action, loops: @rng.sample(loops, count), line }
}

fn Writer.formula(edit self, counters: [Text], choices: [Int], offset: Int) -> Formula {
  var factors = List<Int>()
  for _ in counters { factors.push(pick(edit @rng, choices)) }
  if @is_linear or @operations_left == 0 or @rng.chance(0.7) { return Formula { factors, offset } }
  @operations_left -= 1

  // The operands are as often negative as not, and may have operations of their own.
  operator = pick(edit @rng, ["/", "%", "min", "max"])
  left = @formula(counters, [0, 0, 1, 1, -1, 2], @rng.between(-2, 2))
  right = if operator == "/" or operator == "%" {
    Formula { factors: counters.map(_ => 0), offset: pick(edit @rng, [2, 2, 3, 4, -2, -3, 1]) }
  } else {
    @formula(counters, [0, 0, 0, 1, -1], @rng.between(-2, 2))
  }

  extra = Extra {
    factor: pick(edit @rng, choices.filter(choice => choice != 0)),
    operator,
    left,
    right,
  }

  Formula { factors, offset, extras: [extra] }
}

fn Formula.text(self, counters: [Text]) -> Text {
  var text = "{@offset}"
  for index, factor in @factors {
    if factor != 0 { text.add(" + {factor} * {counters[index]}") }
  }

  for Extra { factor, operator, left, right } in @extras {
    operands = [left.text(counters), right.text(counters)]
    text.add(
      if operator.size == 1 {
        " + ({operands[0]}) {operator} {operands[1]} * {factor}"
      } else {
        " + {factor} * {operator}({operands.join(", ")})"
      }
    )
  }

  text
}

fn Writer.for_loop(edit self, outer: Scope, request_count: Size) -> Loop {
  // This line is for the requests, and is filled in once the loops inside this one are known.
  @lines.push("")
  request_line = @lines.size
  earlier_loops = @loops.size

  name = "i{earlier_loops}"
  @loops.push(name)
  step = pick(edit @rng, [1, 1, 1, 2, -1, -2])
  length = @rng.between(1, 3) * step
  first = @rng.between(-1, 1)
  @operations_left = 2
  start = @formula(outer.counters, [0, 0, 0, 0, 0, 1], first)
  includes_end = @rng.chance(0.3)
  shortening = if includes_end { @rng.between(0, step.abs()) * step.sign() } else { 0 }
  end = @formula(outer.counters, [0, 0, 0, 0, 0, 1], first + length - shortening)
  dots = if includes_end { "..=" } else { ".." }
  stride = if step == 1 and @rng.chance(0.5) { "" } else { " step {step}" }
  @lines.push(
    "for {name} in {start.text(outer.counters)}{dots}{end.text(outer.counters)}{stride} \{"
  )

  var scope = Scope { ..outer, counters: outer.counters + [name] }, body = List<Node>()
  for _ in 0..if @rng.chance(0.75) { 1 } else { 2 } {
    @maybe_declare(edit scope)
    is_loop = scope.counters.size <= 3 and @rng.chance(0.8)
    body.push(
      if is_loop {
        :for_loop(@for_loop(scope, pick(edit @rng, [0, 0, 1, 2])))
      } else {
        :assignment(@assignment(scope))
      }
    )
  }

  // What's declared here comes too late for the statements above, and ends with the loop.
  if @rng.chance(0.3) { @maybe_declare(edit scope) }
  @lines.push("}")

  var requests = List<Request>()
  names = copy @loops[earlier_loops..]
  for _ in 0..request_count { requests.push(@request(names, request_line)) }
  @lines[request_line - 1] = requests.map(request => request.text()).join(" ")
  @requests.append(requests)

  has_storage = scope.storage.size > outer.storage.size
  Loop { name, start, end, includes_end, step, has_storage, body }
}

fn Writer.maybe_declare(edit self, edit scope: Scope) {
  if @rng.chance(0.15) {
    // Loops that are side by side get variables with the same name.
    name = "p{scope.storage.size}"
    storage = Storage { name, rank: @rng.below(3), owners: scope.counters.size - 1 }
    @lines.push(declaration(storage))
    scope.storage.push(storage)
  }

  for keyword in ["sum", "peak"] {
    if @rng.chance(0.2) {
      line = "{keyword} {@storage(scope).name}"
      @lines.push(line)
      scope.declared.push(line)
    }
  }

  if @rng.chance(0.1) { @lines.push("const c{@lines.size} = 1") }
}

fn Writer.storage(edit self, scope: Scope) -> Storage {
  private = scope.storage.filter(storage => storage.owners > 0)
  if not private.is_empty() and @rng.chance(0.6) { return pick(edit @rng, private) }
  scope.storage[pick(edit @rng, [0, 1, 1, 2, 2, 2])]
}

fn Writer.place(edit self, scope: Scope) -> Place {
  storage = @storage(scope)

  // An access with up to three operations has to be decided.
  @operations_left = 3
  var subscripts = List<Formula>()
  for _ in 0..storage.rank {
    offset = @rng.between(500, 502)
    subscripts.push(@formula(scope.counters, [0, 0, 0, 1, 1, -1, 2, 3], offset))
  }

  place_of(storage, subscripts, scope)
}

fn place_of(storage: Storage, subscripts: [Formula], scope: Scope) -> Place {
  indexes = subscripts.map(part => "[{part.text(scope.counters)}]")
  Place { storage, subscripts, text: storage.name + indexes.join("") }
}

// Stencils are where the directions matter most.
fn Writer.neighbor(edit self, place: Place, scope: Scope) -> Place {
  var subscripts = copy place.subscripts
  for edit subscript in subscripts { subscript.offset += @rng.between(-2, 2) }
  place_of(place.storage, subscripts, scope)
}

// Writes a value that reads all of the inputs.
fn Writer.value(edit self, inputs: [Place], scope: Scope) -> Text {
  if inputs.is_empty() {
    return if @rng.chance(0.5) { "0.5" } else { pick(edit @rng, scope.counters) }
  }

  if inputs.size == 1 and @rng.chance(0.6) { return inputs[0].text }

  cut = @rng.between(0, inputs.size)
  left = @value(inputs[..cut], scope)
  right = @value(inputs[cut..], scope)
  match @rng.below(4) {
    0 => "max({left}, {right})"
    1 => "g(1, {left}, -{right})"
    else => "({left} {pick(edit @rng, ["+", "-", "*", "/"])} {right})"
  }
}

fn Writer.assignment(edit self, scope: Scope) -> Assignment {
  target = @place(scope)
  var inputs = List<Place>()
  for _ in 0..pick(edit @rng, [0, 1, 1, 1, 2, 3]) {
    inputs.push(if @rng.chance(0.5) { @neighbor(target, scope) } else { @place(scope) })
  }

  form = pick(edit @rng, Form.all)
  value = @value(inputs, scope)
  @lines.push(form.pattern.replace("T", target.text).replace("V", value))
  may_reorder =
    form.effect.keyword is some(keyword) and scope.declared.has("{keyword} {target.storage.name}")
  Assignment { line: @lines.size, form, target, inputs, may_reorder }
}

// Where one loop around a statement has got to. `branch` is the statement's place in its body.
pub data Position { name: Text, value: Int, step: Int, branch: Int }

// `text` is such as "x[503]". `owner` is the iteration whose private copy it's in, if there is one.
pub data Element { text: Text, indexes: List<Int>, owner: List<(Text, Int)> }

// One run of an assignment, with the elements that it uses.
pub data Event {
  assignment: Assignment,
  n: Int,
  positions: List<Position>,
  target: Element,
  inputs: List<Element>,
}

// Returns what the kernel does, in the order that it's written.
pub fn Kernel.events(self, n: Int) -> List<Event> {
  var events = List<Event>()
  run_loop(@root, n, [], edit events)
  events
}

pub fn Kernel.all_events(self) -> List<Event> { @parameter_values.flat_map(n => @events(n)) }

fn Formula.value(self, n: Int, positions: [Position]) -> Int {
  var total = @offset + @factors[0] * n
  for depth, position in positions { total += @factors[depth + 1] * position.value }
  for extra in @extras {
    total += extra.factor
      * operate(extra.operator, extra.left.value(n, positions), extra.right.value(n, positions))
  }

  total
}

// Division rounds toward 0, and `a % c` is `a - c * (a / c)`.
pub fn operate(operator: Str, a: Int, b: Int) -> Int {
  match operator {
    "/" => a.abs().floor_div(b.abs()) * a.sign() * b.sign()
    "%" => a - b * operate("/", a, b)
    "min" => if a < b { a } else { b }
    else => if a > b { a } else { b }
  }
}

fn Formula.uses(self, index: Int) -> Bool {
  @factors[index] != 0 or @extras.any(extra => extra.left.uses(index) or extra.right.uses(index))
}

fn Place.element(self, n: Int, positions: [Position]) -> Element {
  indexes = @subscripts.map(subscript => subscript.value(n, positions))
  Element {
    text: @storage.name + indexes.map(index => "[{index}]").join(""),
    indexes,
    owner: positions[..@storage.owners].map(position => (position.name, position.value)),
  }
}

fn run_loop(current: Loop, n: Int, outer: [Position], edit events: List<Event>) {
  var value = current.start.value(n, outer)
  end = current.end.value(n, outer)
  while (end - value) * current.step > 0 or (current.includes_end and value == end) {
    for branch, node in current.body {
      positions = outer + [Position { name: current.name, value, step: current.step, branch }]
      match node {
        :for_loop(inner) => run_loop(inner, n, positions, edit events)
        :assignment(assignment) => {
          target = assignment.target.element(n, positions)
          events.push(Event {
            assignment,
            n,
            positions,
            target,
            inputs: assignment.inputs.map(input => input.element(n, positions)),
          })
        }
      }
    }

    value += current.step
  }
}

pub fn Loop.assignments(self) -> List<Assignment> {
  @body.flat_map(node => match node {
    :assignment(assignment) => [assignment]
    :for_loop(inner) => inner.assignments()
  })
}

// Groups the names of the loops that are perfectly nested, the outermost first.
pub fn Loop.bands(self) -> List<List<Text>> {
  var bands = @body.flat_map(node => if node is :for_loop(inner) { inner.bands() } else { [] })
  is_perfect = @body is [:for_loop(_)] and not @has_storage
  if is_perfect { bands[0].insert(0, @name) } else { bands.insert(0, [@name]) }
  bands
}

// A loop, with the names of the loops around it that its start and its end use.
pub data RangeUse { name: Text, step: Int, in_start: List<Text>, in_end: List<Text> }

fn Formula.loops_used(self, outer: [Text]) -> List<Text> {
  var used = List<Text>()
  for depth, name in outer {
    if @uses(depth + 1) { used.push(name) }
  }

  used
}

pub fn Loop.range_uses(self, outer: [Text] = []) -> List<RangeUse> {
  var uses: List<RangeUse> = [
    RangeUse {
      name: @name,
      step: @step,
      in_start: @start.loops_used(outer),
      in_end: @end.loops_used(outer),
    },
  ]
  for node in @body {
    if node is :for_loop(inner) { uses.append(inner.range_uses(outer + [@name])) }
  }

  uses
}
