// Makes small random kernels, and runs them an iteration at a time. It shares no code with the
// analyzer, so that the two can be compared.
import random { Rng }

// The first factor is for the parameter n, and the rest are for the loops around it.
pub data Formula { factors: List<Int>, offset: Int }
pub data Place { name: Text, subscripts: List<Formula>, text: Text }
pub data Assignment { line: Int, form: Form, target: Place, inputs: List<Place> }
pub data Loop { name: Text, start: Formula, end: Formula, step: Int, body: List<Node> }
pub type Node = assignment(Assignment) | for_loop(Loop)
pub data Request { action: Text, loops: List<Text> }

// A sum only adds to its target, or takes from it. An update uses the old value in some other way.
pub type Effect = overwrite | update | sum

// The ways of writing an assignment. T stands for the target, and V for a value.
pub table Form  | pattern: Str       | effect: Effect {
  call          | "T = f(V)"         | :overwrite
  product       | "T = 2 * V"        | :overwrite
  plus_equals   | "T += V"           | :sum
  minus_equals  | "T -= V"           | :sum
  plus          | "T = 2 * V + T"    | :sum
  minus         | "T = T - V"        | :sum
  minus_twice   | "T = 1 - (V - T)"  | :sum
  times_equals  | "T *= V"           | :update
  divide_equals | "T /= V"           | :update
  taken_away    | "T = f(V) - T"     | :update
  negated       | "T = -(T + f(V))"  | :update
  scaled        | "T = 2 * T + f(V)" | :update
}

pub data Kernel { source: Text, sums: List<Text>, requests: List<Request>, root: Loop }

pub const parameter_values: List<Int> = [1, 2]

// The requests are all on line 2, and are filled in once the loops are known.
type Writer { rng: Rng, lines: List<Text>, loops: List<Text> = [] }

pub fn random_kernel(seed: Int) -> Kernel {
  var writer = Writer { rng: random.new(seed), lines: ["", ""] }
  root = writer.for_loop(["n"])
  var sums = List<Text>(), requests = List<Request>()
  for name in ["t", "x", "y"] {
    if writer.rng.chance(0.5) { sums.push(name) }
  }

  for _ in 0..4 { requests.push(writer.request()) }

  declared = sums.map(name => " sum {name}").join("")
  writer.lines[0] = "param n in 1..=2 scalar t array x[999] array y[999][999]{declared}"
  writer.lines[1] = requests.map(asked => "{asked.action} {asked.loops.join(", ")}").join(" ")
  Kernel { source: writer.lines.join("\n"), sums, requests, root }
}

fn Writer.pick<T: Copy>(edit self, choices: [T]) -> T { choices[@rng.below(choices.size)] }

fn Writer.request(edit self) -> Request {
  count = @rng.between(1, min(3, @loops.size))
  action = if count == 1 {
    "parallel"
  } else if count == 2 and @rng.chance(0.7) {
    "swap"
  } else {
    "reorder"
  }

  Request { action, loops: @rng.sample(@loops, count) }
}

fn Writer.formula(edit self, scope: [Text], choices: [Int], offset: Int) -> Formula {
  var factors = List<Int>()
  for _ in scope { factors.push(@pick(choices)) }
  Formula { factors, offset }
}

fn Formula.text(self, scope: [Text]) -> Text {
  var text = "{@offset}"
  for index, factor in @factors {
    if factor != 0 { text.add(" + {factor} * {scope[index]}") }
  }

  text
}

fn Writer.for_loop(edit self, scope: [Text]) -> Loop {
  name = "i{@loops.size}"
  @loops.push(name)
  step = @pick([1, 1, 1, 2, -1, -2])
  length = @rng.between(1, 3) * step
  first = @rng.between(-1, 1)
  start = @formula(scope, [0, 0, 0, 0, 0, 1], first)
  end = @formula(scope, [0, 0, 0, 0, 0, 1], first + length)
  @lines.push("for {name} in {start.text(scope)}..{end.text(scope)} step {step} \{")

  inner = scope + [name]
  var body = List<Node>()
  for _ in 0..if @rng.chance(0.75) { 1 } else { 2 } {
    is_loop = inner.size <= 3 and @rng.chance(0.8)
    body.push(if is_loop { :for_loop(@for_loop(inner)) } else { :assignment(@assignment(inner)) })
  }

  @lines.push("}")
  Loop { name, start, end, step, body }
}

fn Writer.place(edit self, scope: [Text]) -> Place {
  rank = @pick([0, 1, 1, 2, 2, 2])
  var subscripts = List<Formula>()
  for _ in 0..rank {
    offset = @rng.between(500, 502)
    subscripts.push(@formula(scope, [0, 0, 0, 1, 1, -1, 2, 3], offset))
  }

  place_of(["t", "x", "y"][rank], subscripts, scope)
}

fn place_of(name: Str, subscripts: [Formula], scope: [Text]) -> Place {
  Place {
    name,
    subscripts,
    text: "{name}{subscripts.map(part => "[{part.text(scope)}]").join("")}",
  }
}

// Stencils are where the directions matter most.
fn Writer.neighbor(edit self, place: Place, scope: [Text]) -> Place {
  var subscripts = copy place.subscripts
  for edit subscript in subscripts { subscript.offset += @rng.between(-2, 2) }
  place_of(place.name, subscripts, scope)
}

// Writes a value that reads all of the inputs.
fn Writer.value(edit self, inputs: [Place], scope: [Text]) -> Text {
  if inputs.is_empty() {
    return if @rng.chance(0.5) { "0.5" } else { @pick(scope) }
  }

  if inputs.size == 1 and @rng.chance(0.6) { return inputs[0].text }

  cut = @rng.between(0, inputs.size)
  left = @value(inputs[..cut], scope)
  right = @value(inputs[cut..], scope)
  match @rng.below(4) {
    0 => "max({left}, {right})"
    1 => "g(1, {left}, -{right})"
    else => "({left} {@pick(["+", "-", "*", "/"])} {right})"
  }
}

fn Writer.assignment(edit self, scope: [Text]) -> Assignment {
  target = @place(scope)
  var inputs = List<Place>()
  for _ in 0..@pick([0, 1, 1, 1, 2, 3]) {
    inputs.push(if @rng.chance(0.5) { @neighbor(target, scope) } else { @place(scope) })
  }

  form = @pick(Form.all)
  value = @value(inputs, scope)
  @lines.push(form.pattern.replace("T", target.text).replace("V", value))
  Assignment { line: @lines.size, form, target, inputs }
}

// Where one loop around a statement has got to. `branch` is the statement's place in its body.
pub data Position { name: Text, value: Int, step: Int, branch: Int }

// One run of an assignment, with the elements that it uses, such as "x[503]".
pub data Event {
  assignment: Assignment,
  positions: List<Position>,
  target: Text,
  inputs: List<Text>,
}

// Returns what the kernel does, in the order that it's written.
pub fn Kernel.events(self, n: Int) -> List<Event> {
  var events = List<Event>()
  run_loop(@root, n, [], edit events)
  events
}

fn Formula.value(self, n: Int, positions: [Position]) -> Int {
  var total = @offset + @factors[0] * n
  for depth, position in positions { total += @factors[depth + 1] * position.value }
  total
}

fn Place.element(self, n: Int, positions: [Position]) -> Text {
  @name + @subscripts.map(subscript => "[{subscript.value(n, positions)}]").join("")
}

fn run_loop(current: Loop, n: Int, outer: [Position], edit events: List<Event>) {
  var value = current.start.value(n, outer)
  end = current.end.value(n, outer)
  while if current.step > 0 { value < end } else { value > end } {
    for branch, node in current.body {
      positions = outer + [Position { name: current.name, value, step: current.step, branch }]
      match node {
        :for_loop(inner) => run_loop(inner, n, positions, edit events)
        :assignment(assignment) => {
          target = assignment.target.element(n, positions)
          events.push(Event {
            assignment,
            positions,
            target,
            inputs: assignment.inputs.map(input => input.element(n, positions)),
          })
        }
      }
    }

    value += current.step
  }
}

// Groups the names of the loops that are perfectly nested, the outermost first.
pub fn Loop.bands(self) -> List<List<Text>> {
  var bands = @body.flat_map(node => if node is :for_loop(inner) { inner.bands() } else { [] })
  if @body is [:for_loop(_)] { bands[0].insert(0, @name) } else { bands.insert(0, [@name]) }
  bands
}
