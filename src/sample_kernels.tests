// Makes small random kernels, and runs them an iteration at a time. It shares no code with the
// analyzer, so that the two can be compared.
import random { Rng }

// The first factor is for the parameter n, and the rest are for the loops around it.
pub data Formula { factors: List<Int>, offset: Int }
pub data Place { name: Text, subscripts: List<Formula>, text: Text }
pub type Form = call | plus_equals | plus | times_equals
pub data Assignment { line: Int, form: Form, target: Place, input: Place }
pub data Loop { name: Text, start: Formula, end: Formula, step: Int, body: List<Node> }
pub type Node = assignment(Assignment) | for_loop(Loop)
pub data Request { action: Text, loops: List<Text> }

pub data Kernel { source: Text, sums: List<Text>, requests: List<Request>, root: Loop }

pub const parameter_values: List<Int> = [1, 2]

// The requests are all on line 2, and are filled in once the loops are known.
type Writer { rng: Rng, lines: List<Text>, loops: List<Text> = [] }

pub fn random_kernel(seed: Int) -> Kernel {
  var writer = Writer { rng: random.new(seed), lines: ["", ""] }
  root = writer.for_loop(["n"])
  var sums = List<Text>(), requests = List<Request>()
  for name in ["t", "x", "y"] {
    if writer.rng.chance(0.5) { sums.push(name) }
  }

  for _ in 0..4 { requests.push(writer.request()) }

  declared = sums.map(name => " sum {name}").join("")
  writer.lines[0] = "param n in 1..=2 scalar t array x[999] array y[999][999]{declared}"
  writer.lines[1] = requests.map(asked => "{asked.action} {asked.loops.join(", ")}").join(" ")
  Kernel { source: writer.lines.join("\n"), sums, requests, root }
}

fn Writer.request(edit self) -> Request {
  count = @rng.between(1, min(3, @loops.size))
  action = if count == 1 {
    "parallel"
  } else if count == 2 and @rng.chance(0.7) {
    "swap"
  } else {
    "reorder"
  }

  Request { action, loops: @rng.sample(@loops, count) }
}

fn Writer.formula(edit self, scope: [Text], choices: [Int], offset: Int) -> Formula {
  var factors = List<Int>()
  for _ in scope { factors.push(choices[@rng.below(choices.size)]) }
  Formula { factors, offset }
}

fn Formula.text(self, scope: [Text]) -> Text {
  var text = "{@offset}"
  for index, factor in @factors {
    if factor != 0 { text.add(" + {factor} * {scope[index]}") }
  }

  text
}

fn Writer.for_loop(edit self, scope: [Text]) -> Loop {
  name = "i{@loops.size}"
  @loops.push(name)
  step = [1, 1, 1, 2, -1, -2][@rng.below(6)]
  length = @rng.between(1, 3) * step
  first = @rng.between(-1, 1)
  start = @formula(scope, [0, 0, 0, 0, 0, 1], first)
  end = @formula(scope, [0, 0, 0, 0, 0, 1], first + length)
  @lines.push("for {name} in {start.text(scope)}..{end.text(scope)} step {step} \{")

  inner = scope + [name]
  var body = List<Node>()
  for _ in 0..if @rng.chance(0.75) { 1 } else { 2 } {
    is_loop = inner.size <= 3 and @rng.chance(0.8)
    body.push(if is_loop { :for_loop(@for_loop(inner)) } else { :assignment(@assignment(inner)) })
  }

  @lines.push("}")
  Loop { name, start, end, step, body }
}

fn Writer.place(edit self, scope: [Text]) -> Place {
  rank = [0, 1, 1, 2, 2, 2][@rng.below(6)]
  var subscripts = List<Formula>()
  for _ in 0..rank {
    offset = @rng.between(500, 502)
    subscripts.push(@formula(scope, [0, 0, 0, 1, 1, -1, 2, 3], offset))
  }

  place_of(["t", "x", "y"][rank], subscripts, scope)
}

fn place_of(name: Str, subscripts: [Formula], scope: [Text]) -> Place {
  Place {
    name,
    subscripts,
    text: "{name}{subscripts.map(part => "[{part.text(scope)}]").join("")}",
  }
}

// Stencils are where the directions matter most.
fn Writer.neighbor(edit self, place: Place, scope: [Text]) -> Place {
  var subscripts = copy place.subscripts
  for edit subscript in subscripts { subscript.offset += @rng.between(-2, 2) }
  place_of(place.name, subscripts, scope)
}

fn Writer.assignment(edit self, scope: [Text]) -> Assignment {
  target = @place(scope)
  input = if @rng.chance(0.5) { @neighbor(target, scope) } else { @place(scope) }
  form = Form.all[@rng.below(4)]
  @lines.push(match form {
    :call => "{target.text} = f({input.text})"
    :plus_equals => "{target.text} += {input.text}"
    :plus => "{target.text} = 2 * {input.text} + {target.text}"
    :times_equals => "{target.text} *= {input.text}"
  })

  Assignment { line: @lines.size, form, target, input }
}

// Where one loop around a statement has got to. `branch` is the statement's place in its body.
pub data Position { name: Text, value: Int, step: Int, branch: Int }

// One run of an assignment, with the elements that it uses, such as "x[503]".
pub data Event { assignment: Assignment, positions: List<Position>, target: Text, input: Text }

// Returns what the kernel does, in the order that it's written.
pub fn Kernel.events(self, n: Int) -> List<Event> {
  var events = List<Event>()
  run_loop(@root, n, [], edit events)
  events
}

fn Formula.value(self, n: Int, positions: [Position]) -> Int {
  var total = @offset + @factors[0] * n
  for depth, position in positions { total += @factors[depth + 1] * position.value }
  total
}

fn Place.element(self, n: Int, positions: [Position]) -> Text {
  @name + @subscripts.map(subscript => "[{subscript.value(n, positions)}]").join("")
}

fn run_loop(current: Loop, n: Int, outer: [Position], edit events: List<Event>) {
  var value = current.start.value(n, outer)
  end = current.end.value(n, outer)
  while if current.step > 0 { value < end } else { value > end } {
    for branch, node in current.body {
      positions = outer + [Position { name: current.name, value, step: current.step, branch }]
      match node {
        :for_loop(inner) => run_loop(inner, n, positions, edit events)
        :assignment(assignment) => {
          target = assignment.target.element(n, positions)
          events.push(Event {
            assignment,
            positions,
            target,
            input: assignment.input.element(n, positions),
          })
        }
      }
    }

    value += current.step
  }
}

// Groups the names of the loops that are perfectly nested, the outermost first.
pub fn Loop.bands(self) -> List<List<Text>> {
  var bands = @body.flat_map(node => if node is :for_loop(inner) { inner.bands() } else { [] })
  if @body is [:for_loop(_)] { bands[0].insert(0, @name) } else { bands.insert(0, [@name]) }
  bands
}
