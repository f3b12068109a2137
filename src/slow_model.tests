// Works out what's true of a sample kernel by trying every iteration: first the order in which its
// events run, then what they touch and compute, and last what its report should say. It shares no
// code with the analyzer, so that analysis.tests can compare the two.
import ./sample_kernels { Element, Event, Kernel, Position, RangeUse, Request }

// The order of each band's loops, and those that are parallel.
pub data Plan { bands: List<List<Text>>, parallel: List<Text> = [] }

pub fn Plan.band_of(self, name: Text) -> List<Text> {
  @bands.first_where(names => names.has(name)) else panic("every loop has a band")
}

// Returns none if the loops aren't in one band.
pub fn Plan.after(self, request: Request) -> Plan? {
  if request.action == "parallel" { return Plan { ..self, parallel: @parallel + request.loops } }

  var plan = copy self
  edit band = try plan.bands.first_where(names => request.loops.all(name => names.has(name)))
  var waiting = if request.action == "swap" {
    band.filter(name => request.loops.has(name))
  } else {
    request.loops.reversed()
  }

  for edit name in band {
    if request.loops.has(name) { name = try waiting.pop() }
  }

  plan
}

// Returns an event's loops in the plan's order. The branches stay at their depths.
pub fn Plan.arrange(self, event: Event) -> List<Position> {
  order = @bands.flat_map(names => names)
  var positions = event.positions.sorted_by(
    position => order.find(position.name) else panic("every loop has a band")
  )
  for depth, position in event.positions { positions[depth].branch = position.branch }
  positions
}

fn direction(first: Position, second: Position) -> Str {
  gap = (second.value - first.value) * first.step
  if gap > 0 { "<" } else if gap == 0 { "=" } else { ">" }
}

// Returns the direction of each loop that's around both events, as they're written.
fn shared_directions(first: Event, second: Event) -> List<Text> {
  var ways = List<Text>()
  for depth, position in first.positions {
    if second.positions.get(depth)?.name == position.name {
      ways.push(direction(position, second.positions[depth]))
    }
  }

  ways
}

fn Plan.is_sure_to_precede(self, first: Event, second: Event) -> Bool {
  later = @arrange(second)
  for depth, position in @arrange(first) {
    way = direction(position, later[depth])
    if way != "=" { return way == "<" and not @parallel.has(position.name) }
    if position.branch != later[depth].branch { return position.branch < later[depth].branch }
  }

  panic("two events are the same")
}

// Returns the loops that couldn't reach all of their iterations by their own steps, from any start.
pub fn Plan.loops_off_step(self, kernel: Kernel) -> Set<Text> {
  var starts = Map<(Int, List<(Text, Int)>, Text), Int>(), names = Set<Text>()
  for event in kernel.all_events() {
    var outer = List<(Text, Int)>()
    for Position { name, value, step, .. } in @arrange(event) {
      start = starts.get_or_insert((event.n, outer, name), value)
      if (value - start) % step != 0 { _ = names.add(name) }
      outer.push((name, value))
    }
  }

  names
}

pub table Use | verb: Str {
  read        | "reads"
  write       | "writes"
  addition    | "adds to"
  search      | "updates"
}

// One use of an element by an event. `reference` is how the report names the access.
pub data Touch { element: Element, use: Use, reference: Text, is_declared: Bool = false }

pub fn touches(event: Event) -> List<Touch> {
  assignment = event.assignment
  reads = List.filled_by(event.inputs.size, index => Touch {
    element: event.inputs[index],
    use: :read,
    reference: "{assignment.inputs[index].text} (line {assignment.line})",
  })

  write = Touch {
    element: event.target,
    use: :write,
    reference: "{assignment.target.text} (line {assignment.line})",
  }

  match assignment.form.effect {
    :overwrite => reads + [write]
    :update => reads + [Touch { ..write, use: :read }, write]
    :sum => reads + [Touch { ..write, use: :addition, is_declared: assignment.may_reorder }]
    :largest | :smallest =>
      reads + [Touch { ..write, use: :search, is_declared: assignment.may_reorder }]
  }
}

fn have_same_effect(first: Event, second: Event) -> Bool {
  first.assignment.form.effect == second.assignment.form.effect
}

fn may_change_order(first: Event, source: Touch, second: Event, sink: Touch) -> Bool {
  source.is_declared and sink.is_declared and have_same_effect(first, second)
}

// Calls `visit` for each two uses of an element by different events, unless both are reads.
fn each_conflict(kernel: Kernel, visit: fn(Event, Touch, Event, Touch)) {
  for n in kernel.parameter_values {
    events = kernel.events(n)
    var history = Map<Element, List<(Int, Touch)>>()
    for now, event in events {
      for touch in touches(event) {
        edit uses = history.get_or_insert(touch.element, [])
        for (then, earlier) in uses {
          if then < now and (earlier.use is not :read or touch.use is not :read) {
            visit(events[then], earlier, event, touch)
          }
        }

        uses.push((now, touch))
      }
    }
  }
}

pub fn keeps_every_dependence(kernel: Kernel, plan: Plan) -> Bool {
  var is_safe = true
  each_conflict(kernel, (first, source, second, sink) => {
    if is_safe and not may_change_order(first, source, second, sink) {
      is_safe = plan.is_sure_to_precede(first, second)
    }
  })

  is_safe
}

fn scrambled(value: u64) -> u64 { (value ^ (value >> 29)) *% 0xbf58_476d_1ce4_e5b9 +% 1 }

// It's in the middle of the range, so that both a max and a min can change it.
const initial_value: u64 = 0x8000_0000_0000_0007

// Runs the events on made-up numbers, and returns what's in memory afterward.
pub fn memory_after(events: [Event]) -> Map<Element, u64> {
  var memory = Map<Element, u64>()
  for event in events {
    previous = memory.get(event.target) else initial_value
    var amount: u64 = 1
    for input in event.inputs {
      amount = scrambled(amount +% (memory.get(input) else initial_value))
    }

    for position in event.positions { amount = scrambled(amount +% u64.wrap(position.value)) }
    memory[event.target] = match event.assignment.form.effect {
      :overwrite => amount
      :sum => previous +% amount
      :largest => max(previous, amount)
      :smallest => min(previous, amount)
      :update => scrambled(previous) *% amount
    }
  }

  memory
}

type Kind = flow | anti | output | sum | peak

table kind_of(source: Use, sink: Use) -> Kind {
  :read     | _         => :anti
  _         | :write    => :output
  :addition | :addition => :sum
  :search   | :search   => :peak
  _         | _         => :flow
}

// Returns the rows that the list of dependences should have, in any order.
pub fn true_dependence_rows(kernel: Kernel) -> List<Text> {
  // For each two touches and the loop that carries them, this has each shared loop's directions.
  var seen = Map<(Text, Use, Use, Int), Map<Text, Set<Text>>>()
  each_conflict(kernel, (first, source, second, sink) => {
    ways = shared_directions(first, second)
    subject = "{kind_of(source.use, sink.use).name} {source.reference} -> {sink.reference}"
    carrier = ways.find("<") else ways.size
    edit loops = seen.get_or_insert((subject, source.use, sink.use, carrier), Map())
    for depth, way in ways {
      _ = loops.get_or_insert(first.positions[depth].name, Set()).add(way)
    }
  })

  seen.map((key, loops) => {
    parts = loops.map((name, ways) => "{name} {symbol_for(ways)}")
    "{key.0} ({parts.join(", ")})"
  })
}

fn symbol_for(ways: Set<Text>) -> Text {
  ways.keys().sorted().join("").replace("<=>", "*").replace("=>", ">=")
}

pub fn use_text(event: Event, touch: Touch) -> Text {
  counters = event.positions.map(position => "{position.name}={position.value}")
  "n={event.n} {counters.join(" ")} {touch.use.verb} {touch.element.text}"
}

// Returns what a refusal says if it shows these two uses, whose order the plan doesn't keep.
fn Plan.explanation(self, first: Event, source: Touch, second: Event, sink: Touch) -> Text {
  ways = shared_directions(first, second)
  vector = List.filled_by(ways.size, depth => "{first.positions[depth].name} {ways[depth]}")
  kind = kind_of(source.use, sink.use)
  var lines: List<Text> = [
    "{kind.name} dependence {source.reference} -> {sink.reference}, direction ({vector.join(", ")})",
    "first {use_text(first, source)}",
    "then {use_text(second, sink)}",
  ]

  later = @arrange(second)
  for depth, position in @arrange(first) {
    way = direction(position, later[depth])
    if way == "=" { continue }
    harm = if way == ">" { "in the opposite order" } else { "at the same time" }
    lines.push("loop {position.name} could run these {harm}")
    break
  }

  name = first.assignment.target.storage.name
  if kind is :sum {
    lines.push("if these additions may come in any order, declare above them: sum {name}")
  } else if kind is :peak and have_same_effect(first, second) {
    lines.push("if these updates may come in any order, declare above them: peak {name}")
  } else if kind is :peak {
    lines.push("a max and a min have to keep their order, even in a declared peak")
  }

  lines.join("\n")
}

// What a plan does to a kernel. `broken` has every true explanation of a refusal, and names the
// dependence that it's for. `reordered` has a note for each declared sum or peak whose order
// changes.
pub data Damage { broken: Map<Text, Text> = Map(), reordered: Set<Text> = Set() }

pub fn Plan.damage(self, kernel: Kernel) -> Damage {
  var damage = Damage {}
  each_conflict(kernel, (first, source, second, sink) => {
    if @is_sure_to_precede(first, second) { return }
    if may_change_order(first, source, second, sink) {
      name = first.assignment.target.storage.name
      _ = damage.reordered.add(
        if source.use is :addition {
          "relies on the declared sum {name}, whose additions may be reordered or overlap"
        } else {
          "relies on the declared peak {name}, whose updates may be reordered or overlap"
        }
      )
      return
    }

    carrier = shared_directions(first, second).find("<") else panic("no loop tells them apart")
    damage.broken[@explanation(first, source, second, sink)] =
      "{source.use.verb} {source.reference}, {sink.use.verb} {sink.reference}, at depth {carrier}"
  })

  damage
}

// Returns the lines that an approval should have, once the plan has taken it in.
pub fn Plan.approval_notes(
  self,
  kernel: Kernel,
  request: Request,
  reordered: Set<Text>,
) -> List<Text> {
  var notes = reordered.keys()
  if request.action == "parallel" { return notes }

  band = @band_of(request.loops[0])
  notes.push("the order is now {band.join(", ")}")
  for RangeUse { name, step, in_start, in_end } in kernel.root.range_uses() {
    depth = band.find(name) else continue
    inside = band[depth + 1..]
    if inside.any(inner => in_start.has(inner) or in_end.has(inner)) {
      notes.push("the bounds need rewriting, since those of {name} use a loop that's now inside it")
    }

    if inside.any(inner => in_start.has(inner)) and step != 1 and step != -1 {
      notes.push("the step of {name} may need rewriting too")
    }
  }

  notes
}
