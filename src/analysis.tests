// Compares reports on random kernels with what happens when every iteration is tried.
import random
import ./helpers { NumbersOfAnySize, pick }
import ./sample_kernels { Kernel, random_kernel }
import ./slow_model {
  Plan, Use, keeps_every_dependence, memory_after, touches, true_dependence_rows, use_text,
}
import ./solver

// Returns the report's lines, with single spaces.
fn report_on(kernel: Kernel, effort: Size = solver.default_effort) -> List<Text> {
  analyze(kernel.source, effort).report().lines().map(line => line.words().list().join(" "))
}

// A mistake is a fine answer here. A panic isn't, and the solver's answers are checked by panics.
pub fn survives(source: Str) {
  _ = analyze(source, 20_000) catch mistake {
    expect mistake.at <= source.size
    return
  }
}

fn approvals(lines: [Text]) -> List<Bool> {
  lines
    .filter(line => line.starts_with("APPROVED") or line.starts_with("REFUSED"))
    .map(line => line.starts_with("APPROVED"))
}

fn dependence_rows(lines: [Text]) -> List<Text> {
  lines.filter(line => line.contains(" -> ") and not line.contains("dependence"))
}

// Returns the lines of each verdict.
fn verdicts_in(lines: [Text]) -> List<List<Text>> {
  lines
    .split_where(line => line.is_empty())
    .filter(section => not approvals(section).is_empty())
    .map(section => copy section)
}

// Splits a refusal's lines into an explanation for each dependence.
fn explanations(lines: [Text]) -> List<Text> {
  var found = List<Text>()
  for line in lines {
    if line.contains(" dependence ") {
      found.push(line)
    } else {
      found[found.size - 1].add("\n{line}")
    }
  }

  found
}

test "a request is approved exactly when every dependence keeps its order" (seed: u32) {
  kernel = random_kernel(seed)
  var plan = Plan { bands: kernel.root.bands() }, expected = List<Bool>()
  for request in kernel.requests {
    proposed = plan.after(request)
    if proposed is some(next) and keeps_every_dependence(kernel, next) {
      plan = next
      expected.push(true)
    } else {
      expected.push(false)
    }
  }

  expect approvals(report_on(kernel)) == expected
  expect analyze(kernel.source, solver.default_effort).has_refusal() == expected.has(false)
}

test "with too little effort, a safe request is refused only as undecided" (seed: u32, effort: u8) {
  kernel = random_kernel(seed)
  lines = report_on(kernel, effort) catch mistake {
    expect mistake.message.starts_with("couldn't show that")
    return
  }

  var plan = Plan { bands: kernel.root.bands() }
  for index, verdict in verdicts_in(lines) {
    is_approved = verdict[0].starts_with("APPROVED")
    proposed = plan.after(kernel.requests[index])
    if proposed is some(next) and keeps_every_dependence(kernel, next) {
      expect is_approved or explanations(verdict[1..]).all(text => text.contains("\nundecided: "))
      if is_approved { plan = next }
    } else {
      expect not is_approved
    }
  }
}

test "with all that's approved, a kernel computes what it did before" (seed: u32) {
  kernel = random_kernel(seed)
  var plan = Plan { bands: kernel.root.bands() }
  for index, is_approved in approvals(report_on(kernel)) {
    if is_approved {
      plan = plan.after(kernel.requests[index]) else panic("they're not nested")
    }
  }

  // A parallel loop may run in any order. Backward is the one that turns every pair around.
  for n in kernel.parameter_values {
    events = kernel.events(n)
    rearranged = events.sorted_by(event => plan.arrange(event).map(position => {
      step = if plan.parallel.has(position.name) { -position.step } else { position.step }
      (position.value * step, position.branch)
    }))

    expect memory_after(rearranged) == memory_after(events)
  }
}

test "the iterations that are shown really run, and touch the same element" (seed: u32) {
  kernel = random_kernel(seed)
  var real = Map<(Text, Text), Use>()
  for n in kernel.parameter_values {
    for event in kernel.events(n) {
      for touch in touches(event) { real[(touch.reference, use_text(event, touch))] = touch.use }
    }
  }

  lines = report_on(kernel)
  for index, line in lines {
    first = line.strip_prefix("first ") else continue
    second = lines[index + 1].trim_prefix("then ")
    pair = (lines[index - 1].cut_text(" dependence ").1 else "").cut_text(", direction").0
    (source, sink) = pair.cut_text(" -> ")
    uses = (real.get((source, first)), real.get((sink else "", second)))
    expect uses is (some(one), some(other)) and (one is not :read or other is not :read)
    expect first.words().first() == second.words().first()
    expect first.words().last() == second.words().last()
  }
}

test "the dependences and directions that are listed are those that happen" (seed: u32) {
  kernel = random_kernel(seed)
  expect dependence_rows(report_on(kernel)).sorted() == true_dependence_rows(kernel).sorted()
}

test "with too little effort, what's listed is exact unless it's marked" (seed: u32) {
  kernel = random_kernel(seed)
  exact = dependence_rows(report_on(kernel))
  for effort in [25, 50, 100, 200, 400, 800] {
    lines = report_on(kernel, effort) catch mistake {
      expect mistake.message.starts_with("couldn't show that")
      continue
    }

    for row in dependence_rows(lines) { expect exact.has(row) or row.ends_with(" undecided") }
  }
}

test "all that a verdict says is true, and it leaves nothing out" (seed: u32) {
  kernel = random_kernel(seed)
  lines = report_on(kernel)
  verdicts = verdicts_in(lines)
  expect verdicts.size == kernel.requests.size

  var plan = Plan { bands: kernel.root.bands() }, applied = 0
  for index, request in kernel.requests {
    heading = verdicts[index][0]
    details = verdicts[index][1..]
    var subject = "{request.text()} (line {request.line})"
    if applied > 0 { subject.add(", on top of {applied} approved request") }
    if applied > 1 { subject.add("s") }

    some(next) = plan.after(request) else {
      band = plan.band_of(request.loops[0])
      stray = request.loops.first_where(name => not band.has(name)) else panic("they're nested")
      expect heading == "REFUSED {subject}"
      expect details == [
        "loops {request.loops[0]} and {stray} aren't perfectly nested, so they can't change places",
      ]
      continue
    }

    damage = next.damage(kernel)
    if damage.broken.is_empty() {
      expect heading == "APPROVED {subject}"
      expect details.sorted() == next.approval_notes(kernel, request, damage.reordered).sorted()
      plan = next
      applied += 1
    } else {
      // Any pair of iterations may be shown, but each broken dependence gets exactly one.
      explained = explanations(details).map(text => damage.broken.get(text) else "false: {text}")
      expect heading == "REFUSED {subject}"
      expect explained.sorted() == Set.of(damage.broken.values()).keys().sorted()
    }
  }

  refused = kernel.requests.size - applied
  expect lines.last() == "{kernel.requests.size} requests: {applied} approved, {refused} refused"
}

test "a moved loop that keeps its step loses no iteration, unless there's a warning" (seed: u32) {
  // Few kernels have a loop that a move can put off its step, so this looks through several.
  for offset in 0..10 {
    kernel = random_kernel(10 * Int(seed) + offset)
    var plan = Plan { bands: kernel.root.bands() }
    inside_out = Plan { bands: plan.bands.map(names => names.reversed()) }
    if inside_out.loops_off_step(kernel).is_empty() { continue }

    for index, verdict in verdicts_in(report_on(kernel)) {
      request = kernel.requests[index]
      if not verdict[0].starts_with("APPROVED") or request.action == "parallel" { continue }

      plan = plan.after(request) else panic("they're not nested")
      for name in plan.loops_off_step(kernel) {
        if plan.band_of(request.loops[0]).has(name) {
          expect verdict.has("the step of {name} may need rewriting too")
        }
      }
    }
  }
}

test "a kernel is rejected exactly when it uses an element past an array's end" (seed: u32) {
  kernel = random_kernel(seed)
  highest = kernel.all_events()
      .flat_map(event => touches(event).flat_map(touch => touch.element.indexes))
      .max()
    else return

  expect analyze(kernel.source_with_size(highest + 1), solver.default_effort) succeeds
  _ = analyze(kernel.source_with_size(highest), solver.default_effort) catch mistake {
    expect mistake.message.cut_text(" is outside the array ").0.contains("[{highest}]")
    return
  }

  panic("an element at {highest} was overlooked")
}

test "exactly the statements that never run get a warning" (seed: u32) {
  kernel = random_kernel(seed)
  lines_that_run = Set.of(kernel.all_events().map(event => event.assignment.line))
  expected = kernel.root.assignments()
    .filter(assignment => not lines_that_run.has(assignment.line))
    .map(
      idle => "WARNING the assignment to {idle.target.text} (line {idle.line}) never runs, because a range is empty"
    )
  expect report_on(kernel).filter(line => line.starts_with("WARNING")) == expected
}

test "a nest gets the same report when other nests come before it" (seed: u32) {
  kernel = random_kernel(seed)
  lines = kernel.source.lines()

  // The copy goes at the end of the declarations' line, so that no line's number changes.
  nest = lines[1..]
  longer = Kernel { ..kernel, source: "{lines[0]} {nest.join(" ")} t = 0\n{nest.join("\n")}" }
  alone = report_on(kernel)
  together = report_on(longer)
  expect together.last_items(alone.size)[..alone.size - 1] == alone[..alone.size - 1]
}

// Returns the report or the mistake, without the values of the parameters that begin with "unused".
fn words_without_unused(source: Str, effort: Size) -> List<Text> {
  text = analyze(source, effort).report() catch mistake { mistake.message }
  text.words().filter(word => not word.starts_with("unused")).map(word => "{word}")
}

// None of these is ever empty. N stands for a parameter above.
const unused_ranges: List<Text> = [
  "1..=64",
  "5..=5",
  "12..=3276 step 12",
  "9..0 step -2",
  "-1..=9223372036854775807",
  "-9223372036854775807..=9223372036854775807 step 1000003",
  "N..=N + 1228800 step 12",
  "N..N - 9 step -4",
  "min(N, 3)..=max(N / 2, 3)",
  "4611686018427387904 * N..=4611686018427387904 * N",
]

test "once it's accepted, an unused parameter changes nothing" (seed: u32, effort: u8) {
  source = random_kernel(seed).source
  var rng = random.new(seed), before = "", after = "", above: List<Text> = ["n"]
  for index in 0..rng.between(1, 6) {
    range = pick(edit rng, unused_ranges)
    declaration = " param unused{index} in {range.replace("N", pick(edit rng, above))} "
    if range.contains("N") { after.add(declaration) } else { before.add(declaration) }
    above.push("unused{index}")
  }

  // They go around the declarations on the first line, so that no line's number changes.
  (header, some(nest)) = source.cut('\n') else panic("a kernel has several lines")
  for enough in [Int(effort), 1000 + 16 * Int(effort)] {
    words = words_without_unused("{before}{header}{after}\n{nest}", enough)
    if words.join(" ") == "couldn't show that always has a value" { continue }
    expect words == words_without_unused(source, enough)
  }
}

test "damaged input gets a report or a mistake" (seed: u32, position: u16, new_byte: u8?) {
  var input = copy random_kernel(seed).source.bytes
  index = Int(position) % input.size
  if new_byte is some(byte) { input[index] = byte } else { input.truncate(index) }
  survives(input.utf8_lossy())
}

test "numbers of any size get a report or a mistake" (numbers: NumbersOfAnySize) {
  n = numbers.values()
  survives("""
    array x[9223372036854775807]
    parallel i swap i, j
    for i in 0..={n[0]} \{ for j in {n[1]}..={n[2]} step {n[3]} \{
      x[4611686018427387904 + {n[4]} * i + {n[5]} * j] = x[4611686018427387904 + {n[6]} * i + {n[7]} * j]
    } }
    """)
}

test "large random subscripts get a report" (seed: u32) {
  set_time_limit(120s)
  var rng = random.new(seed)
  n = List.filled_by(7, _ => rng.between(0, 1 << rng.below(40)))
  result = analyze(
    """
      array x[9223372036854775807]
      parallel i parallel j reorder k, j, i
      for i in 0..64 \{ for j in 0..14 \{ for k in 0..3300 \{
        x[{n[0]} * i + {n[1]} * j + {n[2]} * k] = x[{n[3]} * i + {n[4]} * j + {n[5]} * k + {n[6]}]
      } } }
      """,
    20_000,
  )
  expect result.approved + result.refused == 3
}

test "operations on numbers of any size get a report or a mistake" (numbers: NumbersOfAnySize) {
  n = numbers.values()
  survives("""
    array x[9223372036854775807]
    parallel i swap i, j
    for i in 0..={n[0]} \{ for j in i % {n[1]}..=min(i, {n[2]}) step {n[3]} \{
      x[4611686018427387904 + (i + {n[4]}) / {n[5]}] = x[max(0, {n[6]} * j % {n[7]})]
    } }
    """)
}
