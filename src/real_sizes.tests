// Plain loops at the sizes that base stations use, which have to be decided at the default effort.
// They have too many iterations to try, so each shape has its own way to work out the answer.
import random
import ./analysis { analyze }
import ./helpers { in_loops, pick }
import ./solver

type Outcome = approved | refused | leaves_array | undecided

fn outcome_of(source: Str) -> Outcome {
  result = analyze(source, solver.default_effort) catch mistake {
    return if mistake.message.contains(" is outside the array ") {
      :leaves_array
    } else {
      :undecided
    }
  }

  if result.report().contains("undecided") { return :undecided }
  if result.has_refusal() { :refused } else { :approved }
}

fn refused_if(has_collision: Bool) -> Outcome {
  if has_collision { :refused } else { :approved }
}

test "blocks of a flat buffer are approved exactly when they don't overlap" (seed: u32) {
  var rng = random.new(seed)
  antennas = rng.between(1, 256)
  symbols = rng.between(1, 28)
  blocks = rng.between(2, 275)
  block_size = rng.between(2, 64)
  length = block_size + pick(edit rng, [0, 0, 0, -1, 1])
  stride = blocks * block_size + pick(edit rng, [0, 1, 820, 5000, -1, -block_size])

  row = "({symbols} * a + s) * {stride}"
  rows = ["a in 0..{antennas}", "s in 0..{symbols}"]
  loops = if rng.chance(0.5) {
    var ranges: List<Text> = ["p in 0..{blocks}", rows[0], rows[1], "k in 0..{length}"]
    if rng.chance(0.5) { rng.shuffle(edit ranges) }
    in_loops(ranges, "x[{row} + {block_size} * p + k] = 0")
  } else {
    tiles = "p in 0..{blocks * block_size} step {block_size}"
    in_loops([tiles, rows[0], rows[1], "f in p..p + {length}"], "x[{row} + f] = 0")
  }

  // Two iterations collide if their places in a row differ by a whole number of rows. A loop that's
  // outside p has the same value in both.
  outer = loops.cut_text("for p ").0
  slack = if outer.contains("for k ") { 0 } else { length - 1 }
  antenna_gap = if outer.contains("for a ") { 0 } else { antennas - 1 }
  symbol_gap = if outer.contains("for s ") { 0 } else { symbols - 1 }
  var has_collision = false
  for apart in 1..blocks {
    for gap in block_size * apart - slack..=block_size * apart + slack {
      if gap % stride != 0 { continue }
      for rest in gap / stride - symbol_gap..=gap / stride + symbol_gap {
        if rest % symbols == 0 and (rest / symbols).abs() <= antenna_gap { has_collision = true }
      }
    }
  }

  size = (antennas * symbols - 1) * stride + (blocks - 1) * block_size + length
  expect outcome_of("array x[{size}] parallel p {loops}") == refused_if(has_collision)
  expect outcome_of("array x[{size - 1}] parallel p {loops}") == :leaves_array
}

test "interleaved workers are approved exactly when they stay apart and inside" (seed: u32) {
  var rng = random.new(seed)
  workers = rng.between(2, 6)
  share = rng.between(2, 12)
  length = share + pick(edit rng, [0, 0, 0, -1, 1])
  period = workers * share + pick(edit rng, [0, 1, 7, 20, -1])
  unit = pick(edit rng, [12, 16, 64, period, 4 * period])
  most = pick(edit rng, [61_440, 1_228_800, 1_000_000_000])

  // Every period is like the others, and so is every `period`th value of n.
  var owners = Map<Int, Int>(), has_collision = false, overrun = 0
  for start in 0..workers * share by share {
    for place in start..start + length {
      if owners.get_or_insert(place % period, start) != start { has_collision = true }
    }

    for n in unit..=2 * period * unit by unit {
      if start >= n { continue }
      last = start + (n - 1 - start) / period * period
      overrun = max(overrun, last + length - n)
    }
  }

  loops = in_loops(
    ["p in 0..{workers * share} step {share}", "f in p..n step {period}", "k in 0..{length}"],
    "x[f + k] = 0",
  )
  header = "param n in {unit}..={most} step {unit}"
  expect outcome_of("{header} array x[n + {overrun}] parallel p {loops}")
    == refused_if(has_collision)
  if overrun > 0 {
    expect outcome_of("{header} array x[n + {overrun - 1}] parallel p {loops}") == :leaves_array
  }
}

test "loops that step from the outer counter are approved exactly when it's safe" (seed: u32) {
  var rng = random.new(seed)
  steps = List.filled_by(2, _ => pick(edit rng, [6, 12, 12, 16, 24]))
  w = List.filled_by(8, _ => pick(edit rng, [0, 1, 2, 3, 4, 12, 12, 16]))

  // The largest n runs every iteration that a smaller one does.
  var writers = Map<Int, Int>(), uses = List<(Int, Int)>()
  for a in 0..4 {
    for b in a..64 by steps[0] {
      for c in a..3276 by steps[1] {
        written = w[0] * a + w[1] * b + w[2] * c + w[3]
        writers[written] = a
        uses.extend([(written, a), (w[4] * a + w[5] * b + w[6] * c + w[7], a)])
      }
    }
  }

  has_collision = uses.any(((element, a)) => writers.get(element) is some(writer) and writer != a)
  loops = in_loops(
    ["a in 0..4", "b in a..64 step {steps[0]}", "c in a..n step {steps[1]}"],
    "x[{w[0]} * a + {w[1]} * b + {w[2]} * c + {w[3]}] = x[{w[4]} * a + {w[5]} * b + {w[6]} * c + {w[7]}]",
  )
  expect outcome_of("param n in 12..=3276 step 12 array x[60000] parallel a {loops}")
    == refused_if(has_collision)
}
