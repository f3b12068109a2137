// Finds the directions in which a region is thinnest, by Lenstra, Lenstra and Lovász's lattice
// reduction. In `0 <= f - 12 * p <= 11` and `0 <= f - 12 * q <= 11`, every variable may have a
// billion values, but p - q has just one.
//
// The floats only guide the choice. Any directions would give right answers, but more slowly.
import ./budget { Budget }
import ./linear { Linear, Number, Overflow, combine, weighted_sum }

// The region lies between two values of `form`, which are `thickness` apart.
pub data Slab { form: Linear, thickness: F64 }

// A step from one integer point to another. `changes` says what it adds to each slab's form, and
// `count` is the expression that says how many such steps it takes to reach a point.
data Step { changes: List<Number>, count: Linear }

// Returns an expression for each variable, the thinnest first. They're all integers exactly where
// the variables are.
pub fn thin_directions(slabs: [Slab], variables: [Size], edit budget: Budget) -> List<Linear> {
  scales = slabs.map(slab => 1.0 / (slab.thickness + 0.1))
  var steps = variables.map(variable => Step {
    changes: slabs.map(slab => slab.form.coefficient(variable)),
    count: linear.variable(variable),
  })

  // The first steps are already short, and in order. For each, this has the part of it that's at
  // right angles to those before it.
  var axes = List<Axis>()
  while axes.size < steps.size {
    budget.spend(axes.size + 1)
    next = axes.size
    shorten(edit steps, axes, scales)

    var rest = steps[next].scaled(scales), last_share = 0.0
    for axis in axes {
      last_share = axis.share_of(rest)
      for index in 0..rest.size { rest[index] -= last_share * axis.parts[index] }
    }

    square = dot(rest, rest)
    if axes.last() is some(previous)
        and square < (0.75 - last_share * last_share) * previous.square {
      steps.swap(next - 1, next)
      _ = axes.pop()
    } else {
      axes.push(Axis { parts: rest, square })
    }
  }

  // Few of the longest steps fit across the region.
  steps.reversed().map(step => step.count)
}

// `square` is its length, squared.
data Axis { parts: List<F64>, square: F64 }

fn Axis.share_of(self, parts: [F64]) -> F64 {
  if @square > 0.0 { dot(parts, @parts) / @square } else { 0.0 }
}

fn dot(one: [F64], other: [F64]) -> F64 {
  var total = 0.0
  for index in 0..one.size { total += one[index] * other[index] }
  total
}

// Measures the step in thicknesses of each slab.
fn Step.scaled(self, scales: [F64]) -> List<F64> {
  List.filled_by(scales.size, index => F64(@changes[index]) * scales[index])
}

// Takes a multiple of each step that has an axis from the first one that doesn't.
fn shorten(edit steps: List<Step>, axes: [Axis], scales: [F64]) {
  next = axes.size
  var parts = steps[next].scaled(scales)
  for earlier in reverse 0..next {
    share = axes[earlier].share_of(parts)
    if share.abs() <= 0.51 { continue }

    times = Number.of(share.round().to_int() else fail Overflow {}) else fail Overflow {}
    for index in 0..scales.size {
      steps[next].changes[index] =
        weighted_sum(1, steps[next].changes[index], -times, steps[earlier].changes[index])
    }

    steps[earlier].count = combine(1, steps[earlier].count, times, steps[next].count)
    parts = steps[next].scaled(scales)
  }
}
