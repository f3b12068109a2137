// Finds the directions in which a region is thinnest, by Lenstra, Lenstra and Lovász's lattice
// reduction. In `0 <= f - 12 * p <= 11` and `0 <= f - 12 * q <= 11`, every variable may have a
// billion values, but p - q has just one.
//
// The floats only guide the choice. Any directions would give right answers, but more slowly.
import ./budget { Budget }
import ./linear { Linear, Number }
import ./whole { Whole, weighted_sum }

// The region lies between two values of `form`, which are `thickness` apart.
pub data Slab { form: Linear, thickness: F64 }

// Leads from one integer point to another. `changes` says what it adds to each slab's form, and
// `count` has the coefficients of the expression that says how many of this vector it takes to
// reach a point. Both can outgrow 64 bits on the way to being small.
data Vector { changes: List<Whole>, count: List<Whole> }

// Returns an expression for each variable, the thinnest first. They're all integers exactly where
// the variables are.
pub fn thin_directions(slabs: [Slab], variables: [Size], edit budget: Budget) -> List<Linear> {
  scales = slabs.map(slab => 1.0 / (slab.thickness + 0.1))
  var vectors = variables.map(variable => Vector {
    changes: slabs.map(slab => Whole.small(slab.form.coefficient(variable))),
    count: variables.map(other => Whole.small(if other == variable { 1 } else { 0 })),
  })

  // The first vectors are already short, and in order. For each, this has the part of it that's at
  // right angles to those before it.
  var axes = List<Axis>()
  while axes.size < vectors.size {
    budget.spend_wide(axes.size + 1, slabs.size)
    next = axes.size
    shorten(edit vectors, axes, scales)

    var rest = vectors[next].scaled(scales), last_share = 0.0
    for axis in axes {
      last_share = axis.share_of(rest)
      for index in 0..rest.size { rest[index] -= last_share * axis.parts[index] }
    }

    square = dot(rest, rest)
    if axes.last() is some(previous)
        and square < (0.75 - last_share * last_share) * previous.square {
      vectors.swap(next - 1, next)
      _ = axes.pop()
    } else {
      axes.push(Axis { parts: rest, square })
    }
  }

  // Few of the longest vectors fit across the region.
  vectors.reversed().map(vector => vector.direction(variables))
}

fn Vector.direction(self, variables: [Size]) -> Linear {
  var coefficients = List<Number>()
  for index, variable in variables {
    coefficients.grow_to(variable + 1, 0)
    coefficients[variable] = @count[index].number()
  }

  Linear(coefficients, 0)
}

// `square` is its length, squared.
data Axis { parts: List<F64>, square: F64 }

fn Axis.share_of(self, parts: [F64]) -> F64 {
  if @square > 0.0 { dot(parts, @parts) / @square } else { 0.0 }
}

fn dot(one: [F64], other: [F64]) -> F64 {
  var total = 0.0
  for index in 0..one.size { total += one[index] * other[index] }
  total
}

// Measures the vector in thicknesses of each slab.
fn Vector.scaled(self, scales: [F64]) -> List<F64> {
  List.filled_by(scales.size, index => @changes[index].roughly() * scales[index])
}

// Takes a multiple of each vector that has an axis from the first one that doesn't.
fn shorten(edit vectors: List<Vector>, axes: [Axis], scales: [F64]) {
  next = axes.size
  var parts = vectors[next].scaled(scales)
  for earlier in reverse 0..next {
    share = axes[earlier].share_of(parts)
    if share.abs() <= 0.51 { continue }

    times = whole.nearest(share)
    vectors.edit_two(earlier, next, (known, new) => {
      add_multiple(edit new.changes, times.negated(), known.changes)
      add_multiple(edit known.count, times, new.count)
    })

    parts = vectors[next].scaled(scales)
  }
}

fn add_multiple(edit total: [Whole], times: Whole, added: [Whole]) {
  for index, number in added {
    if number is not :small(0) {
      total[index] = weighted_sum(:small(1), total[index], times, number)
    }
  }
}
