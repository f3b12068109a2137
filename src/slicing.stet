// Looks for an integer point in a region by cutting it into slices across its thinnest direction
// (Lenstra's method). A region with no such point is always thin in some direction, so this takes
// few slices, whatever the ranges. Quotients make long, thin regions at a slant, along which
// elimination and bisection would go a value at a time.
import ./budget { Budget }
import ./lattice { Slab }
import ./linear { Linear, Number }
import ./region { Region, Span }
import ./solver { Fork, has_no_solution, is_unsolvable }

type Search { width: Size, variables: List<Size>, budget: Budget }

// Returns none if there's no solution, and fails if it can't tell.
pub fn find(rows: [Linear], forks: [Fork], width: Size, effort: Size) -> List<Int>? {
  claim if succeeds and result is none { is_unsolvable(rows, forks) }

  all = rows + forks.flat_map(fork => [fork.test, fork.then, fork.otherwise])
  var variables = List<Size>()
  for variable in 0..width {
    if all.any(row => row.coefficient(variable) != 0) { variables.push(variable) }
  }

  var search = Search { width, variables, budget: Budget { rows_left: effort } }
  search.find_with(Region(variables), rows, forks)
}

// Searches the part of the region where the rows hold.
fn Search.find_with(edit self, outer: Region, rows: [Linear], forks: [Fork]) -> List<Int>? {
  max_depth 1_000
  claim if succeeds and result is none { is_unsolvable(outer.rows + rows, forks) }

  // Most forks can only go one way, as when a dividend is never negative.
  var part = try outer.cut_by(rows, edit @budget), open = List<Fork>()
  for fork in forks {
    (upper, lower) = fork.sides()
    if part.cut_by(lower, edit @budget) is none {
      part = try part.cut_by(upper, edit @budget)
    } else if part.cut_by(upper, edit @budget) is none {
      part = try part.cut_by(lower, edit @budget)
    } else {
      open.push(fork)
    }
  }

  values = try @find(part, [], [])
  broken = open.find_where(fork => fork.is_broken_by(values)) else return values
  (upper, lower) = open.remove(broken).sides()
  @find_with(part, upper, open) else @find_with(part, lower, open)
}

// With more slices than this left, it pays to look for a thinner direction.
const few_slices = 4

// `directions` are those to cut across, or are empty if they have to be worked out.
fn Search.find(edit self, outer: Region, rows: [Linear], directions: [Linear]) -> List<Int>? {
  max_depth 1_000
  claim if succeeds and result is none { has_no_solution(outer.rows + rows) }

  var part = try outer.cut_by(rows, edit @budget)
  if part.whole_corner(@width) is some(values) { return values }

  plan = if directions.is_empty() { @thin_directions(edit part) } else { copy directions }
  for index, direction in plan {
    span = part.span(direction, edit @budget)
    if span.low is some(low)
        and span.high is some(high)
        and not low.is_below(high)
        and low.is_whole() {
      continue
    }

    (middle, is_narrow) = middle_of(span)
    above = direction.plus_constant(-middle)
    below = above.times(-1)
    again = if is_narrow { plan[index..] } else { plan[..0] }
    return @find(part, [above, below], plan[index + 1..])
      else @find(part, [below.plus_constant(-1)], again)
      else @find(part, [above.plus_constant(-1)], again)
  }

  // Every direction has just one value, and it's an integer.
  part.whole_corner(@width) else panic("the directions don't determine the variables")
}

// Returns where to slice, and whether there are few places to choose from.
fn middle_of(span: Span) -> (Number, Bool) {
  match (span.low, span.high) {
    (some(low), some(high)) => {
      before = low.floor().number()
      count = linear.weighted_sum(1, high.floor().number(), -1, before)
      (before + count.ceil_div(2), count <= few_slices)
    }
    (some(low), none) => (linear.weighted_sum(1, low.floor().number(), 1, 1), false)
    (none, some(high)) => (high.floor().number(), false)
    (none, none) => (0, false)
  }
}

fn Search.thin_directions(edit self, edit part: Region) -> List<Linear> {
  claim part.rows == (old part).rows

  var forms = Set<Linear>()
  for row in part.rows {
    form = Linear(row.coefficients, 0)
    if not forms.has(form.times(-1)) { _ = forms.add(form) }
  }

  var slabs = List<Slab>()
  for form in forms {
    span = part.span(form, edit @budget)
    thickness = if span.low is some(low) and span.high is some(high) {
      high.roughly() - low.roughly()
    } else {
      1e15
    }

    slabs.push(Slab { form, thickness })
  }

  lattice.thin_directions(slabs, @variables, edit @budget)
}
