// Looks for an integer point in a region by cutting it into slices across its thinnest direction
// (Lenstra's method). A region with no such point is always thin in some direction, so this takes
// few slices, whatever the ranges. Steps, flat buffers and quotients make long, thin regions at a
// slant, along which elimination and bisection would go a value at a time.
import ./budget { Budget }
import ./constraints { has_no_solution }
import ./equations { simplest_equation, solve_equation }
import ./lattice { Slab }
import ./linear { Linear, weighted_sum }
import ./region { Region }
import ./strategy { Attempt }

pub fn find(edit attempt: Attempt, rows: [Linear]) -> List<Int>? {
  claim if succeeds and result is none { has_no_solution(rows) }

  // Slicing is faster with fewer variables, so the easy equations go first, unless that makes the
  // coefficients too large.
  if simplest_equation(rows) is some(equation) and equation.pivot_size() == 1 {
    { return solve_equation(edit attempt, rows, equation) } catch linear.Overflow(_) {}
  }

  find_in(Region(rows), rows, attempt.width, edit attempt.budget)
}

// Searches the part of the region where the rows hold.
fn find_in(outer: Region, rows: [Linear], width: Size, edit budget: Budget) -> List<Int>? {
  max_depth 1_000
  claim if succeeds and result is none { has_no_solution(outer.rows + rows) }

  var part = try outer.cut_by(rows, edit budget)
  if part.whole_corner(width) is some(values) { return values }

  directions = thin_directions(edit part, edit budget)
  slice = middle_slice(edit part, directions, edit budget)
  below = slice.level.times(-1)
  guess(part, slice, width, edit budget)
    else find_in(part, [slice.level, below], width, edit budget)
    else find_in(part, [below.plus_constant(-1)], width, edit budget)
    else find_in(part, [slice.level.plus_constant(-1)], width, edit budget)
}

// Takes the middle slice in every direction, which usually ends at a point if the region is thick.
fn guess(outer: Region, slice: Slice, width: Size, edit budget: Budget) -> List<Int>? {
  var part = try outer.cut_by([slice.level, slice.level.times(-1)], edit budget)
  part.whole_corner(width) else {
    next = middle_slice(edit part, slice.later, edit budget)
    guess(part, next, width, edit budget)
  }
}

// The points where `level` is 0. `later` are the directions that are left to cut it across.
data Slice { level: Linear, later: List<Linear> }

// Cuts across the first direction that isn't already fixed at an integer.
fn middle_slice(edit part: Region, directions: [Linear], edit budget: Budget) -> Slice {
  claim part.rows == (old part).rows

  for index, direction in directions {
    span = part.span(direction, edit budget)
    middle = match (span.low, span.high) {
      (some(low), some(high)) => {
        if low.is_whole() and not low.is_below(high) { continue }
        weighted_sum(1, low.floor().number(), 1, high.floor().number()).ceil_div(2)
      }
      (some(low), none) => weighted_sum(1, low.floor().number(), 1, 1)
      (none, some(high)) => high.floor().number()
      (none, none) => 0
    }

    return Slice { level: direction.plus_constant(-middle), later: directions[index + 1..] }
  }

  panic("a corner has fractions, though every direction is fixed at an integer")
}

// Stands for the thickness of a region that has no end.
const endless = 1e15

fn thin_directions(edit part: Region, edit budget: Budget) -> List<Linear> {
  claim part.rows == (old part).rows

  var forms = Set<Linear>()
  for row in part.rows {
    form = Linear(row.coefficients, 0)
    if not forms.has(form.times(-1)) { _ = forms.add(form) }
  }

  var slabs = List<Slab>()
  for form in forms {
    span = part.span(form, edit budget)
    thickness = if span.low is some(low) and span.high is some(high) {
      high.minus(low).roughly()
    } else {
      endless
    }

    slabs.push(Slab { form, thickness })
  }

  lattice.thin_directions(slabs, part.variables(), edit budget)
}
