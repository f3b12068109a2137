// Decides whether linear inequalities have a solution in integers.
//
// It removes one variable at a time: by an equation if there is one, and otherwise by comparing
// each of the variable's lower bounds with each of its upper bounds (Fourier-Motzkin elimination).
// Every row is divided by its coefficients' greatest common divisor on the way. That settles
// most subscripts at once, whatever the loops' sizes. But steps, flat buffers and quotients make
// long, thin regions, along which it would go a value at a time, so the second search is the one in
// slicing.stet. The last halves the variables' ranges, which suits many variables with few values.
//
// A *fork* chooses between two rows, and both of its sides may have to be searched. Forks come with
// quotients, for which halving is too slow, so there the last search is slicing.
import ./bisection
import ./budget { Budget }
import ./constraints { Fork, has_no_solution, is_unsolvable, simplify }
import ./elimination
import ./grouping { Group, independent_groups, merge }
import ./linear { Linear }
import ./region { Region }
import ./slicing

pub type Answer = solution(List<Int>) | impossible | undecided

pub const default_effort = 1_000_000

type Strategy = eliminate | bisect | slice

// One strategy's work on one group. A solution has `width` values.
pub type Attempt { pub readonly width: Size, strategy: Strategy, pub budget: Budget }

// A solution has `width` values, and unless it took slicing, they tend to be close to 0.
pub fn solve(rows: [Linear], width: Size, effort: Size, forks: [Fork] = []) -> Answer {
  require rows.all(row => row.width() <= width)
  require forks.all(fork => 0 < fork.width() <= width)
  claim if result is :impossible { is_unsolvable(rows, forks) }

  groups = independent_groups(simplify(rows) else return :impossible, forks)

  // Every group has a quick try first, since one that's impossible saves the long search on all the
  // others.
  share = effort / 20
  var values = List.filled(width, 0), hard_groups = List<Group>()
  for group in groups {
    invariant every hard in hard_groups { hard.is_part_of(rows, forks) }

    match quick_try(group, width, share) {
      :solution(own) => merge(edit values, own)
      :impossible => return :impossible
      :undecided => hard_groups.push(group)
    }
  }

  var is_decided = true
  for group in hard_groups {
    strategy: Strategy = if group.forks.is_empty() { :bisect } else { :slice }
    match attempt(group.rows, width, strategy, effort - share, group.forks) {
      :solution(own) => merge(edit values, own)
      :impossible => return :impossible
      :undecided => is_decided = false
    }
  }

  if is_decided { :solution(values) } else { :undecided }
}

// Elimination is the fastest when it works. It then makes about as many rows for each variable as
// it was given, so one that takes far more is likely to be going a value at a time.
fn quick_try(group: Group, width: Size, share: Size) -> Answer {
  claim if result is :impossible { is_unsolvable(group.rows, group.forks) }

  if not group.forks.is_empty() {
    return attempt(group.rows, width, :eliminate, share / 10, group.forks)
  }

  eliminated =
    attempt(group.rows, width, :eliminate, min(share, 2 * group.rows.size * group.rows.size))
  if eliminated is not :undecided { return eliminated }

  sliced = attempt(group.rows, width, :slice, share)
  if sliced is not :undecided { return sliced }

  // Slicing gets slow with many variables, where a longer elimination may still finish.
  attempt(group.rows, width, :eliminate, share)
}

fn attempt(
  rows: [Linear],
  width: Size,
  strategy: Strategy,
  effort: Size,
  forks: [Fork] = [],
) -> Answer {
  claim if result is :impossible { is_unsolvable(rows, forks) }

  var work = Attempt { width, strategy, budget: Budget { rows_left: effort } }
  found = work.find_with(rows, forks) catch _ { return :undecided }
  if found is some(values) { :solution(values) } else { :impossible }
}

// With this few forks left, slicing each combination is faster than slicing without them.
const few_forks = 6

// Unless there are few, a fork is left out until a solution breaks it.
fn Attempt.find_with(edit self, rows: [Linear], forks: [Fork]) -> List<Int>? {
  max_depth 1_000
  claim if succeeds and result is none { is_unsolvable(rows, forks) }

  if forks.is_empty() { return @find(rows) }

  var group = if @strategy is :slice { try @settle(rows, forks) } else { Group { rows, forks } }
  next = if @strategy is :slice and 0 < group.forks.size <= few_forks {
    0
  } else {
    values = try @find(group.rows)
    group.forks.find_where(fork => fork.is_broken_by(values)) else return values
  }

  (upper, lower) = group.forks.remove(next).sides()
  @find_with(group.rows + upper, group.forks) else @find_with(group.rows + lower, group.forks)
}

// Replaces each fork that can only go one way with that side's rows. Most are like that, as when a
// dividend is never negative. Returns none if it finds that there's no solution.
fn Attempt.settle(edit self, rows: [Linear], forks: [Fork]) -> Group? {
  claim if succeeds {
    if result is some(group) { group.is_part_of(rows, forks) } else { is_unsolvable(rows, forks) }
  }

  space = Region(rows + forks.flat_map(fork => [fork.test, fork.then, fork.otherwise]))
  var part = try space.cut_by(rows, edit @budget), open = List<Fork>()
  for fork in forks {
    (upper, lower) = fork.sides()
    match (part.cut_by(upper, edit @budget), part.cut_by(lower, edit @budget)) {
      (none, none) => return none
      (some(only), none) | (none, some(only)) => part = only
      (some(_), some(_)) => open.push(fork)
    }
  }

  Group { rows: part.rows, forks: open }
}

// Returns none if there's no solution, and fails if it can't tell. The strategy gets rows that are
// simplified, and comes back here with each smaller problem that it makes of them.
pub fn Attempt.find(edit self, given: [Linear]) -> List<Int>? {
  max_depth 1_000
  claim if succeeds and result is none { has_no_solution(given) }

  rows = try simplify(given)
  if rows.is_empty() { return List.filled(@width, 0) }

  @budget.spend(rows.size)
  match @strategy {
    :eliminate => elimination.find(edit self, rows)
    :bisect => bisection.find(edit self, rows)
    :slice => slicing.find(edit self, rows)
  }
}

// Searches where `cut` is negative, and then where it isn't.
pub fn Attempt.split(edit self, rows: [Linear], cut: Linear) -> List<Int>? {
  claim if succeeds and result is none { has_no_solution(rows) }

  @find(rows + [cut.times(-1).plus_constant(-1)]) else @find(rows + [cut])
}
