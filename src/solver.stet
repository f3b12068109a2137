// Decides whether linear inequalities have a solution in integers.
//
// It removes one variable at a time: by an equation if there is one, and otherwise by comparing
// each of the variable's lower bounds with each of its upper bounds (Fourier-Motzkin elimination).
// Every row is divided by its coefficients' greatest common divisor on the way. That settles
// most subscripts at once, whatever the loops' sizes. But steps, flat buffers and quotients make
// long, thin regions, along which it would go a value at a time, so the second search is the one in
// slicing.stet. The last halves the variables' ranges, which suits many variables with few values.
//
// A *fork* chooses between two rows, and both of its sides may have to be searched. Forks come with
// quotients, for which halving is too slow, so there the last search is slicing.
import ./constraints { Fork, is_unsolvable, simplify }
import ./grouping { Group, independent_groups, merge }
import ./linear { Linear }
import ./strategy { Strategy, attempt }

pub type Answer = solution(List<Int>) | impossible | undecided

pub const default_effort = 1_000_000

// A solution has `width` values, and unless it took slicing, they tend to be close to 0.
pub fn solve(rows: [Linear], width: Size, effort: Size, forks: [Fork] = []) -> Answer {
  require rows.all(row => row.width() <= width)
  require forks.all(fork => 0 < fork.width() <= width)
  claim if result is :impossible { is_unsolvable(rows, forks) }

  groups = independent_groups(simplify(rows) else return :impossible, forks)

  // Every group has a quick try first, since one that's impossible saves the long search on all the
  // others.
  share = effort / 20
  var values = List.filled(width, 0), hard_groups = List<Group>()
  for group in groups {
    invariant every hard in hard_groups { hard.is_part_of(rows, forks) }

    match quick_try(group, width, share) {
      :solution(own) => merge(edit values, own)
      :impossible => return :impossible
      :undecided => hard_groups.push(group)
    }
  }

  var is_decided = true
  for group in hard_groups {
    strategy: Strategy = if group.forks.is_empty() { :bisect } else { :slice }
    match attempt(group.rows, width, strategy, effort - share, group.forks) {
      :solution(own) => merge(edit values, own)
      :impossible => return :impossible
      :undecided => is_decided = false
    }
  }

  if is_decided { :solution(values) } else { :undecided }
}

// Elimination is the fastest when it works. It then makes about as many rows for each variable as
// it was given, so one that takes far more is likely to be going a value at a time.
fn quick_try(group: Group, width: Size, share: Size) -> Answer {
  claim if result is :impossible { is_unsolvable(group.rows, group.forks) }

  if not group.forks.is_empty() {
    return attempt(group.rows, width, :eliminate, share / 10, group.forks)
  }

  eliminated =
    attempt(group.rows, width, :eliminate, min(share, 2 * group.rows.size * group.rows.size))
  if eliminated is not :undecided { return eliminated }

  sliced = attempt(group.rows, width, :slice, share)
  if sliced is not :undecided { return sliced }

  // Slicing gets slow with many variables, where a longer elimination may still finish.
  attempt(group.rows, width, :eliminate, share)
}
