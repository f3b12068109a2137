// Takes forks one at a time, and searches both sides of each.
import ./budget { Budget }
import ./constraints { Fork, is_unsolvable }
import ./grouping { Group }
import ./linear { Linear }
import ./region { Region }
import ./strategy { Attempt }

// Leaves each fork out until a solution breaks it.
pub fn find_lazily(edit attempt: Attempt, take group: Group) -> List<Int>? {
  claim if succeeds and result is none { is_unsolvable((old group).rows, (old group).forks) }

  values = try attempt.find(group.rows)
  broken = group.forks.find_where(fork => fork.is_broken_by(values)) else return values
  branch(edit attempt, group, broken)
}

// With this few forks left, slicing each combination is faster than slicing without them.
const few_forks = 6

// Settles what forks it can beforehand, which pays when each search of the rows is a slicing.
pub fn find_eagerly(edit attempt: Attempt, rows: [Linear], forks: [Fork]) -> List<Int>? {
  claim if succeeds and result is none { is_unsolvable(rows, forks) }

  group = try settle(rows, forks, edit attempt.budget)
  if 0 < group.forks.size <= few_forks {
    branch(edit attempt, group, 0)
  } else {
    find_lazily(edit attempt, group)
  }
}

// Searches each side of the fork at `index`.
fn branch(edit attempt: Attempt, take group: Group, index: Size) -> List<Int>? {
  claim if succeeds and result is none { is_unsolvable((old group).rows, (old group).forks) }

  (upper, lower) = group.forks.remove(index).sides()
  attempt.find_with(group.rows + upper, group.forks)
    else attempt.find_with(group.rows + lower, group.forks)
}

// Replaces each fork that can only go one way with that side's rows. Most are like that, as when a
// dividend is never negative. Returns none if it finds that there's no solution.
fn settle(rows: [Linear], forks: [Fork], edit budget: Budget) -> Group? {
  claim if succeeds {
    if result is some(group) { group.is_part_of(rows, forks) } else { is_unsolvable(rows, forks) }
  }

  space = Region(rows + forks.flat_map(fork => [fork.test, fork.then, fork.otherwise]))
  var part = try space.cut_by(rows, edit budget), open = List<Fork>()
  for fork in forks {
    (upper, lower) = fork.sides()
    match (part.cut_by(upper, edit budget), part.cut_by(lower, edit budget)) {
      (none, none) => return none
      (some(only), none) | (none, some(only)) => part = only
      (some(_), some(_)) => open.push(fork)
    }
  }

  Group { rows: part.rows, forks: open }
}
