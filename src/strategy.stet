// Runs one of the solver's strategies, until it has an answer or gives up.
import ./answer { Answer }
import ./bisection
import ./branching
import ./budget { Budget }
import ./constraints { Fork, has_no_solution, is_unsolvable, simplify }
import ./elimination
import ./grouping { Group }
import ./linear { Linear }
import ./slicing

pub type Strategy =
  | eliminate  // Settles most subscripts at once, whatever the loops' sizes.
  | bisect     // Suits many variables with few values.
  | slice      // Suits the long, thin regions that steps, flat buffers and quotients make.

// One strategy's work on one group. A solution has `width` values.
pub type Attempt { pub readonly width: Size, strategy: Strategy, pub budget: Budget }

// The answer is undecided if it runs out of effort, of depth or of bits.
pub fn attempt(
  rows: [Linear],
  width: Size,
  strategy: Strategy,
  effort: Size,
  forks: [Fork] = [],
) -> Answer<List<Int>> {
  claim if result is :impossible { is_unsolvable(rows, forks) }

  var work = Attempt { width, strategy, budget: Budget { rows_left: effort } }
  found = work.find_with(rows, forks) catch _ { return :undecided }
  if found is some(values) { :found(values) } else { :impossible }
}

// Like `find`, for rows that may come with forks.
pub fn Attempt.find_with(edit self, rows: [Linear], forks: [Fork]) -> List<Int>? {
  max_depth 1_000
  claim if succeeds and result is none { is_unsolvable(rows, forks) }

  if forks.is_empty() { return @find(rows) }

  match @strategy {
    :eliminate | :bisect => branching.find_lazily(edit self, Group { rows, forks })
    :slice => branching.find_eagerly(edit self, rows, forks)
  }
}

// Returns none if there's no solution, and fails if it can't tell. The strategy gets rows that are
// simplified, and comes back here with each smaller problem that it makes of them.
pub fn Attempt.find(edit self, given: [Linear]) -> List<Int>? {
  max_depth 1_000
  claim if succeeds and result is none { has_no_solution(given) }

  rows = try simplify(given)
  if rows.is_empty() { return List.filled(@width, 0) }

  @budget.spend(rows.size)
  match @strategy {
    :eliminate => elimination.find(edit self, rows)
    :bisect => bisection.find(edit self, rows)
    :slice => slicing.find(edit self, rows)
  }
}

// Searches where `cut` is negative, and then where it isn't.
pub fn Attempt.split(edit self, rows: [Linear], cut: Linear) -> List<Int>? {
  claim if succeeds and result is none { has_no_solution(rows) }

  @find(rows + [cut.times(-1).plus_constant(-1)]) else @find(rows + [cut])
}
