// Decides whether linear inequalities have a solution in integers. This module has the plan: which
// strategies are tried on a group of rows, in what order, and with how much effort.
import ./answer { Answer }
import ./constraints { Fork, is_unsolvable, simplify }
import ./grouping { Group, independent_groups, merge }
import ./linear { Linear }
import ./strategy { Strategy, attempt }

pub const default_effort = 1_000_000

// Each attempt has its own effort, whatever those before it spent. So a group with no forks can use
// up to 5% three times and then 95%, which makes 110%. The shares are only tuning. Any others
// would be as safe, but would change what's undecided at a given effort.

// Returns the first attempts, in order. Their shares are small, so that little is lost on a
// strategy that doesn't suit the group.
fn quick_attempts(group: Group, effort: Size) -> List<(Strategy, Size)> {
  // Elimination often crawls on the quotients that bring forks, so it soon makes way for slicing.
  half_a_percent = effort / 200
  if not group.forks.is_empty() { return [(:eliminate, half_a_percent)] }

  five_percent = effort / 20
  [
    // Elimination is the fastest when it works. It then makes about as many rows for each variable
    // as it was given, so one that takes far more is likely to be going a value at a time.
    (:eliminate, min(five_percent, 2 * group.rows.size * group.rows.size)),
    (:slice, five_percent),
    // Slicing gets slow with many variables, where a longer elimination may still finish.
    (:eliminate, five_percent),
  ]
}

// Returns the last attempt. Bisection is too slow for quotients, so a group with forks is sliced.
fn long_attempt(group: Group, effort: Size) -> (Strategy, Size) {
  (if group.forks.is_empty() { :bisect } else { :slice }, (95 * effort).ceil_div(100))
}

// A solution has `width` values, and unless it took slicing, they tend to be close to 0.
pub fn solve(rows: [Linear], width: Size, effort: Size, forks: [Fork] = []) -> Answer<List<Int>> {
  require rows.all(row => row.width() <= width)
  require forks.all(fork => 0 < fork.width() <= width)
  claim if result is :impossible { is_unsolvable(rows, forks) }

  groups = independent_groups(simplify(rows) else return :impossible, forks)

  // Every group has its quick attempts first, since one that's impossible saves the long attempt on
  // all the others.
  var values = List.filled(width, 0), hard_groups = List<Group>()
  for group in groups {
    invariant every hard in hard_groups { hard.is_part_of(rows, forks) }

    match first_answer(group, width, quick_attempts(group, effort)) {
      :found(own) => merge(edit values, own)
      :impossible => return :impossible
      :undecided => hard_groups.push(group)
    }
  }

  var is_decided = true
  for group in hard_groups {
    match first_answer(group, width, [long_attempt(group, effort)]) {
      :found(own) => merge(edit values, own)
      :impossible => return :impossible
      :undecided => is_decided = false
    }
  }

  if is_decided { :found(values) } else { :undecided }
}

// Makes the attempts in turn, until one of them decides.
fn first_answer(group: Group, width: Size, attempts: [(Strategy, Size)]) -> Answer<List<Int>> {
  claim if result is :impossible { is_unsolvable(group.rows, group.forks) }

  for (strategy, effort) in attempts {
    answer = attempt(group.rows, width, strategy, effort, group.forks)
    if answer is not :undecided { return answer }
  }

  :undecided
}
