// Rows that have no variables in common are solved apart, so that an unrelated loop or parameter
// can't make a question harder.
import graph { UnionFind }
import ./constraints { Fork, solves }
import ./linear { Linear, Point }

pub data Group { rows: List<Linear> = [], forks: List<Fork> = [] }

pub spec fn Group.is_part_of(self, rows: [Linear], forks: [Fork]) -> Bool {
  every point: Point {
    if solves(point, rows, forks) { solves(point, @rows, @forks) }
  }
}

// Divides the rows and the forks, none of which is constant, so that no two groups have a variable
// in common.
pub fn independent_groups(rows: [Linear], forks: [Fork]) -> List<Group> {
  claim every group in result { group.is_part_of(rows, forks) }

  var linked = UnionFind()
  for row in rows { link(edit linked, row, row.width() - 1) }
  for fork in forks {
    for row in [fork.test, fork.then, fork.otherwise] { link(edit linked, row, fork.width() - 1) }
  }

  var groups = Map<Size, Group>()
  for row in rows {
    groups.get_or_insert(linked.find(row.width() - 1), Group {}).rows.push(row)
  }

  for fork in forks {
    groups.get_or_insert(linked.find(fork.width() - 1), Group {}).forks.push(fork)
  }

  groups.values()
}

fn link(edit linked: UnionFind, row: Linear, other: Size) {
  for variable, coefficient in row.coefficients {
    if coefficient != 0 { _ = linked.union(variable, other) }
  }
}

// A group's solution has 0 for the variables of all the other groups.
pub fn merge(edit values: [Int], own: [Int]) {
  for variable, value in own {
    if value != 0 { values[variable] = value }
  }
}
