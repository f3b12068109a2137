fn region_of(rows: [Linear]) -> Region? {
  var budget = Budget { rows_left: 1000 }
  Region(triangle).cut_by(rows, edit budget)
}

fn ends_of(rows: [Linear], form: Linear) -> List<F64?> {
  var part = region_of(rows) else panic("it's empty"), budget = Budget { rows_left: 1000 }
  span = part.span(form, edit budget)
  [span.low.map(low => low.roughly()), span.high.map(high => high.roughly())]
}

// 0 <= x, 0 <= y and 2x + 4y <= 7
const triangle: List<Linear> = [Linear([1], 0), Linear([0, 1], 0), Linear([-2, -4], 7)]

test "a span has fractions, and may have no end" {
  expect ends_of(triangle, Linear([1, -1], 1)) == [-0.75, 4.5]
  expect ends_of(triangle[..2], Linear([1, 1], 0)) == [0.0, none]
  expect ends_of(triangle[..1], Linear([1, 1], 0)) == [none, none]
}

test "a region is empty only if it has no fractions either" {
  expect region_of(triangle + [Linear([2], -7)]) is not none
  expect region_of(triangle + [Linear([1], -4)]) is none
  expect region_of([Linear([], -1)]) is none
}

test "evidence has to cancel every variable, with no negative weights" {
  rows = triangle + [Linear([1], -4), Linear([1], 1)]
  (row_weights, is_right) = each(
    ([0, 4, 1, 2, 0], true),
    ([0, 3, 1, 2, 0], false),
    ([2, 4, 1, 0, 0], false),
    ([1, 0, 0, 0, -1], false),
  )
  multiples = List.filled_by(5, row => Multiple { row, weight: :small(row_weights[row]) })
  expect refutes(multiples, rows) == is_right
}
