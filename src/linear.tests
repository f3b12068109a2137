test "terms that cancel leave an equal expression" {
  expect variable(0).plus(variable(3)).minus(variable(3)) == variable(0)
  expect variable(2).times(0).is_constant()
}

test "a combination has the combined value" (x: [i8; 3], y: [i8; 2], a: i8, b: i8, point: [i8; 3]) {
  first = Linear([x[0], x[1], x[2]], 5)
  second = Linear([y[0], y[1]], -7)
  values = point.map(value => Int(value))
  expect combine(a, first, b, second).evaluate(values)
    == Int(a) * first.evaluate(values) + Int(b) * second.evaluate(values)
}

test "arithmetic fails instead of wrapping" {
  largest = Int.max_value()
  expect constant(largest).plus_constant(1) fails Overflow {}
  expect constant(-largest).plus_constant(-1) fails Overflow {}
  expect variable(0).times(largest).times(2) fails Overflow {}
  expect variable(0).times(2).evaluate([largest]) fails Overflow {}
}
