part of region

spec fn coefficient_total(parts: [Weighted], variable: Int) -> Int {
  parts.sum(part => part.weight.value() * item(part.row.coefficients, variable))
}

spec fn constant_total(parts: [Weighted]) -> Int {
  parts.sum(part => part.weight.value() * part.row.constant)
}

spec fn value_total(parts: [Weighted], point: Point) -> Int {
  parts.sum(part => part.weight.value() * part.row.value(point))
}

// Counts just the terms of the first few variables.
spec fn dot_total(parts: [Weighted], point: Point, count: Int) -> Int {
  parts.sum(part => part.weight.value() * dot(part.row.coefficients, point, count))
}

proof fn only_constants_are_left(parts: [Weighted], point: Point, width: Size) {
  require every part in parts { part.row.width() <= width }
  require every variable in 0..width { coefficient_total(parts, variable) == 0 }
  claim value_total(parts, point) == constant_total(parts)

  values_split(parts, point, width)
  variables_cancel(parts, point, width)
}

proof fn values_split(parts: [Weighted], point: Point, width: Size) {
  require every part in parts { part.row.width() <= width }
  claim value_total(parts, point) == constant_total(parts) + dot_total(parts, point, width)
  decreases parts.size

  if parts.last() is some(last) {
    values_split(parts[..parts.size - 1], point, width)
    linear.value_up_to(last.row, point, width)
  }
}

proof fn variables_cancel(parts: [Weighted], point: Point, count: Size) {
  require every variable in 0..count { coefficient_total(parts, variable) == 0 }
  claim dot_total(parts, point, count) == 0
  decreases count

  if count > 0 {
    variables_cancel(parts, point, count - 1)
    one_more_variable(parts, point, count - 1)
  }
}

proof fn one_more_variable(parts: [Weighted], point: Point, count: Size) {
  claim dot_total(parts, point, count + 1)
    == dot_total(parts, point, count) + coefficient_total(parts, count) * point.at(count)
  decreases parts.size

  if not parts.is_empty() { one_more_variable(parts[..parts.size - 1], point, count) }
}

proof fn rows_are_refuted(rows: [Linear], parts: [Weighted], width: Size) {
  require every part in parts {
    part.weight.value() >= 0 and part.row.width() <= width and rows.has(part.row)
  }

  require every variable in 0..width { coefficient_total(parts, variable) == 0 }
  require constant_total(parts) < 0
  claim has_no_solution(rows)

  prove every point: Point { not satisfies(point, rows) } by {
    only_constants_are_left(parts, point, width)
  }
}
