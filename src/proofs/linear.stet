part of linear

proof fn zeros_add_nothing(coefficients: [Number], point: Point, count: Int) {
  require count >= coefficients.size
  claim dot(coefficients, point, count) == dot(coefficients, point, coefficients.size)
  decreases count

  if count > coefficients.size { zeros_add_nothing(coefficients, point, count - 1) }
}

proof fn dot_is_linear(
  total: [Number],
  a: Int,
  x: [Number],
  b: Int,
  y: [Number],
  point: Point,
  count: Int,
) {
  require every index in 0..count {
    item(total, index) == a * item(x, index) + b * item(y, index)
  }

  claim dot(total, point, count) == a * dot(x, point, count) + b * dot(y, point, count)
  decreases count

  if count > 0 { dot_is_linear(total, a, x, b, y, point, count - 1) }
}

spec fn divides(divisor: Int, number: Int) -> Bool {
  if divisor == 0 { number == 0 } else { number % divisor == 0 }
}

proof fn divides_is_transitive(a: Int, b: Int, c: Int) {
  require divides(a, b), divides(b, c)
  claim divides(a, c)
}

proof fn rounding_keeps_sign(terms: Int, divisor: Number, constant: Number) {
  require divisor > 0
  claim (terms + constant.floor_div(divisor) >= 0) == (divisor * terms + constant >= 0)
}

pub proof fn value_after_move(form: Linear, point: Point, variable: Size, distance: Int) {
  claim form.value(point.moved(variable, distance))
    == form.value(point) + form.coefficient(variable) * distance

  dot_after_move(form.coefficients, point, variable, distance, form.width())
}

proof fn dot_after_move(
  coefficients: [Number],
  point: Point,
  variable: Size,
  distance: Int,
  count: Size,
) {
  claim dot(coefficients, point.moved(variable, distance), count)
    == dot(coefficients, point, count)
      + if variable < count { item(coefficients, variable) * distance } else { 0 }
  decreases count

  if count > 0 {
    dot_after_move(coefficients, point, variable, distance, count - 1)
  }
}

pub proof fn value_up_to(form: Linear, point: Point, count: Size) {
  require form.width() <= count
  claim form.value(point) == form.constant + dot(form.coefficients, point, count)
}

pub proof fn value_with_same_terms(form: Linear, one: Point, other: Point) {
  require every index in 0..form.width() {
    if form.coefficient(index) != 0 { one.at(index) == other.at(index) }
  }

  claim form.value(one) == form.value(other)
}

proof fn dot_on_side(
  spread: [Number],
  coefficients: [Number],
  side: Side,
  first: Point,
  second: Point,
  count: Size,
) {
  require spread.size == 2 * coefficients.size, count <= coefficients.size
  require every index in 0..spread.size {
    spread[index] == if index % 2 == side.offset { coefficients[index / 2] } else { 0 }
  }

  claim dot(spread, interleave(first, second), 2 * count)
    == dot(coefficients, if side is :first { first } else { second }, count)
  decreases count

  if count > 0 {
    dot_on_side(spread, coefficients, side, first, second, count - 1)
    prove interleave(first, second).at(2 * (count - 1)) == first.at(count - 1)
    prove interleave(first, second).at(2 * (count - 1) + 1) == second.at(count - 1)
  }
}
