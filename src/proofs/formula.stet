part of formula

// A formula's value only depends on the variables that it mentions.
pub proof fn value_is_same(form: Formula, one: Point, other: Point) {
  require every variable: Size {
    if form.mentions(variable) { one.at(variable) == other.at(variable) }
  }

  claim form.value(one) == form.value(other)

  linear.value_with_same_terms(form.linear, one, other)
  prove every term in form.terms {
    term.operation.value_at(one) == term.operation.value_at(other)
  } by {
    operation_is_same(term.operation, one, other)
  }
}

proof fn operation_is_same(operation: Operation, one: Point, other: Point) {
  require every variable: Size {
    if operation.mentions(variable) { one.at(variable) == other.at(variable) }
  }

  claim operation.value_at(one) == operation.value_at(other)

  match operation {
    :quotient(dividend, _) | :remainder(dividend, _) => value_is_same(dividend, one, other)
    :min(left, right) | :max(left, right) => {
      value_is_same(left, one, other)
      value_is_same(right, one, other)
    }
  }
}
