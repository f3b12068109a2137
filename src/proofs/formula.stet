part of formula

// A formula's value only depends on the variables that it mentions.
pub proof fn value_is_same(form: Formula, one: Point, other: Point) {
  require every variable: Size {
    if form.mentions(variable) { one.at(variable) == other.at(variable) }
  }

  claim form.value(one) == form.value(other)
}
