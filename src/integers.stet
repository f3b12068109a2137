// Works out a kernel's subscripts, bounds, sizes and constants as formulas.
import ./formula { Divisor, Formula, Operation }
import ./linear { Number }
import ./scope { Scope }
import ./syntax { Expression, Factor, Mistake, Name, Range, about }

pub fn integer(expression: Expression, scope: Scope) -> Formula {
  integer_or_call(expression, scope) catch Call(call) { fail call.mistake() }
}

// Like `integer`, but a scalar that's called gets the message that it would anywhere in a value.
pub fn subscript_in_value(expression: Expression, scope: Scope) -> Formula {
  integer_or_call(expression, scope) catch Call(call) {
    scope.reject_called_scalar(call.name)
    fail call.mistake()
  }
}

pub fn constant(expression: Expression, scope: Scope) -> Number {
  as_constant(integer(expression, scope), expression.at)
}

// Returns the furthest value that the range lets a counter with this step reach.
pub fn last_in(range: Range, step: Number, scope: Scope) -> Formula {
  end = integer(range.end, scope)
  end.plus_constant(if range.includes_end { 0 } else { -step.sign() }) catch _ {
    fail too_large(range.end.at)
  }
}

// The expression calls something other than `min` or `max`.
data Call { name: Name }

fn Call.mistake(self) -> Mistake { not_linear(@name.at, "calls a function") }

// Fails with a Call or a Mistake. An overflow is blamed on the whole expression.
fn integer_or_call(expression: Expression, scope: Scope) -> Formula {
  formula_for(expression, scope) catch linear.Overflow(_) { fail too_large(expression.at) }
}

fn formula_for(expression: Expression, scope: Scope) -> Formula {
  at = expression.at
  match expression.shape {
    :number(text) => {
      if not text.bytes.all(byte => byte.is_digit()) { fail not_linear(at, "isn't an integer") }
      formula.constant(text.to_int() else fail too_large(at))
    }
    :reference(reference) => {
      :integer(value) =
        scope.meaning(reference.name) else fail not_linear(at, "depends on stored data")
      if not reference.subscripts.is_empty() { fail about(reference.name, "isn't an array") }
      value
    }
    :call(name, arguments) if name.text == "min" or name.text == "max" => {
      scope.reject_called_storage(name)
      [first, second] = arguments else fail about(name, "takes two integers")
      one = formula_for(first, scope)
      other = formula_for(second, scope)
      apply_operation(if name.text == "min" { :min(one, other) } else { :max(one, other) }, at)
    }
    :call(name, _) => fail Call { name }
    :sum(terms) => {
      var total = formula_for(terms[0].value, scope)
      if terms[0].is_negated { total = total.times(-1) }
      for term in terms[1..] {
        value = formula_for(term.value, scope)
        total = if term.is_negated { total.minus(value) } else { total.plus(value) }
      }

      total
    }
    :product(factors) => {
      var product = formula_for(factors[0].value, scope)
      for factor in factors[1..] {
        product = apply_factor(product, factor, formula_for(factor.value, scope))
      }

      product
    }
  }
}

fn apply_factor(take product: Formula, factor: Factor, value: Formula) -> Formula {
  at = factor.value.at
  if factor.role is not :multiplier {
    divisor = Divisor.of(as_constant(value, at))
      else fail Mistake { at, message: "this divides by 0" }
    return apply_operation(
      if factor.role is :divisor {
        :quotient(product, divisor)
      } else {
        :remainder(product, divisor)
      },
      at,
    )
  }

  if value.is_constant() { return product.times(value.linear.constant) }
  if product.is_constant() { return value.times(product.linear.constant) }
  fail not_linear(at, "multiplies two variables")
}

// `f / 2 / 2` nests as `(f / 2) / 2` does, so the stack needs the limit that parentheses have.
fn apply_operation(take operation: Operation, at: Size) -> Formula {
  applied = formula.apply(operation)
  if applied.depth() >= 500 { fail Mistake { at, message: "this is nested too deeply" } }
  applied
}

fn as_constant(value: Formula, at: Size) -> Number {
  if not value.is_constant() { fail Mistake { at, message: "this has to be a constant" } }
  value.linear.constant
}

fn too_large(at: Size) -> Mistake { Mistake { at, message: "this doesn't fit in 64 bits" } }

fn not_linear(at: Size, problem: Str) -> Mistake {
  Mistake { at, message: "expected a linear integer expression, but this {problem}" }
}
