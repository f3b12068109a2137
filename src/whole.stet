// Integers of any size, for the simplex method. Nearly all of its numbers fit in 64 bits, and
// those don't allocate, as a big.Integer would.
import big { Integer }
import ./linear { Number, Overflow }

// A number is only `large` if it has to be, so `==` compares values.
pub type Whole = small(Number) | large(Frozen<Integer>)

pub fn Whole.integer(self) -> Integer {
  match self {
    :small(number) => Integer.from_int(number)
    :large(integer) => integer
  }
}

fn from_integer(take integer: Integer) -> Whole {
  if integer.to_int() is some(number) and number > Int.min_value() { return :small(number) }
  :large(Frozen.of(integer))
}

pub fn Whole.number(self) -> Number {
  :small(number) = self else fail Overflow {}
  number
}

pub fn nearest(float: F64) -> Whole {
  if float.abs() < 1e18 and float.round().to_int() is some(number) { return :small(number) }
  from_integer(Integer.from_float(float) else fail Overflow {})
}

pub fn Whole.roughly(self) -> F64 {
  match self {
    :small(number) => F64(number)
    :large(integer) => integer.to_float() else fail Overflow {}
  }
}

pub fn Whole.sign(self) -> Int {
  match self {
    :small(number) => number.sign()
    :large(integer) => integer.sign()
  }
}

pub fn Whole.negated(self) -> Whole {
  match self {
    :small(number) => :small(-number)
    :large(integer) => :large(Frozen.of(integer.neg()))
  }
}

// Returns a * x + b * y.
pub inline fn weighted_sum(a: Whole, x: Whole, b: Whole, y: Whole) -> Whole {
  if a is :small(p) and x is :small(q) and b is :small(r) and y is :small(s) {
    total = i128(p) * q + i128(r) * s
    if total.abs() <= Int.max_value() { return :small(Int(total)) }
  }

  large_weighted_sum(a, x, b, y)
}

fn large_weighted_sum(a: Whole, x: Whole, b: Whole, y: Whole) -> Whole {
  from_integer(a.integer().mul(x.integer()).add(b.integer().mul(y.integer())))
}

pub fn Whole.times(self, other: Whole) -> Whole { weighted_sum(self, other, :small(0), :small(0)) }

pub fn Whole.floor_div(self, divisor: Whole) -> Whole {
  if self is :small(x) and divisor is :small(y) { return :small(x.floor_div(y)) }
  from_integer(
    (@integer().div_rem_floor(divisor.integer()) else panic("the divisor is 0")).quotient
  )
}

pub fn Whole.gcd(self, other: Whole) -> Whole {
  if self is :small(x) and other is :small(y) { return :small(x.gcd(y)) }
  from_integer(@integer().magnitude.gcd(other.integer().magnitude).to_integer())
}

// The denominator is positive.
pub data Fraction { numerator: Whole, denominator: Whole }

pub fn Fraction.floor(self) -> Whole { @numerator.floor_div(@denominator) }

pub fn Fraction.is_whole(self) -> Bool { @floor().times(@denominator) == @numerator }

pub fn Fraction.is_below(self, other: Fraction) -> Bool {
  weighted_sum(@numerator, other.denominator, other.numerator.negated(), @denominator).sign() < 0
}

pub fn Fraction.minus(self, other: Fraction) -> Fraction {
  Fraction {
    numerator: weighted_sum(@numerator, other.denominator, other.numerator.negated(), @denominator),
    denominator: @denominator.times(other.denominator),
  }
}

pub fn Fraction.roughly(self) -> F64 { @numerator.roughly() / @denominator.roughly() }
