fn wide(high: Int, low: Int) -> Whole {
  weighted_sum(:small(max(high, -Int.max_value())), :small(1 << 40), :small(low % 1000), :small(1))
}

test "arithmetic agrees with big integers, on both sides of 64 bits" (
  numbers: [Int; 4],
  shifts: [u8; 2],
) {
  x = wide(numbers[0] >> (shifts[0] % 64), numbers[1])
  y = wide(numbers[2] >> (shifts[1] % 64), numbers[3])
  expect x.times(y).integer() == x.integer().mul(y.integer())
  expect weighted_sum(x, y, y.negated(), x) == :small(0)
  expect x.sign() == x.integer().sign()
  if y.sign() > 0 {
    expect x.times(y).floor_div(y) == x and x.times(y).gcd(y) == y
    fraction = Fraction { numerator: weighted_sum(x, y, :small(1), :small(1)), denominator: y }
    expect fraction.is_whole() == (y == :small(1))
    expect Fraction { numerator: x, denominator: :small(1) }.is_below(fraction)
    expect not fraction.is_below(fraction)
  }
}

test "a number is small exactly if it can be negated in 64 bits" {
  lowest: Whole = :small(-Int.max_value())
  expect lowest.times(:small(1)).number() == -Int.max_value()
  expect weighted_sum(lowest, :small(1), :small(-1), :small(1)).number() fails Overflow {}
}

expect Fraction { numerator: :small(-7), denominator: :small(2) }.floor() == :small(-4)
