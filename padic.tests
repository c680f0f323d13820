// The examples in README.md.

test "convert, calculate and recover" {
  five = Prime(5)
  third = Number.from_fraction(Fraction(1, 3), five, 5)  // It's known modulo 5^5.
  expect "{third}" == "2 + 3*5 + 5^2 + 3*5^3 + 5^4 + O(5^5)"
  expect third.digit(4) == 1 and third.digit(5) is none

  sum = third.mul(third).add(Number.from_int(2, five, 5))
  expect sum.recover(Bounds(30, 30)) == Fraction(19, 9)
  expect sum.recover(Bounds(100, 100)) fails :too_few_digits(2)
  expect sum.div(third.sub(third)) fails :divisor_may_be_zero
}

test "lift a root" {
  seed = Number.from_int(3, Prime(7), 1)  // 3 is the first digit of a root of x^2 - 2.
  expect Polynomial([-2, 0, 1]).lift_root(seed, 6).digits() == [3, 1, 2, 6, 1, 2]
}
