// An example of each job, as a caller would write it. README.md shows the first.

test "convert, calculate and recover" {
  five = Prime(5)
  third = Number.from_fraction(Fraction(1, 3), five, 5)  // It's known modulo 5^5.
  expect "{third}" == "2 + 3*5 + 5^2 + 3*5^3 + 5^4 + O(5^5)"
  expect third.digit(4) == 1 and third.digit(5) is none

  sum = third.mul(third).add(Number.from_int(2, five, 5))
  expect sum.recover(Bounds(30, 30)) == Fraction(19, 9)
  expect sum.recover(Bounds(100, 100)) fails :too_few_digits(2)
  expect sum.div(third.sub(third)) fails :divisor_may_be_zero
}

test "take a square root" {
  seven = Prime(7)
  root = Number.from_fraction(Fraction(2, 49), seven, 1).sqrt()
  expect "{root}" == "3*7^-1 + 1 + 2*7 + O(7^2)"
  expect Number.from_int(3, seven, 4).sqrt() fails :no_square_root
  expect Number.from_int(49, seven, 2).sqrt() fails :too_few_digits
}

test "lift a root" {
  seed = Number.from_int(3, Prime(7), 1)  // 3 is the first digit of a root of x^2 - 2.
  expect Polynomial([-2, 0, 1]).lift_root(seed, 6).digits() == [3, 1, 2, 6, 1, 2]
}

test "list every root" {
  f = Polynomial([-2, 28, -97, -14, 49])  // This is (x^2 - 2)(7x - 1)^2.
  roots = f.roots(Prime(7), 2)
  values = roots.map(root => "{root.value}")
  expect values == ["3 + 7 + O(7^2)", "4 + 5*7 + O(7^2)", "7^-1 + O(7^2)"]
  expect roots[0].multiplicity == 1 and roots[0].fraction is none
  expect roots[2].multiplicity == 2 and roots[2].fraction == Fraction(1, 7)
}

test "check a precision" {
  precision = 1_000_000_000_000_000
  expect precision > max_digits  // So converting -1 would panic.
  expect Number.from_int(98, Prime(7), precision).recover(Bounds(100, 100)) == Fraction(98, 1)
}
