expect "{Fraction(6, -4)}" == "-3/2"
expect "{Fraction(-6, -3)}" == "2"
expect Fraction(0, -7) == Fraction(0, 1)
expect "{Fraction(Int.min_value(), -1)}" == "9223372036854775808"
expect Fraction(0, 0) fails ZeroDenominator {}

test "a fraction keeps its value, in lowest terms" (numerator: Int, denominator: Int) {
  if denominator == 0 {
    expect Fraction(numerator, denominator) fails ZeroDenominator {}
    return
  }

  fraction = Fraction(numerator, denominator)
  expect fraction.numerator.mul_int(denominator) == fraction.denominator.mul_int(numerator)
  expect fraction.numerator.magnitude.gcd(fraction.denominator.magnitude).to_u64() == 1
}
