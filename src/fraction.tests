expect "{Fraction(6, -4)}" == "-3/2"
expect "{Fraction(-6, -3)}" == "2"
expect Fraction(0, -7) == Fraction(0, 1)
expect "{Fraction(Int.min_value(), -1)}" == "9223372036854775808"
expect Fraction(0, 0) fails ZeroDenominator {}
expect Fraction(1, 0) fails problem and "{problem}" == "a fraction's denominator can't be zero"

test "a fraction keeps its value, in lowest terms" (numerator: Int, denominator: Int) {
  if denominator == 0 {
    expect Fraction(numerator, denominator) fails ZeroDenominator {}
    return
  }

  fraction = Fraction(numerator, denominator)
  expect fraction.numerator.mul_int(denominator) == fraction.denominator.mul_int(numerator)
  expect fraction.numerator.magnitude.gcd(fraction.denominator.magnitude).to_u64() == 1
}

test "a fraction of any size keeps its value, and == compares values" (
  top: Integer,
  bottom: Integer,
  scale: Integer,
) {
  if bottom.is_zero() or scale.is_zero() {
    expect Fraction.from_integers(top.mul(scale), bottom.mul(scale)) fails ZeroDenominator {}
    return
  }

  fraction = Fraction.from_integers(top.mul(scale), bottom.mul(scale))
  expect fraction == Fraction.from_integers(top, bottom)
  expect fraction.numerator.mul(bottom) == fraction.denominator.mul(top)
  expect have_no_common_factor(fraction.numerator, fraction.denominator)
}

// This doesn't use the gcd of big, which is what's being checked.
fn have_no_common_factor(a: Integer, b: Integer) -> Bool {
  var high = a.abs(), low = b.abs()
  while high.div_rem_floor(low) is some(step) { high = replace(edit low, step.remainder) }
  high.to_int() == 1
}

test "a long common factor is canceled" {
  size = each(1, 30, 64, 200, 5_000)
  top = Integer.from_int(3).pow(size)
  bottom = Integer.from_int(2).pow(size)
  common = Integer.from_int(-35).pow(size).add_int(1)
  fraction = Fraction.from_integers(top.mul(common), bottom.mul(common))
  expect fraction.numerator == top and fraction.denominator == bottom
}

test "both ways to make a fraction agree, even at the ends of an Int" {
  ends: List<Int> = [Int.min_value(), Int.min_value() + 1, -6, -1, 1, 4, Int.max_value()]
  for top in [0] + ends {
    for bottom in ends {
      expect Fraction(top, bottom)
        == Fraction.from_integers(Integer.from_int(top), Integer.from_int(bottom))
    }
  }
}
