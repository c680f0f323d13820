import ../fraction { ZeroDenominator }
import ../samples {
  FarDistance, PrimeChoice, Sample, chosen_prime, exact_difference, exact_product, exact_sum,
  exact_valuation, far_place, five_adic, has_digits_of, moved,
}

// Tries other values for the operands' unknown digits. None may change a digit of the answer, and
// one has to change the next, or the answer gave up a digit that it could have kept.
fn expect_just_the_known_digits(
  answer: Number,
  a: Sample,
  b: Sample,
  exactly: fn(Fraction, Fraction) -> Fraction fails ZeroDenominator,
) {
  prime = answer.prime
  exact = exactly(a.exact(prime), b.exact(prime))
  var next_digit_varies = false
  for (unknown_a, unknown_b) in [(0, 0), (0, 1), (1, 0), (1, 1), (-17, 230)] {
    other = exactly(a.with_unknown(prime, unknown_a), b.with_unknown(prime, unknown_b))
    expect has_digits_of(answer, other)
    if exact_valuation(exact_difference(other, exact), prime) == answer.precision {
      next_digit_varies = true
    }
  }

  expect next_digit_varies
}

test "a sum has just the known digits" (choice: PrimeChoice, a: Sample, b: Sample) {
  prime = chosen_prime(choice)
  expect_just_the_known_digits(a.number(prime).add(b.number(prime)), a, b, exact_sum)
}

test "a difference has just the known digits" (choice: PrimeChoice, a: Sample, b: Sample) {
  prime = chosen_prime(choice)
  expect_just_the_known_digits(a.number(prime).sub(b.number(prime)), a, b, exact_difference)
}

test "a product has just the known digits" (choice: PrimeChoice, a: Sample, b: Sample) {
  prime = chosen_prime(choice)
  expect_just_the_known_digits(a.number(prime).mul(b.number(prime)), a, b, exact_product)
}

test "digits that cancel aren't replaced by zeros" {
  difference = five_adic(251, 1, 4).sub(five_adic(1, 1, 9))
  expect difference.digits() == [2]
  expect "{difference.mul(five_adic(1, 125, 20))}" == "2 + O(5^1)"
}

test "numbers with different primes aren't combined" {
  seven_adic = Number.from_int(1, Prime(7), 4)
  expect five_adic(1, 1, 4).add(seven_adic) fails :different_primes
  expect five_adic(1, 1, 4).sub(seven_adic) fails :different_primes
  expect five_adic(1, 1, 4).mul(seven_adic) fails :different_primes
}

test "a product beyond the furthest place is refused" {
  expect five_adic(0, 1, max_place).mul(five_adic(1, 1, 3)).precision == max_place
  expect five_adic(0, 1, max_place).mul(five_adic(5, 1, 3)) fails :out_of_range
  expect five_adic(0, 1, -max_place).mul(five_adic(1, 5, 3)) fails :out_of_range
}

fn exact_quotient(a: Fraction, b: Fraction) -> Fraction {
  exact_product(a, Fraction.from_integers(b.denominator, b.numerator))
}

test "a quotient has just the known digits, unless the divisor may be zero" (
  choice: PrimeChoice,
  a: Sample,
  b: Sample,
) {
  prime = chosen_prime(choice)
  if has_digits_of(b.number(prime), Fraction(0, 1)) {
    expect a.number(prime).div(b.number(prime)) fails :divisor_may_be_zero
  } else {
    expect_just_the_known_digits(a.number(prime).div(b.number(prime)), a, b, exact_quotient)
  }
}

test "nothing divides by a difference whose known digits all canceled" {
  difference = five_adic(626, 1, 4).sub(five_adic(1, 1, 4))
  expect five_adic(1, 1, 4).div(difference) fails :divisor_may_be_zero
  expect difference.div(difference) fails :divisor_may_be_zero
  expect difference.reciprocal() fails :divisor_may_be_zero
  expect difference.pow(-2) fails :divisor_may_be_zero
}

expect five_adic(1, 1, 4).div(Number.from_int(1, Prime(7), 4)) fails :different_primes

test "a power's digits are right" (choice: PrimeChoice, sample: Sample, unknown: i16) {
  prime = chosen_prime(choice)
  number = sample.number(prime)
  var exact = Fraction(1, 1)
  for exponent in 1..=6 {
    exact = exact_product(exact, sample.with_unknown(prime, unknown))
    expect has_digits_of(number.pow(exponent), exact)
    expect number.pow(exponent).digit_count() == number.digit_count()
    expect number.pow(exponent).start == exponent * number.start
    if not number.may_be_zero() {
      expect number.pow(-exponent).digit_count() == number.digit_count()
      expect has_digits_of(number.pow(-exponent), exact_quotient(Fraction(1, 1), exact))
    }
  }
}

expect five_adic(-1, 1, 4).pow(Int.min_value()) == five_adic(1, 1, 4)
expect five_adic(5, 1, 4).pow(Int.max_value()) fails :out_of_range

expect "{five_adic(0, 1, 20).pow(0)}" == "1 + O(5^20)"
expect "{five_adic(0, 1, 4).pow(0)}" == "1 + O(5^4)"
expect "{five_adic(10, 1, 4).pow(0)}" == "1 + O(5^4)"
expect "{five_adic(1, 25, 4).pow(0)}" == "1 + O(5^6)"
expect "{five_adic(0, 1, 0).pow(0)}" == "1 + O(5^1)"
expect "{five_adic(0, 1, -3).pow(0)}" == "1 + O(5^1)"

test "a power of 0 is 1, and loses no place or digit" (choice: PrimeChoice, sample: Sample) {
  number = sample.number(chosen_prime(choice))
  one = number.pow(0)
  expect has_digits_of(one, Fraction(1, 1))
  expect one.precision == [sample.precision, number.digits().size, 1].max()
}

// Adds up 3*x^0 + 2*x^1 + 1*x^2, with coefficients of precision 20.
fn sum_of_terms(x: Number) -> Number {
  var sum = five_adic(0, 1, 20)
  for k, coefficient in [3, 2, 1] { sum = sum.add(five_adic(coefficient, 1, 20).mul(x.pow(k))) }
  sum
}

test "a power of 0 doesn't cut a sum short" {
  at_zero = sum_of_terms(five_adic(1, 3, 20).sub(five_adic(1, 3, 20)))
  expect "{at_zero}" == "3 + O(5^20)"
  expect at_zero.recover(Bounds(100, 100)) == Fraction(3, 1)
  expect "{sum_of_terms(five_adic(9_765_625, 1, 20))}" == "3 + 2*5^10 + O(5^20)"
}

test "a power of 0 is refused if its count of digits would pass the furthest place" {
  expect moved(five_adic(0, 1, max_place).pow(0), -1).pow(0).precision == max_place
  too_long = Number.from_scaled(Integer.from_int(1), -1, Prime(5), max_place)
  expect too_long.pow(0) fails :out_of_range
}

test "a power is refused just beyond the furthest place" {
  five = five_adic(5, 1, 4)
  expect five.pow(max_place - 3).precision == max_place
  expect five.pow(max_place - 2) fails :out_of_range
  expect five.pow(-max_place).start == -max_place
  expect five.pow(-max_place - 1) fails :out_of_range
}

test "digits far from the units cost no more than near ones" {
  tiny = five_adic(5, 1, 4).pow(far_place)
  expect "{tiny}" == "5^1000000000000000 + O(5^1000000000000003)"
  expect five_adic(1, 3, 4).add(tiny) == five_adic(1, 3, 4)
  expect five_adic(1, 3, 4).add(tiny.reciprocal()) == tiny.reciprocal()
  expect tiny.div(tiny) == five_adic(1, 1, 3)
}

test "arithmetic gives the same digits however far they are from the units" (
  choice: PrimeChoice,
  a: Sample,
  b: Sample,
  distance: FarDistance,
) {
  prime = chosen_prime(choice)
  (x, y) = (a.number(prime), b.number(prime))
  for places in [-distance, distance] {
    (far_x, far_y) = (moved(x, places), moved(y, places))
    expect far_x.add(far_y) == moved(x.add(y), places)
    expect far_x.sub(far_y) == moved(x.sub(y), places)
    expect far_x.add(y) == if places < 0 { far_x } else { y }
    expect far_x.mul(y) == moved(x.mul(y), places)
    if not y.may_be_zero() { expect far_x.div(far_y) == x.div(y) }
    expect far_x.truncate(far_y.precision) == moved(x.truncate(y.precision), places)
    expect far_x.digits() == x.digits() and far_x.digit(far_y.start) == x.digit(y.start)
  }
}

test "a quotient is given even if the divisor's reciprocal is out of range" {
  huge = five_adic(5, 1, 4).pow(-max_place + 3)
  expect huge.div(huge) == five_adic(1, 1, 3)

  beyond = five_adic(5, 1, 4).pow(-max_place + 2)
  expect beyond.reciprocal() fails :out_of_range
  expect beyond.div(beyond) == five_adic(1, 1, 3)
  expect five_adic(1, 1, 2).div(beyond).precision == max_place
  expect five_adic(1, 1, 3).div(beyond) fails :out_of_range
}
