import ./fraction { ZeroDenominator }
import ./samples {
  PrimeChoice, Sample, chosen_prime, exact_product, exact_sum, exact_valuation, five_adic,
  has_digits_of,
}

fn exact_difference(a: Fraction, b: Fraction) -> Fraction {
  exact_sum(a, exact_product(Fraction(-1, 1), b))
}

// Tries other values for the operands' unknown digits. None may change a digit of the answer, and
// one has to change the next, or the answer gave up a digit that it could have kept.
fn expect_just_the_known_digits(
  answer: Number,
  a: Sample,
  b: Sample,
  exactly: fn(Fraction, Fraction) -> Fraction fails ZeroDenominator,
) {
  prime = answer.prime
  exact = exactly(a.exact(prime), b.exact(prime))
  var next_digit_varies = false
  for (unknown_a, unknown_b) in [(0, 0), (0, 1), (1, 0), (1, 1), (-17, 230)] {
    other = exactly(a.with_unknown(prime, unknown_a), b.with_unknown(prime, unknown_b))
    expect has_digits_of(answer, other)
    if exact_valuation(exact_difference(other, exact), prime) == answer.precision {
      next_digit_varies = true
    }
  }

  expect next_digit_varies
}

test "a sum has just the known digits" (choice: PrimeChoice, a: Sample, b: Sample) {
  prime = chosen_prime(choice)
  expect_just_the_known_digits(a.number(prime).add(b.number(prime)), a, b, exact_sum)
}

test "a difference has just the known digits" (choice: PrimeChoice, a: Sample, b: Sample) {
  prime = chosen_prime(choice)
  expect_just_the_known_digits(a.number(prime).sub(b.number(prime)), a, b, exact_difference)
}

test "a product has just the known digits" (choice: PrimeChoice, a: Sample, b: Sample) {
  prime = chosen_prime(choice)
  expect_just_the_known_digits(a.number(prime).mul(b.number(prime)), a, b, exact_product)
}

test "digits that cancel aren't replaced by zeros" {
  difference = five_adic(251, 1, 4).sub(five_adic(1, 1, 9))
  expect difference.digits() == [2]
  expect "{difference.mul(five_adic(1, 125, 20))}" == "2 + O(5^1)"
}

test "numbers with different primes aren't combined" {
  seven_adic = Number.from_int(1, Prime(7), 4)
  expect five_adic(1, 1, 4).add(seven_adic) fails :different_primes
  expect five_adic(1, 1, 4).sub(seven_adic) fails :different_primes
  expect five_adic(1, 1, 4).mul(seven_adic) fails :different_primes
}

test "a product beyond the furthest place is refused" {
  expect five_adic(0, 1, max_place).mul(five_adic(1, 1, 3)).precision == max_place
  expect five_adic(0, 1, max_place).mul(five_adic(5, 1, 3)) fails :out_of_range
  expect five_adic(0, 1, -max_place).mul(five_adic(1, 5, 3)) fails :out_of_range
}
