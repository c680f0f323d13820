import ./samples {
  PrimeChoice, Sample, SmallPlace, chosen_prime, exact_sum, exact_term, exact_valuation, five_adic,
  has_digits_of,
}

expect five_adic(1, 3, 6).digits() == [2, 3, 1, 3, 1, 3]
expect five_adic(-1, 1, 4).digits() == [4, 4, 4, 4]
expect five_adic(50, 1, 5).digits() == [2, 0, 0]
expect Number.from_int(-38, Prime(5), 6) == five_adic(-38, 1, 6)

expect "{five_adic(167, 5, 4)}" == "2*5^-1 + 3 + 5 + 5^2 + O(5^4)"
expect "{five_adic(125, 1, 3)}" == "O(5^3)"
expect "{five_adic(1, 3, -2)}" == "O(5^-2)"

expect five_adic(5, 3, 3).residue() == Integer.from_int(85)
expect five_adic(0, 1, max_place).residue() == Integer.from_int(0)
expect five_adic(1, 5, 3).residue() is none
expect five_adic(0, 1, -1).residue() is none

test "a fraction is converted to its own digits" (choice: PrimeChoice, sample: Sample) {
  prime = chosen_prime(choice)
  number = sample.number(prime)
  expect number.precision == sample.precision
  expect has_digits_of(number, sample.exact(prime))
}

test "the valuation is given only if a digit shows it" (choice: PrimeChoice, sample: Sample) {
  prime = chosen_prime(choice)
  if exact_valuation(sample.exact(prime), prime) is some(exact) and exact < sample.precision {
    expect sample.number(prime).valuation() == exact
  } else {
    expect sample.number(prime).valuation() is none
  }
}

test "digits are zero below the start and unknown from the precision on" (
  choice: PrimeChoice,
  sample: Sample,
) {
  number = sample.number(chosen_prime(choice))
  expect number.digit(Int.min_value()) == 0 and number.digit(number.start - 1) == 0
  for index, digit in number.digits() { expect number.digit(number.start + index) == digit }
  expect number.start + number.digits().size == number.precision
  expect number.digit(number.precision) is none and number.digit(Int.max_value()) is none
}

test "truncating never adds a digit" (choice: PrimeChoice, sample: Sample, precision: SmallPlace) {
  prime = chosen_prime(choice)
  shorter = Sample { ..sample, precision: min(precision, sample.precision) }
  expect sample.number(prime).truncate(precision) == shorter.number(prime)
}

test "a residue is the exact value modulo the precision's power" (
  choice: PrimeChoice,
  sample: Sample,
) {
  prime = chosen_prime(choice)
  exact = sample.exact(prime)
  residue = sample.number(prime).residue()
  if min(exact_valuation(exact, prime) else 0, sample.precision) < 0 {
    expect residue is none
    return
  }

  modulus = exact_term(1, prime, sample.precision).numerator
  found = residue else panic("no digit is at a negative place")
  expect found.sign() >= 0 and found.compare(modulus) < 0
  error = found.mul(exact.denominator).sub(exact.numerator)
  expect error.div_rem_floor(modulus)?.remainder == Integer.from_int(0)
}

// Reads a term such as "3*5^-2", "5" or "3", and returns its digit and its place.
fn read_term(term: Str, prime: Prime) -> (Int, Int)? {
  (multiple, after_star) = term.cut('*')
  (base, exponent) = (after_star else term).cut('^')
  if base != "{prime.value}" { return (try term.to_int(), 0) }
  digit = if after_star is none { 1 } else { try multiple.to_int() }
  (digit, try (exponent else "1").to_int())
}

test "a number's text adds up to the exact value, and shows no unknown digit" (
  choice: PrimeChoice,
  sample: Sample,
) {
  prime = chosen_prime(choice)
  text = "{sample.number(prime)}"
  terms = text.split_text(" + ").list()
  expect terms.last() == "O({prime.value}^{sample.precision})"

  var rest = sample.exact(prime), previous = Int.min_value()
  for term in terms[..terms.size - 1] {
    (digit, place) = read_term(term, prime) else panic("can't read {term}")
    expect 0 < digit < prime.value and previous < place < sample.precision
    rest = exact_sum(rest, exact_term(-digit, prime, place))
    previous = place
  }

  expect (exact_valuation(rest, prime) else sample.precision) >= sample.precision
}

expect "{Number.from_int(-3, Prime(2), 4)}" == "1 + 2^2 + 2^3 + O(2^4)"

expect "{Number.from_fraction(Fraction(-1, 101), Prime(101), 2)}"
  == "100*101^-1 + 100 + 100*101 + O(101^2)"
