import ./samples {
  PrimeChoice, Sample, SmallPlace, chosen_prime, exact_valuation, five_adic, has_digits_of,
}

expect five_adic(1, 3, 6).digits() == [2, 3, 1, 3, 1, 3]
expect five_adic(-1, 1, 4).digits() == [4, 4, 4, 4]
expect five_adic(50, 1, 5).digits() == [2, 0, 0]
expect Number.from_int(-38, Prime(5), 6) == five_adic(-38, 1, 6)

expect "{five_adic(167, 5, 4)}" == "2*5^-1 + 3 + 5 + 5^2 + O(5^4)"
expect "{five_adic(125, 1, 3)}" == "O(5^3)"
expect "{five_adic(1, 3, -2)}" == "O(5^-2)"

expect five_adic(5, 3, 3).residue() == Integer.from_int(85)
expect five_adic(0, 1, max_place).residue() == Integer.from_int(0)
expect five_adic(1, 5, 3).residue() is none
expect five_adic(0, 1, -1).residue() is none

test "a fraction is converted to its own digits" (choice: PrimeChoice, sample: Sample) {
  prime = chosen_prime(choice)
  number = sample.number(prime)
  expect number.precision == sample.precision
  expect has_digits_of(number, sample.exact(prime))
}

test "the valuation is given only if a digit shows it" (choice: PrimeChoice, sample: Sample) {
  prime = chosen_prime(choice)
  if exact_valuation(sample.exact(prime), prime) is some(exact) and exact < sample.precision {
    expect sample.number(prime).valuation() == exact
  } else {
    expect sample.number(prime).valuation() is none
  }
}

test "digits are zero below the start and unknown from the precision on" (
  choice: PrimeChoice,
  sample: Sample,
) {
  number = sample.number(chosen_prime(choice))
  expect number.digit(Int.min_value()) == 0 and number.digit(number.start - 1) == 0
  for index, digit in number.digits() { expect number.digit(number.start + index) == digit }
  expect number.start + number.digits().size == number.precision
  expect number.digit(number.precision) is none and number.digit(Int.max_value()) is none
}

test "truncating never adds a digit" (choice: PrimeChoice, sample: Sample, precision: SmallPlace) {
  prime = chosen_prime(choice)
  shorter = Sample { ..sample, precision: min(precision, sample.precision) }
  expect sample.number(prime).truncate(precision) == shorter.number(prime)
}
