import ./samples { PrimeChoice, chosen_prime }

expect low_digits(Integer.from_int(-1), Prime(5), 3).to_int() == 124
expect to_digits(Integer.from_int(38), Prime(5), 5) == [3, 2, 1, 0, 0]
expect factor_out(Integer.from_int(0), Prime(5)) is none

test "every factor of the prime is taken out" (choice: PrimeChoice, high: Int, count: u8) {
  prime = chosen_prime(choice)
  rest = Integer.from_int(high).mul_int(prime.value).add_int(1)
  expect factor_out(rest.mul(prime_power(prime, count)), prime) == Factored { count, rest }
}

test "a unit times its inverse is one" (choice: PrimeChoice, n: Integer, extra: u8) {
  prime = chosen_prime(choice)
  factored = factor_out(n, prime) else return
  count = Int(extra) + 1
  product = factored.rest.mul(inverse(factored.rest, prime, count))
  expect low_digits(product, prime, count).to_int() == 1
}

test "digits are those of repeated division" (choice: PrimeChoice, n: Integer, count: u8) {
  prime = chosen_prime(choice)
  var rest = copy n, expected = List<Int>()
  for _ in 0..count {
    step = divide(rest, Integer.from_int(prime.value))
    expected.push(step.remainder.to_int() else panic("a digit fits"))
    rest = step.quotient
  }

  expect to_digits(low_digits(n, prime, count), prime, count) == expected
}

test "an integer is cut only where it has digits" (choice: PrimeChoice, n: i16) {
  prime = chosen_prime(choice)
  whole = Integer.from_int(n)
  for count in 0..=17 {
    parts = divide(whole, prime_power(prime, count))
    expect low_digits(whole, prime, count) == parts.remainder
    digit = divide(parts.quotient, Integer.from_int(prime.value)).remainder
    expect digit_at(whole, prime, count) == digit.to_int()
  }
}
