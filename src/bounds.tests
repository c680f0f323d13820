import ./samples { PrimeChoice, chosen_prime }

expect Bounds(0, 1) fails InvalidBounds {}
expect Bounds(1, -1) fails InvalidBounds {}

test "a refusal says what the bounds must be" {
  expect Bounds(0, 1) fails problem
    and "{problem}" == "the bounds on a numerator and a denominator must be at least 1"
}

// 4 and -4 have the same three lowest bits.
expect Bounds(4, 1).digits_needed(Prime(2)) == 4

test "no more digits are asked for than the bounds call for" (
  choice: PrimeChoice,
  a: Integer,
  b: Integer,
) {
  prime = chosen_prime(choice)
  bounds = Bounds.from_integers(a.abs().add_int(1), b.abs().add_int(1))
  var count = 0, modulus = Integer.from_int(1)
  while modulus.compare(bounds.numerator.mul(bounds.denominator).mul_int(2)) <= 0 {
    modulus = modulus.mul_int(prime.value)
    count += 1
  }

  expect bounds.digits_needed(prime) == count
}
