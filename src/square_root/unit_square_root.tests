import ../samples { PrimeChoice, chosen_prime }

test "a unit's square root is the first root in the list" (choice: PrimeChoice, n: i32, extra: u8) {
  prime = chosen_prime(choice)
  factored = factor_out(Integer.from_int(n), prime) else return
  count = Int(extra) + 2
  f = Polynomial.from_integers([factored.rest.neg(), Integer.from_int(0), Integer.from_int(1)])
  root = unit_square_root(factored.rest, prime, count)
  expect root.map(digits => Number.from_integer(digits, prime, count))
    == f.roots(prime, count).first()?.value
}

test "a square's root is one of the two that give it" (choice: PrimeChoice, n: Integer, extra: u8) {
  prime = chosen_prime(choice)
  factored = factor_out(n, prime) else return
  count = Int(extra) + 2
  root =
    unit_square_root(factored.rest.mul(factored.rest), prime, count) else panic("it's a square")
  both = [factored.rest, factored.rest.neg()].map(either => lowest_digits(either, prime, count))
  expect lowest_digits(root, prime, count) == both.min()
}

fn lowest_digits(n: Integer, prime: Prime, count: Size) -> List<Int> {
  Number.from_integer(n, prime, count).digits()
}
