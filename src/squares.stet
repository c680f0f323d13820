// Square roots of the integers that the prime doesn't divide, as roots of x^2 - unit.

part of polynomial

// Returns an integer that has the lowest `count` digits of the square root that `roots` would list
// first, or none if there's no square root. In base 2, it takes two digits to tell the roots apart.
internal fn unit_square_root(unit: Integer, prime: Prime, count: Size) -> Integer? {
  require count >= if prime.value == 2 { 2 } else { 1 }

  seed = try square_root_seed(unit, prime)

  // `roots` would also look for repeated roots and for fractions, which is slow for a long unit.
  f = Polynomial { coefficients: [unit.neg(), Integer.from_int(0), Integer.from_int(1)] }
  f.lift_integer_root(seed, count) catch _ { panic("the seed singles out a square root") }
}

// Returns the digits of the first square root, as far as the one where it parts from the other.
fn square_root_seed(unit: Integer, prime: Prime) -> Approximation? {
  if prime.value == 2 {
    // An odd square is 1 modulo 8, and its roots are 1 and 3 modulo 4.
    if low_digits(unit, prime, 3).to_int() != 1 { return none }
    return Approximation { value: Integer.from_int(1), prime, known: 2 }
  }

  constant = low_digits(unit.neg(), prime, 1).to_int() else panic("a digit is less than the prime")
  digit = try roots_mod_prime([constant, 0, 1], prime).first()
  Approximation { value: Integer.from_int(digit), prime, known: 1 }
}
