// Square roots of the integers that the prime doesn't divide, as roots of x^2 - unit.

part of polynomial

// Returns an integer that has the lowest `count` digits of the square root that `roots` would list
// first, or none if there's no square root. In base 2, it takes two digits to tell the roots apart.
internal fn unit_square_root(unit: Integer, prime: Prime, count: Size) -> Integer? {
  spec p = prime.value

  require count >= if prime.value == 2 { 2 } else { 1 }
  proved require not divides(p, unit.value())

  claim if result is some(root) {
    squares_to(root.value(), unit.value(), p, count + lost_digits(p))
      and precedes_negation(root.value(), p)
  } else {
    has_no_square_root(unit.value(), p, deciding_digits(p))
  }

  seed = try square_root_seed(unit, prime)

  // `roots` would also look for repeated roots and for fractions, which is slow for a long unit.
  original = Polynomial { coefficients: [unit.neg(), Integer.from_int(0), Integer.from_int(1)] }
  f = Shifted { original, prime, shift: 0, floor: 0 }
  root = f.lift_integer_root(seed, count) catch _ { panic("the seed singles out a square root") }
  proof lifted_root_squares(f, unit.value(), seed.disk(p), root.value(), count)
  proof modular_squares.congruent_keeps_order(root.value(), seed.value.value(), p, seed.known)
  root
}

// Returns the digits of the first square root, as far as the one where it parts from the other.
fn square_root_seed(unit: Integer, prime: Prime) -> Approximation? {
  spec p = prime.value

  proved require not divides(p, unit.value())

  claim if result is none { has_no_square_root(unit.value(), p, deciding_digits(p)) }
  claim if result is some(seed) { seed.known == 1 + lost_digits(p) }
  claim if result is some(seed) and squares_to(seed.value.value(), unit.value(), p, 1) {
    precedes_negation(seed.value.value(), p)
  }

  if prime.value == 2 {
    // An odd square is 1 modulo 8, and its roots are 1 and 3 modulo 4.
    lowest = low_digits(unit, prime, 3)
    prove every n: Whole {
      if squares_to(n.value, unit.value(), 2, 3) { lowest.value() == 1 }
    } by {
      modular_squares.odd_square_is_one(unit.value(), n.value)
    }

    if lowest.to_int() != 1 { return none }
    return Approximation { value: Integer.from_int(1), known: 2 }
  }

  constant = low_digits(unit.neg(), prime, 1).to_int() else panic("a digit is less than the prime")
  digits = roots_mod_prime([constant, 0, 1], prime)
  prove every n: Whole {
    if squares_to(n.value, unit.value(), p, 1) { digits.has(n.value.floor_mod(p)) }
  } by {
    digit_is_root(unit.value(), constant, p, n.value)
  }

  digit = try digits.first()
  proof if squares_to(digit, unit.value(), p, 1) {
    least_digit_is_first(unit.value(), constant, p, digits)
  }

  Approximation { value: Integer.from_int(digit), known: 1 }
}
