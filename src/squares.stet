// Square roots of the integers that the prime doesn't divide, as roots of x^2 - unit.

part of polynomial

// Returns an integer that has the lowest `count` digits of the square root that `roots` would list
// first, or none if there's no square root. In base 2, it takes two digits to tell the roots apart.
internal fn unit_square_root(unit: Integer, prime: Prime, count: Size) -> Integer? {
  spec p = prime.value

  require count >= if prime.value == 2 { 2 } else { 1 }
  proved require not divides(p, unit.value())

  claim if result is some(root) {
    squares_to(root.value(), unit.value(), p, count + lost_digits(p))
      and precedes_negation(root.value(), p)
  } else {
    has_no_square_root(unit.value(), p, deciding_digits(p))
  }

  seed = try square_root_seed(unit, prime)

  // `roots` would also look for repeated roots and for fractions, which is slow for a long unit.
  original = Polynomial { coefficients: [unit.neg(), Integer.from_int(0), Integer.from_int(1)] }
  f = Shifted { original, prime, shift: 0, floor: 0 }
  root = f.lift_integer_root(seed, count) catch _ { panic("the seed singles out a square root") }
  proof lifted_root_squares(f, unit.value(), seed.disk(), root.value(), count)
  proof modular_squares.congruent_keeps_order(root.value(), seed.value.value(), p, seed.known)
  root
}

// Returns the digits of the first square root, as far as the one where it parts from the other.
fn square_root_seed(unit: Integer, prime: Prime) -> Approximation? {
  spec p = prime.value

  proved require not divides(p, unit.value())

  claim if result is none { has_no_square_root(unit.value(), p, deciding_digits(p)) }
  claim if result is some(seed) { seed.prime == prime and seed.known == 1 + lost_digits(p) }
  claim if result is some(seed) and squares_to(seed.value.value(), unit.value(), p, 1) {
    precedes_negation(seed.value.value(), p)
  }

  if prime.value == 2 {
    // An odd square is 1 modulo 8, and its roots are 1 and 3 modulo 4.
    lowest = low_digits(unit, prime, 3)
    prove every n: Whole {
      if squares_to(n.value, unit.value(), 2, 3) { lowest.value() == 1 }
    } by {
      modular_squares.odd_square_is_one(unit.value(), n.value)
    }

    if lowest.to_int() != 1 { return none }
    return Approximation { value: Integer.from_int(1), prime, known: 2 }
  }

  constant = low_digits(unit.neg(), prime, 1).to_int() else panic("a digit is less than the prime")
  digits = roots_mod_prime([constant, 0, 1], prime)
  prove every n: Whole {
    if squares_to(n.value, unit.value(), p, 1) { digits.has(n.value.floor_mod(p)) }
  } by {
    digit_is_root(unit.value(), constant, p, n.value)
  }

  digit = try digits.first()
  proof if squares_to(digit, unit.value(), p, 1) {
    least_digit_is_first(unit.value(), constant, p, digits)
  }

  Approximation { value: Integer.from_int(digit), prime, known: 1 }
}

proof fn digit_is_root(unit: Int, constant: Int, p: Int, n: Int) {
  require p >= 2, divides(p, -unit - constant), squares_to(n, unit, p, 1)
  claim field.is_root([constant, 0, 1], n.floor_mod(p), p)

  digit = n.floor_mod(p)
  prove field.value([constant, 0, 1], digit, 0) == constant + digit * digit

  divides_sum(p, n * n - unit, n * n - digit * digit)
}

// The first digit of the other root is in the list too.
proof fn least_digit_is_first(unit: Int, constant: Int, p: Int, digits: [Int]) {
  require is_prime(p), p > 2, divides(p, -unit - constant)
  require digits.size > 0, are_rising_digits(digits, p), squares_to(digits[0], unit, p, 1)
  require every x in 0..p {
    if field.is_root([constant, 0, 1], x, p) { digits.has(x) }
  }

  claim precedes_negation(digits[0], p)

  digit_is_root(unit, constant, p, -digits[0])
  prove p % 2 != 0
}

proof fn lifted_root_squares(f: Shifted, unit: Int, disk: Disk, root: Int, count: Int) {
  spec p = disk.p
  spec zeros = order(p, f.taylor(disk.center, 1, 0))

  require f.size() == 3, f.coefficient(0) == -unit
  require f.coefficient(1) == 0, f.coefficient(2) == 1, not divides(p, unit)
  require f.isolates(disk, zeros), disk.known >= 1, f.vanishes(root, p, count + zeros)

  claim squares_to(disk.center, unit, p, 1) and squares_to(root, unit, p, count + lost_digits(p))

  center = disk.center
  prove f.taylor(root, 0, 0) == root * root - unit by { unfold f.taylor(root, 0, 0) 4 }
  prove f.taylor(center, 0, 0) == center * center - unit by { unfold f.taylor(center, 0, 0) 4 }
  prove f.taylor(center, 1, 0) == 2 * center by { unfold f.taylor(center, 1, 0) 4 }
  fewer_factors(p, disk.known + zeros, 1, center * center - unit)
}
