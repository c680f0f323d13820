// Why the lifted seed is the unit's first square root. Nothing here runs.

part of polynomial

proof fn digit_is_root(unit: Int, constant: Int, p: Int, n: Int) {
  require p >= 2, divides(p, -unit - constant), squares_to(n, unit, p, 1)
  claim roots_mod_prime.is_root([constant, 0, 1], n.floor_mod(p), p)

  digit = n.floor_mod(p)
  prove roots_mod_prime.value([constant, 0, 1], digit, 0) == constant + digit * digit

  divides_sum(p, n * n - unit, n * n - digit * digit)
}

// The first digit of the other root is in the list too.
proof fn least_digit_is_first(unit: Int, constant: Int, p: Int, digits: [Int]) {
  require is_prime(p), p > 2, divides(p, -unit - constant)
  require digits.size > 0, are_rising_digits(digits, p), squares_to(digits[0], unit, p, 1)
  require every x in 0..p {
    if roots_mod_prime.is_root([constant, 0, 1], x, p) { digits.has(x) }
  }

  claim precedes_negation(digits[0], p)

  digit_is_root(unit, constant, p, -digits[0])
  prove p % 2 != 0
}

proof fn lifted_root_squares(f: Shifted, unit: Int, disk: Disk, root: Int, count: Int) {
  spec p = disk.p
  spec zeros = order(p, f.taylor(disk.center, 1, 0))

  require f.size() == 3, f.coefficient(0) == -unit
  require f.coefficient(1) == 0, f.coefficient(2) == 1, not divides(p, unit)
  require f.isolates(disk, zeros), disk.known >= 1, f.vanishes(root, p, count + zeros)

  claim squares_to(disk.center, unit, p, 1) and squares_to(root, unit, p, count + lost_digits(p))

  center = disk.center
  prove f.taylor(root, 0, 0) == root * root - unit by { unfold f.taylor(root, 0, 0) 4 }
  prove f.taylor(center, 0, 0) == center * center - unit by { unfold f.taylor(center, 0, 0) 4 }
  prove f.taylor(center, 1, 0) == 2 * center by { unfold f.taylor(center, 1, 0) 4 }
  fewer_factors(p, disk.known + zeros, 1, center * center - unit)
}
