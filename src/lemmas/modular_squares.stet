// Squares modulo the powers of a prime, for claims and proofs. Nothing here runs.

import big { power }
import ./digit_windows
import ./divisibility { Whole, divides, divides_sum }
import ./inverses
import ./valuation { is_prime }

// How many more digits a square has than it settles of its root. That's the power of p in 2.
pub spec fn lost_digits(p: Int) -> Int {
  if p == 2 { 1 } else { 0 }
}

// How many of a unit's digits settle whether it's a square.
pub spec fn deciding_digits(p: Int) -> Int {
  if p == 2 { 3 } else { 1 }
}

// Whether n^2 has the unit's lowest `count` digits.
pub spec fn squares_to(n: Int, unit: Int, p: Int, count: Int) -> Bool {
  divides(power(p, count), n * n - unit)
}

pub spec fn has_no_square_root(unit: Int, p: Int, count: Int) -> Bool {
  every n: Whole { not squares_to(n.value, unit, p, count) }
}

// Whether the unit n has a smaller digit than -n, at the lowest place where they differ.
pub spec fn precedes_negation(n: Int, p: Int) -> Bool {
  if p == 2 { n.floor_mod(4) == 1 } else { 2 * n.floor_mod(p) < p }
}

pub proof fn congruent_keeps_order(m: Int, n: Int, p: Int, count: Int) {
  require p >= 2, count > lost_digits(p), divides(power(p, count), m - n), precedes_negation(n, p)
  claim precedes_negation(m, p)

  same_remainder(m, n, if p == 2 { 4 } else { p })
}

pub proof fn same_remainder(m: Int, n: Int, modulus: Int) {
  require divides(modulus, m - n)
  claim m.floor_mod(modulus) == n.floor_mod(modulus)
}

pub proof fn odd_square_is_one(unit: Int, n: Int) {
  require not divides(2, unit), squares_to(n, unit, 2, 3)
  claim divides(8, unit - 1)

  // The root is odd too, and (2k + 1)^2 is 4k(k + 1) + 1.
  prove divides(8, n * n - 1)
}

pub proof fn root_is_unit(n: Int, unit: Int, p: Int, count: Int) {
  require p >= 2, count >= 1, squares_to(n, unit, p, count), not divides(p, unit)
  claim not divides(p, n)

  if divides(p, n) { divides_sum(p, n * n, n * n - unit) }
}

// The derivative of x^2 at a unit has just the factors of p that 2 has.
pub proof fn zeros_of_double(n: Int, p: Int) {
  require is_prime(p), not divides(p, n)
  claim valuation.order(p, 2 * n) == lost_digits(p)

  if p != 2 { valuation.product_of_units(p, 2, n) }
}

pub proof fn short_square_is_one(unit: Int, count: Int) {
  require 1 <= count <= 2, 0 <= unit < power(2, count), not divides(2, unit)
  claim unit == 1 or has_no_square_root(unit, 2, count)
}

pub proof fn more_digits_give_no_root(unit: Int, p: Int, count: Int) {
  require p >= 2, count >= deciding_digits(p)
  claim if has_no_square_root(unit, p, deciding_digits(p)) { has_no_square_root(unit, p, count) }
}

pub proof fn congruent_keeps_square(m: Int, n: Int, unit: Int, p: Int, count: Int) {
  require p >= 2, count >= deciding_digits(p), squares_to(n, unit, p, count)
  require divides(power(p, count - lost_digits(p)), m - n)
  claim squares_to(m, unit, p, count)

  if p == 2 { divisibility.fewer_factors(p, count - 1, 1, m - n) }

  divisibility.factors_add(p, count - lost_digits(p), m - n, lost_digits(p), m + n)
}

// The difference of the squares is (m - n)(m + n), and those two share only the factors of p in 2n.
pub proof fn roots_differ_by_sign(m: Int, n: Int, unit: Int, p: Int, count: Int) {
  spec settled = count - lost_digits(p)

  require is_prime(p), not divides(p, unit), count >= 1
  require squares_to(m, unit, p, count), squares_to(n, unit, p, count)

  claim divides(power(p, settled), m - n) or divides(power(p, settled), -m - n)

  root_is_unit(n, unit, p, count)
  zeros_of_double(n, p)
  (below, above) = (m - n, -m - n)
  divides_sum(power(p, count), n * n - unit, m * m - unit)
  valuation.order_of_product(p, below, above)
  valuation.power_divides_by_order(p, above, settled)
  if below != 0 and above != 0 {
    shared = min(valuation.order(p, below), valuation.order(p, above))
    valuation.order_of_sum(p, 2 * n, below, -1, above, -1, shared)
  }
}

// A step of Newton's method, from a square with `known` of the unit's digits to one with one more.
spec fn next_root(n: Int, unit: Int, p: Int, known: Int) -> Int {
  error = divisibility.cofactor(power(p, known), n * n - unit)
  per_slope = inverses.inverse_of(if p == 2 { n } else { 2 * n }, p, 1)
  n - error * per_slope * power(p, known - lost_digits(p))
}

proof fn next_root_squares(n: Int, unit: Int, p: Int, known: Int) {
  spec next = next_root(n, unit, p, known)
  spec settled = known - lost_digits(p)

  require is_prime(p), not divides(p, n), known >= deciding_digits(p), squares_to(n, unit, p, known)

  claim squares_to(next, unit, p, known + 1) and divides(power(p, settled), next - n)

  slope = if p == 2 { n } else { 2 * n }
  valuation.product_of_units(p, 2, n)
  inverses.inverse_inverts(slope, p, 1)
  per_slope = inverses.inverse_of(slope, p, 1)
  step = n - next

  // The tangent takes away the error's lowest digit, and the step's square is beyond that digit.
  prove 2 * n * step == (n * n - unit) * slope * per_slope
  divisibility.factors_add(p, known, n * n - unit, 1, slope * per_slope - 1)
  divisibility.factors_add(p, settled, next - n, settled, next - n)
  divisibility.fewer_factors(p, 2 * settled, known + 1, step * step)
  divides_sum(power(p, known + 1), step * step, (n * n - unit) * (slope * per_slope - 1))
}

// Goes on until the square has `count` of the unit's digits.
pub spec fn longer_root(n: Int, unit: Int, p: Int, known: Int, count: Int) -> Int {
  opaque

  decreases max(count - known, 0)

  if count <= known { return n }
  next_root(longer_root(n, unit, p, known, count - 1), unit, p, count - 1)
}

// Hensel's lemma for a square root, where the unit may be any integer that a proof can name.
pub proof fn longer_root_squares(n: Int, unit: Int, p: Int, known: Int, count: Int) {
  spec root = longer_root(n, unit, p, known, count)
  spec settled = known - lost_digits(p)

  require is_prime(p), not divides(p, n), squares_to(n, unit, p, known)
  require deciding_digits(p) <= known <= count
  decreases count - known

  claim squares_to(root, unit, p, count) and divides(power(p, settled), root - n)

  if count == known { return }
  longer_root_squares(n, unit, p, known, count - 1)
  shorter = longer_root(n, unit, p, known, count - 1)
  next_root_squares(shorter, unit, p, count - 1)
  divisibility.fewer_factors(p, count - 1 - lost_digits(p), settled, root - shorter)
}
