// Inverses modulo the powers of a prime, for claims and proofs. Nothing here runs.

import big { power }
import ./divisibility { divides, divides_sum, lower_power_divides, small_multiple_is_zero }
import ./fermat
import ./valuation { is_prime }

pub proof fn inverse_is_unit(p: Int, count: Int, unit: Int, inverse: Int) {
  require p >= 2, count >= 1, divides(power(p, count), unit * inverse - 1)
  claim not divides(p, inverse)

  small_multiple_is_zero(p, 1)
  if divides(p, inverse) { divides_sum(p, inverse * unit, unit * inverse - 1) }
}

// An inverse is still one if either number is replaced by a congruent one.
pub proof fn congruent_inverse(modulus: Int, a: Int, b: Int, new_a: Int, new_b: Int) {
  require divides(modulus, a * b - 1), divides(modulus, new_a - a), divides(modulus, b - new_b)
  claim divides(modulus, new_a * new_b - 1)
}

pub proof fn newton_doubles_inverse(p: Int, half: Int, count: Int, unit: Int, rough: Int) {
  require p >= 2, 0 <= count <= 2 * half, divides(power(p, half), unit * rough - 1)
  claim divides(power(p, count), unit * (rough * (2 - unit * rough)) - 1)

  // The new error is minus the square of the old one.
  big.exponents_add(p, half, half)
  lower_power_divides(p, count, 2 * half, unit * (rough * (2 - unit * rough)) - 1)
}

// The inverse of a unit modulo p^count, by Fermat's little theorem and then Newton's method.
pub spec fn inverse_of(unit: Int, p: Int, count: Int) -> Int {
  opaque

  decreases max(count, 0)

  if count <= 1 { return power(unit, p - 2) }
  rough = inverse_of(unit, p, count - 1)
  rough * (2 - unit * rough)
}

pub proof fn inverse_inverts(unit: Int, p: Int, count: Int) {
  require is_prime(p), not divides(p, unit)
  decreases max(count, 0)
  claim divides(power(p, count), unit * inverse_of(unit, p, count) - 1)

  if count <= 1 {
    fermat.fermats_little_theorem(unit, p)
  } else {
    inverse_inverts(unit, p, count - 1)
  }
}
