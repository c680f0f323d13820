// Divisibility, for claims and proofs. Nothing here runs.

import big { power }

// An integer of any size. In a claim, `every n: Int` covers only 64 bits.
pub spec data Whole { value: Int }

pub spec fn divides(divisor: Int, n: Int) -> Bool {
  opaque
  divisor > 0 and n % divisor == 0
}

pub spec fn cofactor(divisor: Int, n: Int) -> Int {
  opaque

  claim if divides(divisor, n) { divisor > 0 and n == divisor * result }

  if divisor > 0 { n / divisor } else { 0 }
}

pub proof fn divides_multiple(divisor: Int, n: Int, times: Int) {
  require divisor > 0, n == divisor * times
  claim divides(divisor, n)
}

pub proof fn divides_sum(divisor: Int, a: Int, b: Int) {
  require divides(divisor, a), divides(divisor, b)
  claim divides(divisor, a + b) and divides(divisor, a - b)
}

pub proof fn divides_product(divisor: Int, n: Int, factor: Int) {
  require divides(divisor, n)
  claim divides(divisor, n * factor)
}

pub proof fn congruent_products(modulus: Int, a: Int, new_a: Int, b: Int, new_b: Int) {
  require divides(modulus, a - new_a), divides(modulus, b - new_b)
  claim divides(modulus, a * b - new_a * new_b)
}

pub proof fn small_multiple_is_zero(divisor: Int, n: Int) {
  require -divisor < n < divisor
  claim divides(divisor, n) == (n == 0)
}

pub proof fn powers_grow(p: Int, low: Int, high: Int) {
  require p >= 2
  claim low > high or power(p, low) <= power(p, high)
}

pub proof fn two_has_least_powers(p: Int, count: Int) {
  require p >= 2
  claim power(2, count) <= power(p, count)

  if count > 0 { two_has_least_powers(p, count - 1) }
}

pub proof fn lower_power_divides(p: Int, low: Int, high: Int, n: Int) {
  require p >= 2, 0 <= low <= high, divides(power(p, high), n)
  claim divides(power(p, low), n)
}

// The same, for exponents of any sign.
pub proof fn fewer_factors(p: Int, high: Int, low: Int, n: Int) {
  require p >= 2, low <= high, divides(power(p, high), n)
  claim divides(power(p, low), n)

  if low > 0 { lower_power_divides(p, low, high, n) }
}

pub proof fn factors_add(p: Int, m: Int, a: Int, n: Int, b: Int) {
  require p >= 2, divides(power(p, m), a), divides(power(p, n), b)
  claim divides(power(p, m + n), a * b)

  big.exponents_add(p, max(m, 0), max(n, 0))
  divides_multiple(
    power(p, max(m, 0) + max(n, 0)),
    a * b,
    cofactor(power(p, m), a) * cofactor(power(p, n), b),
  )
  fewer_factors(p, max(m, 0) + max(n, 0), m + n, a * b)
}

pub proof fn cancel_factors(p: Int, count: Int, n: Int, canceled: Int) {
  require p >= 2,
    count >= 0,
    canceled >= 0,
    divides(power(p, count + canceled), n * power(p, canceled))
  claim divides(power(p, count), n)

  big.exponents_add(p, count, canceled)
  divides_multiple(power(p, count), n, cofactor(power(p, count + canceled), n * power(p, canceled)))
}

pub proof fn congruent_divides(divisor: Int, a: Int, b: Int) {
  require divides(divisor, a - b)
  claim divides(divisor, a) == divides(divisor, b)
}

// A step of Horner's rule keeps a congruence.
pub proof fn congruent_step(
  modulus: Int,
  x: Int,
  high: Int,
  new_high: Int,
  low: Int,
  new_low: Int,
  reduced: Int,
) {
  require divides(modulus, high - new_high),
    divides(modulus, low - new_low),
    divides(modulus, new_high * x + new_low - reduced)
  claim divides(modulus, low + x * high - reduced)
}

pub proof fn congruent_unit(p: Int, count: Int, unit: Int, reduced: Int) {
  require p >= 2, count >= 1, not divides(p, unit), divides(power(p, count), unit - reduced)
  claim not divides(p, reduced)

  if divides(p, reduced) { divides_sum(p, unit - reduced, reduced) }
}
