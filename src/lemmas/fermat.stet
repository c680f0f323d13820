// Powers modulo a number, and Fermat's little theorem, for claims and proofs. Nothing here runs.

import big { power }
import ./divisibility { divides, divides_product, divides_sum }
import ./valuation { euclids_lemma, is_prime }

pub proof fn power_of_power(base: Int, m: Int, n: Int) {
  require m >= 0, n >= 0
  decreases n
  claim power(power(base, m), n) == power(base, m * n)

  if n > 0 {
    power_of_power(base, m, n - 1)
    big.exponents_add(base, m, m * (n - 1))
  }
}

pub proof fn congruent_powers(modulus: Int, a: Int, b: Int, n: Int) {
  require divides(modulus, a - b)
  decreases max(n, 0)
  claim divides(modulus, power(a, n) - power(b, n))

  if n > 0 { congruent_powers(modulus, a, b, n - 1) }
}

// One step of raising to a power, from the exponent's lowest bit up.
pub proof fn square_and_multiply(product: Int, square: Int, rest: Int, modulus: Int) {
  spec next_product = if rest % 2 == 1 { product * square % modulus } else { product }
  spec next_square = square * square % modulus

  require rest >= 0, modulus >= 1

  claim divides(
    modulus,
    product * power(square, rest) - next_product * power(next_square, rest / 2),
  )

  factor = if rest % 2 == 1 { product * square } else { product }
  power_of_power(square, 2, rest / 2)
  congruent_powers(modulus, square * square, next_square, rest / 2)
  divisibility.congruent_products(
    modulus,
    factor,
    next_product,
    power(square * square, rest / 2),
    power(next_square, rest / 2),
  )
}

// The binomial coefficient, from Pascal's triangle.
spec fn choose(n: Int, k: Int) -> Int {
  decreases max(n, 0)

  if k == 0 { 1 } else if n <= 0 or k < 0 { 0 } else { choose(n - 1, k - 1) + choose(n - 1, k) }
}

proof fn edge_of_triangle(n: Int) {
  require n >= 0
  claim choose(n, n) == 1

  beyond_triangle(n - 1, n)
  if n > 0 { edge_of_triangle(n - 1) }
}

proof fn beyond_triangle(n: Int, k: Int) {
  require k > n
  decreases max(n, 0)
  claim k == 0 or choose(n, k) == 0

  if n > 0 {
    beyond_triangle(n - 1, k - 1)
    beyond_triangle(n - 1, k)
  }
}

proof fn choose_absorbs(n: Int, k: Int) {
  require n >= 1
  decreases n
  claim k * choose(n, k) == n * choose(n - 1, k - 1)

  if n > 1 {
    choose_absorbs(n - 1, k - 1)
    choose_absorbs(n - 1, k)
  }
}

// The terms of (1 + a)^n up to the one with a^last.
spec fn binomial_sum(a: Int, n: Int, last: Int) -> Int {
  decreases max(last + 1, 0)

  if last < 0 {
    0
  } else {
    binomial_sum(a, n, last - 1) + choose(n, last) * power(a, last)
  }
}

proof fn next_binomial_sum(a: Int, n: Int, last: Int) {
  require n >= 0, last >= 0
  decreases last
  claim binomial_sum(a, n + 1, last) == binomial_sum(a, n, last) + a * binomial_sum(a, n, last - 1)

  if last > 0 { next_binomial_sum(a, n, last - 1) }
}

proof fn binomial_theorem(a: Int, n: Int) {
  require n >= 0
  decreases n
  claim power(1 + a, n) == binomial_sum(a, n, n)

  if n > 0 {
    binomial_theorem(a, n - 1)
    next_binomial_sum(a, n - 1, n)
    beyond_triangle(n - 1, n)
  }
}

proof fn middle_terms_vanish(a: Int, p: Int, last: Int) {
  require is_prime(p), 0 <= last < p
  decreases last
  claim divides(p, binomial_sum(a, p, last) - 1)

  if last > 0 {
    middle_terms_vanish(a, p, last - 1)
    choose_absorbs(p, last)
    euclids_lemma(p, last, choose(p, last))
  }
}

proof fn prime_power_keeps_digit(a: Int, p: Int) {
  require is_prime(p)
  decreases max(a, -a)
  claim divides(p, power(a, p) - a)

  if a == 0 { return }

  // (1 + b)^p is congruent to 1 + b^p, which leads from zero to any number in either direction.
  b = if a > 0 { a - 1 } else { a }
  nearer = if a > 0 { a - 1 } else { a + 1 }
  prime_power_keeps_digit(nearer, p)
  binomial_theorem(b, p)
  edge_of_triangle(p)
  middle_terms_vanish(b, p, p - 1)
}

pub proof fn fermats_little_theorem(a: Int, p: Int) {
  require is_prime(p), not divides(p, a)
  claim divides(p, power(a, p - 1) - 1)

  prime_power_keeps_digit(a, p)
  euclids_lemma(p, a, power(a, p - 1) - 1)
}

// Modulo a prime, 1 has no square roots but 1 and -1.
pub proof fn square_root_of_one(a: Int, half: Int, p: Int) {
  require is_prime(p), half >= 0, divides(p, power(a, 2 * half) - 1)
  claim divides(p, power(a, half) - 1) or divides(p, power(a, half) + 1)

  root = power(a, half)
  big.exponents_add(a, half, half)
  if not divides(p, root - 1) { euclids_lemma(p, root - 1, root + 1) }
}
