// How many times a prime divides an integer, for claims and proofs. Nothing here runs.

import big { power }
import ./divisibility { cofactor, divides, divides_sum }

pub spec fn is_prime(p: Int) -> Bool {
  opaque

  claim if result { p >= 2 }

  p >= 2 and every divisor in 2..p { p % divisor != 0 }
}

// How many times p divides n. It means nothing for zero.
pub spec fn order(p: Int, n: Int) -> Int {
  opaque

  decreases max(n, -n)
  claim result >= 0

  if p < 2 or n == 0 or n % p != 0 { 0 } else { 1 + order(p, n / p) }
}

// What's left of n without its factors of p.
pub spec fn unit_part(p: Int, n: Int) -> Int {
  opaque

  decreases max(n, -n)

  if p < 2 or n == 0 or n % p != 0 { n } else { unit_part(p, n / p) }
}

pub proof fn splits_by_order(p: Int, n: Int) {
  require p >= 2, n != 0
  decreases max(n, -n)
  claim n == power(p, order(p, n)) * unit_part(p, n) and not divides(p, unit_part(p, n))

  if n % p == 0 { splits_by_order(p, n / p) }
}

pub proof fn order_of_split(p: Int, n: Int, count: Int, rest: Int) {
  require p >= 2, count >= 0, n == power(p, count) * rest, not divides(p, rest)
  decreases count
  claim n != 0 and order(p, n) == count

  if count > 0 {
    lower = power(p, count - 1) * rest
    order_of_split(p, lower, count - 1, rest)
  }
}

pub proof fn order_of_power(p: Int, count: Int) {
  require p >= 2
  claim order(p, power(p, count)) == max(count, 0)
}

proof fn euclids_lemma_for_digit(p: Int, digit: Int, n: Int) {
  require is_prime(p), 0 < digit < p, divides(p, digit * n)
  decreases digit
  claim divides(p, n)

  // p % digit is a smaller digit with the same property, and isn't zero since p is prime.
  if digit > 1 { euclids_lemma_for_digit(p, p % digit, n) }
}

pub proof fn euclids_lemma(p: Int, a: Int, b: Int) {
  require is_prime(p), divides(p, a * b), not divides(p, a)
  claim divides(p, b)

  if a % p > 0 {
    euclids_lemma_for_digit(p, a % p, b)
  } else {
    euclids_lemma_for_digit(p, -(a % p), b)
  }
}

pub proof fn product_of_units(p: Int, a: Int, b: Int) {
  require is_prime(p)
  claim divides(p, a) or divides(p, b) or not divides(p, a * b)

  if divides(p, a * b) and not divides(p, a) { euclids_lemma(p, a, b) }
}

pub proof fn order_of_product(p: Int, a: Int, b: Int) {
  require is_prime(p)
  claim (a * b == 0) == (a == 0 or b == 0)
  claim a * b == 0 or order(p, a * b) == order(p, a) + order(p, b)

  if a != 0 and b != 0 {
    // Each is a power of p times a unit, and a product of units is a unit.
    splits_by_order(p, a)
    splits_by_order(p, b)
    rest = unit_part(p, a) * unit_part(p, b)
    if divides(p, rest) { euclids_lemma(p, unit_part(p, a), unit_part(p, b)) }
    big.exponents_add(p, order(p, a), order(p, b))
    order_of_split(p, a * b, order(p, a) + order(p, b), rest)
  }
}

pub proof fn power_divides_by_order(p: Int, n: Int, count: Int) {
  require is_prime(p)
  claim divides(power(p, count), n) == (n == 0 or order(p, n) >= count)

  if n == 0 or count <= 0 { return }
  if order(p, n) >= count {
    splits_by_order(p, n)
  } else {
    order_of_power(p, count)
    order_of_product(p, power(p, count), cofactor(power(p, count), n))
  }
}

// A sum of two products has at least as many factors of p as the one with fewer.
pub proof fn order_of_sum(p: Int, sum: Int, a: Int, b: Int, c: Int, d: Int, count: Int) {
  require is_prime(p), sum == a * b + c * d
  require a == 0 or b == 0 or order(p, a) + order(p, b) >= count
  require c == 0 or d == 0 or order(p, c) + order(p, d) >= count
  claim sum == 0 or order(p, sum) >= count

  order_of_product(p, a, b)
  order_of_product(p, c, d)

  // p^count divides both products, and so their sum.
  power_divides_by_order(p, a * b, count)
  power_divides_by_order(p, c * d, count)
  divides_sum(power(p, count), a * b, c * d)
}
