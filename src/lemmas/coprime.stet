// Numbers that have no common factor, for claims and proofs. Nothing here runs.

import big { power }
import ./divisibility { cofactor, divides, divides_multiple, divides_product, divides_sum }
import ./ratio { Ratio, cross }
import ./valuation { is_prime }

// Whether no number above 1 divides both parts. The bottom may be negative.
pub spec fn is_reduced(exact: Ratio) -> Bool {
  opaque

  exact.bottom != 0 and every divisor in 2..=max(exact.bottom, -exact.bottom) {
    not (divides(divisor, exact.top) and divides(divisor, exact.bottom))
  }
}

pub proof fn reduced_by_bezout(exact: Ratio, x: Int, y: Int) {
  require exact.bottom != 0, exact.top * x + exact.bottom * y == 1
  claim is_reduced(exact)

  prove every divisor in 2..=max(exact.bottom, -exact.bottom) {
    not (divides(divisor, exact.top) and divides(divisor, exact.bottom))
  } by {
    if divides(divisor, exact.top) and divides(divisor, exact.bottom) {
      divides_product(divisor, exact.top, x)
      divides_sum(divisor, exact.top * x, exact.bottom * y)
    }
  }
}

// Two integers, with which a claim says that a combination of two others exists.
pub spec data Weights { x: Int, y: Int }

// Euclid's algorithm, which gives the weights that make the greatest common divisor.
pub spec fn bezout(a: Int, b: Int) -> Weights {
  opaque

  decreases max(b, -b)

  if b == 0 {
    return Weights { x: if a < 0 { -1 } else { 1 }, y: 0 }
  }

  next = bezout(b, a % b)
  Weights { x: next.y, y: next.x - a / b * next.y }
}

pub spec fn gcd(a: Int, b: Int) -> Int { a * bezout(a, b).x + b * bezout(a, b).y }

pub proof fn gcd_step(a: Int, b: Int) {
  claim gcd(a, b) == if b == 0 { max(a, -a) } else { gcd(b, a % b) }
}

pub proof fn gcd_divides_both(a: Int, b: Int) {
  require a != 0 or b != 0
  decreases max(b, -b)
  claim divides(gcd(a, b), a) and divides(gcd(a, b), b)

  if b == 0 { return }

  gcd_divides_both(b, a % b)
}

pub proof fn reduced_has_bezout(exact: Ratio) {
  require is_reduced(exact)
  claim exact.bottom != 0 and gcd(exact.top, exact.bottom) == 1

  gcd_divides_both(exact.top, exact.bottom)
}

pub proof fn negating_keeps_reduced(exact: Ratio) {
  require is_reduced(exact)
  claim is_reduced(Ratio { top: -exact.top, bottom: -exact.bottom })
}

// Dividing by the greatest common divisor leaves no common factor.
pub proof fn canceling_reduces(a: Int, b: Int, rest: Ratio) {
  require b != 0, a == rest.top * gcd(a, b), b == rest.bottom * gcd(a, b)
  claim is_reduced(rest)

  weights = bezout(a, b)
  reduced_by_bezout(rest, weights.x, weights.y)
}

proof fn reduced_bottom_is_least(a: Ratio, b: Ratio) {
  require is_reduced(a), a.bottom >= 1, b.bottom >= 1, cross(a, b) == 0
  claim a.bottom <= b.bottom

  reduced_has_bezout(a)
  weights = bezout(a.top, a.bottom)
  prove b.bottom == a.bottom * (b.top * weights.x + b.bottom * weights.y)
}

pub proof fn reduced_form_is_unique(a: Ratio, b: Ratio) {
  require is_reduced(a), is_reduced(b), a.bottom >= 1, b.bottom >= 1, cross(a, b) == 0
  claim a == b

  reduced_bottom_is_least(a, b)
  reduced_bottom_is_least(b, a)
}

// A divisor of a power of p is 1, unless p divides it.
proof fn divisor_of_power(divisor: Int, p: Int, count: Int) {
  require is_prime(p), divides(divisor, power(p, count)), not divides(p, divisor)
  decreases max(count, 0)
  claim divisor == 1

  if count <= 0 { return }
  times = cofactor(divisor, power(p, count))
  divides_multiple(p, divisor * times, power(p, count - 1))
  valuation.euclids_lemma(p, divisor, times)
  divides_multiple(divisor, power(p, count - 1), cofactor(p, times))
  divisor_of_power(divisor, p, count - 1)
}

// If the parts combine to a power of p, then only p could divide both.
pub proof fn reduced_by_power(exact: Ratio, x: Int, y: Int, p: Int, count: Int) {
  require is_prime(p), exact.bottom != 0, exact.top * x + exact.bottom * y == power(p, count)
  require not (divides(p, exact.top) and divides(p, exact.bottom))
  claim is_reduced(exact)

  common = gcd(exact.top, exact.bottom)
  gcd_divides_both(exact.top, exact.bottom)
  divides_product(common, exact.top, x)
  if divides(p, common) {
    divides_product(p, common, cofactor(common, exact.top))
    divides_product(p, common, cofactor(common, exact.bottom))
  }

  divisor_of_power(common, p, count)
  reduced_by_bezout(exact, bezout(exact.top, exact.bottom).x, bezout(exact.top, exact.bottom).y)
}
