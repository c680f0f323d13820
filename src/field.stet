// Finds the roots of a polynomial modulo a prime, without trying each digit.

import ./prime { Prime, pow_mod }

// Here a polynomial is a list of digits, with the constant first and no zero at the end.

// Returns the digits at which `f` is zero modulo the prime, lowest first.
internal fn roots_mod_prime(f: [Int], prime: Prime) -> List<Int> {
  require not f.is_empty()

  var digits = split(f, 0, prime.value)
  digits.sort()
  digits.dedup()  // In base 2, the values 1 and -1 are the same.
  digits
}

// This is the method of Cantor and Zassenhaus. At every digit x but -offset, (x + offset)^(p/2) is
// 1 or -1, and about half give each. So that sorts the roots into three factors.
fn split(f: [Int], offset: Int, p: Int) -> List<Int> {
  if f.size == 1 { return [] }
  if f.size == 2 { return [times(p - f[0], pow_mod(f[1], p - 2, p), p)] }

  line = [offset, 1]
  sign = raised(line, p / 2, f, p)
  next = (offset + 1) % p

  // allow(may-not-terminate): at worst, each root is parted from the rest when it's -offset.
  split(common_factor(f, line, p), next, p)
    + split(common_factor(f, difference(sign, [1], p), p), next, p)
    + split(common_factor(f, difference(sign, [p - 1], p), p), next, p)
}

// Returns base^exponent, modulo `f`.
fn raised(base: [Int], exponent: Int, f: [Int], p: Int) -> List<Int> {
  if exponent == 0 { return [1] }

  // allow(may-not-terminate): the exponent is halved each time.
  half = raised(base, exponent / 2, f, p)
  square = product(half, half, p)
  remainder(if exponent % 2 == 0 { square } else { product(square, base, p) }, f, p)
}

// Returns a greatest common divisor, by Euclid's algorithm.
fn common_factor(f: [Int], g: [Int], p: Int) -> List<Int> {
  var high = copy f, low = copy g
  while not low.is_empty() {
    rest = remainder(high, low, p)
    high = replace(edit low, rest)
  }

  high
}

fn remainder(f: [Int], divisor: [Int], p: Int) -> List<Int> {
  difference(f, product(quotient(f, divisor, p), divisor, p), p)
}

fn quotient(f: [Int], divisor: [Int], p: Int) -> List<Int> {
  degree = divisor.size - 1
  per_leading = pow_mod(divisor[degree], p - 2, p)
  var found = List.filled(max(f.size - degree, 0), 0)
  for at in reverse 0..found.size {
    missing = f[at + degree] - product_term(found, divisor, at + degree, p)
    found[at] = times(missing.floor_mod(p), per_leading, p)
  }

  found
}

fn difference(f: [Int], g: [Int], p: Int) -> List<Int> {
  var terms = List.filled_by(
    max(f.size, g.size),
    at => ((f.get(at) else 0) - (g.get(at) else 0)).floor_mod(p),
  )
  while terms.last() == 0 { _ = terms.pop() }

  terms
}

fn product(f: [Int], g: [Int], p: Int) -> List<Int> {
  if f.is_empty() or g.is_empty() { return [] }
  List.filled_by(f.size + g.size - 1, degree => product_term(f, g, degree, p))
}

// Returns the coefficient of x^degree in the product.
fn product_term(f: [Int], g: [Int], degree: Int, p: Int) -> Int {
  // Keeping the sum below p^2 leaves room for the next term, and saves dividing each time.
  square = i128(p) * p
  var sum = i128(0)
  for at in max(degree + 1 - g.size, 0)..min(degree + 1, f.size) {
    sum += i128(f[at]) * g[degree - at]
    if sum >= square { sum -= square }
  }

  Int(sum % p)
}

fn times(a: Int, b: Int, p: Int) -> Int { Int(i128(a) * b % p) }
