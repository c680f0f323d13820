// Finds the roots of a polynomial modulo a prime, without trying each digit.

part roots_mod_prime_proofs

import big { power }
import ./integers { int_power_mod }
import ./prime { Prime }
import ./lemmas/divisibility { divides, divides_product, divides_sum }
import ./lemmas/fermat
import ./lemmas/polynomial_products { cleared, convolution, term }
import ./lemmas/ratio { Ratio }
import ./lemmas/valuation { is_prime }

// Here a polynomial is a list of digits, with the constant first and no zero at the end.
internal spec fn is_trimmed(f: [Int], p: Int) -> Bool {
  (f.size == 0 or f[f.size - 1] != 0) and every digit in f { 0 <= digit < p }
}

// f(x), by Horner's rule, without the coefficients below `from`.
internal spec fn value(f: [Int], x: Int, from: Int) -> Int {
  decreases max(f.size - from, 0)

  if from >= f.size { 0 } else { term(f, from) + x * value(f, x, from + 1) }
}

spec fn has_value(f: [Int], x: Int, exact: Int, p: Int) -> Bool {
  divides(p, exact - value(f, x, 0))
}

internal spec fn is_root(f: [Int], x: Int, p: Int) -> Bool { divides(p, value(f, x, 0)) }

internal spec fn are_rising_digits(digits: [Int], p: Int) -> Bool {
  every later in 0..digits.size {
    0 <= digits[later] < p and every at in 0..later { digits[at] < digits[later] }
  }
}

// Returns the digits at which `f` is zero modulo the prime, lowest first.
internal fn roots_mod_prime(f: [Int], prime: Prime) -> List<Int> {
  spec p = prime.value

  proved require f.size > 0 and is_trimmed(f, p)
  claim every x in 0..p {
    if is_root(f, x, p) { result.has(x) }
  }

  claim are_rising_digits(result, p)

  var digits = split(f, 0, prime.value)
  digits.sort()
  digits.dedup()  // In base 2, the values 1 and -1 are the same.
  digits
}

// This is the method of Cantor and Zassenhaus. At every digit x but -offset, (x + offset)^(p/2) is
// 1 or -1, and about half give each. So that sorts the roots into three factors.
fn split(f: [Int], offset: Int, p: Int) -> List<Int> {
  proved require is_prime(p) and f.size > 0 and is_trimmed(f, p) and 0 <= offset < p
  claim every x in 0..p {
    if is_root(f, x, p) { result.has(x) }
  }

  claim every digit in result { 0 <= digit < p }

  if f.size == 1 { return [] }
  if f.size == 2 {
    per_slope = int_power_mod(f[1], p - 2, p)
    root = times(p - f[0], per_slope, p)
    prove every x in 0..p {
      if is_root(f, x, p) { x == root }
    } by {
      line_has_one_root(f, p, per_slope, root, x)
    }

    return [root]
  }

  // A power of x only adds the root 0, and may be most of the degree.
  lowest = f.find_where(digit => digit != 0) else panic("the leading digit isn't zero")
  if lowest > 0 {
    prove every x in 1..p {
      if is_root(f, x, p) { is_root(f[lowest..], x, p) }
    } by {
      low_zeros_add_no_root(f, p, x, lowest)
    }

    // allow(may-not-terminate): at worst, each root is parted from the rest when it's -offset.
    return [0] + split(f[lowest..], offset, p)
  }

  line = [offset, 1]
  sign = raised(line, p / 2, f, p)
  (below, above) = (difference(sign, [1], p), difference(sign, [-1], p))
  zeros = common_factor(f, line, p)
  ones = common_factor(f, below, p)
  minus_ones = common_factor(f, above, p)
  prove every x in 0..p {
    if is_root(f, x, p) {
      is_root(zeros, x, p) or is_root(ones, x, p) or is_root(minus_ones, x, p)
    }
  } by {
    exact = power(value(line, x, 0), p / 2)
    half_power_is_sign(value(line, x, 0), p)
    constant_subtracts(sign, exact, 1, below, p, x)
    constant_subtracts(sign, exact, -1, above, p, x)
  }

  next = (offset + 1) % p
  split(zeros, next, p) + split(ones, next, p) + split(minus_ones, next, p)
}

// Returns base^exponent, modulo `f`.
fn raised(base: [Int], exponent: Int, f: [Int], p: Int) -> List<Int> {
  proved require p >= 2 and exponent >= 0
  claim every x in 0..p {
    if is_root(f, x, p) { has_value(result, x, power(value(base, x, 0), exponent), p) }
  }

  if exponent == 0 { return [1] }

  // allow(may-not-terminate): the exponent is halved each time.
  half = raised(base, exponent / 2, f, p)
  square = product(half, half, p)
  prove every x in 0..p {
    if is_root(f, x, p) {
      has_value(square, x, power(value(base, x, 0), exponent - exponent % 2), p)
    }
  } by {
    exact = power(value(base, x, 0), exponent / 2)
    big.exponents_add(value(base, x, 0), exponent / 2, exponent / 2)
    divisibility.congruent_products(p, exact, value(half, x, 0), exact, value(half, x, 0))
  }

  if exponent % 2 == 0 { return remainder(square, f, p) }

  whole = product(square, base, p)
  prove every x in 0..p {
    if is_root(f, x, p) { has_value(whole, x, power(value(base, x, 0), exponent), p) }
  } by {
    factor = value(base, x, 0)
    divisibility.congruent_step(
      p,
      factor,
      power(factor, exponent - 1),
      value(square, x, 0),
      0,
      0,
      value(whole, x, 0),
    )
  }

  remainder(whole, f, p)
}

// Returns a greatest common divisor, by Euclid's algorithm.
fn common_factor(f: [Int], g: [Int], p: Int) -> List<Int> {
  proved require p >= 2 and f.size > 0 and is_trimmed(f, p) and is_trimmed(g, p)
  claim result.size > 0 and is_trimmed(result, p)
  claim every x in 0..p {
    if is_root(f, x, p) and is_root(g, x, p) { is_root(result, x, p) }
  }

  var high = copy f, low = copy g
  while not low.is_empty() {
    invariant every x in 0..p {
      if is_root(f, x, p) and is_root(g, x, p) { is_root(high, x, p) and is_root(low, x, p) }
    }

    rest = remainder(high, low, p)
    high = replace(edit low, rest)
  }

  high
}

fn remainder(f: [Int], divisor: [Int], p: Int) -> List<Int> {
  proved require p >= 2
  claim is_trimmed(result, p)
  claim every x in 0..p {
    if is_root(divisor, x, p) { has_value(result, x, value(f, x, 0), p) }
  }

  difference(f, product(quotient(f, divisor, p), divisor, p), p)
}

fn quotient(f: [Int], divisor: [Int], p: Int) -> List<Int> {
  degree = divisor.size - 1
  per_leading = int_power_mod(divisor[degree], p - 2, p)
  var found = List.filled(max(f.size - degree, 0), 0)
  for at in reverse 0..found.size {
    missing = f[at + degree] - product_term(found, divisor, at + degree, p)
    found[at] = times(missing.floor_mod(p), per_leading, p)
  }

  found
}

fn difference(f: [Int], g: [Int], p: Int) -> List<Int> {
  proved require p >= 2
  claim is_trimmed(result, p)
  claim every x in 0..p { has_value(result, x, value(f, x, 0) - value(g, x, 0), p) } by {
    values_subtract(f, g, result, p, x, 0)
  }

  var terms = List.filled_by(
    max(f.size, g.size),
    at => ((f.get(at) else 0) - (g.get(at) else 0)).floor_mod(p),
  )
  while terms.last() == 0 { _ = terms.pop() }

  terms
}

fn product(f: [Int], g: [Int], p: Int) -> List<Int> {
  proved require p >= 2
  claim every x in 0..p { has_value(result, x, value(f, x, 0) * value(g, x, 0), p) } by {
    if f.size > 0 and g.size > 0 { product_has_value(f, g, result, p, x) }
  }

  if f.is_empty() or g.is_empty() { return [] }
  List.filled_by(f.size + g.size - 1, degree => product_term(f, g, degree, p))
}

// Returns the coefficient of x^degree in the product.
fn product_term(f: [Int], g: [Int], degree: Int, p: Int) -> Int {
  proved require p >= 2
  claim divides(p, convolution(f, g, degree, 0) - result)

  first = max(degree + 1 - g.size, 0)
  end = min(degree + 1, f.size)
  proof polynomial_products.low_terms_add_nothing(f, g, degree, first)
  proof polynomial_products.high_terms_add_nothing(f, g, degree, max(first, end))

  // Keeping the sum below p^2 leaves room for the next term, and saves dividing each time.
  square = i128(p) * p
  var sum = i128(0)
  for at in reverse first..end {
    invariant divides(p, convolution(f, g, degree, at) - sum)

    sum += i128(f[at]) * g[degree - at]
    if sum >= square { sum -= square }
  }

  Int(sum % p)
}

fn times(a: Int, b: Int, p: Int) -> Int { Int(i128(a) * b % p) }
