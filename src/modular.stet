// Arithmetic on integers, modulo the powers of a prime.

import big { Integer, Nat, power }
import ./integers { divide }
import ./limit { check_digits }
import ./prime { Prime }
import ./lemmas/divisibility { divides }
import ./lemmas/fermat
import ./lemmas/inverses
import ./lemmas/valuation { order }

// An integer that's written as factor^count * rest, where the factor doesn't divide `rest`.
internal data Factored { count: Int, rest: Integer }

internal spec fn Factored.splits(self, n: Int, factor: Int) -> Bool {
  @count >= 0 and n == power(factor, @count) * @rest.value() and not divides(factor, @rest.value())
}

// Returns p^exponent, or panics if the exponent is beyond the limit on digits. Cutting an integer
// to a count of digits takes such a power, so most calls need no other check.
internal fn prime_power(prime: Prime, exponent: Size) -> Integer {
  claim result.value() == power(prime.value, exponent)

  check_digits(exponent)
  unchecked_prime_power(prime, exponent)
}

// The same, for a caller that checks the limit by its answer, and has longer steps on the way.
internal fn unchecked_prime_power(prime: Prime, exponent: Size) -> Integer {
  claim result.value() == power(prime.value, exponent)

  Integer.from_int(prime.value).pow(exponent)
}

// Whether `n` has at most `count` digits in base 2, and so in every base. A negative integer has no
// end of them. Unlike an exact test in base p, this needs no p^count, which may be too large to
// hold.
internal fn fits_in_any_base(n: Integer, count: Size) -> Bool {
  claim every prime: Prime {
    if result { 0 <= n.value() < power(prime.value, count) }
  } by {
    divisibility.powers_grow(2, big.bit_size(n.magnitude.value()), count)
    divisibility.two_has_least_powers(prime.value, count)
  }

  not n.negative and n.magnitude.bit_length() <= count
}

// Returns the number from 0 to p^count - 1 that has the same `count` lowest digits as `n`.
internal fn low_digits(n: Integer, prime: Prime, count: Size) -> Integer {
  claim 0 <= result.value() < power(prime.value, count)
  claim divides(power(prime.value, count), n.value() - result.value())

  if fits_in_any_base(n, count) { return n }
  divide(n, prime_power(prime, count)).remainder
}

// Takes every factor of the prime out of `n`. Returns none for zero, which has no end of them.
internal fn factor_out(n: Integer, prime: Prime) -> Factored? {
  claim (result is none) == (n.value() == 0)
  claim if result is some(factored) { factored.splits(n.value(), prime.value) }

  if n.is_zero() { return none }
  factor_out_by_squaring(n, Integer.from_int(prime.value))
}

// Returns how many factors of the prime `n` has, or none for zero.
internal inline fn valuation_of(n: Integer, prime: Prime) -> Int? {
  claim if result is some(zeros) {
    n.value() != 0 and zeros == order(prime.value, n.value())
  } else {
    n.value() == 0
  }

  factored = try factor_out(n, prime)
  proof valuation.order_of_split(prime.value, n.value(), factored.count, factored.rest.value())
  factored.count
}

// Squaring the factor clears a long run of zero digits in a few divisions.
fn factor_out_by_squaring(n: Integer, factor: Integer) -> Factored {
  proved require n.value() != 0 and factor.value() >= 2
  claim result.splits(n.value(), factor.value())

  first = divide(n, factor)
  if not first.remainder.is_zero() { return Factored { count: 0, rest: n } }

  // allow(may-not-terminate): the factor is squared each time, and soon exceeds `n`.
  pairs = factor_out_by_squaring(first.quotient, factor.mul(factor))
  proof power_of_square(factor.value(), pairs.count)
  last = divide(pairs.rest, factor)
  if last.remainder.is_zero() {
    proof if divides(factor.value(), last.quotient.value()) {
      times = divisibility.cofactor(factor.value(), last.quotient.value())
      divisibility.divides_multiple(factor.value() * factor.value(), pairs.rest.value(), times)
    }

    return Factored { count: 2 * pairs.count + 2, rest: last.quotient }
  }

  Factored { count: 2 * pairs.count + 1, rest: pairs.rest }
}

proof fn power_of_square(base: Int, n: Int) {
  require n >= 0
  claim power(base, 2 * n + 1) == base * power(base * base, n)
  claim power(base, 2 * n + 2) == base * base * power(base * base, n)

  if n > 0 { power_of_square(base, n - 1) }
}

// Returns the inverse of `unit` modulo p^count.
internal fn inverse(unit: Integer, prime: Prime, count: Size) -> Integer {
  require count >= 1
  proved require not divides(prime.value, unit.value())

  claim divides(power(prime.value, count), unit.value() * result.value() - 1)

  if unit.to_int() == 1 { return copy unit }
  if count == 1 { return inverse_mod_prime(unit, prime) }
  modulus = prime_power(prime, count)
  reduced = divide(unit, modulus).remainder

  // A step of Newton's method doubles the number of correct digits.
  // allow(may-not-terminate): the count is halved each time.
  rough = inverse(reduced, prime, (count + 1) / 2)
  refined = rough.mul(reduced.mul(rough).neg().add_int(2))
  found = divide(refined, modulus).remainder
  proof inverses.newton_doubles_inverse(
    prime.value,
    (count + 1) / 2,
    count,
    reduced.value(),
    rough.value(),
  )
  proof inverses.congruent_inverse(
    modulus.value(),
    reduced.value(),
    refined.value(),
    unit.value(),
    found.value(),
  )
  found
}

// Returns an integer that has the lowest `count` digits of n / unit.
internal fn divide_by_unit(n: Integer, unit: Integer, prime: Prime, count: Size) -> Integer {
  require count >= 1
  proved require not divides(prime.value, unit.value())

  claim divides(power(prime.value, count), n.value() - unit.value() * result.value())

  // A whole quotient is short, though the inverse isn't. Looking for one costs next to nothing if n
  // is far shorter than the inverse.
  if fits_in_any_base(n, count / 64) {
    whole = divide(n, unit)
    if whole.remainder.is_zero() { return whole.quotient }
  }

  n.mul(inverse(unit, prime, count))
}

// Uses Fermat's little theorem.
fn inverse_mod_prime(unit: Integer, prime: Prime) -> Integer {
  proved require not divides(prime.value, unit.value())
  claim divides(prime.value, unit.value() * result.value() - 1)

  modulus = Integer.from_int(prime.value)
  digit = divide(unit, modulus).remainder
  exponent = Nat.from_u64(u64(prime.value - 2))
  raised =
    big.pow_mod(digit.magnitude, exponent, modulus.magnitude) else panic("a prime isn't zero")
  proof fermat.fermats_little_theorem(digit.value(), prime.value)
  raised.to_integer()
}

// The integer that has these digits in base p, lowest first.
pub spec fn digits_value(digits: [Int], p: Int) -> Int {
  if digits.size == 0 { 0 } else { digits[0] + p * digits_value(digits[1..], p) }
}

proof fn joined_digits(low: [Int], high: [Int], p: Int) {
  claim digits_value(low + high, p)
    == digits_value(low, p) + power(p, low.size) * digits_value(high, p)

  if low.size > 0 { joined_digits(low[1..], high, p) }
}

// Returns the `count` digits of `n`, lowest first, where `n` is from 0 to p^count - 1.
internal fn to_digits(n: Integer, prime: Prime, count: Size) -> List<Int> {
  proved require 0 <= n.value() < power(prime.value, count)
  claim result.size == count and digits_value(result, prime.value) == n.value()
  claim every digit in result { 0 <= digit < prime.value }

  if count == 0 { return [] }
  if count == 1 {
    return [n.to_int() else panic("a digit is less than the prime")]
  }

  // Taking off one digit at a time would be quadratic.
  half = count / 2
  halves = divide(n, prime_power(prime, half))
  proof big.exponents_add(prime.value, half, count - half)

  // allow(may-not-terminate): the count is halved each time.
  low = to_digits(halves.remainder, prime, half)
  high = to_digits(halves.quotient, prime, count - half)
  proof joined_digits(low, high, prime.value)
  low + high
}

// Returns the digit of `n` that counts p^place.
internal fn digit_at(n: Integer, prime: Prime, place: Size) -> Int {
  claim if n.value() >= 0 {
    result == n.value() / power(prime.value, place) % prime.value
  }

  if fits_in_any_base(n, place) { return 0 }
  high = divide(n, prime_power(prime, place)).quotient
  low_digits(high, prime, 1).to_int() else panic("a digit is less than the prime")
}
