// Arithmetic on integers, modulo the powers of a prime.

import big { Integer, Nat }
import ./integers { divide }
import ./prime { Prime }

// An integer that's written as factor^count * rest, where the factor doesn't divide `rest`.
internal data Factored { count: Int, rest: Integer }

internal fn prime_power(prime: Prime, exponent: Size) -> Integer {
  Integer.from_int(prime.value).pow(exponent)
}

// Returns the number from 0 to p^count - 1 that has the same `count` lowest digits as `n`.
internal fn low_digits(n: Integer, prime: Prime, count: Size) -> Integer {
  divide(n, prime_power(prime, count)).remainder
}

// Takes every factor of the prime out of `n`. Returns none for zero, which has no end of them.
internal fn factor_out(n: Integer, prime: Prime) -> Factored? {
  if n.is_zero() { return none }
  factor_out_by_squaring(n, Integer.from_int(prime.value))
}

// Squaring the factor clears a long run of zero digits in a few divisions.
fn factor_out_by_squaring(n: Integer, factor: Integer) -> Factored {
  first = divide(n, factor)
  if not first.remainder.is_zero() { return Factored { count: 0, rest: n } }

  pairs = factor_out_by_squaring(first.quotient, factor.mul(factor))
  last = divide(pairs.rest, factor)
  if last.remainder.is_zero() {
    return Factored { count: 2 * pairs.count + 2, rest: last.quotient }
  }

  Factored { count: 2 * pairs.count + 1, rest: pairs.rest }
}

// Returns the inverse of `unit` modulo p^count. The prime mustn't divide `unit`.
internal fn inverse(unit: Integer, prime: Prime, count: Size) -> Integer {
  require count >= 1

  modulus = prime_power(prime, count)
  reduced = divide(unit, modulus).remainder
  if count == 1 { return inverse_of_digit(reduced, prime) }

  // A step of Newton's method doubles the number of correct digits.
  rough = inverse(reduced, prime, (count + 1) / 2)
  divide(rough.mul(reduced.mul(rough).neg().add_int(2)), modulus).remainder
}

// Uses Fermat's little theorem.
fn inverse_of_digit(digit: Integer, prime: Prime) -> Integer {
  modulus = Integer.from_int(prime.value)
  exponent = Nat.from_u64(u64(prime.value - 2))
  found = big.pow_mod(digit.magnitude, exponent, modulus.magnitude) else panic("a prime isn't zero")
  found.to_integer()
}

// Returns the `count` digits of `n`, lowest first, where `n` is from 0 to p^count - 1.
internal fn to_digits(n: Integer, prime: Prime, count: Size) -> List<Int> {
  if count == 0 { return [] }
  if count == 1 {
    return [n.to_int() else panic("a digit is less than the prime")]
  }

  // Taking off one digit at a time would be quadratic.
  half = count / 2
  halves = divide(n, prime_power(prime, half))
  to_digits(halves.remainder, prime, half) + to_digits(halves.quotient, prime, count - half)
}

// Returns the digit of `n` that counts p^place.
internal fn digit_at(n: Integer, prime: Prime, place: Size) -> Int {
  high = divide(n, prime_power(prime, place)).quotient
  low_digits(high, prime, 1).to_int() else panic("a digit is less than the prime")
}
