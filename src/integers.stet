// Division and powers of integers, which need no prime.

import big { Division, Integer, power }
import ./lemmas/divisibility { divides }
import ./lemmas/fermat

// Divides by a number that is known not to be zero, and rounds down.
internal fn divide(n: Integer, divisor: Integer) -> Division {
  claim n.value() == result.quotient.value() * divisor.value() + result.remainder.value()
  claim if divisor.value() > 0 { 0 <= result.remainder.value() < divisor.value() }
  claim if divisor.value() > 0 {
    divides(divisor.value(), n.value() - result.remainder.value())
  }

  claim if divisor.value() > 0 {
    divides(divisor.value(), n.value()) == (result.remainder.value() == 0)
  }

  n.div_rem_floor(divisor) else panic("the divisor is never zero")
}

// Returns base^exponent modulo a number that fits an Int.
internal fn int_power_mod(base: Int, exponent: Int, modulus: Int) -> Int {
  require base >= 0, exponent >= 0, modulus >= 2

  claim 0 <= result < modulus and divides(modulus, power(base, exponent) - result)
  claim (result == 1) == divides(modulus, power(base, exponent) - 1)
  claim (result == modulus - 1) == divides(modulus, power(base, exponent) + 1)

  var product = 1, square = base, rest = exponent
  while rest > 0 {
    invariant 0 <= product < modulus and square >= 0 and rest >= 0
    invariant divides(modulus, power(base, exponent) - product * power(square, rest))

    proof fermat.square_and_multiply(product, square, rest, modulus)
    if rest % 2 == 1 { product = Int(i128(product) * square % modulus) }
    square = Int(i128(square) * square % modulus)
    rest /= 2
  }

  product
}

// Returns an integer that's congruent to base^exponent, modulo a number of any size. Unlike
// `big.pow_mod`, this isn't quadratic in the modulus's length.
internal fn big_power_mod(base: Integer, exponent: Size, modulus: Integer) -> Integer {
  proved require exponent >= 1 and modulus.value() >= 1
  claim divides(modulus.value(), power(base.value(), exponent) - result.value())

  if exponent == 1 { return copy base }

  split = if exponent % 2 == 1 { exponent - 1 } else { exponent / 2 }

  // allow(may-not-terminate): the exponent is halved at least every other time.
  part = big_power_mod(base, split, modulus)
  rest = if exponent % 2 == 1 { base } else { part }
  proof big.exponents_add(base.value(), split, exponent - split)
  proof divisibility.congruent_products(
    modulus.value(),
    power(base.value(), split),
    part.value(),
    power(base.value(), exponent - split),
    rest.value(),
  )
  divide(part.mul(rest), modulus).remainder
}
