// The limits on a fraction that's to be recovered.

import big { Integer, power }
import ./fraction { Fraction }
import ./limit { check_product, widened }
import ./modular { prime_power }
import ./prime { Prime }
import ./lemmas/ratio { Ratio }

// The fractions a/b with -numerator <= a <= numerator and 1 <= b <= denominator.
pub type Bounds { pub readonly numerator: Integer, pub readonly denominator: Integer }
  claim @numerator.value() >= 1 and @denominator.value() >= 1

pub spec fn Bounds.allow(self, exact: Ratio) -> Bool {
  -@numerator.value() <= exact.top <= @numerator.value()
    and 1 <= exact.bottom <= @denominator.value()
}

// Whether this many digits in base p are enough to tell apart the fractions within the bounds.
pub spec fn Bounds.are_told_apart(self, p: Int, digits: Int) -> Bool {
  power(p, digits) > 2 * @numerator.value() * @denominator.value()
}

pub data InvalidBounds {}

pub InvalidBounds is Shown {
  fn text(self) -> Text {
    "the bounds on a numerator and a denominator must be at least 1"
  }
}

// Takes the largest numerator, ignoring its sign, and the largest denominator.
pub fn Bounds.new(numerator: Int, denominator: Int) -> Bounds fails InvalidBounds {
  claim fails == (numerator < 1 or denominator < 1)
  claim if succeeds {
    result.numerator.value() == numerator and result.denominator.value() == denominator
  }

  Bounds.from_integers(Integer.from_int(numerator), Integer.from_int(denominator))
}

// The same as `new`, for numbers of any size.
pub fn Bounds.from_integers(take numerator: Integer, take denominator: Integer) -> Bounds
    fails InvalidBounds {
  claim fails == ((old numerator).value() < 1 or (old denominator).value() < 1)
  claim if succeeds {
    result.numerator == old numerator and result.denominator == old denominator
  }

  if numerator.sign() <= 0 or denominator.sign() <= 0 { fail InvalidBounds {} }
  Bounds { numerator, denominator }
}

// Returns true if the fraction is within these bounds.
pub fn Bounds.has(self, fraction: Fraction) -> Bool {
  claim result == @allow(fraction.value())

  fraction.numerator.abs().compare(@numerator) <= 0
    and fraction.denominator.compare(@denominator) <= 0
}

// Returns the least n for which p^n > 2 * numerator * denominator. A result whose precision or
// digit count is at least n has enough digits to recover a fraction within these bounds.
pub fn Bounds.digits_needed(self, prime: Prime) -> Int {
  spec p = prime.value

  claim power(p, result - 1) <= 2 * @numerator.value() * @denominator.value() < power(p, result)

  // The product is kept whole, so it's checked with a count that would cut nothing in any base.
  doubled = @denominator.mul_int(2)
  room = @numerator.magnitude.bit_length() + doubled.magnitude.bit_length() + 1
  check_product(@numerator, doubled, prime, room)
  spread = @numerator.mul(doubled)

  var too_few = 0, enough = 1
  while prime_power(prime, enough).compare(spread) <= 0 {
    invariant 0 <= too_few < enough and power(p, too_few) <= spread.value()

    too_few = enough
    enough = widened(enough, enough)
  }

  while enough - too_few > 1 {
    invariant 0 <= too_few < enough and power(p, too_few) <= spread.value() < power(p, enough)

    middle = (too_few + enough) / 2
    if prime_power(prime, middle).compare(spread) > 0 { enough = middle } else { too_few = middle }
  }

  enough
}
