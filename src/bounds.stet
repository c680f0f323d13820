// The limits on a fraction that's to be recovered.

import big { Integer }
import ./modular { prime_power }
import ./prime { Prime }

// The fractions a/b with -numerator <= a <= numerator and 1 <= b <= denominator.
pub type Bounds { pub readonly numerator: Integer, pub readonly denominator: Integer }
  claim @numerator.value() >= 1 and @denominator.value() >= 1

pub data InvalidBounds {}

pub InvalidBounds is Shown {
  fn text(self) -> Text {
    "the bounds on a numerator and a denominator must be at least 1"
  }
}

// Takes the largest numerator, ignoring its sign, and the largest denominator.
pub fn Bounds.new(numerator: Int, denominator: Int) -> Bounds fails InvalidBounds {
  Bounds.from_integers(Integer.from_int(numerator), Integer.from_int(denominator))
}

// The same as `new`, for numbers of any size.
pub fn Bounds.from_integers(take numerator: Integer, take denominator: Integer) -> Bounds
    fails InvalidBounds {
  if numerator.sign() <= 0 or denominator.sign() <= 0 { fail InvalidBounds {} }
  Bounds { numerator, denominator }
}

// Returns the least n for which p^n > 2 * numerator * denominator. A result whose precision or
// digit count is at least n has enough digits to recover a fraction within these bounds.
pub fn Bounds.digits_needed(self, prime: Prime) -> Int {
  spread = @numerator.mul(@denominator).mul_int(2)
  var too_few = 0, enough = 1
  while prime_power(prime, enough).compare(spread) <= 0 {
    too_few = enough
    enough *= 2
  }

  while enough - too_few > 1 {
    middle = (too_few + enough) / 2
    if prime_power(prime, middle).compare(spread) > 0 { enough = middle } else { too_few = middle }
  }

  enough
}
