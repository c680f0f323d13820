// The ordinary fractions that go into a calculation, and are recovered from its result.

import big { Integer }
import ./integers { divide }
import ./ratio { Ratio, cross }

// A fraction in lowest terms, whose denominator is positive. So `==` compares values.
pub type Fraction { pub readonly numerator: Integer, pub readonly denominator: Integer }
  where denominator.sign() > 0

// The fraction's value, for claims.
pub spec fn Fraction.value(self) -> Ratio {
  Ratio { top: @numerator.value(), bottom: @denominator.value() }
}

pub Fraction is Equal

pub Fraction is Shown {
  fn text(self) -> Text {
    if @denominator.to_int() == 1 { "{@numerator}" } else { "{@numerator}/{@denominator}" }
  }
}

pub data ZeroDenominator {}

pub ZeroDenominator is Shown {
  fn text(self) -> Text { "a fraction's denominator can't be zero" }
}

// Returns numerator/denominator in lowest terms.
pub fn Fraction.new(numerator: Int, denominator: Int) -> Fraction fails ZeroDenominator {
  Fraction.from_integers(Integer.from_int(numerator), Integer.from_int(denominator))
}

// The same as `new`, for numbers of any size.
pub fn Fraction.from_integers(numerator: Integer, denominator: Integer) -> Fraction
    fails ZeroDenominator {
  claim fails == (denominator.value() == 0)

  if denominator.is_zero() { fail ZeroDenominator {} }
  common = numerator.magnitude.gcd(denominator.magnitude).to_integer()
  Fraction.from_coprime(divide(numerator, common).quotient, divide(denominator, common).quotient)
}

// For parts that are known to have no common factor, and a denominator that isn't zero.
internal fn Fraction.from_coprime(take numerator: Integer, take denominator: Integer) -> Fraction {
  spec sign = if (old denominator).value() < 0 { -1 } else { 1 }

  claim result.denominator.value() >= 1
  claim result.value()
    == Ratio { top: sign * numerator.value(), bottom: sign * denominator.value() }

  if denominator.negative {
    return Fraction { numerator: numerator.neg(), denominator: denominator.neg() }
  }

  Fraction { numerator, denominator }
}
