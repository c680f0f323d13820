// The ordinary fractions that go into a calculation, and are recovered from its result.

import big { Integer, Nat }
import ./integers { divide }
import ./lemmas/coprime { gcd, is_reduced }
import ./lemmas/ratio { Ratio, cross }

// A fraction in lowest terms, whose denominator is positive. So `==` compares values.
pub type Fraction { pub readonly numerator: Integer, pub readonly denominator: Integer }
  where denominator.sign() > 0
  claim if big_gcd_is_right() {
    is_reduced(Ratio { top: @numerator.value(), bottom: @denominator.value() })
  }

// The package big tests its gcd but doesn't prove it, so the claims that rest on it say so.
pub spec fn big_gcd_is_right() -> Bool {
  opaque

  every a: Integer, b: Integer {
    if a.magnitude.gcd(b.magnitude) returns common { common.value() == gcd(a.value(), b.value()) }
  }
}

// The fraction's value, for claims.
pub spec fn Fraction.value(self) -> Ratio {
  Ratio { top: @numerator.value(), bottom: @denominator.value() }
}

// Whether this has the value of `exact`, with no common factor and a positive denominator.
pub spec fn Fraction.is_lowest_form_of(self, exact: Ratio) -> Bool {
  cross(@value(), exact) == 0 and is_reduced(@value()) and @denominator.value() >= 1
}

pub Fraction is Equal

pub proof fn equality_compares_values(a: Fraction, b: Fraction) {
  require big_gcd_is_right() or (is_reduced(a.value()) and is_reduced(b.value()))
  claim (a == b) == (cross(a.value(), b.value()) == 0)

  if cross(a.value(), b.value()) == 0 { coprime.reduced_form_is_unique(a.value(), b.value()) }
  a.numerator.equals_by_value(b.numerator)
  a.denominator.equals_by_value(b.denominator)
}

pub Fraction is Shown {
  fn text(self) -> Text {
    if @denominator.to_int() == 1 { "{@numerator}" } else { "{@numerator}/{@denominator}" }
  }
}

pub data ZeroDenominator {}

pub ZeroDenominator is Shown {
  fn text(self) -> Text { "a fraction's denominator can't be zero" }
}

// Returns numerator/denominator in lowest terms.
pub fn Fraction.new(numerator: Int, denominator: Int) -> Fraction fails ZeroDenominator {
  claim fails == (denominator == 0)
  claim if succeeds {
    result.is_lowest_form_of(Ratio { top: numerator, bottom: denominator })
  }

  if denominator == 0 { fail ZeroDenominator {} }
  common = common_factor(numerator, denominator)
  top = i128(numerator) / common
  bottom = i128(denominator) / common
  proof coprime.gcd_divides_both(numerator, denominator)
  proof coprime.canceling_reduces(numerator, denominator, Ratio { top, bottom })
  Fraction.from_coprime(Integer.from_i128(top), Integer.from_i128(bottom))
}

// Unlike the gcd of big, this is proved. Unlike that of Int, it takes the lowest Int.
fn common_factor(a: Int, b: Int) -> i128 {
  claim result == gcd(a, b)

  var high = a, low = b
  while low != 0 and low != -1 {
    invariant gcd(high, low) == gcd(a, b)

    proof coprime.gcd_step(high, low)
    high = replace(edit low, high % low)
  }

  if low == -1 { 1 } else { max(i128(high), -i128(high)) }
}

// The same as `new`, for numbers of any size.
pub fn Fraction.from_integers(numerator: Integer, denominator: Integer) -> Fraction
    fails ZeroDenominator {
  spec given = Ratio { top: numerator.value(), bottom: denominator.value() }

  claim fails == (denominator.value() == 0)
  claim if succeeds { cross(result.value(), given) == 0 }

  if denominator.is_zero() { fail ZeroDenominator {} }
  common = numerator.magnitude.gcd(denominator.magnitude).to_integer()
  top = divide(numerator, common)
  bottom = divide(denominator, common)
  if not (top.remainder.is_zero() and bottom.remainder.is_zero()) {
    panic("a gcd divides both numbers")
  }

  proof if big_gcd_is_right() {
    prove common.value() == gcd(given.top, given.bottom)
    coprime.canceling_reduces(given.top, given.bottom, Ratio {
      top: top.quotient.value(),
      bottom: bottom.quotient.value(),
    })
  }

  Fraction.from_coprime(top.quotient, bottom.quotient)
}

// For parts that are known to have no common factor, and a denominator that isn't zero.
internal fn Fraction.from_coprime(take numerator: Integer, take denominator: Integer) -> Fraction {
  spec given = Ratio { top: (old numerator).value(), bottom: (old denominator).value() }

  proved require if big_gcd_is_right() { is_reduced(given) }
  claim result.value()
    == if given.bottom < 0 { Ratio { top: -given.top, bottom: -given.bottom } } else { given }
  claim if is_reduced(given) { is_reduced(result.value()) }

  proof if is_reduced(given) { coprime.negating_keeps_reduced(given) }
  if denominator.negative {
    return Fraction { numerator: numerator.neg(), denominator: denominator.neg() }
  }

  Fraction { numerator, denominator }
}
