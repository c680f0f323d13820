// A p-adic number, how to make one, and how to read its digits.

part number_proofs
part arithmetic/arithmetic, arithmetic/arithmetic_proofs
part recovery/recover, recovery/recover_proofs
part square_root/sqrt, square_root/sqrt_proofs

import big { Integer, power }
import ./bounds { Bounds }
import ./fraction { Fraction }
import ./integers { divide }
import ./limit { check_digits, check_power, check_product, check_scaled }
import ./modular {
  digit_at, divide_by_unit, factor_out, fits_in_any_base, inverse, low_digits, prime_power,
  to_digits,
}
import ./polynomial { unit_square_root }
import ./prime { Prime }
import ./recovery/euclid { Multiple, first_small_multiple, is_small_fraction_of }
import ./lemmas/coprime { gcd, is_reduced }
import ./lemmas/digit_windows { Window }
import ./lemmas/divisibility { Whole, divides }
import ./lemmas/inverses
import ./lemmas/modular_squares {
  deciding_digits, has_no_square_root, lost_digits, precedes_negation, squares_to,
}
import ./lemmas/ratio { Ratio, agree, cross, scaled }
import ./lemmas/valuation { is_prime, order, splits_by_order, unit_part }

// This is far more digits than memory holds, and leaves room to add a few places in a Size.
pub const max_place = 10_000_000_000_000_000

// The position of a digit. The digit at place n counts p^n, so the units are at place 0.
pub type Place = Int where -max_place <= it <= max_place

// The number unit * p^start + O(p^precision). It stands for every p-adic number that has the same
// digits below `precision`.
pub type Number {
  pub readonly prime: Prime,
  // The digits from `start` up to `precision`, as one integer.
  pub readonly unit: Integer,
  // The lowest place whose digit isn't known to be zero.
  pub readonly start: Place,
  // The lowest place whose digit is unknown.
  pub readonly precision: Place,
} where start <= precision
  claim 0 <= @unit.value() < power(@prime.value, @precision - @start)
  claim @start == @precision or not divides(@prime.value, @unit.value())

// The value of the known digits alone.
pub spec fn Number.known(self) -> Ratio { scaled(@unit.value(), @prime.value, @start) }

// Whether every known digit is a digit of `exact`.
pub spec fn Number.matches(self, exact: Ratio) -> Bool {
  agree(exact, @known(), @prime.value, @precision)
}

// Two Numbers are == if they know the same digits. The exact values behind them may still differ.
pub Number is Equal

// Writes a series such as "2*5^-1 + 3 + 5^2 + O(5^4)", which leaves out the digits that are zero.
pub Number is Shown {
  fn text(self) -> Text {
    claim result
      == written_terms(@digits(), @prime.value, @start) + written_tail(@prime.value, @precision)

    var series = ""
    digits = @digits()
    for index, digit in digits {
      if digit != 0 { series.add("{term_text(digit, @prime, @start + index)} + ") }
    }

    series + "O({@prime.value}^{@precision})"
  }
}

// A term for each digit that isn't zero, where the first digit is at place `start`.
pub spec fn written_terms(digits: [Int], p: Int, start: Int) -> [u8] {
  last = digits.last() else return []
  lower = written_terms(digits[..digits.size - 1], p, start)
  if last == 0 {
    lower
  } else {
    lower + written_term(last, p, start + digits.size - 1) + " + "
  }
}

pub spec fn written_term(digit: Int, p: Int, place: Int) -> [u8] {
  if place == 0 { return signed_decimal(digit) }
  multiple: [u8] = if digit == 1 { [] } else { signed_decimal(digit) + "*" }
  exponent: [u8] = if place == 1 { [] } else { "^" + signed_decimal(place) }
  multiple + signed_decimal(p) + exponent
}

pub spec fn written_tail(p: Int, precision: Int) -> [u8] {
  "O(" + signed_decimal(p) + "^" + signed_decimal(precision) + ")"
}

fn term_text(digit: Int, prime: Prime, place: Int) -> Text {
  claim result == written_term(digit, prime.value, place)

  if place == 0 { return "{digit}" }
  weight = if place == 1 { "{prime.value}" } else { "{prime.value}^{place}" }
  if digit == 1 { weight } else { "{digit}*{weight}" }
}

// Returns `value`, known modulo p^precision.
pub fn Number.from_int(value: Int, prime: Prime, precision: Place) -> Number {
  claim result.prime == prime and result.precision == precision
  claim result.matches(Ratio { top: value, bottom: 1 })

  Number.from_integer(Integer.from_int(value), prime, precision)
}

// The same as `from_int`, for an integer of any size.
pub fn Number.from_integer(value: Integer, prime: Prime, precision: Place) -> Number {
  claim result.prime == prime and result.precision == precision
  claim result.matches(Ratio { top: value.value(), bottom: 1 })

  Number.from_scaled(value, 0, prime, precision)
}

// Returns `value`, known modulo p^precision. The prime may divide its denominator.
pub fn Number.from_fraction(value: Fraction, prime: Prime, precision: Place) -> Number {
  claim result.prime == prime and result.precision == precision
  claim result.matches(value.value())

  spec p = prime.value
  top = factor_out(value.numerator, prime) else return Number.zeros(prime, precision)
  bottom = factor_out(value.denominator, prime) else panic("a denominator isn't zero")
  start = top.count - bottom.count
  proof valuation.order_of_split(p, value.numerator.value(), top.count, top.rest.value())
  proof valuation.order_of_split(p, value.denominator.value(), bottom.count, bottom.rest.value())
  if start >= precision { return Number.zeros(prime, precision) }

  per_bottom = inverse(bottom.rest, prime, precision - start)
  unit = top.rest.mul(per_bottom)
  number = Number.from_scaled(unit, start, prime, precision)
  proof ratio.fraction_agrees(
    value.value(),
    p,
    top.rest.value(),
    top.count,
    bottom.rest.value(),
    bottom.count,
    unit.value(),
    precision,
  )
  proof matches_through(number, value.value(), scaled(unit.value(), p, start))

  number
}

// Returns n * p^exponent, known modulo p^precision.
internal fn Number.from_scaled(
  n: Integer,
  exponent: Place,
  prime: Prime,
  precision: Place,
) -> Number {
  spec p = prime.value

  claim result.prime == prime and result.precision == precision
  claim if not divides(p, n.value()) { result.start == min(exponent, precision) }
  claim result.matches(scaled(n.value(), p, exponent))

  factored = factor_out(n, prime) else return Number.zeros(prime, precision)
  start = exponent + factored.count
  proof valuation.order_of_split(p, n.value(), factored.count, factored.rest.value())
  proof ratio.start_of_scaled(n.value(), p, exponent)
  if start >= precision { return Number.zeros(prime, precision) }

  unit = low_digits(factored.rest, prime, precision - start)
  proof divisibility.congruent_unit(
    prime.value,
    precision - start,
    factored.rest.value(),
    unit.value(),
  )
  number = Number { prime, unit, start, precision }
  proof normal_form_matches(n.value(), exponent, factored.count, factored.rest.value(), number)

  number
}

fn Number.zeros(prime: Prime, precision: Place) -> Number {
  spec p = prime.value

  claim every exact: Ratio {
    if exact.is_zero_below(p, precision) { result.matches(exact) }
  } by {
    zeros_match(exact, p, precision)
  }

  Number { prime, unit: Integer.from_int(0), start: precision, precision }
}

// Returns true if every known digit is zero, so that the number can't be told from zero.
pub fn Number.may_be_zero(self) -> Bool {
  spec zero = Ratio { top: 0, bottom: 1 }

  claim result == @matches(zero) by {
    if @matches(zero) and not result { start_is_exact(zero, self) }
  }

  @start == @precision
}

// Returns the power of the prime in the number, which is negative if it's in the denominator.
// Returns none if the number may be zero, since the power is then unknown.
pub fn Number.valuation(self) -> Int? {
  claim (result is none) == @may_be_zero()
  claim every exact: Ratio {
    if @matches(exact) and result is some(place) { exact.starts_at(@prime.value, place) }
  } by {
    start_is_exact(exact, self)
  }

  if @may_be_zero() { none } else { @start }
}

// Returns how many significant digits are known, from `start` up to `precision`.
pub fn Number.digit_count(self) -> Size {
  claim result == @precision - @start

  @precision - @start
}

// Returns true only if every known digit from `place` on is zero. It's a quick test, and may miss.
fn Number.plainly_ends_below(self, place: Int) -> Bool {
  fits_in_any_base(@unit, max(place - @start, 0))
}

// Returns the known digits, lowest first, from `start` up to `precision`.
pub fn Number.digits(self) -> List<Int> {
  claim result.size == @precision - @start
  claim every digit in result { 0 <= digit < @prime.value }
  claim modular.digits_value(result, @prime.value) == @unit.value()

  check_digits(@digit_count())
  to_digits(@unit, @prime, @digit_count())
}

// Returns the digit that counts p^place, or none if it's unknown. To read many, use `digits`.
pub fn Number.digit(self, place: Int) -> Int? {
  claim (result is none) == (place >= @precision)
  claim if result is some(digit) {
    digit
      == if place < @start {
        0
      } else {
        @unit.value() / power(@prime.value, place - @start) % @prime.value
      }
  }

  if place >= @precision { return none }
  if place < @start { return 0 }
  digit_at(@unit, @prime, place - @start)
}

// Returns the number modulo p^precision, as an integer from 0 to p^precision - 1. Returns none
// unless all the digits at negative places are known to be zero.
pub fn Number.residue(self) -> Integer? {
  spec p = @prime.value

  claim (result is none) == (@start < 0)
  claim if result is some(residue) { 0 <= residue.value() < power(p, @precision) }
  claim if result is some(residue) { @matches(Ratio { top: residue.value(), bottom: 1 }) }

  if @start < 0 { return none }
  if @may_be_zero() { return @unit }
  check_scaled(@unit, @start, @prime, @precision)
  proof big.exponents_add(p, @precision - @start, @start)
  @unit.mul(prime_power(@prime, @start))
}

// Forgets the digits from place `precision` on. It never adds any, so the result keeps this
// number's precision if that's lower.
pub fn Number.truncate(self, precision: Place) -> Number {
  claim result.prime == @prime and result.precision == min(precision, @precision)
  claim every exact: Ratio {
    if @matches(exact) { result.matches(exact) }
  } by {
    matches_through(result, exact, @known())
  }

  Number.from_scaled(@unit, @start, @prime, min(precision, @precision))
}
