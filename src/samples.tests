// Inputs that the tests share, and a slow model of p-adic digits that uses only exact fractions.

import big { Integer }
import ./fraction { Fraction }
import ./number { Number, max_place }
import ./prime { Prime }

const primes = [2, 3, 5, 7, 101, 9_223_372_036_854_775_783]

pub type PrimeChoice = Int where 0 <= it < 6

pub fn chosen_prime(choice: PrimeChoice) -> Prime { Prime(primes[choice]) }

pub fn in_base(base: Int, numerator: Int, denominator: Int, precision: Int) -> Number {
  Number.from_fraction(Fraction(numerator, denominator), Prime(base), precision)
}

pub fn five_adic(numerator: Int, denominator: Int, precision: Int) -> Number {
  in_base(5, numerator, denominator, precision)
}

pub type SmallPlace = Int where -6 <= it <= 14

// The fraction numerator/denominator * p^exponent, and a precision to know it to.
pub data Sample { numerator: i16, denominator: i16, exponent: SmallPlace, precision: SmallPlace }
  where denominator != 0

pub fn Sample.exact(self, prime: Prime) -> Fraction {
  base = Integer.from_int(prime.value)
  top = base.pow(max(@exponent, 0)).mul_int(@numerator)
  Fraction.from_integers(top, base.pow(max(-@exponent, 0)).mul_int(@denominator))
}

// Returns another value that the sample's known digits could have come from.
pub fn Sample.with_unknown(self, prime: Prime, unknown: Int) -> Fraction {
  exact_sum(@exact(prime), exact_term(unknown, prime, @precision))
}

pub fn Sample.number(self, prime: Prime) -> Number {
  Number.from_fraction(@exact(prime), prime, @precision)
}

// No memory could hold this power of a prime, but a sample that's moved so far is still in range.
pub type FarDistance = Int where max_place / 1000 <= it <= max_place - 100

pub const far_place = 1_000_000_000_000_000

// A far number's power of 0, which is 1 with more digits than any memory could hold.
pub fn far_one() -> Number { Number.from_int(7, Prime(7), 3).pow(far_place).pow(0) }

// Returns the same digits, this many places higher.
pub fn moved(number: Number, places: Int) -> Number {
  Number.from_scaled(number.unit, number.start + places, number.prime, number.precision + places)
}

pub fn exact_sum(a: Fraction, b: Fraction) -> Fraction {
  top = a.numerator.mul(b.denominator).add(b.numerator.mul(a.denominator))
  Fraction.from_integers(top, a.denominator.mul(b.denominator))
}

pub fn exact_difference(a: Fraction, b: Fraction) -> Fraction {
  exact_sum(a, exact_product(Fraction(-1, 1), b))
}

pub fn exact_product(a: Fraction, b: Fraction) -> Fraction {
  Fraction.from_integers(a.numerator.mul(b.numerator), a.denominator.mul(b.denominator))
}

// Returns multiple * p^exponent.
pub fn exact_term(multiple: Int, prime: Prime, exponent: Int) -> Fraction {
  base = Integer.from_int(prime.value)
  Fraction.from_integers(base.pow(max(exponent, 0)).mul_int(multiple), base.pow(max(-exponent, 0)))
}

// Returns the power of the prime in a fraction, or none for zero.
pub fn exact_valuation(fraction: Fraction, prime: Prime) -> Int? {
  if fraction.numerator.is_zero() { return none }
  times_divisible(fraction.numerator, prime) - times_divisible(fraction.denominator, prime)
}

fn times_divisible(n: Integer, prime: Prime) -> Int {
  base = Integer.from_int(prime.value)
  var rest = copy n, count = 0
  while rest.div_rem_floor(base) is some(step) and step.remainder.is_zero() {
    rest = step.quotient
    count += 1
  }

  count
}

// The digits are right if taking them away from the exact value leaves a multiple of p^precision.
pub fn has_digits_of(number: Number, exact: Fraction) -> Bool {
  var rest = copy exact
  for index, digit in number.digits() {
    if not (0 <= digit < number.prime.value) { return false }
    rest = exact_sum(rest, exact_term(-digit, number.prime, number.start + index))
  }

  valuation = exact_valuation(rest, number.prime) else return true
  valuation >= number.precision
}
