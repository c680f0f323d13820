// Arithmetic that keeps just the digits that its operands determine.

part of number

pub type ArithmeticError = different_primes | divisor_may_be_zero | out_of_range

pub ArithmeticError is Shown {
  fn text(self) -> Text {
    match self {
      :different_primes => "the numbers have different primes"
      :divisor_may_be_zero => "the divisor may be zero, since all of its known digits are"
      :out_of_range => "a digit would be more than {max_place.with_commas()} places from the units"
    }
  }
}

// Returns minus this number, with the same precision.
pub fn Number.neg(self) -> Number { Number.from_scaled(@unit.neg(), @start, @prime, @precision) }

// Returns the sum, which has the lower of the two precisions.
pub fn Number.add(self, other: Number) -> Number fails ArithmeticError {
  if @prime != other.prime { fail :different_primes }
  start = min(@start, other.start)
  precision = min(@precision, other.precision)
  sum = @aligned(start, precision).add(other.aligned(start, precision))
  Number.from_scaled(sum, start, @prime, precision)
}

// Returns this number as a multiple of p^start, with the right digits below `precision`.
fn Number.aligned(self, start: Place, precision: Place) -> Integer {
  require start <= @start

  // Such a term changes no known digit, and may be too far away to write out.
  if @start >= precision { return Integer.from_int(0) }
  @unit.mul(prime_power(@prime, @start - start))
}

// Returns the difference, which has the lower of the two precisions. If the low digits cancel, it
// has fewer digits than the operands.
pub fn Number.sub(self, other: Number) -> Number fails ArithmeticError { @add(other.neg()) }

// Returns the product, which has as many digits as the operand with fewer.
pub fn Number.mul(self, other: Number) -> Number fails ArithmeticError {
  if @prime != other.prime { fail :different_primes }
  start = Place.of(@start + other.start) else fail :out_of_range
  precision = Place.of(start + min(@digit_count(), other.digit_count())) else fail :out_of_range
  Number.from_scaled(@unit.mul(other.unit), start, @prime, precision)
}

// Returns 1 divided by this number, with as many digits as this number has.
pub fn Number.reciprocal(self) -> Number fails ArithmeticError {
  if @may_be_zero() { fail :divisor_may_be_zero }
  precision = Place.of(@digit_count() - @start) else fail :out_of_range
  Number.from_scaled(inverse(@unit, @prime, @digit_count()), -@start, @prime, precision)
}

// Returns the quotient, which has as many digits as the operand with fewer.
pub fn Number.div(self, divisor: Number) -> Number fails ArithmeticError {
  if @prime != divisor.prime { fail :different_primes }
  @mul(divisor.reciprocal())
}

// Returns this number to a power, which may be negative, with as many digits as this number has.
// Anything to the power 0 is 1, with at least one digit.
pub fn Number.pow(self, exponent: Int) -> Number fails ArithmeticError {
  if exponent > 0 { return @positive_pow(exponent) }
  if exponent < 0 { return @reciprocal().positive_pow(-i128(exponent)) }
  precision = Place.of(max(@digit_count(), 1)) else fail :out_of_range
  Number.from_int(1, @prime, precision)
}

fn Number.positive_pow(self, exponent: i128) -> Number fails ArithmeticError {
  require exponent >= 1

  if exponent == 1 { return copy self }

  // allow(may-not-terminate): the exponent is halved at least every other time.
  if exponent % 2 == 1 { return @positive_pow(exponent - 1).mul(self) }
  root = @positive_pow(exponent / 2)
  root.mul(root)
}
