// Arithmetic that keeps just the digits that its operands determine.

part of number

pub type ArithmeticError = different_primes | out_of_range

pub ArithmeticError is Shown {
  fn text(self) -> Text {
    match self {
      :different_primes => "the numbers have different primes"
      :out_of_range => "a digit would be more than {max_place.with_commas()} places from the units"
    }
  }
}

// Returns minus this number, with the same precision.
pub fn Number.neg(self) -> Number { Number.from_scaled(@unit.neg(), @start, @prime, @precision) }

// Returns the sum, which has the lower of the two precisions.
pub fn Number.add(self, other: Number) -> Number fails ArithmeticError {
  if @prime != other.prime { fail :different_primes }
  start = min(@start, other.start)
  precision = min(@precision, other.precision)
  sum = @aligned(start, precision).add(other.aligned(start, precision))
  Number.from_scaled(sum, start, @prime, precision)
}

// Returns this number as a multiple of p^start, with the right digits below `precision`.
fn Number.aligned(self, start: Place, precision: Place) -> Integer {
  require start <= @start

  // Such a term changes no known digit, and may be too far away to write out.
  if @start >= precision { return Integer.from_int(0) }
  @unit.mul(prime_power(@prime, @start - start))
}

// Returns the difference, which has the lower of the two precisions. If the low digits cancel, it
// has fewer digits than the operands.
pub fn Number.sub(self, other: Number) -> Number fails ArithmeticError { @add(other.neg()) }

// Returns the product, which has as many digits as the operand with fewer.
pub fn Number.mul(self, other: Number) -> Number fails ArithmeticError {
  if @prime != other.prime { fail :different_primes }
  start = Place.of(@start + other.start) else fail :out_of_range
  precision = Place.of(start + min(@digit_count(), other.digit_count())) else fail :out_of_range
  Number.from_scaled(@unit.mul(other.unit), start, @prime, precision)
}
