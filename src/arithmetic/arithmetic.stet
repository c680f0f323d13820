// Arithmetic that keeps just the digits that its operands determine.

part of number

pub type ArithmeticError = different_primes | divisor_may_be_zero | out_of_range

pub ArithmeticError is Shown {
  fn text(self) -> Text {
    match self {
      :different_primes => "the numbers have different primes"
      :divisor_may_be_zero => "the divisor may be zero, since all of its known digits are"
      :out_of_range => "a digit would be more than {max_place.with_commas()} places from the units"
    }
  }
}

// Returns minus this number, with the same precision.
pub fn Number.neg(self) -> Number {
  claim result.prime == @prime and result.precision == @precision
  claim every a: Ratio {
    if @matches(a) { result.matches(a.negated()) }
  } by {
    ratio.negations_agree(a, @known(), @prime.value, @precision)
    matches_through(result, a.negated(), @known().negated())
  }

  Number.from_scaled(@unit.neg(), @start, @prime, @precision)
}

// Returns the sum, which has the lower of the two precisions.
pub fn Number.add(self, other: Number) -> Number fails ArithmeticError {
  claim fails == (@prime != other.prime)
  claim if fails { fails :different_primes }
  claim if succeeds {
    result.prime == @prime and result.precision == min(@precision, other.precision)
  }

  claim every a: Ratio, b: Ratio {
    if succeeds and @matches(a) and other.matches(b) { result.matches(a.plus(b)) }
  }

  @signed_sum(:plus, other)
}

// Returns the difference, which has the lower of the two precisions. If the low digits cancel, it
// has fewer digits than the operands.
pub fn Number.sub(self, other: Number) -> Number fails ArithmeticError {
  claim fails == (@prime != other.prime)
  claim if fails { fails :different_primes }
  claim if succeeds {
    result.prime == @prime and result.precision == min(@precision, other.precision)
  }

  claim every a: Ratio, b: Ratio {
    if succeeds and @matches(a) and other.matches(b) { result.matches(a.plus(b.negated())) }
  }

  // Adding `other.neg()` would write out all of its digits, even those that the difference drops.
  @signed_sum(:minus, other)
}

type Sign = plus | minus

inline fn Number.signed_sum(self, sign: Sign, other: Number) -> Number fails ArithmeticError {
  claim every a: Ratio, b: Ratio {
    if succeeds and @matches(a) and other.matches(b) { result.matches(a.plus(sign.applied_to(b))) }
  }

  if @prime != other.prime { fail :different_primes }
  start = min(@start, other.start)
  precision = min(@precision, other.precision)

  // Only a difference can be negative, and then it has digits all the way up to its precision.
  // `from_scaled` would stop at the limit too, but only after the long work of aligning a far term.
  if sign == :minus and other.start < precision and @plainly_ends_below(other.start) {
    // `other` has a digit above all of this number's, so it's the larger.
    check_digits(precision - start)
  }

  left = @aligned(start, precision)
  right = other.aligned(start, precision)
  total = if sign == :minus { left.sub(right) } else { left.add(right) }
  sum = Number.from_scaled(total, start, @prime, precision)
  prove every a: Ratio, b: Ratio {
    if @matches(a) and other.matches(b) { sum.matches(a.plus(sign.applied_to(b))) }
  } by {
    if sign == :minus {
      ratio.negations_agree(b, scaled(right.value(), @prime.value, start), @prime.value, precision)
      sum_matches(a, left.value(), b.negated(), -right.value(), start, sum)
    } else {
      sum_matches(a, left.value(), b, right.value(), start, sum)
    }
  }

  sum
}

// Returns this number as a multiple of p^start, with the right digits below `precision`.
fn Number.aligned(self, start: Place, precision: Place) -> Integer {
  require start <= @start, precision <= @precision

  spec p = @prime.value

  claim every a: Ratio {
    if @matches(a) { agree(a, scaled(result.value(), p, start), p, precision) }
  } by {
    if @start >= precision {
      ratio.start_of_scaled(@unit.value(), p, @start)
      ratio.zeros_agree(@known(), scaled(0, p, start), p, precision)
    } else {
      ratio.rescaling_agrees(@unit.value(), p, start, @start, precision)
      ratio.agreement_weakens(scaled(result.value(), p, start), @known(), p, precision, precision)
    }

    aligned_agrees(a, self, scaled(result.value(), p, start), precision)
  }

  // Such a term changes no known digit, and may be too far away to write out.
  if @start >= precision { return Integer.from_int(0) }
  check_scaled(@unit, @start - start, @prime, precision - start)
  @unit.mul(prime_power(@prime, @start - start))
}

// Returns the product, which has as many digits as the operand with fewer.
pub fn Number.mul(self, other: Number) -> Number fails ArithmeticError {
  spec known_to = min(@precision + other.start, other.precision + @start)

  claim fails
    == (@prime != other.prime or @start + other.start < -max_place or known_to > max_place)
  claim if succeeds { result.prime == @prime and result.precision == known_to }
  claim if succeeds { result.start == @start + other.start }
  claim if fails {
    if @prime != other.prime { fails :different_primes } else { fails :out_of_range }
  }

  claim every a: Ratio, b: Ratio {
    if succeeds and @matches(a) and other.matches(b) { result.matches(a.times(b)) }
  } by {
    product_matches(a, self, b, other.unit.value(), other.start, other.precision, result)
  }

  if @prime != other.prime { fail :different_primes }
  start = Place.of(@start + other.start) else fail :out_of_range
  precision = Place.of(start + min(@digit_count(), other.digit_count())) else fail :out_of_range
  check_product(@unit, other.unit, @prime, precision - start)
  proof valuation.product_of_units(@prime.value, @unit.value(), other.unit.value())
  Number.from_scaled(@unit.mul(other.unit), start, @prime, precision)
}

// Returns 1 divided by this number, with as many digits as this number has.
pub fn Number.reciprocal(self) -> Number fails ArithmeticError {
  claim fails == (@may_be_zero() or @precision - 2 * @start > max_place)
  claim if fails {
    if @may_be_zero() { fails :divisor_may_be_zero } else { fails :out_of_range }
  }

  claim if succeeds {
    result.prime == @prime and result.precision == @precision - 2 * @start
  }

  claim if succeeds { result.start == -@start }
  claim every a: Ratio {
    if succeeds and @matches(a) { result.matches(a.inverted()) }
  }

  if @may_be_zero() { fail :divisor_may_be_zero }
  precision = Place.of(@digit_count() - @start) else fail :out_of_range
  unit = inverse(@unit, @prime, @digit_count())
  proof inverses.inverse_is_unit(@prime.value, @precision - @start, @unit.value(), unit.value())
  reciprocal = Number.from_scaled(unit, -@start, @prime, precision)
  prove every a: Ratio {
    if @matches(a) { reciprocal.matches(a.inverted()) }
  } by {
    inverse_agrees(a, self, unit.value(), @precision - @start)
  }

  reciprocal
}

// Returns the quotient, which has as many digits as the operand with fewer.
pub fn Number.div(self, divisor: Number) -> Number fails ArithmeticError {
  spec start = @start - divisor.start
  spec known_to = start + min(@digit_count(), divisor.digit_count())
  spec in_range = start >= -max_place and known_to <= max_place

  claim fails == (@prime != divisor.prime or divisor.may_be_zero() or not in_range)
  claim if @prime != divisor.prime { fails :different_primes }
  claim if fails and @prime == divisor.prime {
    if divisor.may_be_zero() { fails :divisor_may_be_zero } else { fails :out_of_range }
  }

  claim if succeeds { result.prime == @prime and result.precision == known_to }
  claim every a: Ratio, b: Ratio {
    if succeeds and @matches(a) and divisor.matches(b) { result.matches(a.times(b.inverted())) }
  }

  // Whatever the divisor's unknown digits are, nothing is ever divided by zero.
  claim every b: Ratio {
    if succeeds and divisor.matches(b) { b.top != 0 }
  } by {
    start_is_exact(b, divisor)
  }

  if @prime != divisor.prime { fail :different_primes }
  if divisor.may_be_zero() { fail :divisor_may_be_zero }
  lowest = Place.of(@start - divisor.start) else fail :out_of_range
  count = min(@digit_count(), divisor.digit_count())
  precision = Place.of(lowest + count) else fail :out_of_range

  // Only the unit is inverted, since the whole reciprocal may be out of range. The divisor may also
  // have far more digits than the quotient needs.
  unit = divide_by_unit(@unit, divisor.unit, @prime, max(count, 1))
  quotient = Number.from_scaled(unit, lowest, @prime, precision)

  spec p = @prime.value
  spec per_unit = inverses.inverse_of(divisor.unit.value(), p, max(count, 1))
  spec product = @unit.value() * per_unit
  proof inverses.inverse_inverts(divisor.unit.value(), p, max(count, 1))
  proof divisibility.fewer_factors(p, max(count, 1), count, product - unit.value())
  proof ratio.congruent_scaled_agree(product, unit.value(), p, lowest, precision)
  prove every a: Ratio, b: Ratio {
    if @matches(a) and divisor.matches(b) { quotient.matches(a.times(b.inverted())) }
  } by {
    inverse_agrees(b, divisor, per_unit, max(count, 1))
    end = max(count, 1) - divisor.start
    product_matches(a, self, b.inverted(), per_unit, -divisor.start, end, quotient)
  }

  quotient
}

// Returns this number to a power, which may be negative, with as many digits as this number has.
// Anything to the power 0 is 1, and its precision is the largest of this number's precision, its
// count of digits, and 1.
pub fn Number.pow(self, exponent: Int) -> Number fails ArithmeticError {
  spec start = exponent * @start
  spec known_to = if exponent == 0 {
    max(@precision, max(@digit_count(), 1))
  } else {
    start + @digit_count()
  }

  spec divides_by_zero = exponent < 0 and @may_be_zero()

  claim fails == (divides_by_zero or start < -max_place or known_to > max_place)
  claim if fails {
    if divides_by_zero { fails :divisor_may_be_zero } else { fails :out_of_range }
  }

  claim if succeeds {
    result.prime == @prime and result.start == start and result.precision == known_to
  }

  claim every a: Ratio {
    if succeeds and @matches(a) {
      result.matches(if exponent < 0 { a.inverted().raised(-exponent) } else { a.raised(exponent) })
    }
  }

  // A power of 0 is 1, and throws away no place. A number that may be zero has one too.
  claim if exponent == 0 and succeeds {
    result.unit.value() == 1
      and result.precision >= @precision
      and result.digit_count() >= @digit_count()
  }

  claim if exponent == 0 and @may_be_zero() { succeeds }

  if exponent == 0 {
    precision = Place.of(max(@precision, max(@digit_count(), 1))) else fail :out_of_range
    return Number.from_int(1, @prime, precision)
  }

  // A refusal needs no digits, so it comes before the limit on them.
  if exponent < 0 and @may_be_zero() { fail :divisor_may_be_zero }
  lowest = i128(exponent) * @start
  if lowest < -max_place or lowest + @digit_count() > max_place { fail :out_of_range }

  if exponent < 0 { return @reciprocal().positive_pow(-i128(exponent)) }
  check_power(@unit, exponent, @prime, @digit_count())
  @positive_pow(exponent)
}

fn Number.positive_pow(self, exponent: i128) -> Number fails ArithmeticError {
  require exponent >= 1

  spec start = exponent * @start
  spec known_to = start + @digit_count()

  claim fails == (start < -max_place or known_to > max_place)
  claim if fails { fails :out_of_range }
  claim if succeeds {
    result.prime == @prime and result.start == start and result.precision == known_to
  }

  claim every a: Ratio {
    if succeeds and @matches(a) { result.matches(a.raised(exponent)) }
  } by {
    ratio.raised_exponents_add(a, exponent - 1, 1)
  }

  if exponent == 1 { return copy self }

  // allow(may-not-terminate): the exponent is halved at least every other time.
  if exponent % 2 == 1 { return @positive_pow(exponent - 1).mul(self) }
  root = @positive_pow(exponent / 2)
  root.mul(root)
}
