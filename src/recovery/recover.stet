// Recovers the fraction behind a p-adic number.

part of number

pub type RecoveryError =
  // The digits may not tell all the fractions within the bounds apart. Holds how many more would.
  | too_few_digits(Int)
  // There are enough digits, and no fraction within the bounds has them.
  | no_fraction

pub RecoveryError is Shown {
  fn text(self) -> Text {
    match self {
      :too_few_digits(missing) =>
        "these bounds need {missing.with_noun("more digit", "more digits")}"
      :no_fraction => "no fraction within the bounds has these digits"
    }
  }
}

// How many digits count toward recovery: the precision, or if p is in the denominator, the count of
// digits plus its power there.
pub spec fn Number.telling_digits(self) -> Int {
  if @start < min(@precision, 0) { (@precision - @start) - @start } else { @precision }
}

// Returns the only fraction within `bounds` that has this number's known digits. That's the exact
// value behind the number, provided that the exact value is a fraction within those bounds.
pub fn Number.recover(self, bounds: Bounds) -> Fraction fails RecoveryError {
  claim (fails :too_few_digits(_)) == not bounds.are_told_apart(@prime.value, @telling_digits())
  claim if fails :too_few_digits(missing) {
    bounds.are_told_apart(@prime.value, @telling_digits() + missing)
      and not bounds.are_told_apart(@prime.value, @telling_digits() + missing - 1)
  }

  claim every exact: Ratio {
    if fails :no_fraction { not (@matches(exact) and bounds.allow(exact)) }
  } by {
    if @matches(exact) and bounds.allow(exact) {
      start_is_bounded(exact, self, bounds, bounds.digits_needed(@prime))
    }
  }

  claim if succeeds { bounds.allow(result.value()) and is_reduced(result.value()) }
  claim if succeeds { @matches(result.value()) }
  claim every exact: Ratio {
    if succeeds and @matches(exact) and bounds.allow(exact) { cross(exact, result.value()) == 0 }
  } by {
    matching_fractions_are_equal(exact, result.value(), self, bounds, bounds.digits_needed(@prime))
  }

  needed = bounds.digits_needed(@prime)
  missing = @digits_short_of(needed)
  proof divisibility.powers_grow(@prime.value, needed, @telling_digits())
  proof divisibility.powers_grow(@prime.value, @telling_digits(), needed - 1)
  if missing > 0 { fail :too_few_digits(missing) }
  if @may_be_zero() { return Fraction.from_coprime(@unit, Integer.from_int(1)) }

  // The power of the prime alone would break a bound, and may be too large to work out.
  if @start.abs() >= needed { fail :no_fraction }
  @find_fraction(bounds, needed) else fail :no_fraction
}

// If a/b and c/d both match this number, then p^n divides a*d - b*c, where n counts the significant
// digits and the factors of p that both numerators, or both denominators, are known to have.
fn Number.digits_short_of(self, needed: Int) -> Int {
  if @may_be_zero() { needed - @precision } else { needed - @digit_count() - @start.abs() }
}

// Finds the fraction behind the unit, and then puts the power of the prime back.
fn Number.find_fraction(self, bounds: Bounds, needed: Int) -> Fraction? {
  proved require @start < @precision and bounds.are_told_apart(@prime.value, @telling_digits())
  proved require bounds.are_told_apart(@prime.value, needed)
  claim every exact: Ratio {
    if @matches(exact) and bounds.allow(exact) { result is not none }
  }

  claim if result is some(fraction) {
    bounds.allow(fraction.value()) and is_reduced(fraction.value())
  }

  claim if result is some(fraction) { @matches(fraction.value()) }

  top_power = prime_power(@prime, max(@start, 0))
  bottom_power = prime_power(@prime, max(-@start, 0))
  found = @find_unit_fraction(bounds, needed, top_power)

  // Only the prime can divide both parts. If it does, canceling it leaves too few matching digits.
  if divide(found.factor, Integer.from_int(@prime.value)).remainder.is_zero() { return none }
  proof multiple_is_reduced(self, found)
  fraction = Fraction.from_coprime(found.remainder.mul(top_power), found.factor.mul(bottom_power))
  proof multiple_matches(self, found, fraction.value())
  if bounds.has(fraction) { fraction } else { none }
}

// Returns the one candidate for the fraction behind the unit, which is the result's remainder over
// its factor. `top_power` is the power of the prime that the numerator has yet to be given.
fn Number.find_unit_fraction(self, bounds: Bounds, needed: Int, top_power: Integer) -> Multiple {
  spec modulus = power(@prime.value, @precision - @start)

  proved require @start < @precision and bounds.are_told_apart(@prime.value, @telling_digits())
  proved require bounds.are_told_apart(@prime.value, needed)
  proved require top_power.value() == power(@prime.value, max(@start, 0))
  claim result.is_of(@unit.value(), modulus)
  claim divides(gcd(result.remainder.value(), result.factor.value()), modulus)
  claim every exact: Ratio {
    if @matches(exact) and bounds.allow(exact) { is_bounded_match(result, self, bounds) }
  } by {
    small = unit_fraction(exact, @prime.value)
    unit_fraction_is_small(exact, self, bounds, bounds.numerator.value() / top_power.value())
    if @unit.value() < power(@prime.value, max(@digit_count() - needed, 0)) {
      short_unit_is_exact(small, self, bounds, needed)
    }

    reduced_fraction_is_bounded(result, small, self, bounds)
  }

  // If a/b matches, the modulus divides a - b * unit. When the last `needed` digits are zeros,
  // that's smaller than the modulus, so a/b is the unit over 1. The modulus may then be too large
  // to hold.
  if @plainly_ends_below(@precision - needed) { return Multiple.over_one(@unit) }

  limit = divide(bounds.numerator, top_power).quotient
  first_small_multiple(@unit, prime_power(@prime, @digit_count()), limit)
}
