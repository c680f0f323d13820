// Why a recovered fraction is the only match within the bounds, and why it's found whenever there's
// one. Nothing here runs.

part of number

// Two fractions that match differ by a multiple of p^needed, which the bounds leave no room for.
proof fn matching_fractions_are_equal(
  a: Ratio,
  b: Ratio,
  number: Number,
  bounds: Bounds,
  needed: Int,
) {
  spec p = number.prime.value
  spec product = bounds.numerator.value() * bounds.denominator.value()

  require number.matches(a), number.matches(b), bounds.allow(a), bounds.allow(b)
  require power(p, needed) > 2 * product
  require needed <= number.precision
    or (number.start < number.precision and needed <= number.precision - 2 * number.start)

  claim cross(a, b) == 0
  ratio.agreement_weakens(b, number.known(), p, number.precision, number.precision)
  ratio.agreement_chains(a, number.known(), b, p, number.precision)
  if number.start < number.precision {
    start_is_exact(a, number)
    start_is_exact(b, number)
  }

  valuation.power_divides_by_order(p, cross(a, b), needed)
}

proof fn multiple_matches(number: Number, found: Multiple, exact: Ratio) {
  spec p = number.prime.value
  spec modulus = power(p, number.precision - number.start)
  spec top = found.remainder.value()
  spec bottom = found.factor.value()
  spec built = Ratio {
    top: top * power(p, max(number.start, 0)),
    bottom: bottom * power(p, max(-number.start, 0)),
  }

  require is_prime(p), found.is_of(number.unit.value(), modulus), not divides(p, bottom)
  require exact.bottom != 0, cross(exact, built) == 0

  claim number.matches(exact)
  ratio.fraction_agrees(
    built,
    p,
    top,
    max(number.start, 0),
    bottom,
    max(-number.start, 0),
    number.unit.value(),
    number.precision,
  )
  matches_through(number, exact, built)
}

// A common factor of the multiple's parts divides a power of p, and p divides neither.
proof fn multiple_is_reduced(number: Number, found: Multiple) {
  spec p = number.prime.value
  spec count = number.precision - number.start
  spec top = found.remainder.value()
  spec bottom = found.factor.value()
  spec built = Ratio {
    top: top * power(p, max(number.start, 0)),
    bottom: bottom * power(p, max(-number.start, 0)),
  }

  require count >= 1, found.is_of(number.unit.value(), power(p, count)), not divides(p, bottom)
  require divides(gcd(top, bottom), power(p, count))

  claim is_reduced(built)
  divisibility.congruent_unit(p, count, bottom * number.unit.value(), top)

  times = divisibility.cofactor(gcd(top, bottom), power(p, count))
  weights = coprime.bezout(top, bottom)
  x = times * weights.x * power(p, max(-number.start, 0))
  y = times * weights.y * power(p, max(number.start, 0))
  zeros = max(number.start, -number.start)
  big.exponents_add(p, count, zeros)
  prove power(p, max(number.start, 0)) * power(p, max(-number.start, 0)) == power(p, zeros)
  coprime.reduced_by_power(built, x, y, p, count + zeros)
}

// The fraction without the factors of p in either part.
spec fn unit_fraction(exact: Ratio, p: Int) -> Ratio {
  Ratio { top: unit_part(p, exact.top), bottom: unit_part(p, exact.bottom) }
}

// Whether top/bottom is within the bounds once the number's power of p is put back.
spec fn fits_scaled(top: Int, bottom: Int, number: Number, bounds: Bounds) -> Bool {
  p = number.prime.value
  max(top, -top) * power(p, number.start) <= bounds.numerator.value()
    and max(bottom, -bottom) * power(p, -number.start) <= bounds.denominator.value()
    and not divides(p, bottom)
}

spec fn is_bounded_match(found: Multiple, number: Number, bounds: Bounds) -> Bool {
  fits_scaled(found.remainder.value(), found.factor.value(), number, bounds)
}

proof fn unit_fraction_fits(exact: Ratio, number: Number, bounds: Bounds) {
  spec p = number.prime.value
  spec small = unit_fraction(exact, p)

  require number.matches(exact), bounds.allow(exact), number.start < number.precision

  claim small.top != 0
    and small.bottom >= 1
    and fits_scaled(small.top, small.bottom, number, bounds)

  start_is_exact(exact, number)
  splits_by_order(p, exact.top)
  splits_by_order(p, exact.bottom)
  divisibility.powers_grow(p, number.start, order(p, exact.top))
  divisibility.powers_grow(p, -number.start, order(p, exact.bottom))
}

proof fn start_is_bounded(exact: Ratio, number: Number, bounds: Bounds, needed: Int) {
  spec p = number.prime.value

  require number.matches(exact), bounds.allow(exact), bounds.are_told_apart(p, needed)

  claim number.start == number.precision or -needed < number.start < needed

  if number.start == number.precision { return }
  unit_fraction_fits(exact, number, bounds)
  divisibility.powers_grow(p, needed, max(number.start, -number.start))
}

// This is the converse of `fraction_agrees`.
proof fn unit_fraction_is_congruent(exact: Ratio, number: Number) {
  spec p = number.prime.value
  spec small = unit_fraction(exact, p)
  spec error = small.top - small.bottom * number.unit.value()

  require number.matches(exact), number.start < number.precision

  claim divides(power(p, number.precision - number.start), error)

  start_is_exact(exact, number)
  splits_by_order(p, exact.top)
  splits_by_order(p, exact.bottom)
  zeros = order(p, exact.top) + max(-number.start, 0)
  big.exponents_add(p, order(p, exact.top), max(-number.start, 0))
  big.exponents_add(p, order(p, exact.bottom), max(number.start, 0))
  prove cross(exact, number.known()) == error * power(p, zeros)
  valuation.order_of_power(p, zeros)
  valuation.order_of_product(p, error, power(p, zeros))
  valuation.power_divides_by_order(p, error, number.precision - number.start)
}

proof fn unit_fraction_is_small(exact: Ratio, number: Number, bounds: Bounds, limit: Int) {
  spec p = number.prime.value
  spec small = unit_fraction(exact, p)
  spec modulus = power(p, number.precision - number.start)
  spec top_power = power(p, number.start)

  require number.matches(exact), bounds.allow(exact), number.start < number.precision
  require bounds.are_told_apart(p, number.telling_digits())
  require limit * top_power <= bounds.numerator.value() < (limit + 1) * top_power

  claim is_small_fraction_of(small, number.unit.value(), modulus, limit)
  claim fits_scaled(small.top, small.bottom, number, bounds)

  unit_fraction_fits(exact, number, bounds)
  unit_fraction_is_congruent(exact, number)
  bottom_power = power(p, -number.start)
  big.exponents_add(p, number.precision - number.start, max(number.start, -number.start))
  prove -limit <= small.top <= limit
  prove power(p, number.telling_digits()) == modulus * top_power * bottom_power
  prove (limit * top_power) * (small.bottom * bottom_power)
    <= bounds.numerator.value() * bounds.denominator.value()
}

// The bounds keep a short unit's multiples too small to wrap around.
proof fn short_unit_is_exact(small: Ratio, number: Number, bounds: Bounds, needed: Int) {
  spec p = number.prime.value
  spec count = number.precision - number.start
  spec unit = number.unit.value()

  require small.bottom >= 1, fits_scaled(small.top, small.bottom, number, bounds)
  require divides(power(p, count), small.top - small.bottom * unit)
  require bounds.are_told_apart(p, needed), 1 <= unit < power(p, max(count - needed, 0))

  claim small.top == small.bottom * unit

  (top, bottom) = (bounds.numerator.value(), bounds.denominator.value())
  big.exponents_add(p, needed, count - needed)
  prove top + small.bottom * unit <= 2 * top * bottom * unit < power(p, count)
  divisibility.small_multiple_is_zero(power(p, count), small.top - small.bottom * unit)
}

proof fn reduced_fraction_is_bounded(
  found: Multiple,
  small: Ratio,
  number: Number,
  bounds: Bounds,
) {
  require found.reduces(small),
    small.bottom >= 1,
    fits_scaled(small.top, small.bottom, number, bounds)
  claim is_bounded_match(found, number, bounds)

  (top, bottom) = (found.remainder.value(), found.factor.value())
  times = small.bottom / bottom
  prove max(top, -top) <= max(small.top, -small.top) and max(bottom, -bottom) <= small.bottom
  if divides(number.prime.value, bottom) {
    divisibility.divides_product(number.prime.value, bottom, times)
  }
}
