// Why each conversion and operation gives the digits of the exact answer. Nothing here runs.

part of number

proof fn zeros_match(exact: Ratio, p: Int, precision: Int) {
  require is_prime(p), exact.is_zero_below(p, precision)
  claim agree(exact, scaled(0, p, precision), p, precision)

  ratio.zeros_agree(exact, scaled(0, p, precision), p, precision)
}

// Moving the factors of p into the exponent, and dropping the unknown digits, changes no known one.
proof fn normal_form_matches(n: Int, exponent: Int, count: Int, rest: Int, number: Number) {
  spec p = number.prime.value

  require is_prime(p), count >= 0, n == power(p, count) * rest
  require number.start == exponent + count
  require divides(power(p, number.precision - number.start), rest - number.unit.value())

  claim number.matches(scaled(n, p, exponent))
  ratio.rescaling_agrees(rest, p, exponent, number.start, number.precision)
  ratio.congruent_scaled_agree(rest, number.unit.value(), p, number.start, number.precision)
  matches_through(number, scaled(n, p, exponent), scaled(rest, p, number.start))
}

proof fn matches_through(number: Number, exact: Ratio, middle: Ratio) {
  require agree(exact, middle, number.prime.value, number.precision), number.matches(middle)
  claim number.matches(exact)

  ratio.agreement_chains(exact, middle, number.known(), number.prime.value, number.precision)
}

// To a lower precision, an exact operand agrees with its aligned digits.
proof fn aligned_agrees(a: Ratio, x: Number, aligned: Ratio, precision: Int) {
  spec p = x.prime.value

  require x.matches(a), precision <= x.precision, agree(x.known(), aligned, p, precision)

  claim agree(a, aligned, p, precision)
  ratio.agreement_chains(a, x.known(), aligned, p, precision)
}

proof fn sum_matches(a: Ratio, left: Int, b: Ratio, right: Int, start: Int, sum: Number) {
  spec p = sum.prime.value

  require agree(a, scaled(left, p, start), p, sum.precision)
  require agree(b, scaled(right, p, start), p, sum.precision)
  require sum.matches(scaled(left + right, p, start))

  claim sum.matches(a.plus(b))
  ratio.sums_agree(a, scaled(left, p, start), b, scaled(right, p, start), p, sum.precision)
  aligned_sum = scaled(left, p, start).plus(scaled(right, p, start))
  matches_through(sum, aligned_sum, scaled(left + right, p, start))
}

// The second factor is unit * p^start + O(p^precision), whose places needn't be in range.
proof fn product_matches(
  a: Ratio,
  x: Number,
  b: Ratio,
  unit: Int,
  start: Int,
  precision: Int,
  product: Number,
) {
  spec p = product.prime.value
  spec known = scaled(unit, p, start)
  spec of_units = scaled(x.unit.value() * unit, p, x.start + start)

  require x.prime == product.prime, x.matches(a), agree(b, known, p, precision), start <= precision
  require product.precision == min(x.precision + start, precision + x.start)
  require product.matches(of_units)

  claim product.matches(a.times(b))
  ratio.start_of_scaled(x.unit.value(), p, x.start)
  ratio.start_of_scaled(unit, p, start)
  ratio.agreement_keeps_zeros(b, known, p, precision, start)
  ratio.product_of_scaled(x.unit.value(), x.start, unit, start, p, product.precision)
  matches_through(product, x.known().times(known), of_units)

  // Replace the known factors with the exact ones, one at a time.
  half_exact = b.times(x.known())
  ratio.products_agree(b, known, x.known(), p, precision, x.start)
  ratio.agreement_weakens(
    half_exact,
    x.known().times(known),
    p,
    precision + x.start,
    product.precision,
  )
  ratio.products_agree(a, x.known(), b, p, x.precision, start)
  ratio.agreement_weakens(a.times(b), half_exact, p, x.precision + start, product.precision)
}

// Only the lowest `count` digits need have been inverted.
proof fn inverse_agrees(a: Ratio, x: Number, inverted_unit: Int, count: Int) {
  spec p = x.prime.value
  spec inverted = scaled(inverted_unit, p, -x.start)
  spec precision = count - x.start

  require x.matches(a), 1 <= count <= x.precision - x.start
  require divides(power(p, count), x.unit.value() * inverted_unit - 1)

  claim agree(a.inverted(), inverted, p, precision)
  ratio.start_of_scaled(x.unit.value(), p, x.start)
  ratio.inverses_agree(a, x.known(), p, x.start + count, x.start)
  ratio.inverse_of_scaled(x.unit.value(), inverted_unit, p, x.start, count)
  ratio.agreement_chains(a.inverted(), x.known().inverted(), inverted, p, precision)
}

proof fn start_is_exact(exact: Ratio, number: Number) {
  require number.matches(exact), number.start < number.precision
  claim exact.starts_at(number.prime.value, number.start)

  p = number.prime.value
  ratio.start_of_scaled(number.unit.value(), p, number.start)
  ratio.agreement_keeps_start(exact, number.known(), p, number.precision, number.start)
}

// Two fractions that match differ by a multiple of p^needed, which the bounds leave no room for.
proof fn matching_fractions_are_equal(
  a: Ratio,
  b: Ratio,
  number: Number,
  bounds: Bounds,
  needed: Int,
) {
  spec p = number.prime.value
  spec product = bounds.numerator.value() * bounds.denominator.value()

  require number.matches(a), number.matches(b), bounds.allow(a), bounds.allow(b)
  require power(p, needed) > 2 * product
  require needed <= number.precision
    or (number.start < number.precision and needed <= number.precision - 2 * number.start)

  claim cross(a, b) == 0
  ratio.agreement_weakens(b, number.known(), p, number.precision, number.precision)
  ratio.agreement_chains(a, number.known(), b, p, number.precision)
  if number.start < number.precision {
    start_is_exact(a, number)
    start_is_exact(b, number)
  }

  valuation.power_divides_by_order(p, cross(a, b), needed)
}

proof fn multiple_matches(number: Number, found: Multiple, exact: Ratio) {
  spec p = number.prime.value
  spec modulus = power(p, number.precision - number.start)
  spec top = found.remainder.value()
  spec bottom = found.factor.value()
  spec built = Ratio {
    top: top * power(p, max(number.start, 0)),
    bottom: bottom * power(p, max(-number.start, 0)),
  }

  require is_prime(p), found.is_of(number.unit.value(), modulus), not divides(p, bottom)
  require exact.bottom != 0, cross(exact, built) == 0

  claim number.matches(exact)
  ratio.fraction_agrees(
    built,
    p,
    top,
    max(number.start, 0),
    bottom,
    max(-number.start, 0),
    number.unit.value(),
    number.precision,
  )
  matches_through(number, exact, built)
}

// A common factor of the multiple's parts divides a power of p, and p divides neither.
proof fn multiple_is_reduced(number: Number, found: Multiple) {
  spec p = number.prime.value
  spec count = number.precision - number.start
  spec top = found.remainder.value()
  spec bottom = found.factor.value()
  spec built = Ratio {
    top: top * power(p, max(number.start, 0)),
    bottom: bottom * power(p, max(-number.start, 0)),
  }

  require count >= 1, found.is_of(number.unit.value(), power(p, count)), not divides(p, bottom)
  require divides(gcd(top, bottom), power(p, count))

  claim is_reduced(built)
  divisibility.congruent_unit(p, count, bottom * number.unit.value(), top)

  times = divisibility.cofactor(gcd(top, bottom), power(p, count))
  weights = coprime.bezout(top, bottom)
  x = times * weights.x * power(p, max(-number.start, 0))
  y = times * weights.y * power(p, max(number.start, 0))
  zeros = max(number.start, -number.start)
  big.exponents_add(p, count, zeros)
  prove power(p, max(number.start, 0)) * power(p, max(-number.start, 0)) == power(p, zeros)
  coprime.reduced_by_power(built, x, y, p, count + zeros)
}
