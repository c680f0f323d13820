// Why each operation gives the digits of the exact answer. Nothing here runs.

part of number

spec fn Sign.applied_to(self, exact: Ratio) -> Ratio {
  if self == :minus { exact.negated() } else { exact }
}

// To a lower precision, an exact operand agrees with its aligned digits.
proof fn aligned_agrees(a: Ratio, x: Number, aligned: Ratio, precision: Int) {
  spec p = x.prime.value

  require x.matches(a), precision <= x.precision, agree(x.known(), aligned, p, precision)

  claim agree(a, aligned, p, precision)
  ratio.agreement_chains(a, x.known(), aligned, p, precision)
}

proof fn sum_matches(a: Ratio, left: Int, b: Ratio, right: Int, start: Int, sum: Number) {
  spec p = sum.prime.value

  require agree(a, scaled(left, p, start), p, sum.precision)
  require agree(b, scaled(right, p, start), p, sum.precision)
  require sum.matches(scaled(left + right, p, start))

  claim sum.matches(a.plus(b))
  ratio.sums_agree(a, scaled(left, p, start), b, scaled(right, p, start), p, sum.precision)
  aligned_sum = scaled(left, p, start).plus(scaled(right, p, start))
  matches_through(sum, aligned_sum, scaled(left + right, p, start))
}

// The second factor is unit * p^start + O(p^precision), whose places needn't be in range.
proof fn product_matches(
  a: Ratio,
  x: Number,
  b: Ratio,
  unit: Int,
  start: Int,
  precision: Int,
  product: Number,
) {
  spec p = product.prime.value
  spec known = scaled(unit, p, start)
  spec of_units = scaled(x.unit.value() * unit, p, x.start + start)

  require x.prime == product.prime, x.matches(a), agree(b, known, p, precision), start <= precision
  require product.precision == min(x.precision + start, precision + x.start)
  require product.matches(of_units)

  claim product.matches(a.times(b))
  ratio.start_of_scaled(x.unit.value(), p, x.start)
  ratio.start_of_scaled(unit, p, start)
  ratio.agreement_keeps_zeros(b, known, p, precision, start)
  ratio.product_of_scaled(x.unit.value(), x.start, unit, start, p, product.precision)
  matches_through(product, x.known().times(known), of_units)

  // Replace the known factors with the exact ones, one at a time.
  half_exact = b.times(x.known())
  ratio.products_agree(b, known, x.known(), p, precision, x.start)
  ratio.agreement_weakens(
    half_exact,
    x.known().times(known),
    p,
    precision + x.start,
    product.precision,
  )
  ratio.products_agree(a, x.known(), b, p, x.precision, start)
  ratio.agreement_weakens(a.times(b), half_exact, p, x.precision + start, product.precision)
}

// Only the lowest `count` digits need have been inverted.
proof fn inverse_agrees(a: Ratio, x: Number, inverted_unit: Int, count: Int) {
  spec p = x.prime.value
  spec inverted = scaled(inverted_unit, p, -x.start)
  spec precision = count - x.start

  require x.matches(a), 1 <= count <= x.precision - x.start
  require divides(power(p, count), x.unit.value() * inverted_unit - 1)

  claim agree(a.inverted(), inverted, p, precision)
  ratio.start_of_scaled(x.unit.value(), p, x.start)
  ratio.inverses_agree(a, x.known(), p, x.start + count, x.start)
  ratio.inverse_of_scaled(x.unit.value(), inverted_unit, p, x.start, count)
  ratio.agreement_chains(a.inverted(), x.known().inverted(), inverted, p, precision)
}
