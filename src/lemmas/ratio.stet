// Exact fractions, and what it means for two to have the same digits. The claims about Number are
// stated in these terms. Nothing here runs.

import big { power }
import ./divisibility { divides }
import ./valuation { is_prime, order, order_of_power, order_of_product, order_of_sum }

// The fraction top/bottom, which needn't be in lowest terms.
pub spec data Ratio { top: Int, bottom: Int }

pub spec fn Ratio.negated(self) -> Ratio { Ratio { top: -@top, bottom: @bottom } }

pub spec fn Ratio.inverted(self) -> Ratio { Ratio { top: @bottom, bottom: @top } }

pub spec fn Ratio.plus(self, other: Ratio) -> Ratio {
  Ratio { top: @top * other.bottom + other.top * @bottom, bottom: @bottom * other.bottom }
}

pub spec fn Ratio.times(self, other: Ratio) -> Ratio {
  Ratio { top: @top * other.top, bottom: @bottom * other.bottom }
}

// The exponent mustn't be negative.
pub spec fn Ratio.raised(self, exponent: Int) -> Ratio {
  Ratio { top: power(@top, exponent), bottom: power(@bottom, exponent) }
}

// The fraction n * p^exponent. A `power` is 1 if its exponent is negative.
pub spec fn scaled(n: Int, p: Int, exponent: Int) -> Ratio {
  Ratio { top: n * power(p, exponent), bottom: power(p, -exponent) }
}

// The numerator of a - b, so it's zero if they're equal.
pub spec fn cross(a: Ratio, b: Ratio) -> Int { a.top * b.bottom - b.top * a.bottom }

// Whether a and b have the same p-adic digits below `precision`, which is to say that a - b has at
// least that many factors of p.
pub spec fn agree(a: Ratio, b: Ratio, p: Int, precision: Int) -> Bool {
  opaque

  if not is_prime(p) or a.bottom == 0 or b.bottom == 0 { return false }
  cross(a, b) == 0 or order(p, cross(a, b)) - order(p, a.bottom) - order(p, b.bottom) >= precision
}

// Whether every digit below `place` is zero.
pub spec fn Ratio.is_zero_below(self, p: Int, place: Int) -> Bool {
  @bottom != 0 and (@top == 0 or order(p, @top) - order(p, @bottom) >= place)
}

// Whether the lowest digit that isn't zero is at `place`.
pub spec fn Ratio.starts_at(self, p: Int, place: Int) -> Bool {
  @bottom != 0 and @top != 0 and order(p, @top) - order(p, @bottom) == place
}

pub proof fn agreement_weakens(a: Ratio, b: Ratio, p: Int, high: Int, low: Int) {
  require agree(a, b, p, high), low <= high
  claim agree(a, b, p, low) and agree(b, a, p, low)
  claim is_prime(p) and a.bottom != 0 and b.bottom != 0

  order_of_sum(p, cross(b, a), cross(a, b), -1, 0, 0, order(p, cross(a, b)))
}

pub proof fn agreement_chains(a: Ratio, b: Ratio, c: Ratio, p: Int, precision: Int) {
  require agree(a, b, p, precision), agree(b, c, p, precision)
  claim agree(a, c, p, precision)

  count = precision + order(p, a.bottom) + order(p, b.bottom) + order(p, c.bottom)
  order_of_sum(p, cross(a, c) * b.bottom, cross(a, b), c.bottom, cross(b, c), a.bottom, count)
  order_of_product(p, cross(a, c), b.bottom)
}

pub proof fn zeros_agree(a: Ratio, b: Ratio, p: Int, precision: Int) {
  require is_prime(p), a.is_zero_below(p, precision), b.is_zero_below(p, precision)
  claim agree(a, b, p, precision)

  count = precision + order(p, a.bottom) + order(p, b.bottom)
  order_of_product(p, b.top, -1)
  order_of_sum(p, cross(a, b), a.top, b.bottom, -b.top, a.bottom, count)
}

// Adding a number changes no digit below its first.
pub proof fn zeros_of_sum(a: Ratio, b: Ratio, p: Int, place: Int) {
  spec sum = a.plus(b)

  require is_prime(p)

  claim if a.is_zero_below(p, place) { sum.is_zero_below(p, place) == b.is_zero_below(p, place) }
  claim if b.is_zero_below(p, place) { sum.is_zero_below(p, place) == a.is_zero_below(p, place) }

  count = place + order(p, a.bottom) + order(p, b.bottom)
  order_of_product(p, a.bottom, b.bottom)
  order_of_product(p, a.top, -1)
  order_of_product(p, b.top, -1)
  if a.is_zero_below(p, place) and b.is_zero_below(p, place) {
    order_of_sum(p, sum.top, a.top, b.bottom, b.top, a.bottom, count)
  } else if sum.is_zero_below(p, place) and a.is_zero_below(p, place) {
    order_of_sum(p, b.top * a.bottom, sum.top, 1, -a.top, b.bottom, count)
    order_of_product(p, b.top, a.bottom)
  } else if sum.is_zero_below(p, place) and b.is_zero_below(p, place) {
    order_of_sum(p, a.top * b.bottom, sum.top, 1, -b.top, a.bottom, count)
    order_of_product(p, a.top, b.bottom)
  }
}

pub proof fn zeros_of_product(a: Ratio, m: Int, b: Ratio, n: Int, p: Int) {
  require is_prime(p), a.is_zero_below(p, m), b.is_zero_below(p, n)
  claim a.times(b).is_zero_below(p, m + n)

  order_of_product(p, a.top, b.top)
  order_of_product(p, a.bottom, b.bottom)
}

pub proof fn agreement_keeps_zeros(a: Ratio, b: Ratio, p: Int, precision: Int, place: Int) {
  require agree(a, b, p, precision), b.is_zero_below(p, place), place <= precision
  claim a.is_zero_below(p, place)

  count = place + order(p, a.bottom) + order(p, b.bottom)
  order_of_sum(p, a.top * b.bottom, cross(a, b), 1, b.top, a.bottom, count)
  order_of_product(p, a.top, b.bottom)
}

pub proof fn agreement_keeps_start(a: Ratio, b: Ratio, p: Int, precision: Int, start: Int) {
  require agree(a, b, p, precision), b.starts_at(p, start), start < precision
  claim a.starts_at(p, start)

  agreement_keeps_zeros(a, b, p, precision, start)
  agreement_weakens(a, b, p, precision, precision)
  if a.is_zero_below(p, start + 1) { agreement_keeps_zeros(b, a, p, precision, start + 1) }
}

pub proof fn negations_agree(a: Ratio, x: Ratio, p: Int, precision: Int) {
  require agree(a, x, p, precision)
  claim agree(a.negated(), x.negated(), p, precision)

  order_of_sum(p, cross(a.negated(), x.negated()), cross(a, x), -1, 0, 0, order(p, cross(a, x)))
}

pub proof fn sums_agree(a: Ratio, x: Ratio, b: Ratio, y: Ratio, p: Int, precision: Int) {
  require agree(a, x, p, precision), agree(b, y, p, precision)
  claim agree(a.plus(b), x.plus(y), p, precision)

  order_of_product(p, a.bottom, x.bottom)
  order_of_product(p, b.bottom, y.bottom)
  order_of_product(p, a.bottom, b.bottom)
  order_of_product(p, x.bottom, y.bottom)
  gap = cross(a.plus(b), x.plus(y))
  count = precision + order(p, a.bottom * b.bottom) + order(p, x.bottom * y.bottom)
  order_of_sum(p, gap, cross(a, x), b.bottom * y.bottom, cross(b, y), a.bottom * x.bottom, count)
}

// Multiplying by a number that's zero below `place` moves an agreement up by that many places.
pub proof fn products_agree(a: Ratio, x: Ratio, factor: Ratio, p: Int, precision: Int, place: Int) {
  require agree(a, x, p, precision), factor.is_zero_below(p, place)
  claim agree(a.times(factor), x.times(factor), p, precision + place)

  order_of_product(p, a.bottom, factor.bottom)
  order_of_product(p, x.bottom, factor.bottom)
  order_of_product(p, factor.top, factor.bottom)
  gap = cross(a.times(factor), x.times(factor))
  count =
    precision + place + order(p, a.bottom * factor.bottom) + order(p, x.bottom * factor.bottom)
  order_of_sum(p, gap, cross(a, x), factor.top * factor.bottom, 0, 0, count)
}

pub proof fn inverses_agree(a: Ratio, x: Ratio, p: Int, precision: Int, start: Int) {
  require agree(a, x, p, precision), x.starts_at(p, start), start < precision
  claim agree(a.inverted(), x.inverted(), p, precision - 2 * start)

  agreement_keeps_start(a, x, p, precision, start)
  order_of_sum(p, cross(a.inverted(), x.inverted()), cross(a, x), -1, 0, 0, order(p, cross(a, x)))
}

pub proof fn raised_exponents_add(a: Ratio, m: Int, n: Int) {
  require m >= 0, n >= 0
  claim a.raised(m).times(a.raised(n)) == a.raised(m + n)
}

pub proof fn start_of_scaled(n: Int, p: Int, exponent: Int) {
  require is_prime(p)
  claim scaled(n, p, exponent).is_zero_below(p, exponent + order(p, n))
  claim divides(p, n) or scaled(n, p, exponent).starts_at(p, exponent)

  order_of_power(p, exponent)
  order_of_product(p, n, power(p, exponent))
}

// This is p^m * p^n == p^(m + n) for exponents of any sign, with the denominators cleared.
proof fn signed_exponents_add(p: Int, m: Int, n: Int) {
  claim power(p, m) * power(p, n) * power(p, -(m + n))
    == power(p, -m) * power(p, -n) * power(p, m + n)

  three_exponents_add(p, m, n, -(m + n))
  three_exponents_add(p, -m, -n, m + n)
}

proof fn three_exponents_add(p: Int, a: Int, b: Int, c: Int) {
  claim power(p, a) * power(p, b) * power(p, c) == power(p, max(a, 0) + max(b, 0) + max(c, 0))
}

pub proof fn product_of_scaled(a: Int, m: Int, b: Int, n: Int, p: Int, precision: Int) {
  require is_prime(p)
  claim agree(scaled(a, p, m).times(scaled(b, p, n)), scaled(a * b, p, m + n), p, precision)

  signed_exponents_add(p, m, n)
}

pub proof fn sum_of_scaled(a: Int, b: Int, p: Int, exponent: Int, precision: Int) {
  require is_prime(p)
  claim agree(
    scaled(a, p, exponent).plus(scaled(b, p, exponent)),
    scaled(a + b, p, exponent),
    p,
    precision,
  )
}

// Factors of p can be moved between an integer and its exponent.
pub proof fn rescaling_agrees(n: Int, p: Int, low: Int, high: Int, precision: Int) {
  require is_prime(p), low <= high
  claim agree(scaled(n * power(p, high - low), p, low), scaled(n, p, high), p, precision)

  signed_exponents_add(p, high - low, low)
}

pub proof fn congruent_scaled_agree(a: Int, b: Int, p: Int, exponent: Int, precision: Int) {
  require is_prime(p), divides(power(p, precision - exponent), a - b)
  claim agree(scaled(a, p, exponent), scaled(b, p, exponent), p, precision)

  valuation.power_divides_by_order(p, a - b, precision - exponent)
  order_of_power(p, exponent)
  gap = cross(scaled(a, p, exponent), scaled(b, p, exponent))
  count = precision + 2 * max(-exponent, 0)
  order_of_sum(p, gap, a - b, power(p, exponent) * power(p, -exponent), 0, 0, count)
}

pub proof fn inverse_of_scaled(unit: Int, inverse: Int, p: Int, exponent: Int, count: Int) {
  require is_prime(p), not divides(p, unit), divides(power(p, count), unit * inverse - 1)
  claim agree(
    scaled(unit, p, exponent).inverted(),
    scaled(inverse, p, -exponent),
    p,
    count - exponent,
  )

  start_of_scaled(unit, p, exponent)
  valuation.power_divides_by_order(p, unit * inverse - 1, count)
  order_of_product(p, unit * inverse - 1, -1)
  gap = cross(scaled(unit, p, exponent).inverted(), scaled(inverse, p, -exponent))
  both = power(p, exponent) * power(p, -exponent)
  order_of_sum(p, gap, 1 - unit * inverse, both, 0, 0, count + order(p, both))
}

// `exact` is p^start * top/bottom, and top/bottom is congruent to `unit`.
pub proof fn fraction_agrees(
  exact: Ratio,
  p: Int,
  top: Int,
  top_zeros: Int,
  bottom: Int,
  bottom_zeros: Int,
  unit: Int,
  precision: Int,
) {
  spec start = top_zeros - bottom_zeros

  require is_prime(p), top_zeros >= 0, bottom_zeros >= 0, not divides(p, bottom)
  require exact.top == power(p, top_zeros) * top, exact.bottom == power(p, bottom_zeros) * bottom
  require divides(power(p, precision - start), top - bottom * unit)

  claim agree(exact, scaled(unit, p, start), p, precision)
  zeros = top_zeros + max(-start, 0)
  big.exponents_add(p, top_zeros, max(-start, 0))
  big.exponents_add(p, bottom_zeros, max(start, 0))
  order_of_power(p, zeros)
  valuation.order_of_split(p, exact.bottom, bottom_zeros, bottom)
  valuation.power_divides_by_order(p, top - bottom * unit, precision - start)
  gap = cross(exact, scaled(unit, p, start))
  order_of_sum(p, gap, top - bottom * unit, power(p, zeros), 0, 0, precision - start + zeros)
}
