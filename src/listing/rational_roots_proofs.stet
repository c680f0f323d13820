// Why a root that's a fraction is within the bounds that the coefficients give. Nothing here runs.

part of polynomial

proof fn coprime_power_cancels(a: Int, b: Int, weights: Weights, n: Int, count: Int) {
  require a * weights.x + b * weights.y == 1, divides(b, n * power(a, count))
  decreases max(count, 0)
  claim divides(b, n)

  if count > 0 { coprime_power_cancels(a, b, weights, n, count - 1) }
}

proof fn bottom_divides_highest(f: Polynomial, x: Ratio, weights: Weights, from: Int) {
  require x.top * weights.x + x.bottom * weights.y == 1,
    0 <= from <= f.degree(),
    divides(x.bottom, f.cleared_at(x, from))
  decreases f.degree() - from
  claim divides(x.bottom, f.coefficient(f.degree()))

  if from == f.degree() { return }
  bottom_divides_highest(f, x, weights, from + 1)
}

proof fn cleared_step(f: Polynomial, x: Ratio, from: Int) {
  require 0 <= from <= f.degree()
  claim f.cleared_at(x, from)
    == f.coefficient(from) * power(x.bottom, f.degree() - from) + x.top * f.cleared_at(x, from + 1)
}

proof fn coprime_factor_cancels(a: Int, b: Int, weights: Weights, n: Int, count: Int) {
  require a * weights.x + b * weights.y == 1, b >= 1, divides(power(b, count), a * n)
  decreases max(count, 0)
  claim divides(power(b, count), n)

  if count <= 0 { return }
  coprime_factor_cancels(a, b, weights, n, count - 1)

  // The weights write n as a multiple of a * n plus one of b * n, and the power divides both.
  times = divisibility.cofactor(power(b, count), a * n)
  rest = divisibility.cofactor(power(b, count - 1), n)
  divisibility.divides_multiple(power(b, count), n, times * weights.x + rest * weights.y)
}

// Gauss's lemma, for the line through a root: the quotient's coefficients are integers.
proof fn line_divides_exactly(f: Polynomial, x: Ratio, from: Int) {
  require is_reduced(x), x.bottom >= 1, f.cleared_at(x, 0) == 0, 0 <= from <= f.degree()
  decreases from
  claim divides(power(x.bottom, f.degree() + 1 - from), f.cleared_at(x, from))

  if from == 0 { return }
  line_divides_exactly(f, x, from - 1)
  coprime.reduced_has_bezout(x)
  weights = coprime.bezout(x.top, x.bottom)
  coprime_factor_cancels(x.top, x.bottom, weights, f.cleared_at(x, from), f.degree() + 1 - from)
}

proof fn low_zeros_keep_root(f: Polynomial, x: Ratio, from: Int) {
  require x.top != 0,
    f.cleared_at(x, 0) == 0,
    0 <= from <= f.degree(),
    every at in 0..from { f.coefficient(at) == 0 }
  decreases from
  claim f.cleared_at(x, from) == 0

  if from > 0 {
    low_zeros_keep_root(f, x, from - 1)
    cleared_step(f, x, from - 1)
  }
}

proof fn scaling_keeps_root(f: Polynomial, x: Ratio, scale: Int, from: Int) {
  spec wide = Ratio { top: x.top * scale, bottom: x.bottom * scale }

  require from >= 0
  decreases max(f.coefficients.size - from, 0)

  claim f.cleared_at(wide, from) == power(scale, f.degree() - from) * f.cleared_at(x, from)

  if from > f.degree() { return }
  scaling_keeps_root(f, x, scale, from + 1)
  power_of_product(x.bottom, scale, f.degree() - from)
}

proof fn power_of_product(a: Int, b: Int, count: Int) {
  decreases max(count, 0)
  claim power(a * b, count) == power(a, count) * power(b, count)
  claim b == 0 or power(b, count) != 0

  if count > 0 { power_of_product(a, b, count - 1) }
}

spec fn signed_gcd(x: Ratio) -> Int {
  if x.bottom < 0 { -gcd(x.top, x.bottom) } else { gcd(x.top, x.bottom) }
}

spec fn lowest_terms(x: Ratio) -> Ratio {
  opaque

  if signed_gcd(x) == 0 {
    x
  } else {
    Ratio { top: x.top / signed_gcd(x), bottom: x.bottom / signed_gcd(x) }
  }
}

proof fn lowest_terms_are_reduced(x: Ratio) {
  spec low = lowest_terms(x)

  require x.bottom != 0

  claim x.top == low.top * signed_gcd(x) and x.bottom == low.bottom * signed_gcd(x)
  claim is_reduced(low) and low.bottom >= 1

  coprime.gcd_divides_both(x.top, x.bottom)
  rest = if x.bottom < 0 { Ratio { top: -low.top, bottom: -low.bottom } } else { low }
  coprime.canceling_reduces(x.top, x.bottom, rest)
}

proof fn lowest_terms_match(number: Number, x: Ratio) {
  require number.matches(x)
  claim number.matches(lowest_terms(x)) and is_reduced(lowest_terms(x))

  lowest_terms_are_reduced(x)
  ratio.agreement_chains(lowest_terms(x), x, number.known(), number.prime.value, number.precision)
}

proof fn lowest_terms_are_root(f: Polynomial, x: Ratio) {
  require f.has_exact_root(x)
  claim f.has_exact_root(lowest_terms(x)) and f.cleared_at(lowest_terms(x), 0) == 0

  lowest_terms_are_reduced(x)
  value_is_cleared(f, x, 0)
  value_is_cleared(f, lowest_terms(x), 0)
  scaling_keeps_root(f, lowest_terms(x), signed_gcd(x), 0)
  power_of_product(1, signed_gcd(x), f.degree())
}

// The rational root theorem.
proof fn root_is_within_bounds(f: Polynomial, lowest: Int, bounds: Bounds, root: Ratio) {
  spec x = lowest_terms(root)
  spec low = f.coefficient(lowest)
  spec high = f.coefficient(f.degree())

  require f.has_exact_root(root), low != 0, every at in 0..lowest { f.coefficient(at) == 0 }
  require bounds.numerator.value() == max(low, -low), bounds.denominator.value() == max(high, -high)

  claim bounds.allow(x)

  lowest_terms_are_reduced(root)
  lowest_terms_are_root(f, root)
  coprime.reduced_has_bezout(x)
  weights = coprime.bezout(x.top, x.bottom)
  bottom_divides_highest(f, x, weights, 0)
  if x.bottom > max(high, -high) { divisibility.small_multiple_is_zero(x.bottom, high) }
  if x.top == 0 { return }

  size = max(x.top, -x.top)
  sign = if x.top < 0 { -1 } else { 1 }
  low_zeros_keep_root(f, x, lowest)
  cleared_step(f, x, lowest)
  divisibility.divides_multiple(
    size,
    low * power(x.bottom, f.degree() - lowest),
    -sign * f.cleared_at(x, lowest + 1),
  )
  coprime_power_cancels(
    x.bottom,
    size,
    Weights { x: weights.y, y: sign * weights.x },
    low,
    f.degree() - lowest,
  )
  if size > max(low, -low) { divisibility.small_multiple_is_zero(size, low) }
}

// A root that's lifted at least as far as its seed still begins with it.
proof fn lifted_root_keeps_seed(f: Polynomial, seed: Number, root: Number, exact: Ratio) {
  spec p = seed.prime.value

  require f.has_root_in(seed), f.roots_in_match(seed, root), root.matches(exact)
  require root.prime == seed.prime, root.precision >= seed.precision

  claim seed.matches(exact)

  prove every depth: Whole {
    if f.near_roots_match(seed, root, depth.value) { seed.matches(exact) }
  } by {
    prove every x: Ratio {
      if seed.matches(x) and root.matches(x) { seed.matches(exact) }
    } by {
      ratio.agreement_weakens(x, root.known(), p, root.precision, seed.precision)
      ratio.agreement_chains(exact, root.known(), x, p, seed.precision)
    }
  }
}
