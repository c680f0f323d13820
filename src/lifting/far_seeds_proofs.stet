// Why a seed that's beyond a polynomial's reach can be refused, or replaced by a nearer one.
// Nothing here runs.

part of polynomial

// Whether no coefficient has more than `reach` factors of p, unless it's zero, and not all are
// zero.
spec fn Polynomial.has_reach(self, reach: Int, p: Int) -> Bool {
  is_prime(p) and @degree() >= 0 and reach >= 0 and every at in 0..@coefficients.size {
    @coefficient(at) == 0 or order(p, @coefficient(at)) <= reach
  }
}

// Whether the slope at x is as small as `lift_root` claims when it fails with `:not_isolated`.
spec fn Polynomial.is_flat_at(self, x: Ratio, seed: Number) -> Bool {
  place = seed.precision - max(-seed.start, 0) * (@degree() - 2)
  not seed.matches(x) or @slope_at(x, 0).is_zero_below(seed.prime.value, place)
}

spec fn Polynomial.is_flat_in(self, seed: Number) -> Bool {
  every x: Ratio { @is_flat_at(x, seed) }
}

// Whether all that `lift_root` claims of `near` holds for `seed` too.
spec fn Polynomial.may_replace(self, seed: Number, near: Number) -> Bool {
  near.prime == seed.prime
    and @has_root_in(near) == @has_root_in(seed)
    and (not @has_one_root_at_most(near) or @has_one_root_at_most(seed))
    and (not @is_flat_in(near) or @is_flat_in(seed))
    and every root: Number {
      not @roots_in_match(near, root) or @roots_in_match(seed, root)
    }
}

proof fn zeros_match_exactly(zeros: Number, x: Ratio) {
  spec p = zeros.prime.value

  require zeros.may_be_zero()

  claim zeros.matches(x) == x.is_zero_below(p, zeros.precision)

  end = zeros.precision
  if zeros.matches(x) { ratio.agreement_keeps_zeros(x, zeros.known(), p, end, end) }
  if x.is_zero_below(p, end) { ratio.zeros_agree(x, zeros.known(), p, end) }
}

// The value and the slope have no digits below those of their highest power of x.
proof fn value_has_floor(f: Polynomial, x: Ratio, p: Int, place: Int, from: Int) {
  spec floor = place * (f.degree() - from)

  require is_prime(p), place <= 0, x.is_zero_below(p, place)
  decreases max(f.coefficients.size - from, 0)

  claim f.value_at(x, from).is_zero_below(p, floor)
  claim f.slope_at(x, from).is_zero_below(p, floor - place)

  if from >= f.coefficients.size { return }
  value_has_floor(f, x, p, place, from + 1)
  (value, slope) = (f.value_at(x, from + 1), f.slope_at(x, from + 1))
  ratio.zeros_of_product(x, place, value, floor - place, p)
  ratio.zeros_of_sum(Ratio { top: f.coefficient(from), bottom: 1 }, x.times(value), p, floor)
  ratio.zeros_of_sum(value, x.times(slope), p, floor - place)
}

// Below x's first digit, the value is the constant coefficient, and the slope is the next one.
proof fn low_terms_decide(f: Polynomial, x: Ratio, p: Int, place: Int) {
  spec linear = Ratio { top: f.coefficient(1), bottom: 1 }
  spec constant = Ratio { top: f.coefficient(0), bottom: 1 }

  require is_prime(p), place >= 0, x.is_zero_below(p, place)

  claim f.value_at(x, 0).is_zero_below(p, place) == constant.is_zero_below(p, place)
  claim f.slope_at(x, 0).is_zero_below(p, place) == linear.is_zero_below(p, place)

  value_has_floor(f, x, p, 0, 1)
  value_has_floor(f, x, p, 0, 2)
  ratio.zeros_of_product(x, place, f.value_at(x, 1), 0, p)
  ratio.zeros_of_sum(constant, x.times(f.value_at(x, 1)), p, place)
  ratio.zeros_of_product(x, place, f.value_at(x, 2), 0, p)
  ratio.zeros_of_sum(linear, x.times(f.value_at(x, 2)), p, place)
  ratio.zeros_of_sum(f.value_at(x, 1), x.times(f.slope_at(x, 1)), p, place)
}

// Beyond the reach, no two terms start at the same place, so their first digits can't cancel.
proof fn far_value_has_digit(f: Polynomial, reach: Int, x: Ratio, p: Int, start: Int, from: Int) {
  spec depth = reach + 1 + max(start, 0) * (f.degree() - from)

  require f.has_reach(reach, p), x.starts_at(p, start), max(start, -start) > reach
  require 0 <= from <= f.degree()
  decreases f.degree() - from

  claim not f.value_at(x, from).is_zero_below(p, depth)

  (constant, rest) = (Ratio { top: f.coefficient(from), bottom: 1 }, f.value_at(x, from + 1))
  if from < f.degree() { far_value_has_digit(f, reach, x, p, start, from + 1) }
  if start > 0 { value_has_floor(f, x, p, 0, from + 1) }
  valuation.order_of_product(p, x.top, rest.top)
  valuation.order_of_product(p, x.bottom, rest.bottom)
  ratio.zeros_of_sum(constant, x.times(rest), p, 0)
  ratio.zeros_of_sum(constant, x.times(rest), p, reach + 1)
}

proof fn no_root_starts_beyond(f: Polynomial, reach: Int, seed: Number) {
  spec p = seed.prime.value

  require f.has_reach(reach, p), not seed.may_be_zero(), max(seed.start, -seed.start) > reach

  claim not f.has_root_in(seed)

  depth = Whole { value: reach + 1 + max(seed.start, 0) * f.degree() }
  ratio.start_of_scaled(seed.unit.value(), p, seed.start)
  prove every x: Ratio {
    if seed.matches(x) { not f.is_near_root(x, p, depth.value) }
  } by {
    ratio.agreement_keeps_start(x, seed.known(), p, seed.precision, seed.start)
    far_value_has_digit(f, reach, x, p, seed.start, 0)
  }

  prove not f.nears_zero_in(seed, depth.value)
}

// The fractions that `near` leaves out start below the reach, so none of them comes near a root.
proof fn raising_keeps_roots(f: Polynomial, reach: Int, seed: Number, near: Number) {
  spec p = seed.prime.value

  require f.has_reach(reach, p), seed.may_be_zero(), near.may_be_zero(), near.prime == seed.prime
  require seed.precision < near.precision, near.precision == -reach

  claim f.may_replace(seed, near)

  prove every x: Ratio {
    if near.matches(x) { seed.matches(x) }
  }

  prove every x: Ratio {
    if seed.matches(x) and f.is_near_root(x, p, reach + 1) { near.matches(x) }
  } by {
    zeros_match_exactly(near, x)
    if not near.matches(x) {
      far_value_has_digit(f, reach, x, p, order(p, x.top) - order(p, x.bottom), 0)
    }
  }

  prove every x: Ratio { f.is_flat_at(x, seed) } by {
    if seed.matches(x) { value_has_floor(f, x, p, seed.precision, 0) }
  }

  if f.has_root_in(seed) {
    prove every depth: Whole { f.nears_zero_in(near, depth.value) } by {
      deeper = Whole { value: max(depth.value, reach + 1) }
      prove f.nears_zero_in(seed, deeper.value)
    }
  }

  prove every loss: Whole {
    if f.near_roots_agree_in(near, loss.value) { f.has_one_root_at_most(seed) }
  } by {
    wider = Whole { value: max(loss.value, reach - seed.precision) }
    prove every a: Ratio, b: Ratio, depth: Whole {
      if seed.matches(a)
          and seed.matches(b)
          and f.is_near_root(a, p, depth.value)
          and f.is_near_root(b, p, depth.value) {
        agree(a, b, p, depth.value - wider.value)
      }
    } by {
      // Deeper down, both are in `near`. Short of that, the seed's zeros are enough.
      if depth.value <= reach { ratio.zeros_agree(a, b, p, depth.value - wider.value) }
    }
  }

  prove every root: Number, depth: Whole {
    if f.near_roots_match(near, root, depth.value) { f.roots_in_match(seed, root) }
  } by {
    deeper = Whole { value: max(depth.value, reach + 1) }
    prove f.near_roots_match(seed, root, deeper.value)
  }
}

// If `near` has a root, then the constant coefficient is zero, and the seed has the root 0.
proof fn lowering_keeps_roots(f: Polynomial, reach: Int, seed: Number, near: Number) {
  spec p = seed.prime.value

  require f.has_reach(reach, p), seed.may_be_zero(), near.may_be_zero(), near.prime == seed.prime
  require seed.precision >= near.precision, near.precision == reach + 1

  claim f.may_replace(seed, near)

  zero = Ratio { top: 0, bottom: 1 }
  prove every x: Ratio {
    if seed.matches(x) { near.matches(x) }
  } by {
    zeros_match_exactly(seed, x)
  }

  depth = Whole { value: reach + 1 }
  prove every x: Ratio {
    if near.matches(x) and f.is_near_root(x, p, depth.value) { f.coefficient(0) == 0 }
  } by {
    low_terms_decide(f, x, p, depth.value)
  }

  if f.has_root_in(near) {
    prove f.nears_zero_in(near, depth.value)
    value_has_bottom(f, zero, 0)
    prove every deep: Whole { f.nears_zero_in(seed, deep.value) }
  }

  if f.is_flat_in(near) {
    low_terms_decide(f, zero, p, near.precision)
    prove every x: Ratio { f.is_flat_at(x, seed) } by {
      if seed.matches(x) { low_terms_decide(f, x, p, seed.precision) }
    }
  }
}
