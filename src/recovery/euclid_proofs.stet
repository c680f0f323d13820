// Why working on the leading bits takes true steps of Euclid's algorithm, and why those steps find
// any small fraction. Nothing here runs.

part of euclid

// This is 1 after an even count of steps, and -1 after an odd one.
spec fn Pair.sign(self) -> Int {
  @previous.wraps.value() * @current.factor.value()
    - @previous.factor.value() * @current.wraps.value()
}

// The weights alternate in sign, and can be undone in integers.
spec fn Pair.alternates(self) -> Bool {
  opaque

  (a, b) = (@previous.wraps.value(), @previous.factor.value())
  (c, d) = (@current.wraps.value(), @current.factor.value())
  if @sign() == 1 {
    a >= 0 and b <= 0 and c <= 0 and d >= 0
  } else {
    @sign() == -1 and a <= 0 and b >= 0 and c >= 0 and d <= 0
  }
}

// What holds of any two remainders in a row.
spec fn Pair.is_step_of(self, residue: Int, modulus: Int) -> Bool {
  @is_of(residue, modulus)
    and @alternates()
    and 0 <= @current.remainder.value() <= @previous.remainder.value()
}

spec fn Pair.is_start(self) -> Bool {
  @previous.wraps.value() == 1
    and @previous.factor.value() == 0
    and @current.wraps.value() == 0
    and @current.factor.value() == 1
}

// Whether the lower remainder, and its gap from the higher, are at least `least`.
spec fn Pair.stays_above(self, least: Int) -> Bool {
  @current.remainder.value() >= least
    and @previous.remainder.value() - @current.remainder.value() >= least
}

spec fn Multiple.combines(self, pair: Pair, wraps: Int, factor: Int) -> Bool {
  @wraps.value() == wraps * pair.previous.wraps.value() + factor * pair.current.wraps.value()
    and @factor.value()
      == wraps * pair.previous.factor.value() + factor * pair.current.factor.value()
    and @remainder.value()
      == wraps * pair.previous.remainder.value() + factor * pair.current.remainder.value()
}

// Whether this pair comes from `pair` by the same steps that led to `steps`.
spec fn Pair.repeats(self, pair: Pair, steps: Pair) -> Bool {
  @previous.combines(pair, steps.previous.wraps.value(), steps.previous.factor.value())
    and @current.combines(pair, steps.current.wraps.value(), steps.current.factor.value())
}

proof fn repeating_alternates(pair: Pair, steps: Pair, next: Pair) {
  require pair.alternates(), steps.alternates(), next.repeats(pair, steps)
  claim next.alternates()

  prove next.sign() == pair.sign() * steps.sign()
}

spec fn size_of(n: Int) -> Int { max(n, -n) }

// The numbers that the algorithm began with can be rebuilt from any two remainders in a row.
proof fn rebuilds_start(pair: Pair, residue: Int, modulus: Int) {
  spec high = pair.previous.remainder.value()
  spec low = pair.current.remainder.value()

  require pair.is_step_of(residue, modulus)

  claim modulus
    == size_of(pair.current.factor.value()) * high + size_of(pair.previous.factor.value()) * low
  claim residue
    == size_of(pair.current.wraps.value()) * high + size_of(pair.previous.wraps.value()) * low

  prove pair.sign() * modulus
    == pair.current.factor.value() * high - pair.previous.factor.value() * low
  prove pair.sign() * residue
    == pair.previous.wraps.value() * low - pair.current.wraps.value() * high
}

proof fn common_factor_divides_modulus(pair: Pair, residue: Int, modulus: Int) {
  spec low = pair.current.remainder.value()
  spec factor = pair.current.factor.value()

  require pair.is_step_of(residue, modulus), modulus >= 1

  claim divides(gcd(low, factor), modulus)

  rebuilds_start(pair, residue, modulus)
  coprime.gcd_divides_both(low, factor)
}

// So while the remainders are large, the weights are small.
proof fn weights_are_small(steps: Pair, residue: Int, modulus: Int, most: Int) {
  require steps.is_step_of(residue, modulus), steps.stays_above(4 * most), most >= 1
  require residue <= modulus <= 4 * most * most
  claim size_of(steps.previous.factor.value()) + size_of(steps.current.factor.value()) <= most
  claim size_of(steps.previous.wraps.value()) + size_of(steps.current.wraps.value()) <= most

  rebuilds_start(steps, residue, modulus)
  prove (size_of(steps.previous.wraps.value()) + size_of(steps.current.wraps.value())) * (4 * most)
    <= residue
}

// Small weights can't make much of the bits that were dropped.
proof fn dropped_bits_matter_little(
  wraps: Int,
  factor: Int,
  high: Int,
  low: Int,
  high_lead: Int,
  low_lead: Int,
  scale: Int,
  most: Int,
) {
  require high_lead * scale <= high < (high_lead + 1) * scale,
    low_lead * scale <= low < (low_lead + 1) * scale
  require size_of(wraps) <= most,
    size_of(factor) <= most,
    wraps * high_lead + factor * low_lead >= 4 * most
  claim wraps * high + factor * low >= 2 * most * scale
}

// `high` and `low` are the leading bits of the pair's remainders, and `steps` was found from them.
proof fn leading_steps_hold(
  pair: Pair,
  high: Int,
  low: Int,
  dropped: Int,
  leading: Int,
  steps: Pair,
  next: Pair,
) {
  spec scale = power(2, dropped)
  spec previous = pair.previous.remainder.value()
  spec current = pair.current.remainder.value()

  require dropped >= 0, leading >= 0, current <= previous < power(2, dropped + leading)
  require high * scale <= previous < (high + 1) * scale, low * scale <= current < (low + 1) * scale
  require steps.is_step_of(low, high),
    steps.stays_above(power(2, leading / 2 + 2)),
    next.repeats(pair, steps)

  claim next.stays_above(power(2, dropped + leading / 2 + 1))

  most = power(2, leading / 2)
  big.exponents_add(2, dropped, leading)
  big.exponents_add(2, dropped, leading / 2)
  big.exponents_add(2, leading / 2, leading / 2 + 2)
  weights_are_small(steps, low, high, most)

  (wraps, factor) = (steps.current.wraps.value(), steps.current.factor.value())
  dropped_bits_matter_little(wraps, factor, previous, current, high, low, scale, most)
  dropped_bits_matter_little(
    steps.previous.wraps.value() - wraps,
    steps.previous.factor.value() - factor,
    previous,
    current,
    high,
    low,
    scale,
    most,
  )
}

// A small top needs x and y of opposite signs, and then the terms of the bottom can't cancel.
proof fn factor_is_small(
  exact: Ratio,
  x: Int,
  y: Int,
  high: Int,
  low: Int,
  before: Int,
  factor: Int,
) {
  require exact.top == x * high + y * low, size_of(exact.top) < high, low >= 0, x != 0
  require exact.bottom == x * before + y * factor,
    (before <= 0 <= factor) or (factor <= 0 <= before)
  claim size_of(factor) <= size_of(exact.bottom)

  // Otherwise the top would be at least `high`.
  prove (x > 0 and y < 0) or (x < 0 and y > 0)
}

proof fn cross_is_small(exact: Ratio, top: Int, bottom: Int, limit: Int) {
  require size_of(exact.top) <= limit, 0 <= top <= limit, size_of(bottom) <= exact.bottom
  claim size_of(exact.top * bottom - exact.bottom * top) <= 2 * limit * exact.bottom
}

// The fraction's parts are x times the previous multiple plus y times the current one. Unless x is
// zero, they're too large.
proof fn wangs_theorem(pair: Pair, exact: Ratio, residue: Int, modulus: Int, limit: Int) {
  spec high = pair.previous.remainder.value()
  spec low = pair.current.remainder.value()

  require pair.is_step_of(residue, modulus), is_small_fraction_of(exact, residue, modulus, limit)
  require low <= limit, high > limit or modulus <= limit

  claim pair.current.reduces(exact)

  (before, factor) = (pair.previous.factor.value(), pair.current.factor.value())
  wraps = divisibility.cofactor(modulus, exact.top - exact.bottom * residue)
  x = pair.sign() * (wraps * factor - exact.bottom * pair.current.wraps.value())
  y = pair.sign() * (exact.bottom * pair.previous.wraps.value() - wraps * before)
  prove high > limit
  prove exact.bottom == x * before + y * factor
  prove exact.top == x * high + y * low
  prove pair.sign() == 1 or pair.sign() == -1
  prove exact.top * factor - exact.bottom * low == modulus * (pair.sign() * x)
  if x != 0 {
    factor_is_small(exact, x, y, high, low, before, factor)
    cross_is_small(exact, low, factor, limit)
    divisibility.small_multiple_is_zero(modulus, exact.top * factor - exact.bottom * low)
  }

  prove x == 0
}
