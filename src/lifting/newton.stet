// Lifts a root that's a p-adic integer, by Newton's method.

part of polynomial

// The derivative, which has the same count of factors of p all around an isolated root.
type Slope { derivative: Shifted, zeros: Size, prime_power: Integer }

// Returns the lowest `count` digits of the one root that begins with the seed.
fn Shifted.lift_integer_root(self, seed: Approximation, count: Size) -> Integer fails LiftError {
  spec disk = seed.disk(@prime.value)
  spec zeros = order(disk.p, @taylor(disk.center, 1, 0))

  proved require count >= seed.known
  claim if succeeds { @isolates(disk, zeros) }
  claim if succeeds {
    disk.has(result.value()) and @vanishes(result.value(), disk.p, count + zeros)
  }

  claim if fails :no_root { @avoids_zero(disk) }
  claim if fails :not_isolated {
    divides(power(disk.p, disk.known), @taylor(disk.center, 1, 0))
  }

  slope_zeros = @slope_valuation(seed)
  proof valuation.power_divides_by_order(disk.p, @taylor(disk.center, 1, 0), slope_zeros + 1)

  // The root 0 has no digits to work out, however high the precision is.
  if seed.value.is_zero() and @original.coefficients[0].is_zero() { return seed.value }
  @repeat_newton_steps(seed, slope_zeros, count)
}

// Takes steps until `count` digits are known, or the rest are zeros.
fn Shifted.repeat_newton_steps(
  self,
  seed: Approximation,
  slope_zeros: Size,
  count: Size,
) -> Integer {
  spec disk = seed.disk(@prime.value)

  proved require @isolates(disk, slope_zeros) and count >= seed.known
  claim disk.has(result.value()) and @vanishes(result.value(), disk.p, count + slope_zeros)

  slope = Slope {
    derivative: @derivative(),
    zeros: slope_zeros,
    prime_power: prime_power(@prime, slope_zeros),
  }

  var root = copy seed
  while root.known < count {
    // The value still begins with the seed.
    invariant seed.known <= root.known <= count and disk.has(root.value.value())

    // It has `known` digits of the root.
    invariant @vanishes(root.value.value(), disk.p, root.known + slope_zeros)

    proof fewer_factors(
      disk.p,
      root.known + slope_zeros,
      root.known,
      @taylor(root.value.value(), 0, 0),
    )
    if @is_plainly_exact(root) { break }
    @check_root_digits(root.value, count)

    // A step doubles the digits, less the slope's zeros. Since the root is isolated, it also
    // doubles those beyond the seed's and adds one, which is better if the slope has many zeros.
    next = min(2 * root.known - min(slope_zeros, seed.known - 1), count)
    proof recenter(self, disk, slope_zeros, root.value.value())
    better = @newton_step(slope, root, next)
    proof step_gains_digits(self, disk, slope_zeros, root.disk(disk.p), better.disk(disk.p))
    root = better
  }

  root.value
}

// Returns x - f(x)/f'(x), to `next` digits.
fn Shifted.newton_step(self, slope: Slope, x: Approximation, next: Size) -> Approximation {
  spec p = @prime.value
  spec from = x.value.value()

  require next > x.known
  proved require slope.derivative.is_derivative_of(self)
  proved require slope.prime_power.value() == power(p, slope.zeros)
  proved require has_zeros(@taylor(from, 1, 0), p, slope.zeros)
  proved require @vanishes(from, p, x.known + slope.zeros)

  claim result.known == next and divides(power(p, x.known), result.value.value() - from)
  claim divides(power(p, next + slope.zeros), @tangent(from, result.value.value()))

  error = @value_mod(x.value, next + slope.zeros)
  slope_at_x = slope.derivative.value_mod(x.value, next - x.known + slope.zeros)

  // The slope only has an inverse without its factors of p, so they're taken out of both.
  scaled_error = divide(error, slope.prime_power).quotient
  unit_slope = divide(slope_at_x, slope.prime_power).quotient
  proof derivative_is_linear_term(self, slope.derivative, from, 0)
  proof slope_leaves_unit(
    self,
    p,
    slope.zeros,
    from,
    next - x.known,
    slope_at_x.value(),
    unit_slope.value(),
  )
  per_slope = inverse(unit_slope, @prime, next - x.known)
  better =
    divide(x.value.sub(scaled_error.mul(per_slope)), unchecked_prime_power(@prime, next)).remainder

  spec step = NewtonStep {
    from,
    known: x.known,
    to: better.value(),
    next,
    error: scaled_error.value(),
    slope: unit_slope.value(),
    per_slope: per_slope.value(),
  }

  proof error_divides_exactly(self, p, slope.zeros, step, error.value())
  proof step_meets_tangent(self, p, slope.zeros, step)
  Approximation { value: better, known: next }
}

// Whether these digits of a root are all that it has. The value at them has `known` factors of p,
// so it's zero if it's too small for that.
fn Shifted.is_plainly_exact(self, root: Approximation) -> Bool {
  spec value = @taylor(root.value.value(), 0, 0)

  claim if result and @vanishes(root.value.value(), @prime.value, root.known) { value == 0 }

  width = @exact_width(root.value)
  proof divisibility.powers_grow(@prime.value, width, root.known)

  width <= root.known
}

// Panics if `count` digits of the root that begins with these are beyond the limit. That waits
// until the root can't be short, and until its start shows, since the limit counts from there.
fn Shifted.check_root_digits(self, digits: Integer, count: Size) {
  if count <= max_digits or @may_be_short(digits) { return }
  if valuation_of(digits, @prime) is some(start) { check_digits(count - start) }
}

// Whether a root that begins with these digits may yet be found to end in zeros.
//
// Such a root is a positive integer, and p^shift times a fraction that's a root of the original.
// That fraction's numerator divides a coefficient. So the root has no more bits than a coefficient
// and p^shift together, and nor have its first digits. `is_plainly_exact` only finds it after
// `exact_width` digits, so those have to be within the limit too.
fn Shifted.may_be_short(self, digits: Integer) -> Bool {
  most_bits = @original.coefficient_bits() + @shift * @prime.value.bit_width()
  digits.magnitude.bit_length() <= most_bits and @exact_width(digits) <= max_digits
}
