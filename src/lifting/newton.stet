// Lifts a root that's a p-adic integer, by Newton's method.

part of polynomial

// Returns the lowest `count` digits of the root, by Newton's method.
fn Shifted.lift_integer_root(self, seed: Approximation, count: Size) -> Integer fails LiftError {
  spec disk = seed.disk(@prime.value)
  spec zeros = order(disk.p, @taylor(disk.center, 1, 0))

  proved require count >= seed.known
  claim if succeeds { @isolates(disk, zeros) }
  claim if succeeds {
    disk.has(result.value()) and @vanishes(result.value(), disk.p, count + zeros)
  }

  claim if fails :no_root { @avoids_zero(disk) }
  claim if fails :not_isolated {
    divides(power(disk.p, disk.known), @taylor(disk.center, 1, 0))
  }

  slope_zeros = @slope_valuation(seed)

  // The root 0 has no digits to work out, however high the precision is.
  if seed.value.is_zero() and @original.coefficients[0].is_zero() { return seed.value }

  proof valuation.power_divides_by_order(disk.p, @taylor(disk.center, 1, 0), slope_zeros)
  proof valuation.power_divides_by_order(disk.p, @taylor(disk.center, 1, 0), slope_zeros + 1)
  slope_power = prime_power(@prime, slope_zeros)
  derivative = @derivative()
  var root = copy seed.value, known = seed.known
  while known < count {
    // The value still begins with the seed, and has `known` digits of the root.
    invariant seed.known <= known <= count and disk.has(root.value())
    invariant @vanishes(root.value(), disk.p, known + slope_zeros)

    // A value that's too short for so many factors of p is zero, so the root has only zeros left.
    width = @exact_width(root)
    if width <= known {
      spec value = @taylor(root.value(), 0, 0)
      proof fewer_factors(disk.p, known + slope_zeros, width, value)
      proof divisibility.small_multiple_is_zero(power(disk.p, width), value)
      return root
    }

    if count > max_digits and not @may_end(root) and valuation_of(root, @prime) is some(start) {
      check_digits(count - start)
    }

    // A step doubles the digits, less the slope's zeros. Since the root is isolated, it also
    // doubles those beyond the seed's and adds one, which is better if the slope has many zeros.
    next = min(2 * known - min(slope_zeros, seed.known - 1), count)
    error = @value_mod(root, next + slope_zeros)
    slope = derivative.value_mod(root, next - known + slope_zeros)
    unit_slope = divide(slope, slope_power).quotient
    proof derivative_is_linear_term(self, derivative, root.value(), 0)
    proof slope_leaves_unit(
      self,
      disk,
      slope_zeros,
      root.value(),
      next - known,
      slope.value(),
      unit_slope.value(),
    )
    per_slope = inverse(unit_slope, @prime, next - known)
    scaled_error = divide(error, slope_power).quotient
    better =
      divide(root.sub(scaled_error.mul(per_slope)), unchecked_prime_power(@prime, next)).remainder

    spec step = NewtonStep {
      from: root.value(),
      known,
      to: better.value(),
      next,
      error: scaled_error.value(),
      slope: unit_slope.value(),
      per_slope: per_slope.value(),
    }

    proof divisions_are_exact(self, disk, slope_zeros, step, error.value(), slope.value())
    proof step_gains_digits(self, disk, slope_zeros, step)
    root = better
    known = next
  }

  root
}

// Whether a root that begins with these digits may yet show, within the limit, that it ends in
// zeros. Its numerator would then divide a coefficient.
fn Shifted.may_end(self, digits: Integer) -> Bool {
  most_bits = @original.coefficient_bits() + @shift * @prime.value.bit_width()
  digits.magnitude.bit_length() <= most_bits and @exact_width(digits) <= max_digits
}
