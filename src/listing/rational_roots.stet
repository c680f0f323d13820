// Tells whether a root is a fraction, and which.

part of polynomial

// Returns the root that the seed singles out, if it's a fraction.
fn Polynomial.fraction_in(self, seed: Number) -> Fraction? {
  claim @has_simple_root_in(seed) and @has_fraction(result, seed)

  bounds = @fraction_bounds()

  // In recovery, each factor of p in the denominator counts as two more places.
  needed = bounds.digits_needed(seed.prime) + 2 * min(seed.start, 0)

  // With fewer digits than the seed has, this could recover a neighboring root.
  enough = max(needed, seed.precision)
  root = @lift_isolated(seed, enough) else panic("the seed has a root")
  prove every x: Ratio {
    if seed.matches(x) and @has_exact_root(x) {
      root.matches(lowest_terms(x)) and bounds.allow(lowest_terms(x))
    }
  } by {
    lowest_terms_match(root, x)
  }

  candidate = root.recover(bounds) catch problem {
    match problem {
      :no_fraction => return none
      :too_few_digits(_) => panic("the root has as many digits as the bounds need")
    }
  }

  proof lifted_root_keeps_seed(self, seed, root, candidate.value())
  prove every x: Ratio {
    if seed.matches(x) and @has_exact_root(x) {
      @has_exact_root(candidate.value()) and cross(x, candidate.value()) == 0
    }
  } by {
    lowest_terms_are_reduced(x)
    lowest_terms_are_root(self, x)
    coprime.reduced_form_is_unique(lowest_terms(x), candidate.value())
  }

  // An irrational root may match a fraction by chance.
  if @is_zero_at(candidate) { candidate } else { none }
}

// If a root other than 0 is a fraction, then its numerator divides the lowest coefficient that
// isn't zero, and its denominator divides the highest.
fn Polynomial.fraction_bounds(self) -> Bounds {
  claim every x: Ratio {
    if @has_exact_root(x) { result.allow(lowest_terms(x)) }
  }

  lowest = @coefficients.find_where(coefficient => not coefficient.is_zero())
    else panic("the polynomial isn't zero")
  highest = @coefficients.size - 1
  bounds = Bounds.from_integers(@coefficients[lowest].abs(), @coefficients[highest].abs()) catch _ {
    panic("neither coefficient is zero")
  }

  prove every x: Ratio {
    if @has_exact_root(x) { bounds.allow(lowest_terms(x)) }
  } by {
    root_is_within_bounds(self, lowest, bounds, x)
  }

  bounds
}

// Divides by the line whose root is x. Working out the value would swell with each power of x's
// denominator.
fn Polynomial.is_zero_at(self, x: Fraction) -> Bool {
  proved require is_reduced(x.value())
  claim result == @has_exact_root(x.value()) by { value_is_cleared(self, x.value(), 0) }

  var carried = Integer.from_int(0)
  for at, coefficient in reverse @coefficients {
    invariant carried.value() * power(x.denominator.value(), @coefficients.size - at)
      == @cleared_at(x.value(), at)

    sum = carried.mul(x.numerator).add(coefficient)
    step = divide(sum, x.denominator)
    proof cleared_step(self, x.value(), at)
    proof if @cleared_at(x.value(), 0) == 0 and x.denominator.value() > 1 {
      line_divides_exactly(self, x.value(), at)
      divisibility.cancel_factors(x.denominator.value(), 1, sum.value(), @degree() - at)
    }

    if not step.remainder.is_zero() { return false }
    carried = step.quotient
  }

  carried.is_zero()
}
