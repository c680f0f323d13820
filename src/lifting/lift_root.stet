// Lifts the first digits of a polynomial's root to as many as the caller wants.

part of polynomial

pub type LiftError =
  // No root begins with the seed's digits.
  | no_root
  // The seed's digits fit a repeated root, or several roots, which may lie in an extension of the
  // p-adic numbers. Unless the root is repeated, a longer seed settles it.
  | not_isolated

pub LiftError is Shown {
  fn text(self) -> Text {
    match self {
      :no_root => "no root of the polynomial begins with these digits"
      :not_isolated => "these digits don't single out one simple root of the polynomial"
    }
  }
}

// Returns the only root that begins with the seed's known digits, modulo p^precision.
pub fn Polynomial.lift_root(self, seed: Number, precision: Place) -> Number fails LiftError {
  spec p = seed.prime.value

  claim if succeeds { result.prime == seed.prime and result.precision == precision }
  claim if succeeds { @has_root_in(seed) and @has_one_root_at_most(seed) }
  claim if succeeds { @roots_in_match(seed, result) }
  claim if fails :no_root { not @has_root_in(seed) }

  // A fraction that's an exact root is never denied, and no other root is given in its place.
  claim every x: Ratio {
    if seed.matches(x) and @value_at(x, 0).top == 0 {
      fails :not_isolated or (succeeds and result.matches(x))
    }
  } by {
    value_has_bottom(self, x, 0)
  }

  // A seed is long enough once it goes past the slope's lowest digit, by a margin that's zero for a
  // p-adic integer. So a long enough seed of a simple root is never refused.
  claim every x: Ratio {
    if fails :not_isolated and seed.matches(x) {
      @slope_at(x, 0).is_zero_below(p, seed.precision - max(-seed.start, 0) * (@degree() - 2))
    }
  }

  if @coefficients.is_empty() { fail :not_isolated }
  near = @nearer_seed(seed) else fail :no_root

  // A root with digits at negative places is moved up until it's a p-adic integer.
  prime = seed.prime
  shift = max(-near.start, 0)
  shifted = @with_roots_shifted(prime, shift)
  value = near.unit.mul(prime_power(prime, near.start + shift))
  rough = Approximation { value, known: near.precision + shift }

  spec problem = Problem { f: self, seed: near, shifted, shift, disk: rough.disk(p) }
  proof if shifted.avoids_zero(problem.disk) { no_root_begins(problem) }
  proof if divides(power(p, rough.known), shifted.taylor(problem.disk.center, 1, 0)) {
    prove every x: Ratio { @is_flat_at(x, near) } by {
      if near.matches(x) { slope_is_flat(problem, x) }
    }
  }

  count = max(precision + shift, rough.known)
  root = shifted.lift_integer_root(rough, count)
  lifted = Number.from_scaled(root, -shift, prime, precision)

  spec slope_zeros = order(p, shifted.taylor(problem.disk.center, 1, 0))
  proof root_begins(problem, slope_zeros)
  proof root_is_unique(problem, slope_zeros)
  proof lifted_digits_are_right(problem, slope_zeros, root.value(), count, lifted)
  lifted
}
