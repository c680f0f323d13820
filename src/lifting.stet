// Lifts the first digits of a polynomial's root to as many as the caller wants.

part of polynomial

pub type LiftError =
  // No root begins with the seed's digits.
  | no_root
  // The seed's digits fit a repeated root, or several roots, which may lie in an extension of the
  // p-adic numbers. Unless the root is repeated, a longer seed settles it.
  | not_isolated

pub LiftError is Shown {
  fn text(self) -> Text {
    match self {
      :no_root => "no root of the polynomial begins with these digits"
      :not_isolated => "these digits don't single out one simple root of the polynomial"
    }
  }
}

// The lowest `known` digits of a p-adic integer.
type Approximation { value: Integer, prime: Prime, known: Size }

// The term of a polynomial whose coefficient has the fewest factors of the prime.
type DominantTerm { degree: Int, valuation: Int }

// Returns the only root that begins with the seed's known digits, modulo p^precision.
pub fn Polynomial.lift_root(self, seed: Number, precision: Place) -> Number fails LiftError {
  spec p = seed.prime.value

  claim if succeeds { result.prime == seed.prime and result.precision == precision }
  claim if succeeds { @has_root_in(seed) and @has_one_root_at_most(seed) }
  claim if succeeds { @roots_in_match(seed, result) }
  claim if fails :no_root { not @has_root_in(seed) }

  // A fraction that's an exact root is never denied, and no other root is given in its place.
  claim every x: Ratio {
    if seed.matches(x) and @value_at(x, 0).top == 0 {
      fails :not_isolated or (succeeds and result.matches(x))
    }
  } by {
    value_has_bottom(self, x, 0)
  }

  // A seed is long enough once it goes past the slope's lowest digit, by a margin that's zero for a
  // p-adic integer. So a long enough seed of a simple root is never refused.
  claim every x: Ratio {
    if fails :not_isolated and seed.matches(x) {
      @slope_at(x, 0).is_zero_below(p, seed.precision - max(-seed.start, 0) * (@degree() - 2))
    }
  }

  if @coefficients.is_empty() { fail :not_isolated }
  near = @nearer_seed(seed) else fail :no_root

  // A root with digits at negative places is moved up until it's a p-adic integer.
  prime = seed.prime
  shift = max(-near.start, 0)
  shifted = @with_roots_shifted(prime, shift)
  value = near.unit.mul(prime_power(prime, near.start + shift))
  rough = Approximation { value, prime, known: near.precision + shift }

  spec problem = Problem { f: self, seed: near, shifted, shift, disk: rough.disk() }
  proof if shifted.avoids_zero(problem.disk) { no_root_begins(problem) }
  proof if divides(power(p, rough.known), shifted.taylor(problem.disk.center, 1, 0)) {
    prove every x: Ratio { @is_flat_at(x, near) } by {
      if near.matches(x) { slope_is_flat(problem, x) }
    }
  }

  count = max(precision + shift, rough.known)
  root = shifted.lift_integer_root(rough, count)
  lifted = Number.from_scaled(root, -shift, prime, precision)

  spec slope_zeros = order(p, shifted.taylor(problem.disk.center, 1, 0))
  proof root_begins(problem, slope_zeros)
  proof root_is_unique(problem, slope_zeros)
  proof lifted_digits_are_right(problem, slope_zeros, root.value(), count, lifted)
  lifted
}

// Returns a seed that the same roots begin with, and that's near enough to the units to be written
// out as an integer. Returns none if no root starts as far from them as the seed does.
fn Polynomial.nearer_seed(self, seed: Number) -> Number? {
  proved require @degree() >= 0
  claim if result is none { not @has_root_in(seed) }
  claim if result is some(near) { @may_replace(seed, near) }

  reach = @reach(seed.prime)
  if seed.start.abs() <= reach { return seed }
  if not seed.may_be_zero() {
    proof no_root_starts_beyond(self, reach, seed)
    return none
  }

  near = Number.from_int(0, seed.prime, if seed.start < 0 { -reach } else { reach + 1 })
  proof if seed.start < 0 {
    raising_keeps_roots(self, reach, seed, near)
  } else {
    lowering_keeps_roots(self, reach, seed, near)
  }

  near
}

// Returns the lowest `count` digits of the root, by Newton's method.
fn Shifted.lift_integer_root(self, seed: Approximation, count: Size) -> Integer fails LiftError {
  spec disk = seed.disk()
  spec zeros = order(disk.p, @taylor(disk.center, 1, 0))

  proved require count >= seed.known and seed.prime == @prime
  claim if succeeds { @isolates(disk, zeros) }
  claim if succeeds {
    disk.has(result.value()) and @vanishes(result.value(), disk.p, count + zeros)
  }

  claim if fails :no_root { @avoids_zero(disk) }
  claim if fails :not_isolated {
    divides(power(disk.p, disk.known), @taylor(disk.center, 1, 0))
  }

  prime = seed.prime
  slope_zeros = @slope_valuation(seed)

  // The root 0 has no digits to work out, however high the precision is.
  if seed.value.is_zero() and @original.coefficients[0].is_zero() { return seed.value }

  proof valuation.power_divides_by_order(disk.p, @taylor(disk.center, 1, 0), slope_zeros)
  proof valuation.power_divides_by_order(disk.p, @taylor(disk.center, 1, 0), slope_zeros + 1)
  slope_power = prime_power(prime, slope_zeros)
  derivative = @derivative()
  var root = copy seed.value, known = seed.known
  while known < count {
    // The value still begins with the seed, and has `known` digits of the root.
    invariant seed.known <= known <= count and disk.has(root.value())
    invariant @vanishes(root.value(), disk.p, known + slope_zeros)

    // A value that's too short for so many factors of p is zero, so the root has only zeros left.
    width = @exact_width(root)
    if width <= known {
      spec value = @taylor(root.value(), 0, 0)
      proof fewer_factors(disk.p, known + slope_zeros, width, value)
      proof divisibility.small_multiple_is_zero(power(disk.p, width), value)
      return root
    }

    if count > max_digits and not @may_end(root) and valuation_of(root, prime) is some(start) {
      check_digits(count - start)
    }

    // A step doubles the digits, less the slope's zeros. Since the root is isolated, it also
    // doubles those beyond the seed's and adds one, which is better if the slope has many zeros.
    next = min(2 * known - min(slope_zeros, seed.known - 1), count)
    error = @value_mod(root, next + slope_zeros)
    slope = derivative.value_mod(root, next - known + slope_zeros)
    unit_slope = divide(slope, slope_power).quotient
    proof derivative_is_linear_term(self, derivative, root.value(), 0)
    proof slope_leaves_unit(
      self,
      disk,
      slope_zeros,
      root.value(),
      next - known,
      slope.value(),
      unit_slope.value(),
    )
    per_slope = inverse(unit_slope, prime, next - known)
    scaled_error = divide(error, slope_power).quotient
    better = divide(root.sub(scaled_error.mul(per_slope)), @modulus(next)).remainder

    spec step = NewtonStep {
      from: root.value(),
      known,
      to: better.value(),
      next,
      error: scaled_error.value(),
      slope: unit_slope.value(),
      per_slope: per_slope.value(),
    }

    proof divisions_are_exact(self, disk, slope_zeros, step, error.value(), slope.value())
    proof step_gains_digits(self, disk, slope_zeros, step)
    root = better
    known = next
  }

  root
}

// Whether a root that begins with these digits may yet show, within the limit, that it ends in
// zeros. Its numerator would then divide a coefficient.
fn Shifted.may_end(self, digits: Integer) -> Bool {
  most_bits = @original.coefficient_bits() + @shift * @prime.value.bit_width()
  digits.magnitude.bit_length() <= most_bits and @exact_width(digits) <= max_digits
}

// Checks that exactly one root begins with the seed, and returns the derivative's valuation there.
//
// Such roots are the p-adic integers y for which f(seed + p^known * y) = 0. The degree of that
// polynomial's dominant term counts them, along with repeats and those in extension fields.
fn Shifted.slope_valuation(self, seed: Approximation) -> Size fails LiftError {
  require @size() > 0
  proved require seed.prime == @prime

  spec disk = seed.disk()

  claim if succeeds { @isolates(disk, result) }
  claim if fails :no_root { @avoids_zero(disk) }
  claim if fails :not_isolated {
    divides(power(disk.p, disk.known), @taylor(disk.center, 1, 0))
  }

  width = @exact_width(seed.value)
  if width <= seed.known { return @exact_slope_valuation(seed, width) }

  term = @find_dominant_term(seed)
  proof if term.degree == 0 { constant_term_dominates(self, disk, term) }
  proof if term.degree == 1 { linear_term_dominates(self, disk, term) }
  proof if term.degree > 1 { higher_term_dominates(self, disk, term) }
  if term.degree == 0 { fail :no_root }
  if term.degree > 1 { fail :not_isolated }
  term.valuation - seed.known
}

// The same, for a seed that ends in so many zeros that no root but its own value can begin with it.
fn Shifted.exact_slope_valuation(self, seed: Approximation, width: Size) -> Size fails LiftError {
  spec disk = seed.disk()

  proved require seed.prime == @prime
    and @is_exact_within(disk.center, width)
    and width <= seed.known
  claim if succeeds { @isolates(disk, result) }
  claim if fails :no_root { @avoids_zero(disk) }
  claim if fails :not_isolated { @taylor(disk.center, 1, 0) == 0 }

  check_digits(width)
  value = @value_mod(seed.value, width)
  spec modulus = power(disk.p, width)
  proof divisibility.small_multiple_is_zero(modulus, @taylor(disk.center, 0, 0))
  proof if value.value() != 0 { known_digit_stays(self, disk, width) }
  if not value.is_zero() { fail :no_root }

  derivative = @derivative()
  slope = derivative.value_mod(seed.value, width)
  proof derivative_is_linear_term(self, derivative, disk.center, 0)
  proof if slope.value() != 0 { exact_root_is_isolated(self, disk, width, slope.value()) }
  valuation_of(slope, @prime) else fail :not_isolated
}

// Tries ever more digits until the dominant term shows.
fn Shifted.find_dominant_term(self, seed: Approximation) -> DominantTerm {
  require @size() > 0

  claim @is_dominated_by(result, seed.disk(), @size())

  var width = @floor + seed.known + 1
  loop {
    if @dominant_term(seed, width) is some(term) { return term }
    width = widened(width, width - @floor)
  }
}

// Returns the dominant term of f(seed + p^known * y), or the highest if there's a tie. The exact
// coefficients could be huge, so this works modulo p^width, and returns none if they all vanish.
fn Shifted.dominant_term(self, seed: Approximation, width: Size) -> DominantTerm? {
  spec disk = seed.disk()

  require seed.prime == @prime

  claim if result is some(term) { @is_dominated_by(term, disk, @size()) }

  modulus = prime_power(seed.prime, width)
  var taylor = @coefficients_mod(width), dominant: DominantTerm? = none
  for degree in 0..@size() {
    // The list has been divided by x - seed once for each term so far.
    invariant @is_divided(taylor, disk.center, degree, modulus.value())
    invariant if dominant is some(term) {
      term.valuation < width and @is_dominated_by(term, disk, degree)
    } else {
      @terms_reach(disk, 0, degree, width - 1)
    }

    to_match = dominant?.valuation else (width - 1)
    if @floor + degree * seed.known > to_match {
      proof later_terms_reach(self, disk, degree, to_match)
      break
    }

    @divide_again(edit taylor, seed.value, degree, modulus)
    spec reduced = taylor[degree].value()
    proof reduced_term_reaches(self, disk, degree, reduced, width, to_match)
    proof reduced_term_reaches(self, disk, degree, reduced, width, to_match + 1)
    factored = factor_out(taylor[degree], seed.prime) else continue
    proof valuation.order_of_split(disk.p, reduced, factored.count, factored.rest.value())
    level = factored.count + degree * seed.known
    if level <= to_match {
      proof reduced_term_reaches(self, disk, degree, reduced, width, level)
      proof reduced_term_reaches(self, disk, degree, reduced, width, level + 1)
      proof terms_reach_lower(self, disk, degree, to_match, level)
      dominant = DominantTerm { degree, valuation: level }
    }
  }

  dominant
}

// Each division by x - seed leaves one more coefficient of the Taylor series, at index `degree`.
fn Shifted.divide_again(
  self,
  edit taylor: List<Integer>,
  seed: Integer,
  degree: Size,
  modulus: Integer,
) {
  spec x = seed.value()

  proved require modulus.value() >= 1
    and degree < taylor.size
    and @is_divided(taylor, x, degree, modulus.value())
  claim @is_divided(taylor, x, degree + 1, modulus.value())
  claim divides(modulus.value(), @taylor(x, degree, 0) - taylor[degree].value())

  // The series around 0 is the polynomial itself, and every search for roots begins there.
  if seed.is_zero() {
    proof division_step(self, x, degree, degree)
    prove every at in degree..taylor.size { @divided(x, degree + 1, at) == @divided(x, degree, at) }

    taylor[degree] = divide(taylor[degree], modulus).remainder
    return
  }

  for at in reverse degree..taylor.size - 1 {
    invariant every i in degree..taylor.size {
      divides(
        modulus.value(),
        @divided(x, if i < at { degree } else { degree + 1 }, i) - taylor[i].value(),
      )
    }

    next = divide(taylor[at + 1].mul(seed).add(taylor[at]), modulus).remainder
    proof divisibility.congruent_step(
      modulus.value(),
      x,
      @divided(x, degree + 1, at + 1),
      taylor[at + 1].value(),
      @divided(x, degree, at),
      taylor[at].value(),
      next.value(),
    )
    taylor[at] = next
  }
}
