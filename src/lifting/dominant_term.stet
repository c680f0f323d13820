// Counts the roots that begin with a seed, by the dominant term of the Taylor series around it.

part of polynomial

// The term of a polynomial whose coefficient has the fewest factors of the prime.
type DominantTerm { degree: Int, valuation: Int }

// Checks that exactly one root begins with the seed, and returns the derivative's valuation there.
//
// Such roots are the p-adic integers y for which f(seed + p^known * y) = 0. The degree of that
// polynomial's dominant term counts them, along with repeats and those in extension fields.
fn Shifted.slope_valuation(self, seed: Approximation) -> Size fails LiftError {
  require @size() > 0

  spec disk = seed.disk(@prime.value)

  claim if succeeds { @isolates(disk, result) }
  claim if fails :no_root { @avoids_zero(disk) }
  claim if fails :not_isolated {
    divides(power(disk.p, disk.known), @taylor(disk.center, 1, 0))
  }

  width = @exact_width(seed.value)
  if width <= seed.known { return @exact_slope_valuation(seed, width) }

  term = @find_dominant_term(seed)
  proof if term.degree == 0 { constant_term_dominates(self, disk, term) }
  proof if term.degree == 1 { linear_term_dominates(self, disk, term) }
  proof if term.degree > 1 { higher_term_dominates(self, disk, term) }
  if term.degree == 0 { fail :no_root }
  if term.degree > 1 { fail :not_isolated }
  term.valuation - seed.known
}

// The same, for a seed that ends in so many zeros that no root but its own value can begin with it.
fn Shifted.exact_slope_valuation(self, seed: Approximation, width: Size) -> Size fails LiftError {
  spec disk = seed.disk(@prime.value)

  proved require @is_exact_within(disk.center, width) and width <= seed.known
  claim if succeeds { @isolates(disk, result) }
  claim if fails :no_root { @avoids_zero(disk) }
  claim if fails :not_isolated { @taylor(disk.center, 1, 0) == 0 }

  check_digits(width)
  value = @value_mod(seed.value, width)
  spec modulus = power(disk.p, width)
  proof divisibility.small_multiple_is_zero(modulus, @taylor(disk.center, 0, 0))
  proof if value.value() != 0 { known_digit_stays(self, disk, width) }
  if not value.is_zero() { fail :no_root }

  derivative = @derivative()
  slope = derivative.value_mod(seed.value, width)
  proof derivative_is_linear_term(self, derivative, disk.center, 0)
  proof if slope.value() != 0 { exact_root_is_isolated(self, disk, width, slope.value()) }
  valuation_of(slope, @prime) else fail :not_isolated
}

// Tries ever more digits until the dominant term shows.
fn Shifted.find_dominant_term(self, seed: Approximation) -> DominantTerm {
  require @size() > 0

  claim @is_dominated_by(result, seed.disk(@prime.value), @size())

  var width = @floor + seed.known + 1
  loop {
    if @dominant_term(seed, width) is some(term) { return term }
    width = widened(width, width - @floor)
  }
}

// Returns the dominant term of f(seed + p^known * y), or the highest if there's a tie. The exact
// coefficients could be huge, so this works modulo p^width, and returns none if they all vanish.
fn Shifted.dominant_term(self, seed: Approximation, width: Size) -> DominantTerm? {
  spec disk = seed.disk(@prime.value)

  claim if result is some(term) { @is_dominated_by(term, disk, @size()) }

  modulus = prime_power(@prime, width)
  var taylor = @coefficients_mod(width), dominant: DominantTerm? = none
  for degree in 0..@size() {
    // The list has been divided by x - seed once for each term so far.
    invariant @is_divided(taylor, disk.center, degree, modulus.value())
    invariant if dominant is some(term) {
      term.valuation < width and @is_dominated_by(term, disk, degree)
    } else {
      @terms_reach(disk, 0, degree, width - 1)
    }

    to_match = dominant?.valuation else (width - 1)
    if @floor + degree * seed.known > to_match {
      proof later_terms_reach(self, disk, degree, to_match)
      break
    }

    @divide_again(edit taylor, seed.value, degree, modulus)
    spec reduced = taylor[degree].value()
    proof reduced_term_reaches(self, disk, degree, reduced, width, to_match)
    proof reduced_term_reaches(self, disk, degree, reduced, width, to_match + 1)
    zeros = valuation_of(taylor[degree], @prime) else continue
    level = zeros + degree * seed.known
    if level <= to_match {
      proof reduced_term_reaches(self, disk, degree, reduced, width, level)
      proof reduced_term_reaches(self, disk, degree, reduced, width, level + 1)
      proof terms_reach_lower(self, disk, degree, to_match, level)
      dominant = DominantTerm { degree, valuation: level }
    }
  }

  dominant
}
