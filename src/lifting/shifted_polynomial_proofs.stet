// A shifted polynomial's Taylor series around a seed, and what divides it. Nothing here runs.

part of polynomial

// The coefficient of h^degree in f(x + h). So degree 0 is f(x), and degree 1 is its derivative.
// Here f leaves out the coefficients below `from`, as in a step of Horner's rule.
spec fn Shifted.taylor(self, x: Int, degree: Int, from: Int) -> Int {
  decreases max(@size() - from, 0)

  if from >= @size() or degree < 0 { return 0 }
  lower = if degree == 0 { @coefficient(from) } else { @taylor(x, degree - 1, from + 1) }
  lower + x * @taylor(x, degree, from + 1)
}

proof fn high_terms_vanish(f: Shifted, x: Int, degree: Int, from: Int) {
  require degree + from >= f.size()
  decreases max(f.size() - from, 0)
  claim f.taylor(x, degree, from) == 0

  if from < f.size() {
    high_terms_vanish(f, x, degree - 1, from + 1)
    high_terms_vanish(f, x, degree, from + 1)
  }
}

// Whether n has at most `count` digits, ignoring its sign.
spec fn fits(n: Int, p: Int, count: Int) -> Bool {
  count >= 0 and -power(p, count) < n < power(p, count)
}

proof fn bits_are_enough(n: Integer, p: Int, count: Int) {
  require p >= 2, big.bit_size(n.magnitude.value()) <= count
  claim fits(n.value(), p, count)

  big.bit_size_upper_bound(n.magnitude.value())
  divisibility.two_has_least_powers(p, count)
}

// Each step of Horner's rule adds no more digits than x and the shift have.
proof fn terms_fit(f: Shifted, of_coefficient: Int, x: Int, of_x: Int, degree: Int, from: Int) {
  spec p = f.prime.value

  require fits(x, p, of_x), of_coefficient >= 0, 0 <= from <= f.size()
  require every at in 0..f.size() { fits(f.original.coefficient(at), p, of_coefficient) }
  decreases f.size() - from

  claim fits(f.taylor(x, degree, from), p, of_coefficient + (f.size() - from) * (f.shift + of_x))

  if from == f.size() or degree < 0 { return }
  terms_fit(f, of_coefficient, x, of_x, degree - 1, from + 1)
  terms_fit(f, of_coefficient, x, of_x, degree, from + 1)
  before = of_coefficient + (f.size() - (from + 1)) * (f.shift + of_x)
  gained = f.shift * (f.original.degree() - from)
  prove fits(f.coefficient(from), p, before) by {
    prove fits(f.original.coefficient(from), p, of_coefficient)
    big.exponents_add(p, of_coefficient, gained)
    divisibility.powers_grow(p, of_coefficient + gained, before)
  }

  lower = if degree == 0 { f.coefficient(from) } else { f.taylor(x, degree - 1, from + 1) }
  step_fits(lower, f.taylor(x, degree, from + 1), before, x, of_x, p)
  divisibility.powers_grow(p, before + of_x, of_coefficient + (f.size() - from) * (f.shift + of_x))
}

proof fn step_fits(low: Int, high: Int, count: Int, x: Int, of_x: Int, p: Int) {
  require p >= 2, fits(low, p, count), fits(high, p, count), fits(x, p, of_x)
  claim fits(low + x * high, p, count + of_x)

  big.exponents_add(p, count, of_x)
}

// What a list of the coefficients holds at `at`, after this many divisions by x - seed.
spec fn Shifted.divided(self, seed: Int, divisions: Int, at: Int) -> Int {
  if divisions == 0 { @coefficient(at) } else { @taylor(seed, divisions - 1, at - divisions + 1) }
}

spec fn Shifted.is_divided(self, list: [Integer], seed: Int, divisions: Int, modulus: Int) -> Bool {
  list.size == @size() and every at in max(divisions, 0)..list.size {
    divides(modulus, @divided(seed, divisions, at) - list[at].value())
  }
}

proof fn division_step(f: Shifted, seed: Int, degree: Int, at: Int) {
  require 0 <= degree <= at < f.size()
  claim f.divided(seed, degree + 1, at)
    == f.divided(seed, degree, at) + seed * f.divided(seed, degree + 1, at + 1)
  claim f.divided(seed, degree + 1, f.size()) == 0

  high_terms_vanish(f, seed, degree, f.size() - degree)
}

// The integers that have the same `known` lowest digits as `center`.
spec data Disk { center: Int, p: Int, known: Int }

spec fn Approximation.disk(self, p: Int) -> Disk {
  Disk { center: @value.value(), p, known: @known }
}

// Whether p^level divides the term of this degree in f(center + p^known * y).
spec fn Shifted.term_reaches(self, disk: Disk, degree: Int, level: Int) -> Bool {
  opaque
  divides(power(disk.p, level - degree * disk.known), @taylor(disk.center, degree, 0))
}

spec fn Shifted.terms_reach(self, disk: Disk, from: Int, to: Int, level: Int) -> Bool {
  every degree in from..to { @term_reaches(disk, degree, level) }
}

// Whether no term below degree `end` has fewer factors of p than this one, and no higher one as
// few.
spec fn Shifted.is_dominated_by(self, term: DominantTerm, disk: Disk, end: Int) -> Bool {
  0 <= term.degree < end
    and @terms_reach(disk, 0, end, term.valuation)
    and @terms_reach(disk, term.degree + 1, end, term.valuation + 1)
    and not @term_reaches(disk, term.degree, term.valuation + 1)
}

proof fn terms_reach_lower(f: Shifted, disk: Disk, end: Int, high: Int, low: Int) {
  require disk.p >= 2, f.terms_reach(disk, 0, end, high), low <= high
  claim f.terms_reach(disk, 0, end, low)

  prove every degree in 0..end { f.term_reaches(disk, degree, low) } by {
    fewer_factors(
      disk.p,
      high - degree * disk.known,
      low - degree * disk.known,
      f.taylor(disk.center, degree, 0),
    )
  }
}

proof fn terms_have_floor(f: Shifted, x: Int, degree: Int, from: Int) {
  spec p = f.prime.value

  decreases max(f.size() - from, 0)

  claim divides(power(p, f.floor), f.taylor(x, degree, from))

  if from >= f.size() or degree < 0 { return }
  terms_have_floor(f, x, degree - 1, from + 1)
  terms_have_floor(f, x, degree, from + 1)
  (given, gained) = (f.original.coefficient(from), f.shift * (f.original.degree() - from))
  if given != 0 and f.floor > 0 {
    valuation.power_divides_by_order(p, given, order(p, given))
    factors_add(p, order(p, given), given, gained, power(p, gained))
    fewer_factors(p, order(p, given) + gained, f.floor, f.coefficient(from))
  }
}

// Modulo p^width, the shift alone makes the lowest `count` coefficients zero.
proof fn low_coefficients_vanish(f: Shifted, x: Int, width: Int, count: Int) {
  spec p = f.prime.value

  require 0 <= count <= f.size(), f.shift * (f.size() - count) >= width
  decreases count

  claim divides(power(p, width), f.taylor(x, 0, 0) - f.taylor(x, 0, count) * power(x, count))

  if count == 0 { return }
  low_coefficients_vanish(f, x, width, count - 1)
  fewer_factors(p, f.shift * (f.original.degree() - (count - 1)), width, f.coefficient(count - 1))
  divisibility.divides_product(power(p, width), f.coefficient(count - 1), power(x, count - 1))
}

// The floor and the power of p^known alone take the later terms past the level.
proof fn later_terms_reach(f: Shifted, disk: Disk, from: Int, level: Int) {
  require disk.p == f.prime.value, disk.known >= 0, f.floor + from * disk.known > level
  claim f.terms_reach(disk, from, f.size(), level)
  claim f.terms_reach(disk, from, f.size(), level + 1)

  prove every degree in from..f.size() {
    f.term_reaches(disk, degree, level) and f.term_reaches(disk, degree, level + 1)
  } by {
    term = f.taylor(disk.center, degree, 0)
    terms_have_floor(f, disk.center, degree, 0)
    fewer_factors(disk.p, f.floor, level + 1 - degree * disk.known, term)
  }
}

// A coefficient modulo p^width shows its factors of p, up to that many.
proof fn reduced_term_reaches(
  f: Shifted,
  disk: Disk,
  degree: Int,
  reduced: Int,
  width: Int,
  level: Int,
) {
  spec exact = f.taylor(disk.center, degree, 0)
  spec count = level - degree * disk.known

  require is_prime(disk.p), disk.known >= 0, degree >= 0, level <= width
  require divides(power(disk.p, width), exact - reduced)

  claim f.term_reaches(disk, degree, level) == (reduced == 0 or order(disk.p, reduced) >= count)

  congruent_divides(power(disk.p, count), exact, reduced)
  valuation.power_divides_by_order(disk.p, reduced, count)
}
