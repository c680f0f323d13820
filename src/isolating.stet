// Finds a seed for each root of a polynomial that has no repeated one.

part of polynomial

// Returns a seed that `lift_root` accepts for each root, in the order of their digits.
fn Polynomial.seeds(self, prime: Prime) -> List<Number> {
  valuations = @coefficients.map(coefficient => factor_out(coefficient, prime)?.count)
  deepest = valuations[valuations.size - 1] else panic("a leading coefficient isn't zero")

  // A root that starts lower has a digit where the others have zero, and so comes later.
  var seeds = @seeds_at(prime, 0)
  for shift in 1..deepest + 1 {
    if may_cancel(valuations, shift) { seeds += @seeds_at(prime, shift) }
  }

  seeds
}

// Whether two terms of f(x) tie for the lowest digit when x starts at place -shift, as they must
// for a root. It's given the valuation of each coefficient that isn't zero.
fn may_cancel(valuations: [Int?], shift: Size) -> Bool {
  var lowest: Int? = none, is_tied = false
  for degree, valuation in valuations {
    start = (valuation else continue) - degree * shift
    if lowest is some(place) and place < start { continue }
    is_tied = lowest == start
    lowest = start
  }

  is_tied
}

// Returns the seeds of the roots whose denominators have exactly `shift` factors of p.
fn Polynomial.seeds_at(self, prime: Prime, shift: Size) -> List<Number> {
  shifted = @with_roots_shifted(prime, shift)
  unknown = Approximation { value: Integer.from_int(0), prime, known: 0 }
  var digits = shifted.next_digits(unknown, shifted.find_dominant_term(unknown))
  if shift > 0 { digits.retain(digit => digit != 0) }
  shifted.isolate_each(unknown, digits)
    .map(root => Number.from_scaled(root.value, -shift, prime, root.known - shift))
}

// Singles out each root that begins with `rough`, and goes on with one of these digits.
fn Polynomial.isolate_each(self, rough: Approximation, digits: [Int]) -> List<Approximation> {
  var found = List<Approximation>()
  for digit in digits {
    // allow(may-not-terminate): no root is repeated, so enough digits tell any two apart.
    found += @isolate(rough.extended(Integer.from_int(digit), 1))
  }

  found
}

// Singles out each root that begins with `rough`. The dominant term's degree counts them, along
// with those in extensions, which drop out at the first place where they have no digit.
fn Polynomial.isolate(self, rough: Approximation) -> List<Approximation> {
  term = @find_dominant_term(rough)
  if term.degree == 0 { return [] }
  if term.degree == 1 { return [rough] }

  digits = @next_digits(rough, term)
  if digits.size == 1 and rough.known > 1 {
    // The roots may share a long run of digits, which would be slow to find one at a time.
    guess = @guess_mean(rough, term)
    shared = @shared_digits(rough, term, guess)
    if shared > 1 {
      return @isolate(rough.extended(low_digits(guess, rough.prime, shared), shared))
    }
  }

  @isolate_each(rough, digits)
}

// Guesses as many digits again as `rough` has, of the mean of the roots that begin with it. If
// there are n of them, then the (n - 1)th derivative has a simple root near that mean, and this
// takes a step of Newton's method toward it.
fn Polynomial.guess_mean(self, rough: Approximation, term: DominantTerm) -> Integer {
  prime = rough.prime
  taylor = @taylor_terms(rough, term.degree + 1, term.valuation + rough.known)
  slope = factor_out(taylor[term.degree].mul_int(term.degree), prime)
    else panic("a dominant term isn't zero")
  error = divide(taylor[term.degree - 1], prime_power(prime, slope.count + rough.known)).quotient
  low_digits(error.neg().mul(inverse(slope.rest, prime, rough.known)), prime, rough.known)
}

// Returns how many of the guessed digits come next in every root that begins with `rough`. That's
// as many as leave its term dominant. With each, a lower term gains on it by their gap in degree.
fn Polynomial.shared_digits(self, rough: Approximation, term: DominantTerm, guess: Integer) -> Int {
  spec disk = rough.disk()
  spec guessed = disk.center + guess.value() * power(disk.p, disk.known)

  proved require @is_dominated_by(term, disk, @coefficients.size) and term.degree >= 1
  claim every n: Whole {
    if result >= 0
        and disk.has(n.value)
        and @vanishes(n.value, disk.p, term.valuation + term.degree * result) {
      divides(power(disk.p, disk.known + result), n.value - guessed)
    }
  } by {
    near_root_keeps_to_run(self, disk, term, guessed, result, n.value)
  }

  longer = rough.extended(guess, rough.known)
  var shared = rough.known
  taylor = @taylor_terms(longer, term.degree, term.valuation + term.degree * shared)
  for degree, coefficient in taylor {
    invariant shared <= disk.known and every at in 0..degree {
      taylor[at].value() == 0
        or shared
          <= (order(disk.p, taylor[at].value()) + at * disk.known - term.valuation).floor_div(
            term.degree - at
          )
    }

    factored = factor_out(coefficient, rough.prime) else continue
    proof valuation.order_of_split(
      disk.p,
      coefficient.value(),
      factored.count,
      factored.rest.value(),
    )
    lead = factored.count + degree * rough.known - term.valuation
    shared = min(shared, lead.floor_div(term.degree - degree))
  }

  spec moved = Disk { ..disk, center: guessed }
  prove every degree in 0..term.degree {
    if shared >= 0 { @stays_behind(moved, term, degree, shared) }
  } by {
    lead_lasts(self, moved, term, degree, taylor[degree].value(), shared)
  }

  shared
}

// Goes on with the `count` digits of `digits`.
fn Approximation.extended(self, digits: Integer, count: Size) -> Approximation {
  value = @value.add(digits.mul(prime_power(@prime, @known)))
  Approximation { value, prime: @prime, known: @known + count }
}

// Returns the digits that can come next in a root, lowest first. They're the roots modulo p of
// f(rough + p^known * y), once that's divided by the dominant term's power of p.
fn Polynomial.next_digits(self, rough: Approximation, term: DominantTerm) -> List<Int> {
  spec disk = rough.disk()

  proved require @is_dominated_by(term, disk, @coefficients.size)
  claim every n: Whole {
    if disk.has(n.value) and @vanishes(n.value, disk.p, term.valuation + 1) {
      result.has(disk.next_digit(n.value))
    }
  }

  claim are_rising_digits(result, disk.p)

  taylor = @taylor_terms(rough, term.degree + 1, term.valuation + 1)
  lowest_digits = List.filled_by(
    taylor.size,
    degree => digit_at(taylor[degree], rough.prime, term.valuation - degree * rough.known),
  )
  prove every degree, digit in lowest_digits {
    leads_with(@taylor(disk.center, degree, 0), digit, disk.p, term.valuation - degree * disk.known)
      and 0 <= digit < disk.p
      and (degree < term.degree or digit != 0)
  } by {
    term_has_leading_digit(self, disk, term, degree, taylor[degree].value(), digit)
  }

  prove every n: Whole {
    if disk.has(n.value) and @vanishes(n.value, disk.p, term.valuation + 1) {
      field.is_root(lowest_digits, disk.next_digit(n.value), disk.p)
    }
  } by {
    next_digit_is_root(self, disk, term.valuation, lowest_digits, n.value)
  }

  roots_mod_prime(lowest_digits, rough.prime)
}

// Returns the first `count` coefficients of the Taylor series around `rough`, modulo p^width.
fn Polynomial.taylor_terms(self, rough: Approximation, count: Size, width: Size) -> List<Integer> {
  require count <= @coefficients.size

  claim result.size == count
  claim every degree, term in result {
    term.value() >= 0
      and divides(
        power(rough.prime.value, width),
        @taylor(rough.value.value(), degree, 0) - term.value(),
      )
  }

  modulus = prime_power(rough.prime, width)
  var taylor = copy @coefficients, terms = List<Integer>()
  for degree in 0..count {
    invariant @is_divided(taylor, rough.value.value(), degree, modulus.value())
      and terms.size == degree
    invariant every at, term in terms {
      term.value() >= 0
        and divides(modulus.value(), @taylor(rough.value.value(), at, 0) - term.value())
    }

    @divide_again(edit taylor, rough.value, degree, modulus)
    terms.push(divide(taylor[degree], modulus).remainder)
  }

  terms
}
