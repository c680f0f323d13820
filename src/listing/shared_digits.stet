// Skips a run of digits that several roots share.

part of polynomial

// The roots that begin with `rough` may share a long run of digits, which would be slow to find one
// at a time. This goes on with up to as many again, or returns none if it finds fewer than two.
fn Shifted.skip_shared_digits(self, rough: Approximation, term: DominantTerm) -> Approximation? {
  spec disk = rough.disk(@prime.value)
  spec depth = term.valuation + term.degree * disk.known

  proved require @is_dominated_by(term, disk, @size()) and term.degree >= 1 and disk.is_bare()
  claim if result is some(longer) {
    longer.disk(disk.p).is_within(disk) and longer.disk(disk.p).is_bare()
  }

  claim every n: Whole {
    if result is some(longer) and disk.has(n.value) and @vanishes(n.value, disk.p, depth) {
      longer.disk(disk.p).has(n.value)
    }
  }

  if rough.known < 2 { return none }
  guess = @guess_mean(rough, term)
  shared = @shared_digits(rough, term, guess)
  if shared < 2 { return none }

  run = low_digits(guess, @prime, shared)
  longer = rough.extended(run, @prime, shared)
  prove every n: Whole {
    if disk.has(n.value) and @vanishes(n.value, disk.p, depth) { longer.disk(disk.p).has(n.value) }
  } by {
    weight = power(disk.p, disk.known)
    fewer_factors(disk.p, depth, term.valuation + term.degree * shared, @taylor(n.value, 0, 0))
    factors_add(disk.p, shared, guess.value() - run.value(), disk.known, weight)
    divides_sum(
      power(disk.p, disk.known + shared),
      n.value - disk.center - guess.value() * weight,
      (guess.value() - run.value()) * weight,
    )
  }

  longer
}

// Guesses as many digits again as `rough` has, of the mean of the roots that begin with it. If
// there are n of them, then the (n - 1)th derivative has a simple root near that mean, and this
// takes a step of Newton's method toward it.
fn Shifted.guess_mean(self, rough: Approximation, term: DominantTerm) -> Integer {
  taylor = @taylor_terms(rough, term.degree + 1, term.valuation + rough.known)
  slope = factor_out(taylor[term.degree].mul_int(term.degree), @prime)
    else panic("a dominant term isn't zero")
  error = divide(taylor[term.degree - 1], prime_power(@prime, slope.count + rough.known)).quotient
  low_digits(error.neg().mul(inverse(slope.rest, @prime, rough.known)), @prime, rough.known)
}

// Returns how many of the guessed digits come next in every root that begins with `rough`. That's
// as many as leave its term dominant. With each, a lower term gains on it by their gap in degree.
fn Shifted.shared_digits(self, rough: Approximation, term: DominantTerm, guess: Integer) -> Int {
  spec disk = rough.disk(@prime.value)
  spec guessed = disk.center + guess.value() * power(disk.p, disk.known)

  proved require @is_dominated_by(term, disk, @size()) and term.degree >= 1
  claim result <= disk.known
  claim every n: Whole {
    if result >= 0
        and disk.has(n.value)
        and @vanishes(n.value, disk.p, term.valuation + term.degree * result) {
      divides(power(disk.p, disk.known + result), n.value - guessed)
    }
  } by {
    near_root_keeps_to_run(self, disk, term, guessed, result, n.value)
  }

  longer = rough.extended(guess, @prime, rough.known)
  var shared = rough.known
  taylor = @taylor_terms(longer, term.degree, term.valuation + term.degree * shared)
  for degree, coefficient in taylor {
    zeros = valuation_of(coefficient, @prime) else continue
    lead = zeros + degree * rough.known - term.valuation
    shared = min(shared, lead.floor_div(term.degree - degree))
  }

  spec moved = Disk { ..disk, center: guessed }
  prove every degree in 0..term.degree {
    if shared >= 0 { @stays_behind(moved, term, degree, shared) }
  } by {
    lead_lasts(self, moved, term, degree, taylor[degree].value(), shared)
  }

  shared
}
