// Finds a seed for each root of a polynomial that has no repeated one.

part of polynomial

// Returns a seed that `lift_root` accepts for each root, in the order of their digits.
fn Polynomial.seeds(self, prime: Prime) -> List<Number> {
  spec p = prime.value

  require not @coefficients.is_empty()

  claim @has_all_roots_in(result, p)
  claim are_in_digit_order(result) and every seed in result { seed.prime == prime }

  valuations = @coefficients.map(coefficient => valuation_of(coefficient, prime))
  deepest = valuations[valuations.size - 1] else panic("a leading coefficient isn't zero")

  // A root that starts lower has a digit where the others have zero, and so comes later.
  var seeds = @seeds_at(prime, 0)
  proof deeper_seeds_follow([], seeds, p, 0)
  for shift in 1..deepest + 1 {
    // Every root with fewer factors of p in its denominator has a seed by now.
    invariant @is_seeded(seeds, p, 0, shift)
    invariant are_in_digit_order(seeds) and every seed in seeds { is_above(seed, p, shift) }

    more = if may_cancel(valuations, shift) {
      @seeds_at(prime, shift)
    } else {
      proof lone_term_leaves_no_root(self, valuations, p, shift)
      List<Number>()
    }

    proof seeds_join(self, seeds, more, p, shift)

    // The order holds across shifts, as it does within each.
    proof deeper_seeds_follow(seeds, more, p, shift)
    seeds += more
  }

  proof no_root_is_deeper(self, p, seeds)
  seeds
}

fn valuation_of(n: Integer, prime: Prime) -> Int? {
  claim if result is some(zeros) {
    n.value() != 0 and zeros == order(prime.value, n.value())
  } else {
    n.value() == 0
  }

  factored = try factor_out(n, prime)
  proof valuation.order_of_split(prime.value, n.value(), factored.count, factored.rest.value())
  factored.count
}

// Whether two terms of f(x) tie for the lowest digit when x starts at place -shift, as they must
// for a root. It's given the valuation of each coefficient that isn't zero.
fn may_cancel(valuations: [Int?], shift: Size) -> Bool {
  claim result or has_lone_term(valuations, shift) or every zeros in valuations { zeros is none }

  var lowest: Int? = none, is_tied = false
  spec var lone = 0
  for degree, zeros in valuations {
    invariant if lowest is some(place) {
      (is_tied or starts_alone(valuations, shift, lone, place, degree))
        and every at in 0..degree { starts_from(valuations, shift, at, place) }
    } else {
      every at in 0..degree { valuations[at] is none }
    }

    start = (zeros else continue) - degree * shift
    if lowest is some(place) and place < start { continue }
    is_tied = lowest == start
    lowest = start
    spec lone = degree
  }

  is_tied
}

// Returns the seeds of the roots whose denominators have exactly `shift` factors of p.
fn Polynomial.seeds_at(self, prime: Prime, shift: Size) -> List<Number> {
  require not @coefficients.is_empty()

  claim @is_seeded(result, prime.value, shift, shift + 1)
  claim are_in_digit_order(result) and every seed in result { has_shift(seed, prime.value, shift) }

  shifted = @with_roots_shifted(prime, shift)
  unknown = Approximation { value: Integer.from_int(0), prime, known: 0 }
  term = shifted.find_dominant_term(unknown)
  possible = shifted.next_digits(unknown, term)

  // A root that begins with 0 has fewer factors of p in its denominator.
  digits = if shift > 0 and possible.first() == 0 { possible[1..] } else { possible[..] }
  found = shifted.isolate_each(unknown, digits)
  seeds = found.map(root => Number.from_scaled(root.value, -shift, prime, root.known - shift))

  spec search = Search { f: self, shifted, p: prime.value, shift, digits }
  proof search_is_seeded(search, term.valuation + 1, found, seeds)
  proof search_keeps_shift(search, found, seeds)
  proof moving_keeps_order(found, seeds, prime.value, shift)
  seeds
}

// Singles out each root that begins with `rough`, and goes on with one of these digits.
fn Shifted.isolate_each(self, rough: Approximation, digits: [Int]) -> List<Approximation> {
  spec disk = rough.disk()

  proved require disk.is_bare() and are_rising_digits(digits, disk.p)
  claim @are_branches_caught(disk, digits, result)
  claim every root in result {
    any at in 0..digits.size { root.disk().is_within(disk.branch(digits[at])) }
  }

  claim are_in_order(result) and every root in result { root.disk().is_within(disk) }

  var found = List<Approximation>()
  for at, digit in digits {
    // The roots that go on with a smaller digit have all been found, in order.
    invariant @are_branches_caught(disk, digits[..at], found) and are_in_order(found)

    // allow(may-not-terminate): no root is repeated, so enough digits tell any two apart.
    more = @isolate(rough.extended(Integer.from_int(digit), 1))
    proof branch_is_added(self, disk, digits[..at], found, digit, more)
    proof branch_keeps_order(disk, digits, at, found, more)
    found += more
  }

  found
}

// Singles out each root that begins with `rough`. The dominant term's degree counts them, along
// with those in extensions, which drop out at the first place where they have no digit.
fn Shifted.isolate(self, rough: Approximation) -> List<Approximation> {
  spec disk = rough.disk()

  proved require disk.is_bare()
  claim @is_caught(disk, result)
  claim are_in_order(result) and every root in result { root.disk().is_within(disk) }

  term = @find_dominant_term(rough)
  proof if term.degree == 0 { nothing_to_catch(self, disk, term) }
  if term.degree == 0 { return [] }
  if term.degree == 1 { return [rough] }

  digits = @next_digits(rough, term)
  if digits.size == 1 and @skip_shared_digits(rough, term) is some(longer) {
    found = @isolate(longer)
    proof caught_within(self, disk, longer.disk(), term.valuation + term.degree * disk.known, found)
    prove every root in found { root.disk().is_within(disk) } by {
      within_chains(root.disk(), longer.disk(), disk)
    }

    return found
  }

  found = @isolate_each(rough, digits)
  proof caught_in_branches(self, disk, digits, term.valuation + 1, found)
  found
}

// The roots that begin with `rough` may share a long run of digits, which would be slow to find one
// at a time. This goes on with up to as many again, or returns none if it finds fewer than two.
fn Shifted.skip_shared_digits(self, rough: Approximation, term: DominantTerm) -> Approximation? {
  spec disk = rough.disk()
  spec depth = term.valuation + term.degree * disk.known

  proved require @is_dominated_by(term, disk, @size()) and term.degree >= 1 and disk.is_bare()
  claim if result is some(longer) { longer.disk().is_within(disk) and longer.disk().is_bare() }
  claim every n: Whole {
    if result is some(longer) and disk.has(n.value) and @vanishes(n.value, disk.p, depth) {
      longer.disk().has(n.value)
    }
  }

  if rough.known < 2 { return none }
  guess = @guess_mean(rough, term)
  shared = @shared_digits(rough, term, guess)
  if shared < 2 { return none }

  run = low_digits(guess, rough.prime, shared)
  longer = rough.extended(run, shared)
  prove every n: Whole {
    if disk.has(n.value) and @vanishes(n.value, disk.p, depth) { longer.disk().has(n.value) }
  } by {
    weight = power(disk.p, disk.known)
    fewer_factors(disk.p, depth, term.valuation + term.degree * shared, @taylor(n.value, 0, 0))
    factors_add(disk.p, shared, guess.value() - run.value(), disk.known, weight)
    divides_sum(
      power(disk.p, disk.known + shared),
      n.value - disk.center - guess.value() * weight,
      (guess.value() - run.value()) * weight,
    )
  }

  longer
}

// Guesses as many digits again as `rough` has, of the mean of the roots that begin with it. If
// there are n of them, then the (n - 1)th derivative has a simple root near that mean, and this
// takes a step of Newton's method toward it.
fn Shifted.guess_mean(self, rough: Approximation, term: DominantTerm) -> Integer {
  prime = rough.prime
  taylor = @taylor_terms(rough, term.degree + 1, term.valuation + rough.known)
  slope = factor_out(taylor[term.degree].mul_int(term.degree), prime)
    else panic("a dominant term isn't zero")
  error = divide(taylor[term.degree - 1], prime_power(prime, slope.count + rough.known)).quotient
  low_digits(error.neg().mul(inverse(slope.rest, prime, rough.known)), prime, rough.known)
}

// Returns how many of the guessed digits come next in every root that begins with `rough`. That's
// as many as leave its term dominant. With each, a lower term gains on it by their gap in degree.
fn Shifted.shared_digits(self, rough: Approximation, term: DominantTerm, guess: Integer) -> Int {
  spec disk = rough.disk()
  spec guessed = disk.center + guess.value() * power(disk.p, disk.known)

  proved require @is_dominated_by(term, disk, @size()) and term.degree >= 1
  claim result <= disk.known
  claim every n: Whole {
    if result >= 0
        and disk.has(n.value)
        and @vanishes(n.value, disk.p, term.valuation + term.degree * result) {
      divides(power(disk.p, disk.known + result), n.value - guessed)
    }
  } by {
    near_root_keeps_to_run(self, disk, term, guessed, result, n.value)
  }

  longer = rough.extended(guess, rough.known)
  var shared = rough.known
  taylor = @taylor_terms(longer, term.degree, term.valuation + term.degree * shared)
  for degree, coefficient in taylor {
    zeros = valuation_of(coefficient, rough.prime) else continue
    lead = zeros + degree * rough.known - term.valuation
    shared = min(shared, lead.floor_div(term.degree - degree))
  }

  spec moved = Disk { ..disk, center: guessed }
  prove every degree in 0..term.degree {
    if shared >= 0 { @stays_behind(moved, term, degree, shared) }
  } by {
    lead_lasts(self, moved, term, degree, taylor[degree].value(), shared)
  }

  shared
}

// Goes on with the `count` digits of `digits`.
fn Approximation.extended(self, digits: Integer, count: Size) -> Approximation {
  claim result.disk() == Disk {
    ..@disk(),
    center: @value.value() + digits.value() * power(@prime.value, @known),
    known: @known + count,
  }

  claim result.disk().is_within(@disk())
  claim if @disk().is_bare() and 0 <= digits.value() < power(@prime.value, count) {
    result.disk().is_bare()
  } by {
    big.exponents_add(@prime.value, @known, count)
  }

  value = @value.add(digits.mul(prime_power(@prime, @known)))
  Approximation { value, prime: @prime, known: @known + count }
}

// Returns the digits that can come next in a root, lowest first. They're the roots modulo p of
// f(rough + p^known * y), once that's divided by the dominant term's power of p.
fn Shifted.next_digits(self, rough: Approximation, term: DominantTerm) -> List<Int> {
  spec disk = rough.disk()

  proved require @is_dominated_by(term, disk, @size())
  claim every n: Whole {
    if disk.has(n.value) and @vanishes(n.value, disk.p, term.valuation + 1) {
      result.has(disk.next_digit(n.value))
    }
  }

  claim are_rising_digits(result, disk.p)

  taylor = @taylor_terms(rough, term.degree + 1, term.valuation + 1)
  lowest_digits = List.filled_by(
    taylor.size,
    degree => digit_at(taylor[degree], rough.prime, term.valuation - degree * rough.known),
  )
  prove every degree, digit in lowest_digits {
    leads_with(@taylor(disk.center, degree, 0), digit, disk.p, term.valuation - degree * disk.known)
      and 0 <= digit < disk.p
      and (degree < term.degree or digit != 0)
  } by {
    term_has_leading_digit(self, disk, term, degree, taylor[degree].value(), digit)
  }

  prove every n: Whole {
    if disk.has(n.value) and @vanishes(n.value, disk.p, term.valuation + 1) {
      field.is_root(lowest_digits, disk.next_digit(n.value), disk.p)
    }
  } by {
    next_digit_is_root(self, disk, term.valuation, lowest_digits, n.value)
  }

  roots_mod_prime(lowest_digits, rough.prime)
}

// Returns the first `count` coefficients of the Taylor series around `rough`, modulo p^width.
fn Shifted.taylor_terms(self, rough: Approximation, count: Size, width: Size) -> List<Integer> {
  require count <= @size(), rough.prime == @prime

  claim result.size == count
  claim every degree, term in result {
    term.value() >= 0
      and divides(
        power(rough.prime.value, width),
        @taylor(rough.value.value(), degree, 0) - term.value(),
      )
  }

  modulus = prime_power(rough.prime, width)
  var taylor = @coefficients_mod(width), terms = List<Integer>()
  for degree in 0..count {
    invariant @is_divided(taylor, rough.value.value(), degree, modulus.value())
      and terms.size == degree

    @divide_again(edit taylor, rough.value, degree, modulus)
    terms.push(divide(taylor[degree], modulus).remainder)
  }

  terms
}
