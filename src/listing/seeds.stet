// Finds a seed for each root of a polynomial that has no repeated one.

part of polynomial

// Returns a seed that `lift_root` accepts for each root, in the order of their digits.
fn Polynomial.seeds(self, prime: Prime) -> List<Number> {
  spec p = prime.value

  require not @coefficients.is_empty()

  claim @has_all_roots_in(result, p)
  claim are_in_digit_order(result) and every seed in result { seed.prime == prime }

  valuations = @coefficients.map(coefficient => valuation_of(coefficient, prime))
  deepest = valuations[valuations.size - 1] else panic("a leading coefficient isn't zero")

  // A root that starts lower has a digit where the others have zero, and so comes later.
  var seeds = @seeds_at(prime, 0)
  proof deeper_seeds_follow([], seeds, p, 0)
  for shift in 1..deepest + 1 {
    // Every root with fewer factors of p in its denominator has a seed by now.
    invariant @is_seeded(seeds, p, 0, shift)
    invariant are_in_digit_order(seeds) and every seed in seeds { is_above(seed, p, shift) }

    more = if may_cancel(valuations, shift) {
      @seeds_at(prime, shift)
    } else {
      proof lone_term_leaves_no_root(self, valuations, p, shift)
      List<Number>()
    }

    proof seeds_join(self, seeds, more, p, shift)

    // The order holds across shifts, as it does within each.
    proof deeper_seeds_follow(seeds, more, p, shift)
    seeds += more
  }

  proof no_root_is_deeper(self, p, seeds)
  seeds
}

// Whether two terms of f(x) tie for the lowest digit when x starts at place -shift, as they must
// for a root. It's given the valuation of each coefficient that isn't zero.
fn may_cancel(valuations: [Int?], shift: Size) -> Bool {
  claim result or has_lone_term(valuations, shift) or every zeros in valuations { zeros is none }

  var lowest: Int? = none, is_tied = false
  spec var lone = 0
  for degree, zeros in valuations {
    invariant if lowest is some(place) {
      (is_tied or starts_alone(valuations, shift, lone, place, degree))
        and every at in 0..degree { starts_from(valuations, shift, at, place) }
    } else {
      every at in 0..degree { valuations[at] is none }
    }

    start = (zeros else continue) - degree * shift
    if lowest is some(place) and place < start { continue }
    is_tied = lowest == start
    lowest = start
    spec lone = degree
  }

  is_tied
}

// Returns the seeds of the roots whose denominators have exactly `shift` factors of p.
fn Polynomial.seeds_at(self, prime: Prime, shift: Size) -> List<Number> {
  require not @coefficients.is_empty()

  claim @is_seeded(result, prime.value, shift, shift + 1)
  claim are_in_digit_order(result) and every seed in result { has_shift(seed, prime.value, shift) }

  shifted = @with_roots_shifted(prime, shift)
  unknown = Approximation { value: Integer.from_int(0), known: 0 }
  term = shifted.find_dominant_term(unknown)
  possible = shifted.next_digits(unknown, term)

  // A root that begins with 0 has fewer factors of p in its denominator.
  digits = if shift > 0 and possible.first() == 0 { possible[1..] } else { possible[..] }
  found = shifted.isolate_each(unknown, digits)
  seeds = found.map(root => Number.from_scaled(root.value, -shift, prime, root.known - shift))

  spec search = Search { f: self, shifted, p: prime.value, shift, digits }
  proof search_is_seeded(search, term.valuation + 1, found, seeds)
  proof search_keeps_shift(search, found, seeds)
  proof moving_keeps_order(found, seeds, prime.value, shift)
  seeds
}
