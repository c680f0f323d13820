// Why every root has a seed, whatever its denominator. Nothing here runs.

part of polynomial

// How many factors of p are in the denominator of x, in lowest terms.
spec fn shift_of(x: Ratio, p: Int) -> Int {
  if x.top == 0 { 0 } else { max(order(p, x.bottom) - order(p, x.top), 0) }
}

spec fn Polynomial.is_seeded_at(
  self,
  seeds: [Number],
  p: Int,
  from: Int,
  end: Int,
  depth: Int,
) -> Bool {
  opaque

  every x: Ratio {
    if from <= shift_of(x, p) < end and @is_near_root(x, p, depth) { matches_any(seeds, x) }
  }
}

// Whether each root whose shift is in `from..end` begins with one of the seeds.
spec fn Polynomial.is_seeded(self, seeds: [Number], p: Int, from: Int, end: Int) -> Bool {
  opaque

  any depth: Whole { @is_seeded_at(seeds, p, from, end, depth.value) }
}

proof fn seeds_join(f: Polynomial, seeds: [Number], more: [Number], p: Int, shift: Int) {
  require f.is_seeded(seeds, p, 0, shift), f.is_seeded(more, p, shift, shift + 1)
  claim f.is_seeded(seeds + more, p, 0, shift + 1)
}

// Whether these are the valuations of the coefficients, with none for a zero.
spec fn Polynomial.has_valuations(self, valuations: [Int?], p: Int) -> Bool {
  is_prime(p) and valuations.size == @coefficients.size and every at in 0..valuations.size {
    if valuations[at] is some(zeros) {
      @coefficient(at) != 0 and zeros == order(p, @coefficient(at))
    } else {
      @coefficient(at) == 0
    }
  }
}

// Whether a term of f(x) has only zeros below `place`, when x starts at place -shift.
spec fn starts_from(valuations: [Int?], shift: Int, degree: Int, place: Int) -> Bool {
  if 0 <= degree < valuations.size and valuations[degree] is some(zeros) {
    zeros - degree * shift >= place
  } else {
    true
  }
}

// Whether the term of degree `lone` starts at `place`, and each other one below `end` starts
// higher.
spec fn starts_alone(valuations: [Int?], shift: Int, lone: Int, place: Int, end: Int) -> Bool {
  0 <= lone < end
    and starts_from(valuations, shift, lone, place)
    and not starts_from(valuations, shift, lone, place + 1)
    and every degree in 0..end {
      degree == lone or starts_from(valuations, shift, degree, place + 1)
    }
}

spec fn has_lone_term(valuations: [Int?], shift: Int) -> Bool {
  opaque

  any lone: Whole, place: Whole {
    starts_alone(valuations, shift, lone.value, place.value, valuations.size)
  }
}

// Nothing cancels a lone term's first digit.
proof fn lone_digit_stays(
  f: Polynomial,
  valuations: [Int?],
  p: Int,
  shift: Int,
  lone: Int,
  place: Int,
  x: Ratio,
  from: Int,
) {
  spec end = place + from * shift + 1

  require f.has_valuations(valuations, p),
    starts_alone(valuations, shift, lone, place, valuations.size)
  require x.starts_at(p, -shift), from >= 0
  decreases max(valuations.size - from, 0)

  claim f.value_at(x, from).is_zero_below(p, end) == (from > lone)

  if from >= valuations.size { return }
  (constant, rest) = (Ratio { top: f.coefficient(from), bottom: 1 }, f.value_at(x, from + 1))
  lone_digit_stays(f, valuations, p, shift, lone, place, x, from + 1)
  valuation.order_of_product(p, x.top, rest.top)
  valuation.order_of_product(p, x.bottom, rest.bottom)
  ratio.zeros_of_sum(constant, x.times(rest), p, end)
}

proof fn lone_term_leaves_no_root(f: Polynomial, valuations: [Int?], p: Int, shift: Int) {
  require f.has_valuations(valuations, p), has_lone_term(valuations, shift), shift >= 1
  claim f.is_seeded([], p, shift, shift + 1)

  prove every lone: Whole, place: Whole {
    if starts_alone(valuations, shift, lone.value, place.value, valuations.size) {
      f.is_seeded([], p, shift, shift + 1)
    }
  } by {
    prove every x: Ratio {
      if shift_of(x, p) == shift { not f.is_near_root(x, p, place.value + 1) }
    } by {
      if x.bottom != 0 {
        lone_digit_stays(f, valuations, p, shift, lone.value, place.value, x, 0)
      }
    }
  }
}

proof fn no_root_is_deeper(f: Polynomial, p: Int, seeds: [Number]) {
  spec deepest = order(p, f.coefficient(f.degree()))

  require is_prime(p), f.degree() >= 0, f.is_seeded(seeds, p, 0, deepest + 1)

  claim f.has_all_roots_in(seeds, p)

  prove every depth: Whole {
    if f.is_seeded_at(seeds, p, 0, deepest + 1, depth.value) { f.has_all_roots_in(seeds, p) }
  } by {
    deeper = Whole { value: max(depth.value, deepest + 1) }
    prove every x: Ratio {
      if f.is_near_root(x, p, deeper.value) { matches_any(seeds, x) }
    } by {
      near_root_has_floor(f, p, x)
    }
  }
}

proof fn leading_term_decides(f: Polynomial, p: Int, x: Ratio, shift: Int, from: Int) {
  spec deepest = order(p, f.coefficient(f.degree()))

  require is_prime(p), x.starts_at(p, -shift), shift > deepest, 0 <= from <= f.degree()
  decreases f.degree() - from

  claim not f.value_at(x, from).is_zero_below(p, deepest + 1)

  if from == f.degree() {
    ratio.zeros_of_sum(
      Ratio { top: f.coefficient(from), bottom: 1 },
      x.times(f.value_at(x, from + 1)),
      p,
      deepest + 1,
    )
    return
  }

  (constant, rest) = (Ratio { top: f.coefficient(from), bottom: 1 }, f.value_at(x, from + 1))
  leading_term_decides(f, p, x, shift, from + 1)
  valuation.order_of_product(p, x.top, rest.top)
  valuation.order_of_product(p, x.bottom, rest.bottom)
  ratio.zeros_of_sum(constant, x.times(rest), p, 0)
}

// No root has more factors of p in its denominator than the leading coefficient has.
proof fn near_root_has_floor(f: Polynomial, p: Int, x: Ratio) {
  spec deepest = order(p, f.coefficient(f.degree()))

  require is_prime(p), f.degree() >= 0, f.is_near_root(x, p, deepest + 1)

  claim x.is_zero_below(p, -deepest)

  if shift_of(x, p) > deepest { leading_term_decides(f, p, x, shift_of(x, p), 0) }
}

// Whether the seed has the disk's digits, `shift` places lower.
spec fn Disk.is_moved_to(self, seed: Number, shift: Int) -> Bool {
  seed.prime.value == @p
    and seed.precision == @known - shift
    and seed.matches(scaled(@center, @p, -shift))
}

spec fn are_moved_to(found: [Approximation], seeds: [Number], p: Int, shift: Int) -> Bool {
  found.size == seeds.size
    and every at in 0..found.size { found[at].disk(p).is_moved_to(seeds[at], shift) }
}

spec fn most_known(found: [Approximation]) -> Int {
  claim result >= 0 and every root in found { root.known <= result }

  last = found.last() else return 0
  max(most_known(found[..found.size - 1]), last.known)
}

proof fn moved_seed_matches(disk: Disk, seed: Number, window: Window, x: Ratio, n: Int) {
  require disk.is_moved_to(seed, window.shift), disk.has(n)
  require window.p == disk.p, window.shows(x, n), window.count >= disk.known
  claim seed.matches(x)

  (p, start) = (disk.p, -window.shift)
  digit_windows.shown_by_congruent(Window { ..window, count: disk.known }, x, n, disk.center)
  ratio.agreement_chains(x, scaled(disk.center, p, start), seed.known(), p, seed.precision)
}

// A fraction that's near a root is shown by an integer that's near one of the shifted polynomial.
proof fn near_root_is_shifted(f: Polynomial, shifted: Shifted, window: Window, x: Ratio) {
  spec p = window.p
  spec n = window.digits_of(x)

  require is_prime(p), shifted.is_shifted(f, p, window.shift), window.count >= 1, f.degree() >= 0
  require shift_of(x, p) == window.shift, f.is_near_root(x, p, window.count)

  claim window.shows(x, n) and shifted.vanishes(n, p, window.count)
  claim window.shift == 0 or not divides(p, n)

  digit_windows.digits_are_shown(window, x)
  values_are_shown(f, shifted, window, x, n, 0)
  digit_windows.shown_as_zero(
    Window { ..window, shift: window.shift * f.degree() },
    f.value_at(x, 0),
    shifted.taylor(n, 0, 0),
  )
  digit_windows.shown_as_zero(Window { ..window, count: 1 }, x, n)
}

// A search for the roots with one shift, from these first digits.
spec data Search { f: Polynomial, shifted: Shifted, p: Int, shift: Int, digits: List<Int> }

spec fn Search.disk(self) -> Disk { Disk { center: 0, p: @p, known: 0 } }

proof fn search_is_seeded(search: Search, level: Int, found: [Approximation], seeds: [Number]) {
  spec f = search.f
  spec p = search.p
  spec shift = search.shift
  spec disk = search.disk()

  require is_prime(p),
    search.shifted.is_shifted(f, p, shift),
    f.degree() >= 0,
    are_moved_to(found, seeds, p, shift)
  require search.shifted.are_branches_caught(disk, search.digits, found)
  require every n: Whole {
    if disk.has(n.value)
        and search.shifted.vanishes(n.value, p, level)
        and (shift == 0 or disk.next_digit(n.value) != 0) {
      search.digits.has(disk.next_digit(n.value))
    }
  }

  claim f.is_seeded(seeds, p, shift, shift + 1)

  prove every depth: Whole {
    if search.shifted.are_branches_caught_at(disk, search.digits, found, depth.value) {
      f.is_seeded(seeds, p, shift, shift + 1)
    }
  } by {
    window = Window { p, shift, count: max(max(depth.value, level), most_known(found) + 1) }
    prove every x: Ratio {
      if shift_of(x, p) == shift and f.is_near_root(x, p, window.count) { matches_any(seeds, x) }
    } by {
      n = Whole { value: window.digits_of(x) }
      near_root_is_shifted(f, search.shifted, window, x)
      fewer_factors(p, window.count, depth.value, search.shifted.taylor(n.value, 0, 0))
      fewer_factors(p, window.count, level, search.shifted.taylor(n.value, 0, 0))
      is_in_a_branch(disk, n.value)
      prove is_in_any(found, p, n.value)
      prove every at in 0..found.size {
        if found[at].disk(p).has(n.value) { matches_any(seeds, x) }
      } by {
        moved_seed_matches(found[at].disk(p), seeds[at], window, x, n.value)
      }
    }
  }
}
