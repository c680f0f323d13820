// Deals with a seed that's too far from the units to be written out as an integer.

part of polynomial

// Returns a seed that the same roots begin with, and that's near enough to the units to be written
// out as an integer. Returns none if no root starts as far from them as the seed does.
fn Polynomial.nearer_seed(self, seed: Number) -> Number? {
  proved require @degree() >= 0
  claim if result is none { not @has_root_in(seed) }
  claim if result is some(near) { @may_replace(seed, near) }

  reach = @reach(seed.prime)
  if seed.start.abs() <= reach { return seed }
  if not seed.may_be_zero() {
    proof no_root_starts_beyond(self, reach, seed)
    return none
  }

  near = Number.from_int(0, seed.prime, if seed.start < 0 { -reach } else { reach + 1 })
  proof if seed.start < 0 {
    raising_keeps_roots(self, reach, seed, near)
  } else {
    lowering_keeps_roots(self, reach, seed, near)
  }

  near
}

// Returns the most factors of p in any coefficient. No root but 0 starts further from the units.
fn Polynomial.reach(self, prime: Prime) -> Int {
  claim if @degree() >= 0 { @has_reach(result, prime.value) }

  var most = 0
  for coefficient in @coefficients {
    if valuation_of(coefficient, prime) is some(zeros) { most = max(most, zeros) }
  }

  most
}
