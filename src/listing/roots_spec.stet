// What the claims mean by a right list of roots, and by its order. Nothing here runs.

part of polynomial

// Two runs of digits, each as one integer, that differ only in their last.
pub spec data Fork { low: Int, high: Int, shared: Int }

// Whether both have the same `shared` digits and then one more, which is smaller in `low`.
pub spec fn Fork.rises(self, p: Int) -> Bool {
  @shared >= 0
    and 0 <= @low < @high < power(p, @shared + 1)
    and divides(power(p, @shared), @high - @low)
}

// Whether the seed is known to have zeros below place `start`, and then the lowest `count` digits
// of n.
pub spec fn begins_with(seed: Number, n: Int, start: Int, count: Int) -> Bool {
  p = seed.prime.value
  seed.precision >= start + count and agree(seed.known(), scaled(n, p, start), p, start + count)
}

// Whether their known digits differ, and a's is the smaller at the lowest place where they do.
pub spec fn has_smaller_digit(a: Number, b: Number) -> Bool {
  opaque

  a.prime == b.prime and any fork: Fork, start: Whole {
    fork.rises(a.prime.value)
      and begins_with(a, fork.low, start.value, fork.shared + 1)
      and begins_with(b, fork.high, start.value, fork.shared + 1)
  }
}

pub spec fn are_in_digit_order(seeds: [Number]) -> Bool {
  every later in 0..seeds.size {
    every at in 0..later { has_smaller_digit(seeds[at], seeds[later]) }
  }
}

// Whether this is the fraction, in lowest terms, that's a root and begins with the seed. It may be
// none only if there's no such fraction.
pub spec fn Polynomial.has_fraction(self, fraction: Fraction?, seed: Number) -> Bool {
  if fraction is some(exact) {
    seed.matches(exact.value())
      and @has_exact_root(exact.value())
      and is_reduced(exact.value())
      and every x: Ratio {
        if seed.matches(x) and @has_exact_root(x) { cross(x, exact.value()) == 0 }
      }
  } else {
    every x: Ratio { not (seed.matches(x) and @has_exact_root(x)) }
  }
}

// Whether exactly one distinct root begins with the seed, and the entry is right about it.
pub spec fn Polynomial.is_described_by(self, root: Root, seed: Number) -> Bool {
  opaque

  @has_multiplicity(seed, root.multiplicity)
    and @roots_in_match(seed, root.value)
    and @has_fraction(root.fraction, seed)
}

// Whether the entries describe all of the roots, once each and in order. Each has a seed here,
// which has enough digits to tell its root from the others, whatever the entry's precision is.
pub spec fn Polynomial.is_listed_by(self, roots: [Root], seeds: [Number], prime: Prime) -> Bool {
  roots.size == seeds.size
    and @has_all_roots_in(seeds, prime.value)
    and are_in_digit_order(seeds)
    and every at, seed in seeds { seed.prime == prime and @is_described_by(roots[at], seed) }
}

pub spec fn Root.is_exactly(self, x: Ratio) -> Bool {
  @fraction is some(exact) and cross(x, exact.value()) == 0 and @value.matches(x)
}
