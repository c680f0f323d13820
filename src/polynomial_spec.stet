// What the claims mean by a polynomial's values, roots and multiplicities. Nothing here runs.

part of polynomial

pub spec fn Polynomial.coefficient(self, at: Int) -> Int {
  if 0 <= at < @coefficients.size { @coefficients[at].value() } else { 0 }
}

pub spec fn Polynomial.degree(self) -> Int { @coefficients.size - 1 }

spec fn Polynomial.is_derivative_of(self, f: Polynomial) -> Bool {
  @coefficients.size == max(f.coefficients.size - 1, 0)
    and every at in 0..@coefficients.size { @coefficient(at) == (at + 1) * f.coefficient(at + 1) }
}

// f(x), by Horner's rule, without the coefficients below `from`.
pub spec fn Polynomial.value_at(self, x: Ratio, from: Int) -> Ratio {
  decreases max(@coefficients.size - from, 0)

  if from >= @coefficients.size { return Ratio { top: 0, bottom: 1 } }
  Ratio { top: @coefficient(from), bottom: 1 }.plus(x.times(@value_at(x, from + 1)))
}

// The derivative of that, by the product rule.
pub spec fn Polynomial.slope_at(self, x: Ratio, from: Int) -> Ratio {
  decreases max(@coefficients.size - from, 0)

  if from >= @coefficients.size { return Ratio { top: 0, bottom: 1 } }
  @value_at(x, from + 1).plus(x.times(@slope_at(x, from + 1)))
}

pub spec fn Polynomial.has_exact_root(self, x: Ratio) -> Bool {
  x.bottom != 0 and @value_at(x, 0).top == 0
}

// Whether p^depth divides f(x). A root is seldom a fraction, so claims speak of the fractions that
// come near one.
pub spec fn Polynomial.is_near_root(self, x: Ratio, p: Int, depth: Int) -> Bool {
  @value_at(x, 0).is_zero_below(p, depth)
}

pub spec fn Polynomial.nears_zero_in(self, number: Number, depth: Int) -> Bool {
  any x: Ratio {
    number.matches(x) and @is_near_root(x, number.prime.value, depth)
  }
}

// Whether a p-adic root has the number's known digits. That's so exactly if the fractions that have
// them come as near to a root as you like.
pub spec fn Polynomial.has_root_in(self, number: Number) -> Bool {
  every depth: Whole { @nears_zero_in(number, depth.value) }
}

pub spec fn Polynomial.near_roots_agree_in(self, seed: Number, loss: Int) -> Bool {
  p = seed.prime.value
  every a: Ratio, b: Ratio, depth: Whole {
    if seed.matches(a)
        and seed.matches(b)
        and @is_near_root(a, p, depth.value)
        and @is_near_root(b, p, depth.value) {
      agree(a, b, p, depth.value - loss)
    }
  }
}

// Whether no two roots have the seed's digits, nor does a repeated one: the nearer that two
// fractions come to a root, the more digits they share, digit for digit.
pub spec fn Polynomial.has_one_root_at_most(self, seed: Number) -> Bool {
  any loss: Whole { @near_roots_agree_in(seed, loss.value) }
}

pub spec fn Polynomial.has_simple_root_in(self, seed: Number) -> Bool {
  @has_root_in(seed) and @has_one_root_at_most(seed)
}

pub spec fn Polynomial.near_roots_match(self, seed: Number, number: Number, depth: Int) -> Bool {
  every x: Ratio {
    if seed.matches(x) and @is_near_root(x, seed.prime.value, depth) { number.matches(x) }
  }
}

// Whether each root that has the seed's digits has those of `number` too.
pub spec fn Polynomial.roots_in_match(self, seed: Number, number: Number) -> Bool {
  any depth: Whole { @near_roots_match(seed, number, depth.value) }
}

pub spec fn matches_any(seeds: [Number], x: Ratio) -> Bool {
  any seed in seeds { seed.matches(x) }
}

pub spec fn Polynomial.near_roots_are_in(self, seeds: [Number], p: Int, depth: Int) -> Bool {
  every x: Ratio {
    if @is_near_root(x, p, depth) { matches_any(seeds, x) }
  }
}

// Whether every p-adic root begins with one of the seeds.
pub spec fn Polynomial.has_all_roots_in(self, seeds: [Number], p: Int) -> Bool {
  any depth: Whole { @near_roots_are_in(seeds, p, depth.value) }
}

pub spec fn product_at(factors: [Polynomial], x: Ratio) -> Ratio {
  last = factors.last() else return Ratio { top: 1, bottom: 1 }
  product_at(factors[..factors.size - 1], x).times(last.value_at(x, 0))
}

pub spec fn Polynomial.is_product_of(self, factors: [Polynomial]) -> Bool {
  opaque

  every x: Ratio {
    if x.bottom != 0 { cross(@value_at(x, 0), product_at(factors, x)) == 0 }
  }
}

pub spec fn Polynomial.leads_near_from(
  self,
  deeper: Int,
  g: Polynomial,
  p: Int,
  depth: Int,
) -> Bool {
  every x: Ratio {
    if @is_near_root(x, p, deeper) { g.is_near_root(x, p, depth) }
  }
}

pub spec fn Polynomial.leads_near(self, g: Polynomial, p: Int, depth: Int) -> Bool {
  any deeper: Whole { @leads_near_from(deeper.value, g, p, depth) }
}

// Whether every p-adic root is one of g's too.
pub spec fn Polynomial.has_roots_among(self, g: Polynomial, p: Int) -> Bool {
  opaque

  every depth: Whole { @leads_near(g, p, depth.value) }
}

pub spec fn Polynomial.repeats_root(self, factors: [Polynomial], seed: Number, count: Int) -> Bool {
  1 <= count <= factors.size
    and @is_product_of(factors)
    and @has_roots_among(factors[0], seed.prime.value)
    and (every at in 0..count { factors[at].has_simple_root_in(seed) })
    and (every at in count..factors.size { not factors[at].has_root_in(seed) })
}

// Whether exactly one distinct root begins with the seed, and has this multiplicity: the polynomial
// is a product of that many factors which have it as a simple root, and others which don't have it.
pub spec fn Polynomial.has_multiplicity(self, seed: Number, count: Int) -> Bool {
  opaque

  any factors: List<Polynomial> { @repeats_root(factors, seed, count) }
}
