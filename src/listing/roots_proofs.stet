// Why a polynomial has the same roots as its first layer. Nothing here runs.

part of polynomial

// How much nearer x has to be to a root of this factor, to be as near to one of f.
spec fn Polynomial.margin_in(self, f: Polynomial, p: Int) -> Int {
  order(p, @coefficient(@degree())) * f.coefficients.size + 1
}

proof fn factor_passes_on_root(f: Polynomial, g: Polynomial, p: Int, x: Ratio, depth: Int) {
  require is_prime(p), f.has_factor(g), depth >= 0, g.is_near_root(x, p, depth + g.margin_in(f, p))
  claim f.is_near_root(x, p, depth)

  deepest = order(p, g.coefficient(g.degree()))
  prove every h: Polynomial {
    if f.splits_into(g, h) { f.is_near_root(x, p, depth) }
  } by {
    near_root_has_floor(g, p, x)
    value_has_floor(h, x, p, -deepest, 0)
    ratio.zeros_of_product(
      g.value_at(x, 0),
      depth + g.margin_in(f, p),
      h.value_at(x, 0),
      -deepest * h.degree(),
      p,
    )
    value_has_bottom(f, x, 0)
    equal_values_have_same_zeros(
      f.value_at(x, 0),
      g.value_at(x, 0).times(h.value_at(x, 0)),
      p,
      depth,
    )
  }
}

proof fn equal_values_have_same_zeros(a: Ratio, b: Ratio, p: Int, place: Int) {
  require is_prime(p), cross(a, b) == 0, a.bottom != 0, b.is_zero_below(p, place)
  claim a.is_zero_below(p, place)

  ratio.agreement_keeps_zeros(a, b, p, place, place)
}

// The margins from the layer at this index down to the first.
spec fn margins(layers: [Polynomial], p: Int, at: Int) -> Int {
  decreases max(at, 0)
  claim result >= 0

  if 0 < at < layers.size {
    margins(layers, p, at - 1) + layers[at].margin_in(layers[at - 1], p)
  } else {
    0
  }
}

proof fn layer_passes_on_root(
  layers: [Polynomial],
  p: Int,
  at: Int,
  later: Int,
  x: Ratio,
  depth: Int,
) {
  require is_prime(p), 0 <= at <= later, are_nested(layers, later + 1), depth >= 0
  require layers[later].is_near_root(x, p, depth + margins(layers, p, later))
  decreases later
  claim layers[at].is_near_root(x, p, depth)

  if at < later {
    factor_passes_on_root(
      layers[later - 1],
      layers[later],
      p,
      x,
      depth + margins(layers, p, later - 1),
    )
    layer_passes_on_root(layers, p, at, later - 1, x, depth)
  }
}

// How near x has to be to a root of the first `count` layers' product, to be this near to one of
// the first layer.
spec fn depth_needed(layers: [Polynomial], p: Int, count: Int, depth: Int) -> Int {
  decreases max(count, 0)

  if count <= 0 {
    1
  } else {
    depth_needed(layers, p, count - 1, depth) + depth + margins(layers, p, count - 1)
  }
}

proof fn a_factor_is_small(factors: [Polynomial], count: Int, p: Int, x: Ratio, m: Int, n: Int) {
  require is_prime(p),
    1 <= count <= factors.size,
    product_at(factors[..count], x).is_zero_below(p, m + n)
  claim product_at(factors[..count - 1], x).is_zero_below(p, m)
    or factors[count - 1].is_near_root(x, p, n)

  (a, b) = (product_at(factors[..count - 1], x), factors[count - 1].value_at(x, 0))
  valuation.order_of_product(p, a.top, b.top)
  valuation.order_of_product(p, a.bottom, b.bottom)
}

proof fn product_passes_on_root(layers: [Polynomial], p: Int, count: Int, x: Ratio, depth: Int) {
  require is_prime(p), count >= 0, are_nested(layers, count), depth >= 0
  require product_at(layers[..count], x).is_zero_below(p, depth_needed(layers, p, count, depth))
  decreases count
  claim count >= 1 and layers[0].is_near_root(x, p, depth)

  if count == 0 { return }
  last_depth = depth + margins(layers, p, count - 1)
  a_factor_is_small(layers, count, p, x, depth_needed(layers, p, count - 1, depth), last_depth)
  if layers[count - 1].is_near_root(x, p, last_depth) {
    layer_passes_on_root(layers, p, 0, count - 1, x, depth)
  } else {
    product_passes_on_root(layers, p, count - 1, x, depth)
  }
}

proof fn product_has_bottom(factors: [Polynomial], x: Ratio) {
  require x.bottom != 0
  claim product_at(factors, x).bottom != 0

  if factors.last() is some(last) {
    product_has_bottom(factors[..factors.size - 1], x)
    value_has_bottom(last, x, 0)
  }
}

proof fn first_layer_has_every_root(f: Polynomial, layers: [Polynomial], p: Int) {
  require is_prime(p), f.has_layers(layers)
  claim f.has_roots_among(layers[0], p)

  constant = layers[layers.size - 1]
  of_constant = order(p, constant.coefficient(0)) + 1
  prove every depth: Whole { f.leads_near(layers[0], p, depth.value) } by {
    needed = depth_needed(layers, p, layers.size - 1, max(depth.value, 0))
    deeper = Whole { value: needed + of_constant }
    prove every x: Ratio {
      if f.is_near_root(x, p, deeper.value) { layers[0].is_near_root(x, p, depth.value) }
    } by {
      product_has_bottom(layers, x)
      equal_values_have_same_zeros(product_at(layers, x), f.value_at(x, 0), p, deeper.value)
      a_factor_is_small(layers, layers.size, p, x, needed, of_constant)
      constant_is_never_near(constant, p, x)
      product_passes_on_root(layers, p, layers.size - 1, x, max(depth.value, 0))
    }
  }
}

proof fn later_layer_lacks_root(layers: [Polynomial], at: Int, later: Int, seed: Number) {
  spec p = seed.prime.value

  require 0 <= at <= later, are_nested(layers, later + 1), not layers[at].has_root_in(seed)

  claim not layers[later].has_root_in(seed)

  if not layers[later].has_root_in(seed) { return }
  prove every depth: Whole { layers[at].nears_zero_in(seed, depth.value) } by {
    deeper = Whole { value: max(depth.value, 0) + margins(layers, p, later) }
    prove every x: Ratio {
      if layers[later].is_near_root(x, p, deeper.value) {
        layers[at].is_near_root(x, p, depth.value)
      }
    } by {
      layer_passes_on_root(layers, p, at, later, x, max(depth.value, 0))
    }
  }
}

proof fn constant_is_never_near(f: Polynomial, p: Int, x: Ratio) {
  spec depth = order(p, f.coefficient(0)) + 1

  require is_prime(p), f.degree() == 0

  claim not f.is_near_root(x, p, depth)

  ratio.zeros_of_sum(
    Ratio { top: f.coefficient(0), bottom: 1 },
    x.times(f.value_at(x, 1)),
    p,
    depth,
  )
}

proof fn constant_has_no_root(f: Polynomial, seed: Number) {
  spec p = seed.prime.value

  require f.degree() == 0

  claim not f.has_root_in(seed)

  depth = Whole { value: order(p, f.coefficient(0)) + 1 }
  prove every x: Ratio { not f.is_near_root(x, p, depth.value) } by {
    constant_is_never_near(f, p, x)
  }
}

proof fn layers_give_multiplicity(
  f: Polynomial,
  layers: List<Polynomial>,
  seed: Number,
  count: Int,
) {
  require f.has_layers(layers), 1 <= count < layers.size, not layers[count].has_root_in(seed)
  require every at in 0..count { layers[at].has_simple_root_in(seed) }
  claim f.has_multiplicity(seed, count)

  first_layer_has_every_root(f, layers, seed.prime.value)
  prove every later in count..layers.size { not layers[later].has_root_in(seed) } by {
    if later < layers.size - 1 {
      later_layer_lacks_root(layers, count, later, seed)
    } else {
      constant_has_no_root(layers[later], seed)
    }
  }
}

proof fn digits_carry_over(f: Polynomial, g: Polynomial, seed: Number, number: Number) {
  spec p = seed.prime.value

  require f.has_roots_among(g, p), g.roots_in_match(seed, number)

  claim f.roots_in_match(seed, number)

  prove every depth: Whole {
    if g.near_roots_match(seed, number, depth.value) { f.roots_in_match(seed, number) }
  } by {
    prove f.leads_near(g, p, depth.value)
  }
}

proof fn seeds_carry_over(f: Polynomial, g: Polynomial, seeds: [Number], p: Int) {
  require f.has_roots_among(g, p), g.has_all_roots_in(seeds, p)
  claim f.has_all_roots_in(seeds, p)
}

proof fn lifted_root_carries_over(f: Polynomial, g: Polynomial, seed: Number, number: Number) {
  spec p = seed.prime.value

  require f.has_factor(g),
    g.has_root_in(seed),
    g.roots_in_match(seed, number),
    number.prime == seed.prime

  claim f.has_root_in(number)

  prove every enough: Whole, depth: Whole {
    if g.near_roots_match(seed, number, enough.value) { f.nears_zero_in(number, depth.value) }
  } by {
    deeper = Whole { value: max(enough.value, max(depth.value, 0) + g.margin_in(f, p)) }
    prove every x: Ratio {
      if seed.matches(x) and g.is_near_root(x, p, deeper.value) {
        number.matches(x) and f.is_near_root(x, p, depth.value)
      }
    } by {
      factor_passes_on_root(f, g, p, x, max(depth.value, 0))
    }
  }
}

proof fn exact_roots_are_shared(f: Polynomial, g: Polynomial, p: Int, x: Ratio) {
  require f.has_factor(g), f.has_roots_among(g, p)
  claim f.has_exact_root(x) == g.has_exact_root(x)

  value_has_bottom(f, x, 0)
  value_has_bottom(g, x, 0)
  depth = Whole { value: order(p, g.value_at(x, 0).top) + 1 }
  prove f.leads_near(g, p, depth.value)
  prove if f.has_exact_root(x) { g.is_near_root(x, p, depth.value) }
  prove every h: Polynomial {
    if f.splits_into(g, h) and g.has_exact_root(x) { f.has_exact_root(x) }
  } by {
    value_has_bottom(h, x, 0)
  }
}

// A seed's only root has the digits of any fraction that's a root there.
proof fn exact_root_gives_digits(f: Polynomial, seed: Number, exact: Ratio, number: Number) {
  spec p = seed.prime.value

  require f.has_one_root_at_most(seed), seed.matches(exact), f.has_exact_root(exact)
  require number.matches(exact), number.prime == seed.prime

  claim f.roots_in_match(seed, number)

  value_has_bottom(f, exact, 0)
  prove every loss: Whole {
    if f.near_roots_agree_in(seed, loss.value) { f.roots_in_match(seed, number) }
  } by {
    depth = Whole { value: number.precision + loss.value }
    prove every x: Ratio {
      if seed.matches(x) and f.is_near_root(x, p, depth.value) { number.matches(x) }
    } by {
      ratio.agreement_chains(x, exact, number.known(), p, number.precision)
    }
  }
}

// What's been found out about a root of the first layer holds for the whole polynomial.
proof fn description_carries_over(f: Polynomial, layers: [Polynomial], seed: Number, root: Root) {
  spec p = seed.prime.value

  require f.has_layers(layers),
    f.has_multiplicity(seed, root.multiplicity),
    root.value.prime == seed.prime
  require layers[0].has_simple_root_in(seed), layers[0].has_fraction(root.fraction, seed)
  require if root.fraction is some(exact) {
    root.value.matches(exact.value())
  } else {
    layers[0].roots_in_match(seed, root.value)
  }

  claim f.is_described_by(root, seed) and f.has_root_in(root.value)

  if root.fraction is some(exact) {
    exact_root_gives_digits(layers[0], seed, exact.value(), root.value)
  }

  first_layer_has_every_root(f, layers, p)
  digits_carry_over(f, layers[0], seed, root.value)
  lifted_root_carries_over(f, layers[0], seed, root.value)
  prove every x: Ratio { f.has_exact_root(x) == layers[0].has_exact_root(x) } by {
    exact_roots_are_shared(f, layers[0], p, x)
  }
}

proof fn exact_root_is_listed(
  f: Polynomial,
  roots: [Root],
  seeds: [Number],
  prime: Prime,
  x: Ratio,
) {
  require f.is_listed_by(roots, seeds, prime), f.has_exact_root(x)
  claim any root in roots { root.is_exactly(x) }

  value_has_bottom(f, x, 0)
  prove every at, seed in seeds {
    if seed.matches(x) { roots[at].is_exactly(x) }
  }
}
