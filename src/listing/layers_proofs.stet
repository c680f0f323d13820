// Why a polynomial is the product of its layers. Nothing here runs.

part of polynomial

spec fn Polynomial.terms(self) -> [Int] {
  opaque

  claim result.size == @coefficients.size
  claim every at in 0..result.size { result[at] == @coefficient(at) }

  @coefficients.map(coefficient => coefficient.value())
}

spec fn Polynomial.cleared_at(self, x: Ratio, from: Int) -> Int {
  cleared(@terms(), x, from, @coefficients.size)
}

proof fn value_is_cleared(f: Polynomial, x: Ratio, from: Int) {
  decreases max(f.coefficients.size - from, 0)
  claim f.value_at(x, from).top == x.bottom * f.cleared_at(x, from)
  claim f.value_at(x, from).bottom == power(x.bottom, f.coefficients.size - from)

  if from < f.coefficients.size { value_is_cleared(f, x, from + 1) }
}

spec fn Polynomial.splits_into(self, g: Polynomial, h: Polynomial) -> Bool {
  opaque

  g.degree() >= 0 and h.degree() >= 0 and @degree() == g.degree() + h.degree() and every x: Ratio {
    cross(@value_at(x, 0), g.value_at(x, 0).times(h.value_at(x, 0))) == 0
  }
}

spec fn Polynomial.has_factor(self, g: Polynomial) -> Bool {
  opaque

  any h: Polynomial { @splits_into(g, h) }
}

proof fn convolution_splits(f: Polynomial, g: Polynomial, h: Polynomial) {
  require g.degree() >= 0, h.degree() >= 0, f.degree() == g.degree() + h.degree()
  require every at in 0..f.coefficients.size {
    f.coefficient(at) == convolution(g.terms(), h.terms(), at, 0)
  }

  claim f.splits_into(g, h)

  prove f.terms() == polynomial_products.multiplied(g.terms(), h.terms(), 0)
  prove every x: Ratio {
    cross(f.value_at(x, 0), g.value_at(x, 0).times(h.value_at(x, 0))) == 0
  } by {
    polynomial_products.values_multiply(g.terms(), h.terms(), x, 0)
    value_is_cleared(f, x, 0)
    value_is_cleared(g, x, 0)
    value_is_cleared(h, x, 0)
    big.exponents_add(x.bottom, g.coefficients.size, h.coefficients.size)
    both = g.value_at(x, 0).times(h.value_at(x, 0))
    prove both.top == x.bottom * f.value_at(x, 0).top
    prove both.bottom == x.bottom * f.value_at(x, 0).bottom
  }
}

proof fn one_splits(f: Polynomial, one: Polynomial) {
  require f.degree() >= 0, one.degree() == 0, one.coefficient(0) == 1
  claim f.splits_into(one, f) and f.splits_into(f, one)
}

// Whether each of the first `count` factors divides the one before.
spec fn are_nested(factors: [Polynomial], count: Int) -> Bool {
  count <= factors.size and every at in 1..count { factors[at - 1].has_factor(factors[at]) }
}

spec fn Polynomial.has_layers(self, layers: [Polynomial]) -> Bool {
  layers.size >= 2
    and @is_product_of(layers)
    and @has_factor(layers[0])
    and are_nested(layers, layers.size - 1)
    and layers[layers.size - 1].degree() == 0
}

proof fn last_factor_splits(
  f: Polynomial,
  factors: [Polynomial],
  last: Polynomial,
  g: Polynomial,
  h: Polynomial,
) {
  require f.is_product_of(factors + [last]), last.splits_into(g, h)
  claim f.is_product_of(factors + [g] + [h])

  prove every x: Ratio {
    if x.bottom != 0 {
      cross(f.value_at(x, 0), product_at(factors + [g] + [h], x)) == 0
    }
  } by {
    (others, both) = (product_at(factors, x), g.value_at(x, 0).times(h.value_at(x, 0)))
    product_grows(factors, last, x)
    value_has_bottom(last, x, 0)
    equal_factor_stands_in(f.value_at(x, 0), others, last.value_at(x, 0), both)
  }
}

proof fn product_grows(factors: [Polynomial], last: Polynomial, x: Ratio) {
  claim product_at(factors + [last], x) == product_at(factors, x).times(last.value_at(x, 0))
}

proof fn equal_factor_stands_in(whole: Ratio, others: Ratio, a: Ratio, b: Ratio) {
  require cross(whole, others.times(a)) == 0, cross(a, b) == 0, a.bottom != 0
  claim cross(whole, others.times(b)) == 0
}
