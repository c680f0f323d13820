import /test/polynomials { product_of }

type Exponent = Int where 0 <= it <= 4

fn is_same_but_for_scale(f: Polynomial, g: Polynomial) -> Bool {
  product_of([f, Polynomial.from_integers(copy g.coefficients.last_items(1))])
    == product_of([g, Polynomial.from_integers(copy f.coefficients.last_items(1))])
}

test "each layer has the factors that come that often" (
  exponents: [Exponent; 4],
  offset: i32,
  scale: Int,
) {
  if scale == 0 { return }

  // No two of these share a root.
  factors = [
    Polynomial([0, 1]),
    Polynomial([2 * Int(offset) + 1, 2]),
    Polynomial([-2, 0, 1]),
    Polynomial([1, 1, 0, -5]),
  ]
  var repeated: List<Polynomial> = [Polynomial([scale])]
  for at, factor in factors { repeated += List.filled(exponents[at], factor) }

  layers = product_of(repeated).layers()
  expect layers.size == max(exponents.max() else 0, 1) + 1
  expect product_of(layers) == product_of(repeated)
  for depth, layer in layers {
    deep = [0, 1, 2, 3].filter(at => exponents[at] > depth).map(at => factors[at])
    expect is_same_but_for_scale(layer, product_of(deep))
  }
}

test "a factor that the values share by chance isn't taken for a common one" {
  // At 16, which is tried first, these are 13 and 13 * 21.
  shared = Polynomial([-3, 1]).common_factor(Polynomial([1, 1, 1]))
  expect shared.factor == Polynomial([1]) and shared.rest == Polynomial([-3, 1])
}

test "a long leading coefficient hides no repeated root" (
  zeros: Exponent,
  repeats: Exponent,
  constant: i8,
) {
  if constant == 0 { return }
  deep = Polynomial.from_integers([Integer.from_int(constant), Integer.from_int(7).pow(1000)])
  f = product_of(List.filled(zeros, Polynomial([0, 1])) + List.filled(repeats, deep))
  expect f.layers().size == max(max(zeros, repeats), 1) + 1 and product_of(f.layers()) == f
}

test "packing is undone" (coefficients: List<Int>) {
  f = Polynomial(coefficients)
  bits = f.coefficient_bits() + 1
  expect unpacked(packed(f.coefficients, bits), bits) == f
}
