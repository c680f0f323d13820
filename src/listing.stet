// Lists all of a polynomial's roots.

part of polynomial

// One of a polynomial's distinct roots.
pub data Root {
  value: Number,
  // This is 1 for a simple root.
  multiplicity: Int,
}

pub data ZeroPolynomial {}

pub ZeroPolynomial is Shown {
  fn text(self) -> Text { "every number is a root of the zero polynomial" }
}

// Returns each distinct p-adic root, modulo p^precision. Where two roots' digits first differ, the
// one with the smaller digit comes first, even if that's beyond the precision.
pub fn Polynomial.roots(self, prime: Prime, precision: Place) -> List<Root> fails ZeroPolynomial {
  if @coefficients.is_empty() { fail ZeroPolynomial {} }

  layers = @layers()
  layers[0].seeds(prime).map(seed => describe_root(layers, seed, precision))
}

// The seed singles out a root of the first layer.
fn describe_root(layers: [Polynomial], seed: Number, precision: Place) -> Root {
  var multiplicity = 1
  while multiplicity < layers.size {
    if layers[multiplicity].lift_isolated(seed, seed.precision) is none { break }
    multiplicity += 1
  }

  // Of the layers that have the root, this has the lowest degree.
  layer = layers[multiplicity - 1]
  value = layer.lift_isolated(seed, precision) else panic("this layer has the root")
  Root { value, multiplicity }
}

// Lifts a seed that fits one simple root at most. Returns none if it fits none.
fn Polynomial.lift_isolated(self, seed: Number, precision: Place) -> Number? {
  @lift_root(seed, precision) catch problem {
    match problem {
      :no_root => return none
      :not_isolated => panic("a seed that singles out a root does so in each factor too")
    }
  }
}
