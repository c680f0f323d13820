// Lists all of a polynomial's roots.

part of polynomial

// One of a polynomial's distinct roots.
pub data Root {
  value: Number,
  // This is 1 for a simple root.
  multiplicity: Int,
  // The exact root, or none if it's irrational.
  fraction: Fraction?,
}

pub data ZeroPolynomial {}

pub ZeroPolynomial is Shown {
  fn text(self) -> Text { "every number is a root of the zero polynomial" }
}

// Returns each distinct p-adic root, modulo p^precision. Where two roots' digits first differ, the
// one with the smaller digit comes first, even if that's beyond the precision.
pub fn Polynomial.roots(self, prime: Prime, precision: Place) -> List<Root> fails ZeroPolynomial {
  claim fails == (@degree() < 0)
  claim if succeeds {
    any seeds: List<Number> { @is_listed_by(result, seeds, prime) }
  }

  claim if succeeds {
    every root in result {
      root.value.prime == prime and root.value.precision == precision and @has_root_in(root.value)
    }
  }

  // A fraction that's an exact root is never left out, nor passed off as irrational.
  claim every x: Ratio {
    if succeeds and @has_exact_root(x) {
      any root in result { root.is_exactly(x) }
    }
  }

  if @coefficients.is_empty() { fail ZeroPolynomial {} }

  // Finding the layers packs all of the coefficients into one integer.
  check_digits(@coefficients.size * @coefficient_bits() / (prime.value - 1).bit_width())
  layers = @layers()
  seeds = layers[0].seeds(prime)

  // The last root starts lowest, so if any has too many digits, it's met before the long work.
  roots = seeds.reversed().map(seed => @describe_root(layers, seed, precision)).reversed()
  proof first_layer_has_every_root(self, layers, prime.value)
  proof seeds_carry_over(self, layers[0], seeds, prime.value)
  prove every x: Ratio {
    if @has_exact_root(x) {
      any root in roots { root.is_exactly(x) }
    }
  } by {
    exact_root_is_listed(self, roots, seeds, prime, x)
  }

  roots
}

// The seed singles out a root of the first layer.
fn Polynomial.describe_root(
  self,
  layers: List<Polynomial>,
  seed: Number,
  precision: Place,
) -> Root {
  proved require @has_layers(layers)
  claim @is_described_by(result, seed) and @has_root_in(result.value)
  claim result.value.prime == seed.prime and result.value.precision == precision

  fraction = layers[0].fraction_in(seed)
  value = if fraction is some(exact) {
    Number.from_fraction(exact, seed.prime, precision)
  } else {
    layers[0].lift_isolated(seed, precision) else panic("the seed has a root")
  }

  // This stops at the last layer, if not before, since a constant has no root.
  var multiplicity = 1
  while layers[multiplicity].lift_isolated(seed, seed.precision) is not none { multiplicity += 1 }

  root = Root { value, multiplicity, fraction }
  proof layers_give_multiplicity(self, layers, seed, multiplicity)
  proof description_carries_over(self, layers, seed, root)
  root
}

// Lifts a seed that fits one simple root at most. Returns none if it fits none.
fn Polynomial.lift_isolated(self, seed: Number, precision: Place) -> Number? {
  claim if result is some(root) {
    @has_simple_root_in(seed)
      and @roots_in_match(seed, root)
      and root.prime == seed.prime
      and root.precision == precision
  } else {
    not @has_root_in(seed)
  }

  claim every x: Ratio {
    if result is some(root) and seed.matches(x) and @has_exact_root(x) { root.matches(x) }
  }

  @lift_root(seed, precision) catch problem {
    match problem {
      :no_root => return none
      :not_isolated => panic("a seed that singles out a root does so in each factor too")
    }
  }
}
