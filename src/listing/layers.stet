// Splits a polynomial into factors that have no repeated root.

part of polynomial

// The greatest common divisor of two polynomials, and what's left of the first without it.
type CommonFactor { factor: Polynomial, rest: Polynomial }

// Returns factors whose product is this polynomial. The first has each root once, the second those
// that are repeated, the third those that are at least triple, and so on. The last is a constant.
fn Polynomial.layers(self) -> List<Polynomial> {
  require not @coefficients.is_empty()

  claim @has_layers(result)

  repeats = @repeated_factor()
  var layers: List<Polynomial> = [repeats.rest], rest = repeats.factor
  while rest.coefficients.size > 1 {
    invariant layers.size >= 1 and @has_factor(layers[0]) and are_nested(layers, layers.size)

    // Each layer is divided out exactly.
    invariant rest.degree() >= 0 and @is_product_of(layers + [rest])

    shared = rest.common_factor(layers[layers.size - 1])
    proof last_factor_splits(self, layers, rest, shared.factor, shared.rest)
    layers.push(shared.factor)
    rest = shared.rest
  }

  layers + [rest]
}

// Returns what this polynomial shares with its derivative.
fn Polynomial.repeated_factor(self) -> CommonFactor {
  claim if @degree() >= 0 {
    @splits_into(result.factor, result.rest) and @splits_into(result.rest, result.factor)
  }

  derivative = @derivative()
  if not @is_plainly_coprime_to(derivative) { return @common_factor(derivative) }

  one = Polynomial([1])
  proof one_splits(self, one)
  CommonFactor { factor: one, rest: self }
}

// Returns true only if no root is repeated. It's a shortcut for a long leading coefficient, as a
// root with many factors of p in its denominator brings, which would make `common_factor` slow.
//
// A repeated root means that f and f' share a factor g. That divides degree * f - x * f' too, which
// lacks the leading coefficient. By Cauchy's bound, g's complex roots are then no larger than about
// the coefficients that are left, so they're tiny beside 2^bits. Each gives g(2^bits) a factor of
// about 2^bits, so that has at least `bits` bits. It divides both polynomials' values at 2^bits, so
// if their gcd is shorter, there's no such g.
fn Polynomial.is_plainly_coprime_to(self, derivative: Polynomial) -> Bool {
  degree = @coefficients.size - 1
  lower =
    Polynomial.from_integers(List.filled_by(degree, at => @coefficients[at].mul_int(degree - at)))

  // The spare bits leave room for a factor that the values share by chance.
  bits = lower.coefficient_bits() + 64

  // The 8 changes no answer. This gcd is wasted if it turns out long, so it's only tried on values
  // about an eighth as long as `common_factor`'s, or less. Being quadratic, it then costs 1/64.
  if @coefficient_bits() < 8 * bits { return false }
  shared =
    packed(lower.coefficients, bits).magnitude.gcd(packed(derivative.coefficients, bits).magnitude)
  shared.bit_length() < bits
}

// Euclid's algorithm would swell the coefficients, so this is the method of Char, Geddes and
// Gonnet. It takes the gcd of the two values at a large power of 2, and reads its digits as
// coefficients. If that polynomial divides both, it's the greatest that does. Otherwise the values
// shared a factor by chance, which a larger power leaves room for.
fn Polynomial.common_factor(self, other: Polynomial) -> CommonFactor {
  claim if @degree() >= 0 {
    @splits_into(result.factor, result.rest) and @splits_into(result.rest, result.factor)
  }

  claim if other.degree() >= 0 { other.has_factor(result.factor) }

  var bits = max(@coefficient_bits(), other.coefficient_bits()) + 2
  loop {
    value = packed(@coefficients, bits)
    other_value = packed(other.coefficients, bits)
    factor = unpacked(value.magnitude.gcd(other_value.magnitude).to_integer(), bits).primitive()
    divisor = packed(factor.coefficients, bits)
    rest = unpacked(divide(value, divisor).quotient, bits)
    other_rest = unpacked(divide(other_value, divisor).quotient, bits)
    if @equals_product(factor, rest) and other.equals_product(factor, other_rest) {
      return CommonFactor { factor, rest }
    }

    bits *= 2
  }
}

// Divides the coefficients by their greatest common divisor.
fn Polynomial.primitive(self) -> Polynomial {
  var common = big.Nat.zero()
  for coefficient in @coefficients { common = common.gcd(coefficient.magnitude) }

  divisor = common.to_integer()
  Polynomial.from_integers(@coefficients.map(coefficient => divide(coefficient, divisor).quotient))
}

// Returns the value at 2^bits.
fn packed(coefficients: [Integer], bits: Size) -> Integer {
  if coefficients.is_empty() { return Integer.from_int(0) }
  if coefficients is [constant] { return constant }

  // Horner's rule would be quadratic.
  half = coefficients.size / 2

  // allow(may-not-terminate): the list is halved each time.
  packed(coefficients[half..], bits).shl(half * bits).add(packed(coefficients[..half], bits))
}

// Returns the polynomial with the smallest coefficients, of either sign, whose value at 2^bits is
// n.
fn unpacked(n: Integer, bits: Size) -> Polynomial {
  Polynomial.from_integers(signed_digits(n, bits, n.magnitude.bit_length() / bits + 2))
}

fn signed_digits(n: Integer, bits: Size, count: Size) -> List<Integer> {
  if count == 1 { return [n] }

  half = count / 2
  high = n.shr(half * bits - 1).add_int(1).shr(1)  // This rounds to the nearest.
  low = n.sub(high.shl(half * bits))

  // allow(may-not-terminate): the count is halved each time.
  signed_digits(low, bits, half) + signed_digits(high, bits, count - half)
}

fn Polynomial.equals_product(self, g: Polynomial, h: Polynomial) -> Bool {
  claim if result and @degree() >= 0 { @splits_into(g, h) } by { convolution_splits(self, g, h) }

  if g.coefficients.is_empty() or h.coefficients.is_empty() { return @coefficients.is_empty() }
  size = g.coefficients.size + h.coefficients.size - 1
  @coefficients == List.filled_by(size, degree => product_term(g, h, degree))
}

// Returns the coefficient of x^degree in the product.
fn product_term(g: Polynomial, h: Polynomial, degree: Size) -> Integer {
  claim result.value() == convolution(g.terms(), h.terms(), degree, 0)

  first = max(degree + 1 - h.coefficients.size, 0)
  end = min(degree + 1, g.coefficients.size)
  proof polynomial_products.low_terms_add_nothing(g.terms(), h.terms(), degree, first)

  var sum = Integer.from_int(0)
  for at in reverse first..end {
    invariant sum.value() == convolution(g.terms(), h.terms(), degree, at)

    sum = sum.add(g.coefficients[at].mul(h.coefficients[degree - at]))
  }

  sum
}
