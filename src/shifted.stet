// A polynomial whose roots have been moved up, so that those with p in the denominator are
// integers.

part of polynomial

// The polynomial whose roots are p^shift times those of `original`. Its lowest coefficient has
// shift * degree more digits, so each is only written out where those digits count.
type Shifted { original: Polynomial, prime: Prime, shift: Size }

spec fn Shifted.coefficient(self, at: Int) -> Int {
  opaque

  @original.coefficient(at) * power(@prime.value, @shift * (@original.degree() - at))
}

// Returns how many coefficients there are.
fn Shifted.size(self) -> Size { @original.coefficients.size }

// Returns an integer that has the lowest `width` digits of a coefficient.
fn Shifted.coefficient_mod(self, at: Size, width: Size) -> Integer {
  claim divides(power(@prime.value, width), @coefficient(at) - result.value())

  coefficient = @original.coefficients[at]
  zeros = @shift * (@size() - 1 - at)
  if zeros == 0 or coefficient.is_zero() { return coefficient }
  if zeros >= width {
    proof fewer_factors(@prime.value, zeros, width, @coefficient(at))
    return Integer.from_int(0)
  }

  coefficient.mul(prime_power(@prime, zeros))
}

fn Shifted.coefficients_mod(self, width: Size) -> List<Integer> {
  claim result.size == @size()
  claim every at in 0..result.size {
    divides(power(@prime.value, width), @coefficient(at) - result[at].value())
  }

  List.filled_by(@size(), at => @coefficient_mod(at, width))
}

// Returns the value at x, modulo p^width.
fn Shifted.value_mod(self, x: Integer, width: Size) -> Integer {
  claim divides(power(@prime.value, width), @taylor(x.value(), 0, 0) - result.value())

  modulus = prime_power(@prime, width)
  var value = Integer.from_int(0)
  for at in reverse 0..@size() {
    invariant divides(modulus.value(), @taylor(x.value(), 0, at) - value.value())

    value = divide(value.mul(x).add(@coefficient_mod(at, width)), modulus).remainder
  }

  value
}

spec fn Shifted.is_derivative_of(self, f: Shifted) -> Bool {
  @size() == max(f.size() - 1, 0)
    and every at in 0..@size() { @coefficient(at) == (at + 1) * f.coefficient(at + 1) }
}

fn Shifted.derivative(self) -> Shifted {
  claim result.prime == @prime and result.is_derivative_of(self)

  Shifted { original: @original.derivative(), prime: @prime, shift: @shift }
}
