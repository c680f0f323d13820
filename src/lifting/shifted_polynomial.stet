// A polynomial whose roots have been moved up, so that those with p in the denominator are
// integers.

part of polynomial

// The polynomial whose roots are p^shift times those of `original`. Its lowest coefficient has
// shift * degree more digits, so each is only written out where those digits count.
type Shifted {
  original: Polynomial,
  prime: Prime,
  shift: Size,
  // Every coefficient has at least this many factors of p.
  floor: Size,
}
  claim @original.has_floor(@floor, @prime.value, @shift, 0)

// The lowest `known` digits of a root of a Shifted, in the base of its prime.
type Approximation { value: Integer, known: Size }

// Goes on with the `count` digits of `digits`.
fn Approximation.extended(self, digits: Integer, prime: Prime, count: Size) -> Approximation {
  spec p = prime.value

  claim result.disk(p)
    == Disk { center: @value.value() + digits.value() * power(p, @known), p, known: @known + count }

  claim result.disk(p).is_within(@disk(p))
  claim if @disk(p).is_bare() and 0 <= digits.value() < power(p, count) {
    result.disk(p).is_bare()
  } by {
    big.exponents_add(p, @known, count)
  }

  value = @value.add(digits.mul(prime_power(prime, @known)))
  Approximation { value, known: @known + count }
}

// Whether the coefficients from degree `from` on have `floor` factors of p, once they're shifted.
spec fn Polynomial.has_floor(self, floor: Int, p: Int, shift: Int, from: Int) -> Bool {
  floor == 0 or every at in from..@coefficients.size {
    @coefficient(at) == 0 or order(p, @coefficient(at)) + shift * (@degree() - at) >= floor
  }
}

fn Polynomial.with_roots_shifted(self, prime: Prime, shift: Size) -> Shifted {
  require not @coefficients.is_empty()

  claim result.prime == prime and result.is_shifted(self, prime.value, shift)

  floor = if shift == 0 { 0 } else { @shifted_floor(prime, shift) }
  Shifted { original: self, prime, shift, floor }
}

fn Polynomial.shifted_floor(self, prime: Prime, shift: Size) -> Size {
  claim @has_floor(result, prime.value, shift, 0)

  degree = @coefficients.size - 1
  var floor = Int.max_value()
  for at, coefficient in reverse @coefficients {
    gained = shift * (degree - at)
    if gained < floor and valuation_of(coefficient, prime) is some(zeros) {
      floor = min(floor, zeros + gained)
    }
  }

  floor
}

spec fn Shifted.coefficient(self, at: Int) -> Int {
  opaque

  @original.coefficient(at) * power(@prime.value, @shift * (@original.degree() - at))
}

// Returns how many coefficients there are.
fn Shifted.size(self) -> Size { @original.coefficients.size }

// Returns how many factors of p the shift gives to a coefficient.
fn Shifted.gained_zeros(self, at: Size) -> Int { @shift * (@size() - 1 - at) }

// Returns an integer that has the lowest `width` digits of a coefficient.
fn Shifted.coefficient_mod(self, at: Size, width: Size) -> Integer {
  claim divides(power(@prime.value, width), @coefficient(at) - result.value())

  coefficient = @original.coefficients[at]
  zeros = @gained_zeros(at)
  if zeros == 0 or coefficient.is_zero() { return coefficient }
  if zeros >= width {
    proof fewer_factors(@prime.value, zeros, width, @coefficient(at))
    return Integer.from_int(0)
  }

  coefficient.mul(prime_power(@prime, zeros))
}

// Adds that to n, without copying a coefficient that the shift leaves alone.
fn Shifted.add_coefficient(self, n: Integer, at: Size, width: Size) -> Integer {
  claim divides(power(@prime.value, width), n.value() + @coefficient(at) - result.value())

  if @gained_zeros(at) == 0 { return n.add(@original.coefficients[at]) }
  n.add(@coefficient_mod(at, width))
}

fn Shifted.coefficients_mod(self, width: Size) -> List<Integer> {
  claim result.size == @size()
  claim every at in 0..result.size {
    divides(power(@prime.value, width), @coefficient(at) - result[at].value())
  }

  List.filled_by(@size(), at => @coefficient_mod(at, width))
}

spec fn Shifted.is_exact_within(self, x: Int, width: Int) -> Bool {
  fits(@taylor(x, 0, 0), @prime.value, width) and fits(@taylor(x, 1, 0), @prime.value, width)
}

// Returns a count of digits that's enough for the exact value at x, and for the exact slope.
fn Shifted.exact_width(self, x: Integer) -> Size {
  claim @is_exact_within(x.value(), result)

  (of_coefficient, of_x) = (@original.coefficient_bits(), x.magnitude.bit_length())
  prove every at in 0..@size() {
    fits(@original.coefficient(at), @prime.value, of_coefficient)
  } by {
    bits_are_enough(@original.coefficients[at], @prime.value, of_coefficient)
  }

  proof terms_fit(self, of_coefficient, x.value(), of_x, 0, 0)
  proof terms_fit(self, of_coefficient, x.value(), of_x, 1, 0)
  of_coefficient + @size() * (@shift + of_x)
}

// Returns the value at x, modulo p^width. The caller checks the limit, by the root's own digits,
// since the width also counts the zeros that the root and the slope begin with.
fn Shifted.value_mod(self, x: Integer, width: Size) -> Integer {
  claim 0 <= result.value() < power(@prime.value, width)
  claim divides(power(@prime.value, width), @taylor(x.value(), 0, 0) - result.value())

  modulus = unchecked_prime_power(@prime, width)
  var value = Integer.from_int(0), lowest = @size()
  while lowest > 0 and @gained_zeros(lowest - 1) < width {
    invariant divides(modulus.value(), @taylor(x.value(), 0, lowest) - value.value())
    decreases lowest

    lowest -= 1
    value = divide(@add_coefficient(value.mul(x), lowest, width), modulus).remainder
  }

  if lowest == 0 { return value }

  // The lower coefficients have no digits within the width, so their steps only multiply by x.
  weight = big_power_mod(x, lowest, modulus)
  found = divide(value.mul(weight), modulus).remainder
  proof low_coefficients_vanish(self, x.value(), width, lowest)
  found
}

spec fn Shifted.is_derivative_of(self, f: Shifted) -> Bool {
  @prime == f.prime
    and @size() == max(f.size() - 1, 0)
    and every at in 0..@size() { @coefficient(at) == (at + 1) * f.coefficient(at + 1) }
}

fn Shifted.derivative(self) -> Shifted {
  claim result.is_derivative_of(self)

  Shifted { original: @original.derivative(), prime: @prime, shift: @shift, floor: 0 }
}

// Returns the first `count` coefficients of the Taylor series around `rough`, modulo p^width.
fn Shifted.taylor_terms(self, rough: Approximation, count: Size, width: Size) -> List<Integer> {
  require count <= @size()

  claim result.size == count
  claim every degree, term in result {
    term.value() >= 0
      and divides(
        power(@prime.value, width),
        @taylor(rough.value.value(), degree, 0) - term.value(),
      )
  }

  modulus = prime_power(@prime, width)
  var taylor = @coefficients_mod(width), terms = List<Integer>()
  for degree in 0..count {
    invariant @is_divided(taylor, rough.value.value(), degree, modulus.value())
      and terms.size == degree

    @divide_again(edit taylor, rough.value, degree, modulus)
    terms.push(divide(taylor[degree], modulus).remainder)
  }

  terms
}

// Each division by x - seed leaves one more coefficient of the Taylor series, at index `degree`.
fn Shifted.divide_again(
  self,
  edit taylor: List<Integer>,
  seed: Integer,
  degree: Size,
  modulus: Integer,
) {
  spec x = seed.value()

  proved require modulus.value() >= 1
    and degree < taylor.size
    and @is_divided(taylor, x, degree, modulus.value())
  claim @is_divided(taylor, x, degree + 1, modulus.value())
  claim divides(modulus.value(), @taylor(x, degree, 0) - taylor[degree].value())

  // The series around 0 is the polynomial itself, and every search for roots begins there.
  if seed.is_zero() {
    proof division_step(self, x, degree, degree)
    prove every at in degree..taylor.size { @divided(x, degree + 1, at) == @divided(x, degree, at) }

    taylor[degree] = divide(taylor[degree], modulus).remainder
    return
  }

  for at in reverse degree..taylor.size - 1 {
    invariant every i in degree..taylor.size {
      divides(
        modulus.value(),
        @divided(x, if i < at { degree } else { degree + 1 }, i) - taylor[i].value(),
      )
    }

    next = divide(taylor[at + 1].mul(seed).add(taylor[at]), modulus).remainder
    proof divisibility.congruent_step(
      modulus.value(),
      x,
      @divided(x, degree + 1, at + 1),
      taylor[at + 1].value(),
      @divided(x, degree, at),
      taylor[at].value(),
      next.value(),
    )
    taylor[at] = next
  }
}
