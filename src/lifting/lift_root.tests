import ../fraction { Fraction }
import ../number { max_place }
import ../samples {
  FarDistance, PrimeChoice, Sample, SmallPlace, chosen_prime, exact_difference, exact_product,
  exact_sum, exact_term, exact_valuation, five_adic, has_digits_of, moved,
}
import /test/polynomials { line_through, product_of }

fn lifted(coefficients: [Int], base: Int, seed: Int, known: Place, precision: Place) -> Int? {
  root = Polynomial(coefficients).lift_root(Number.from_int(seed, Prime(base), known), precision)
  (try root.residue()).to_int()
}

test "an irrational root is the one that a search finds" {
  // The last two have a derivative that's zero modulo the prime.
  (degree, radicand, base, seed, known) =
    each((2, 2, 7, 3, 1), (2, -1, 5, 2, 1), (2, 17, 2, 1, 2), (3, 10, 3, 4, 2))
  var found = List<Int>()
  for x in 0..base.pow(6) {
    is_root = (x.pow(degree) - radicand) % base.pow(5 + known) == 0
    if is_root and x % base.pow(known) == seed { found.push(x) }
  }

  coefficients = [-radicand] + List.filled(degree - 1, 0) + [1]
  expect found.size == 1 and lifted(coefficients, base, seed, known, 6) == found[0]
}

test "a seed that only looks like a root is refused" {
  expect lifted([-2, 0, 1], 7, 2, 1, 6) fails :no_root

  // These solve the equation modulo 2^4 and 5, but no true root begins with them.
  expect lifted([-17, 0, 1], 2, 1, 4, 6) fails :no_root
  expect lifted([-5, 0, 1], 5, 0, 1, 6) fails :no_root
}

test "a seed that fits two roots or a repeated one is refused" {
  expect lifted([-17, 0, 1], 2, 1, 1, 6) fails :not_isolated
  expect lifted([1, -2, 1], 5, 1, 40, 60) fails :not_isolated
}

test "constants have no root to lift" {
  expect lifted([], 5, 1, 1, 6) fails :not_isolated
  expect lifted([0, 0], 5, 1, 1, 6) fails :not_isolated
  expect lifted([625, 0], 5, 1, 1, 2) fails :no_root
}

fn expect_the_only_matching_root(roots: [Fraction], scale: Int, seed: Number, precision: Place) {
  matching = roots.filter(root => has_digits_of(seed, root))
  polynomial = product_of([Polynomial([scale])] + roots.map(line_through))
  expect_lifted_if_alone(polynomial, matching, seed, precision)
}

fn expect_lifted_if_alone(
  polynomial: Polynomial,
  matching: [Fraction],
  seed: Number,
  precision: Place,
) {
  match matching {
    [] => expect polynomial.lift_root(seed, precision) fails :no_root
    [root] => expect polynomial.lift_root(seed, precision)
      == Number.from_fraction(root, seed.prime, precision)
    else => expect polynomial.lift_root(seed, precision) fails :not_isolated
  }
}

test "a seed is lifted exactly when one root begins with it" (
  choice: PrimeChoice,
  samples: [Sample; 4],
  precision: SmallPlace,
) {
  prime = chosen_prime(choice)
  for degree in 1..=4 {
    roots = samples[..degree].map(sample => sample.exact(prime))
    for seed in samples {
      expect_the_only_matching_root(roots, 1, seed.number(prime), 3 * precision)
    }
  }
}

test "every seed with few digits is judged rightly among roots that are close together" {
  (base, most) = each((2, 6), (3, 4))
  scale = each(1, -base.pow(5))
  roots = [
    Fraction(0, 1),
    Fraction(1, 1),
    Fraction(1 + base.pow(3), 1),
    Fraction(base * base, 7),
    Fraction(-1, base),
  ]
  for known in -2..=most {
    for scaled in 0..base.pow(known + 2) {
      seed = Number.from_fraction(Fraction(scaled, base * base), Prime(base), known)
      expect_the_only_matching_root(roots, scale, seed, 30)
    }
  }
}

expect Polynomial([-1, 3]).lift_root(five_adic(0, 1, 0), 9) == five_adic(1, 3, 9)

// Returns the power of the prime in f(x), by exact arithmetic, or none if f(x) is zero.
fn depth_at(f: Polynomial, x: Fraction, prime: Prime) -> Int? {
  var value = Fraction(0, 1)
  for coefficient in reverse f.coefficients {
    value =
      exact_sum(exact_product(value, x), Fraction.from_integers(coefficient, Integer.from_int(1)))
  }

  exact_valuation(value, prime)
}

fn known_value(number: Number) -> Fraction {
  unit = Fraction.from_integers(number.unit, Integer.from_int(1))
  exact_product(unit, exact_term(1, number.prime, number.start))
}

// Finds a simple root a digit at a time, by choosing the digit that brings f(x) closest to zero.
fn searched_root(f: Polynomial, seed: Number, precision: Int) -> Fraction {
  var root = known_value(seed)
  for place in seed.precision..precision {
    var best = copy root, deepest = Int.min_value()
    for digit in 0..seed.prime.value {
      candidate = exact_sum(root, exact_term(digit, seed.prime, place))
      depth = depth_at(f, candidate, seed.prime) else Int.max_value()
      if depth > deepest {
        best = candidate
        deepest = depth
      }
    }

    root = best
  }

  root
}

test "a long irrational root has the digits that a search finds, wherever it starts" {
  // Each root is that of x^degree - radicand, times p^start.
  (degree, radicand, base, first, known) = each(
    (2, 2, 7, 3, 1),
    (2, -1, 5, 2, 1),
    (2, -7, 2, 3, 2),
    (3, 10, 3, 4, 2),
    (8, 33, 2, 3, 2),
    (5, 2, 13, 6, 1),
  )
  start = each(-3, -1, 0, 2)
  prime = Prime(base)
  scale = exact_term(radicand, prime, start * degree)
  f = Polynomial.from_integers(
    [scale.numerator.neg()] + List.filled(degree - 1, Integer.from_int(0)) + [scale.denominator]
  )
  seed = Number.from_fraction(exact_term(first, prime, start), prime, start + known)
  expected = searched_root(f, seed, 70)
  for precision in [-5, -1, 0, 1, 2, 3, 7, 8, 9, 31, 32, 33, 70] {
    root = f.lift_root(seed, precision)
    expect root.precision == precision and has_digits_of(root, expected)
  }
}

expect "{Polynomial([-2, 0, 49]).lift_root(Number.from_fraction(Fraction(3, 7), Prime(7), 0), 3)}"
  == "3*7^-1 + 1 + 2*7 + 6*7^2 + O(7^3)"

test "an irrational square root is lifted in any base" (
  choice: PrimeChoice,
  offset: i16,
  start: SmallPlace,
  count: u8,
) {
  // 1 + 8pn has a square root that begins with 1, and the other root begins with -1.
  prime = chosen_prime(choice)
  square = exact_product(
    exact_sum(Fraction(1, 1), exact_term(8 * Int(offset), prime, 1)),
    exact_term(1, prime, 2 * start),
  )
  f = Polynomial.from_integers([square.numerator.neg(), Integer.from_int(0), square.denominator])
  seed = Number.from_fraction(
    exact_term(1, prime, start),
    prime,
    start + if prime.value == 2 { 2 } else { 1 },
  )
  root = f.lift_root(seed, seed.precision + count)
  expect root.precision == seed.precision + count and root.truncate(seed.precision) == seed
  expect f.lift_root(seed.neg(), root.precision) == root.neg()

  // An error in a digit of the root would show this far up in its square.
  shown_below = root.precision + start + if prime.value == 2 { 1 } else { 0 }
  error = exact_difference(exact_product(known_value(root), known_value(root)), square)
  expect (exact_valuation(error, prime) else shown_below) >= shown_below
}

test "a seed that fits two irrational roots is refused, and so is one between them" {
  // The 7-adic square roots of 2 begin with 3 and 4, so these roots are 1/7 + 3*7 and 1/7 + 4*7.
  f = Polynomial([1 - 2 * 7.pow(4), -14, 49])
  seven = Prime(7)
  expect f.lift_root(
    Number.from_fraction(Fraction(1, 7), seven, each(-1, 0, 1)),
    9,
  ) fails :not_isolated
  for digit in 0..7 {
    seed = Number.from_fraction(Fraction(1 + 49 * digit, 7), seven, 2)
    if digit == 3 or digit == 4 {
      expect has_digits_of(f.lift_root(seed, 9), searched_root(f, seed, 9))
    } else {
      expect f.lift_root(seed, 9) fails :no_root
    }
  }
}

test "roots in an extension count against a seed, until a longer one leaves them out" {
  // 0 is the only 5-adic root of x^3 - 125x, but the square roots of 125 are multiples of 5 too.
  expect lifted([0, -125, 0, 1], 5, 0, 1, 6) fails :not_isolated
  expect lifted([0, -125, 0, 1], 5, 0, 2, 6) == 0

  // 5 has no 2-adic square root.
  expect lifted([-5, 0, 1], 2, 1, 1, 6) fails :not_isolated
  expect lifted([-5, 0, 1], 2, each(1, 3), 2, 6) fails :no_root
}

test "a seed at the furthest place is judged at once" {
  expect lifted([-1, 1], 5, 0, -max_place, 6) == 1
  expect lifted([-1, 1], 5, 0, max_place, 6) fails :no_root
  expect lifted([0, -1, 1], 5, 0, max_place, max_place) == 0
  expect lifted([0, 0, 1], 5, 0, max_place, 6) fails :not_isolated

  far = five_adic(5, 1, 2).pow(-max_place)
  expect Polynomial([-1, 1]).lift_root(far, 6) fails :no_root
  expect Polynomial([]).lift_root(far, 6) fails :not_isolated
}

test "a seed is judged rightly however far it is from the units" (
  choice: PrimeChoice,
  samples: [Sample; 3],
  distance: FarDistance,
  precision: SmallPlace,
) {
  prime = chosen_prime(choice)
  for degree in 0..=3 {
    for zero_count in 0..=2 {
      drawn = samples[..degree].map(sample => sample.exact(prime))
      roots = drawn + List.filled(zero_count, Fraction(0, 1))
      zeros = roots.filter(root => root.numerator.is_zero())
      polynomial = product_of(roots.map(line_through))

      // Every root has only zeros that far down, and no root but 0 has them that far up.
      expect_lifted_if_alone(polynomial, roots, Number.from_int(0, prime, -distance), precision)
      for wanted in [precision, distance, max_place] {
        expect_lifted_if_alone(polynomial, zeros, Number.from_int(0, prime, distance), wanted)
      }

      for places in [-distance, distance] {
        expect_lifted_if_alone(
          polynomial,
          [],
          moved(Number.from_int(-1, prime, 3), places),
          precision,
        )
      }
    }
  }
}
