import ./fraction { Fraction }
import ./samples { PrimeChoice, Sample, SmallPlace, chosen_prime, five_adic, has_digits_of }

fn lifted(coefficients: [Int], base: Int, seed: Int, known: Place, precision: Place) -> Int? {
  root = Polynomial(coefficients).lift_root(Number.from_int(seed, Prime(base), known), precision)
  (try root.residue()).to_int()
}

test "an irrational root is the one that a search finds" {
  // The last two have a derivative that's zero modulo the prime.
  (degree, radicand, base, seed, known) =
    each((2, 2, 7, 3, 1), (2, -1, 5, 2, 1), (2, 17, 2, 1, 2), (3, 10, 3, 4, 2))
  var found = List<Int>()
  for x in 0..base.pow(6) {
    is_root = (x.pow(degree) - radicand) % base.pow(5 + known) == 0
    if is_root and x % base.pow(known) == seed { found.push(x) }
  }

  coefficients = [-radicand] + List.filled(degree - 1, 0) + [1]
  expect found.size == 1 and lifted(coefficients, base, seed, known, 6) == found[0]
}

test "a seed that only looks like a root is refused" {
  expect lifted([-2, 0, 1], 7, 2, 1, 6) fails :no_root

  // These solve the equation modulo 2^4 and 5, but no true root begins with them.
  expect lifted([-17, 0, 1], 2, 1, 4, 6) fails :no_root
  expect lifted([-5, 0, 1], 5, 0, 1, 6) fails :no_root
}

test "a seed that fits two roots or a repeated one is refused" {
  expect lifted([-17, 0, 1], 2, 1, 1, 6) fails :not_isolated
  expect lifted([1, -2, 1], 5, 1, 40, 60) fails :not_isolated
}

test "constants have no root to lift" {
  expect lifted([], 5, 1, 1, 6) fails :not_isolated
  expect lifted([0, 0], 5, 1, 1, 6) fails :not_isolated
  expect lifted([625, 0], 5, 1, 1, 2) fails :no_root
}

// Multiplies `scale` by b*x - a for each root a/b.
fn with_roots(roots: [Fraction], scale: Int) -> Polynomial {
  var product: List<Integer> = [Integer.from_int(scale)]
  for root in roots {
    var next = [Integer.from_int(0)] + product.map(c => c.mul(root.denominator))
    for at, c in product { next[at] = next[at].sub(c.mul(root.numerator)) }
    product = next
  }

  Polynomial.from_integers(product)
}

fn expect_the_only_matching_root(roots: [Fraction], scale: Int, seed: Number, precision: Place) {
  polynomial = with_roots(roots, scale)
  match roots.filter(root => has_digits_of(seed, root)) {
    [] => expect polynomial.lift_root(seed, precision) fails :no_root
    [root] => expect polynomial.lift_root(seed, precision)
      == Number.from_fraction(root, seed.prime, precision)
    else => expect polynomial.lift_root(seed, precision) fails :not_isolated
  }
}

test "a seed is lifted exactly when one root begins with it" (
  choice: PrimeChoice,
  samples: [Sample; 4],
  precision: SmallPlace,
) {
  prime = chosen_prime(choice)
  for degree in 1..=4 {
    roots = samples[..degree].map(sample => sample.exact(prime))
    for seed in samples {
      expect_the_only_matching_root(roots, 1, seed.number(prime), 3 * precision)
    }
  }
}

test "every short seed is judged rightly among roots that are close together" {
  (base, most) = each((2, 6), (3, 4))
  scale = each(1, -base.pow(5))
  roots = [
    Fraction(0, 1),
    Fraction(1, 1),
    Fraction(1 + base.pow(3), 1),
    Fraction(base * base, 7),
    Fraction(-1, base),
  ]
  for known in -2..=most {
    for scaled in 0..base.pow(known + 2) {
      seed = Number.from_fraction(Fraction(scaled, base * base), Prime(base), known)
      expect_the_only_matching_root(roots, scale, seed, 30)
    }
  }
}

expect Polynomial([-1, 3]).lift_root(five_adic(0, 1, 0), 9) == five_adic(1, 3, 9)
