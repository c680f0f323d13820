import ../fraction { Fraction }
import ../number { max_place }
import ../samples {
  PrimeChoice, Sample, SmallPlace, chosen_prime, exact_difference, exact_sum, exact_term,
  exact_valuation, has_digits_of,
}
import /test/polynomials { line_through, product_of }

fn Root.summary(self) -> Text {
  exact = if @fraction is some(fraction) { " = {fraction}" } else { "" }
  repeats = if @multiplicity == 1 { "" } else { ", {@multiplicity} times" }
  "{@value}{exact}{repeats}"
}

fn listed(f: Polynomial, base: Int, precision: Place) -> List<Text> {
  f.roots(Prime(base), precision).map(root => root.summary())
}

// Returns a multiple of (x - center)^2 - square.
fn quadratic_around(center: Fraction, square: Fraction) -> Polynomial {
  line = line_through(center)
  var terms = product_of([line, line]).coefficients.map(term => term.mul(square.denominator))
  terms[0] = terms[0].sub(center.denominator.pow(2).mul(square.numerator))
  Polynomial.from_integers(terms)
}

test "the square roots of 2 are listed once each, however often they're repeated" {
  f = Polynomial([-2, 0, 1])
  roots: List<Text> = ["3 + 7 + 2*7^2 + 6*7^3 + O(7^4)", "4 + 5*7 + 4*7^2 + O(7^4)"]
  expect listed(f, 7, 4) == roots
  expect listed(product_of(List.filled(7, f)), 7, 4) == roots.map(root => "{root}, 7 times")
}

test "17 has 2-adic square roots, and 5 has none" {
  expect listed(Polynomial([-17, 0, 1]), 2, 6)
    == ["1 + 2^3 + 2^5 + O(2^6)", "1 + 2 + 2^2 + 2^4 + O(2^6)"]
  expect listed(Polynomial([-5, 0, 1]), 2, 6) == []
}

test "roots in an extension are left out, however close they come" {
  expect listed(Polynomial([-147, 0, 1]), 7, 4) == []
  expect listed(quadratic_around(Fraction(1, 1), exact_term(3, Prime(7), 40)), 7, 4) == []
  expect listed(Polynomial([0, -125, 0, 1]), 5, 4) == ["O(5^4) = 0"]
}

test "a constant has no roots, unless it's zero" {
  expect listed(Polynomial([49]), 7, 4) == []
  expect listed(Polynomial([]), 7, 4) fails ZeroPolynomial {}
  expect listed(Polynomial([0, 0]), 7, 4) fails ZeroPolynomial {}
  expect "{ZeroPolynomial {}}" == "every number is a root of the zero polynomial"
}

test "roots are found in a base of 61 bits" {
  p = (1 << 61) - 1
  expect listed(Polynomial([-2, 0, 1]), p, 1)
    == ["2147483648 + O({p}^1)", "2305843007066210303 + O({p}^1)"]
  expect listed(Polynomial([1, 0, 1]), p, 1) == []
}

test "zero, a repeated root and one with p in its denominator are listed at any precision" {
  f = Polynomial([0, -2, 17, -21, -1, 7])
  expect listed(f, 7, 3) == [
    "O(7^3) = 0",
    "1 + O(7^3) = 1, 2 times",
    "5 + 6*7 + 6*7^2 + O(7^3) = -2",
    "7^-1 + O(7^3) = 1/7",
  ]
  for low in [-2, -max_place] {
    expect listed(f, 7, low) == ["0", "1, 2 times", "-2", "1/7"].map(rest => "O(7^{low}) = {rest}")
  }
}

expect listed(Polynomial([0, 0, 3]), 7, max_place) == ["O(7^{max_place}) = 0, 2 times"]

expect listed(Polynomial([3, -3001, 1000]), 5, 3)
  == ["3 + O(5^3) = 3", "2*5^-3 + 4*5^-2 + 5^-1 + 4 + 5 + 4*5^2 + O(5^3) = 1/1000"]

test "roots that share a thousand digits are two entries" {
  far = exact_sum(Fraction(1, 1), exact_term(1, Prime(5), 1000))
  f = product_of([Polynomial([1, -2, 1]), line_through(far)])
  expect listed(f, 5, 3) == ["1 + O(5^3) = 1, 2 times", "1 + O(5^3) = {far}"]
  expect listed(f, 5, 1001) == ["1 + O(5^1001) = 1, 2 times", "1 + 5^1000 + O(5^1001) = {far}"]
}

test "an irrational root gets no fraction, however many digits it shares with one" {
  f = Polynomial.from_integers([
    Integer.from_int(7).pow(40).add_int(1).neg(),
    Integer.from_int(0),
    Integer.from_int(1),
  ])
  expect listed(f, 7, 3) == ["1 + O(7^3)", "6 + 6*7 + 6*7^2 + O(7^3)"]

  // That holds even if the fraction is another root.
  expect listed(product_of([f, Polynomial([-1, 1])]), 7, 3)
    == ["1 + O(7^3) = 1", "1 + O(7^3)", "6 + 6*7 + 6*7^2 + O(7^3)"]

  // x^30 + x - 7 has a root that shares 30 digits with 7, far more than the coefficients have.
  sparse = Polynomial([-7, 1] + List.filled(28, 0) + [1])
  expect listed(product_of([sparse, Polynomial([-7, 1])]), 7, 3)[..2]
    == ["7 + O(7^3) = 7", "7 + O(7^3)"]
}

test "a square root has a fraction exactly if it's of a square" {
  for square in 1..3000 {
    for root in Polynomial([-square, 0, 1]).roots(Prime(7), 8) {
      expect (root.fraction is not none) == (square.isqrt().pow(2) == square)
    }
  }
}

test "the roots 1 to 100 come in the order of their digits" {
  counted = List.filled_by(100, at => Fraction(at + 1, 1))
  f = product_of(counted.map(line_through))
  roots = f.roots(Prime(Int.max_value() - 24), 20)
  expect roots.size == 100 and roots.filter_map(root => root.fraction) == counted

  binary = f.roots(Prime(2), 20)
  fractions = binary.filter_map(root => root.fraction)
  expect binary.size == 100 and counted.all(fraction => fractions.has(fraction))
  expect "{fractions[..5]}" == "[64, 32, 96, 16, 80]" and "{fractions[99]}" == "63"
}

// Whether a has the smaller digit, at the lowest place where the two differ.
fn comes_before(a: Fraction, b: Fraction, prime: Prime) -> Bool {
  place = exact_valuation(exact_difference(a, b), prime) else return false
  digits = [a, b].filter_map(root => Number.from_fraction(root, prime, place + 1).digit(place))
  digits[0] < digits[1]
}

type Repeats = Int where 0 <= it <= 3

// A fraction, another that shares its known digits, and a pair in an extension that share them too,
// with how often each is a root.
data Cluster { sample: Sample, own: Repeats, neighbor: Repeats, outside: Repeats }

test "the fractions that a polynomial was made from are listed in order" (
  choice: PrimeChoice,
  clusters: [Cluster; 3],
  precision: SmallPlace,
) {
  prime = chosen_prime(choice)
  var planted = List<Fraction>(), factors: List<Polynomial> = [Polynomial([-prime.value])]
  for Cluster { sample, own, neighbor, outside } in clusters {
    planted += List.filled(own, sample.exact(prime))
    planted += List.filled(neighbor, sample.with_unknown(prime, -1))
    odd_power = exact_term(1, prime, 2 * sample.precision + 1)
    factors += List.filled(outside, quadratic_around(sample.exact(prime), odd_power))
  }

  var distinct = List<Fraction>()
  for exact in planted { distinct.push_unique(exact) }

  roots = product_of(factors + planted.map(line_through)).roots(prime, precision)
  expect roots.size == distinct.size
  for exact in distinct {
    root = roots[distinct.count(other => comes_before(other, exact, prime))]
    expect root.value.precision == precision and has_digits_of(root.value, exact)
    expect root.multiplicity == planted.count(other => other == exact) and root.fraction == exact
  }
}

// Finds the simple roots that begin with the seed, by trying each digit at each place up to `end`.
fn lifted_by_search(f: Polynomial, seed: Number, end: Int, precision: Place) -> List<Number> {
  root = f.lift_root(seed, precision) catch problem {
    if problem is :no_root or seed.precision == end { return [] }
    var found = List<Number>()
    for digit in 0..seed.prime.value {
      unit = seed.unit.add(prime_power(seed.prime, seed.digit_count()).mul_int(digit))
      longer = Number.from_scaled(unit, seed.start, seed.prime, seed.precision + 1)
      found += lifted_by_search(f, longer, end, precision)
    }

    return found
  }

  [root]
}

test "the simple roots are those that lifting finds by trying each digit" (
  terms: [(i8, Repeats); 6],
  precision: SmallPlace,
) {
  for base in [2, 3, 5, 13] {
    f = Polynomial(terms.map(((multiple, zeros)) => multiple * base.pow(zeros)))
    if f.coefficients.is_empty() { return }
    simple = f.roots(Prime(base), precision).filter(root => root.multiplicity == 1)
    expect simple.map(root => root.value)
      == lifted_by_search(f, Number.from_int(0, Prime(base), -10), 60, precision)
  }
}

test "the precision changes only the count of digits, and a square doubles each multiplicity" (
  choice: PrimeChoice,
  coefficients: [i16; 6],
  precision: SmallPlace,
) {
  (f, prime) = (Polynomial(coefficients.map(n => Int(n))), chosen_prime(choice))
  if f.coefficients.is_empty() { return }
  roots = f.roots(prime, precision)
  expect roots
    == f.roots(prime, 40).map(root => Root { ..root, value: root.value.truncate(precision) })
  expect product_of([f, f]).roots(prime, precision)
    == roots.map(root => Root { ..root, multiplicity: 2 * root.multiplicity })
}
