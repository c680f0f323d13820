// A short number has a few digits and then only zeros. Those cost nothing, however many they are.

import big { Integer }
import ./bounds { Bounds }
import ./fraction { Fraction }
import ./number { Number, max_place }
import ./polynomial { Polynomial }
import ./prime { Prime }
import ./samples {
  FarDistance, PrimeChoice, Sample, SmallPlace, chosen_prime, exact_term, far_one, far_place,
  five_adic, moved,
}
import /test/polynomials { line_through, product_of }

test "the zeros above a short number's digits cost nothing" {
  seven = Number.from_int(7, Prime(5), max_place)
  expect seven.precision == max_place and seven.residue() == Integer.from_int(7)
  expect seven.digit(1) == 1 and seven.digit(max_place - 1) == 0
  expect "{seven.truncate(4)}" == "2 + 5 + O(5^4)"
}

test "a whole fraction is converted and recovered at any precision" {
  number = Number.from_fraction(Fraction(98, 1), Prime(7), far_place)
  expect number == Number.from_int(98, Prime(7), far_place)
  expect number.recover(Bounds(100, 100)) == Fraction(98, 1)
  expect number.recover(Bounds(10, 10)) fails :no_fraction
}

test "0 is negated, read and recovered at any precision" {
  zero = Number.from_int(0, Prime(7), far_place)
  expect zero.neg() == zero and zero.digits() == []
  expect zero.recover(Bounds(1, 1)) == Fraction(0, 1)
}

test "a difference works out only the digits that it keeps" {
  long = Number.from_int(2, Prime(5), max_place)
  expect five_adic(1, 3, 4).sub(long) == five_adic(-5, 3, 4)
  expect long.sub(five_adic(1, 3, 4)) == five_adic(5, 3, 4)
  expect long.sub(long) == five_adic(0, 1, max_place)
  expect Number.from_int(1, Prime(7), max_place).sub(long) fails :different_primes
}

test "a quotient works out only the digits that it keeps" {
  long = Number.from_int(2, Prime(5), max_place)
  expect five_adic(1, 3, 4).div(long) == five_adic(1, 6, 4)
  expect long.div(five_adic(1, 3, 4)) == five_adic(6, 1, 4)
  expect five_adic(0, 1, 4).div(long) == five_adic(0, 1, 4)
}

test "a power of 0 comes at once, however far the number is from the units" {
  third = five_adic(1, 3, 4)
  one = five_adic(5, 1, 4).pow(far_place).pow(0)
  expect one.valuation() == 0 and one.precision == 1_000_000_000_000_003
  expect "{one.add(third)}" == "3 + 3*5 + 5^2 + 3*5^3 + O(5^4)"
  expect one.mul(third) == third and third.div(one) == third
  expect "{one.div(third)}" == "3 + O(5^4)"

  furthest = five_adic(0, 1, max_place).pow(0)
  expect furthest.valuation() == 0 and furthest.precision == max_place
  expect furthest.pow(0) == furthest
  expect five_adic(0, 1, -max_place).pow(0) == five_adic(1, 1, 1)
  expect five_adic(5, 1, 4).pow(-max_place).pow(0) == five_adic(1, 1, 3)
}

test "a far number's power of 0 combines at once with a few digits, either way round" (
  choice: PrimeChoice,
  far: Sample,
  near: Sample,
  distance: FarDistance,
) {
  prime = chosen_prime(choice)
  one = moved(far.number(prime), distance).pow(0)
  y = near.number(prime)

  // This 1 also has more digits than any sample, so it gives the same answers.
  near_one = Number.from_int(1, prime, 100)
  expect one.add(y) == near_one.add(y) and y.add(one) == y.add(near_one)
  expect one.sub(y) == near_one.sub(y) and y.sub(one) == y.sub(near_one)
  expect one.mul(y) == y and y.mul(one) == y and y.div(one) == y
  if y.may_be_zero() {
    expect one.div(y) fails :divisor_may_be_zero
  } else {
    expect one.div(y) == y.reciprocal()
  }
}

test "1 is its own reciprocal at any precision" {
  one = far_one()
  expect one.precision == far_place + 2
  expect one.reciprocal() == one and one.pow(-2) == one and one.pow(Int.min_value()) == one
}

test "1 is its own square root at any precision" {
  expect far_one().sqrt() == far_one()
  expect Number.from_int(1, Prime(2), far_place).sqrt()
    == Number.from_int(1, Prime(2), far_place - 1)
}

test "a square root is refused by the first digits alone" {
  expect Number.from_int(3, Prime(each(2, 7)), max_place).sqrt() fails :no_square_root
}

test "the seed 1 is judged at any precision" {
  expect "{Polynomial([-1, 0, 1]).lift_root(far_one(), 5)}" == "1 + O(7^5)"
  expect Polynomial([-8, 0, 1]).lift_root(far_one(), 5) fails :no_root
  expect Polynomial([1, -2, 1]).lift_root(far_one(), 5) fails :not_isolated
}

// The number whole * p^exponent.
data Short { whole: u16, exponent: SmallPlace } where whole > 0

fn Short.exact(self, prime: Prime) -> Fraction { exact_term(@whole, prime, @exponent) }

fn Short.number(self, prime: Prime, precision: Int) -> Number {
  Number.from_fraction(@exact(prime), prime, precision)
}

// Working out the digits to any of these would take longer than a test may.
const high_precisions = [1_000_000_000, 10_000_000_000, 20_000_000_000, far_place]

test "a short number is recovered exactly if it's within the bounds" (
  choice: PrimeChoice,
  short: Short,
  top: u32,
  bottom: u32,
) {
  prime = chosen_prime(choice)
  exact = short.exact(prime)
  bounds = Bounds(Int(top) + 1, Int(bottom) + 1)
  for precision in high_precisions {
    number = short.number(prime, precision)
    expect number.precision == precision and number.truncate(60) == short.number(prime, 60)
    expect number.recover(Bounds.from_integers(exact.numerator, exact.denominator)) == exact
    if bounds.has(exact) {
      expect number.recover(bounds) == exact
    } else {
      expect number.recover(bounds) fails :no_fraction
    }
  }
}

test "a short quotient, power or square root keeps every digit" (
  choice: PrimeChoice,
  a: Short,
  b: Short,
) {
  prime = chosen_prime(choice)
  for precision in high_precisions {
    (x, y) = (a.number(prime, precision), b.number(prime, precision + 100))
    expect x.mul(y).div(y) == x and x.pow(3).div(x.pow(2)) == x

    weight = Short { ..a, whole: 1 }.number(prime, precision)
    expect weight.pow(-2).mul(weight) == weight.reciprocal()

    // The other square root is negative, and so isn't short.
    near = x.truncate(60)
    if near.digits() < near.neg().digits() {
      expect x.pow(2).sqrt() == x.truncate(if prime.value == 2 { precision - 1 } else { precision })
    }
  }
}

test "a short seed is lifted exactly if it's a simple root" (
  choice: PrimeChoice,
  shorts: [Short; 3],
  wanted: SmallPlace,
) {
  prime = chosen_prime(choice)
  roots = [0, 1, 1].map(at => shorts[at].exact(prime))
  f = product_of(roots.map(line_through) + [Polynomial([-2, 0, 1])])
  for short in shorts {
    for precision in high_precisions {
      seed = short.number(prime, precision)
      match roots.count(root => root == short.exact(prime)) {
        0 => expect f.lift_root(seed, wanted) fails :no_root
        1 => {
          expect f.lift_root(seed, wanted) == short.number(prime, wanted)
          expect f.lift_root(seed, 2 * precision) == short.number(prime, 2 * precision)
          expect f.lift_root(seed.truncate(60), precision) == seed
        }
        else => expect f.lift_root(seed, wanted) fails :not_isolated
      }
    }
  }
}

test "a seed is judged by its last digit, wherever that is" {
  // The roots are 1 and 1 + p^20, or just the second.
  prime = Prime(each(2, 7))
  neighbor = Polynomial([-1 - prime.value.pow(20), 1])
  both = product_of([Polynomial([-1, 1]), neighbor])
  for known in 1..100 {
    seed = Number.from_int(1, prime, known)
    if known <= 20 {
      expect neighbor.lift_root(seed, far_place)
        == Number.from_int(1 + prime.value.pow(20), prime, far_place)
      expect both.lift_root(seed, 5) fails :not_isolated
    } else {
      expect neighbor.lift_root(seed, 5) fails :no_root
      expect both.lift_root(seed, 5) == Number.from_int(1, prime, 5)
    }
  }
}

test "short roots are listed at any precision" (choice: PrimeChoice, shorts: [Short; 3]) {
  prime = chosen_prime(choice)
  f = product_of(shorts.map(short => line_through(short.exact(prime))))
  for precision in high_precisions {
    values = f.roots(prime, precision).map(root => root.value)
    expect shorts.all(short => values.has(short.number(prime, precision)))
  }
}
