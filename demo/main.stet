// Adds up a sum whose terms swell, lifts a square root, and shows what the package refuses.

import padic { Bounds, Number, Polynomial, Prime }

// The sum of (-1)^k * C(n, k) / (k + 2), for k from 0 to n. For n = 1000, the terms have up to 300
// decimal digits, and nearly all of them cancel.
fn alternating_sum(n: Int, prime: Prime, precision: padic.Place) -> Number {
  var sum = Number.from_int(0, prime, precision)
  var binomial = Number.from_int(1, prime, precision)
  for k in 0..=n {
    sum = sum.add(binomial.div(Number.from_int(k + 2, prime, precision)))
    binomial = binomial.mul(Number.from_fraction(padic.Fraction(k - n, k + 1), prime, precision))
  }

  sum
}

fn main() {
  seven = Prime(7)
  bounds = Bounds(100, 10_000_000)

  // Dividing by multiples of 7 costs digits, so the first try doesn't end with enough.
  for precision in [12, 16] {
    sum = alternating_sum(1000, seven, precision)
    answer = ("{sum.recover(bounds)}") catch problem { "{problem}" }
    Console.print("From precision {precision}, the sum has precision {sum.precision}: {answer}")
  }

  // 3 * 3 is 2 modulo 7, so 3 is the first digit of a root of x^2 - 2.
  root = Polynomial([-2, 0, 1]).lift_root(Number.from_int(3, seven, 1), 6)
  Console.print("root = {root}")

  difference = root.pow(2).sub(Number.from_int(2, seven, 6))
  Console.print("root^2 - 2 = {difference}")
  quotient = ("{root.div(difference)}") catch problem { "{problem}" }
  Console.print("root / (root^2 - 2): {quotient}")
}
