// Builds the polynomials of the tests and the benchmarks.

import big { Integer }
import padic { Fraction, Polynomial }

pub fn whole(n: Int) -> Integer { Integer.from_int(n) }

pub fn line(constant: Integer, slope: Integer) -> Polynomial {
  Polynomial.from_integers([constant, slope])
}

// Returns b*x - a for the root a/b.
pub fn line_through(root: Fraction) -> Polynomial { line(root.numerator.neg(), root.denominator) }

pub fn product_of(factors: [Polynomial]) -> Polynomial {
  var product: List<Integer> = [Integer.from_int(1)]
  for factor in factors {
    var next = List.filled(product.size + factor.coefficients.size - 1, Integer.from_int(0))
    for i, a in product {
      for j, b in factor.coefficients { next[i + j] = next[i + j].add(a.mul(b)) }
    }

    product = next
  }

  Polynomial.from_integers(product)
}

// Returns the polynomial whose roots are the reciprocals of f's.
pub fn reversed(f: Polynomial) -> Polynomial { Polynomial.from_integers(f.coefficients.reversed()) }
