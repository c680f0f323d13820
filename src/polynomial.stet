// Polynomials with exact integer coefficients.

part polynomial_spec
part lifting/lift_root, lifting/lift_root_proofs
part lifting/far_seeds, lifting/far_seeds_proofs
part lifting/shifted_polynomial, lifting/shifted_polynomial_proofs
part lifting/dominant_term, lifting/dominant_term_proofs
part lifting/newton, lifting/newton_proofs
part listing/roots, listing/roots_spec, listing/roots_proofs
part listing/layers, listing/layers_proofs
part listing/seeds, listing/seeds_proofs, listing/seeds_order_proofs
part listing/isolate, listing/isolate_proofs
part listing/next_digits, listing/next_digits_proofs
part listing/shared_digits, listing/shared_digits_proofs
part listing/rational_roots, listing/rational_roots_proofs
part square_root/unit_square_root, square_root/unit_square_root_proofs

import big { Integer, power }
import ./bounds { Bounds }
import ./fraction { Fraction }
import ./integers { big_power_mod, divide }
import ./limit { check_digits, max_digits, widened }
import ./modular {
  digit_at, factor_out, inverse, low_digits, prime_power, unchecked_prime_power, valuation_of,
}
import ./number { Number, Place }
import ./prime { Prime }
import ./roots_mod_prime { are_rising_digits, roots_mod_prime }
import ./lemmas/coprime { Weights, gcd, is_reduced }
import ./lemmas/digit_windows { Window }
import ./lemmas/divisibility {
  Whole, congruent_divides, divides, divides_sum, factors_add, fewer_factors,
}
import ./lemmas/fermat
import ./lemmas/inverses
import ./lemmas/modular_squares {
  deciding_digits, has_no_square_root, lost_digits, precedes_negation, squares_to,
}
import ./lemmas/polynomial_products { cleared, convolution }
import ./lemmas/ratio { Ratio, agree, cross, scaled }
import ./lemmas/valuation { is_prime, order }

// The coefficient at index n multiplies x^n.
pub type Polynomial { pub readonly coefficients: List<Integer> }
  claim @coefficients.size == 0 or @coefficients[@coefficients.size - 1].value() != 0

pub Polynomial is Equal

// Takes the coefficients with the constant first, so x^2 - 2 is [-2, 0, 1].
pub fn Polynomial.new(coefficients: [Int]) -> Polynomial {
  claim result.coefficients.size <= coefficients.size
  claim every at, given in coefficients { result.coefficient(at) == given }

  Polynomial.from_integers(coefficients.map(n => Integer.from_int(n)))
}

// The same as `new`, for numbers of any size.
pub fn Polynomial.from_integers(take coefficients: List<Integer>) -> Polynomial {
  spec given = old coefficients

  claim result.coefficients.size <= given.size
  claim every at in 0..given.size { result.coefficient(at) == given[at].value() }

  while coefficients.last() is some(last) and last.is_zero() { _ = coefficients.pop() }

  Polynomial { coefficients }
}

fn Polynomial.derivative(self) -> Polynomial {
  claim result.is_derivative_of(self)

  var coefficients = List<Integer>()
  for degree in 1..@coefficients.size { coefficients.push(@coefficients[degree].mul_int(degree)) }

  Polynomial { coefficients }
}

// Returns how many bits the longest coefficient has.
fn Polynomial.coefficient_bits(self) -> Int {
  claim result >= 0
  claim every coefficient in @coefficients { big.bit_size(coefficient.magnitude.value()) <= result }

  var most = 0
  for coefficient in @coefficients { most = max(most, coefficient.magnitude.bit_length()) }

  most
}
