// The base of a p-adic number.

import big { power }
import ./divisibility { divides }
import ./valuation { is_prime }
import ./fermat

// No composite below 2^64 passes the Miller-Rabin test for all of these bases.
const witnesses = [2, 3, 5, 7, 11, 13, 17, 19, 23, 29, 31, 37]

// A number that has been checked to be prime.
pub type Prime { pub readonly value: Int } where value >= 2

pub Prime is Equal

pub data NotPrime { value: Int }

pub NotPrime is Shown {
  fn text(self) -> Text { "{@value} isn't prime" }
}

// A composite base is refused, since some of its digits can't be divided by.
pub fn Prime.new(value: Int) -> Prime fails NotPrime {
  claim if succeeds { result.value == value }
  claim if is_prime(value) { succeeds }

  if not passes_miller_rabin(value) { fail NotPrime { value } }
  Prime { value }
}

fn passes_miller_rabin(n: Int) -> Bool {
  claim if is_prime(n) { result }

  if n < 2 { return false }
  if witnesses.any(witness => n % witness == 0) { return witnesses.has(n) }
  witnesses.all(witness => is_strong_probable_prime(n, witness))
}

fn is_strong_probable_prime(n: Int, witness: Size) -> Bool {
  require n >= 2

  spec must_pass = is_prime(n) and not divides(n, witness)

  claim if must_pass { result }

  proof if must_pass { fermat.fermats_little_theorem(witness, n) }
  var exponent = n - 1
  while exponent % 2 == 0 {
    invariant exponent >= 1
    invariant if must_pass { divides(n, power(witness, exponent) - 1) }
    decreases exponent

    exponent /= 2
    proof if must_pass { fermat.square_root_of_one(witness, exponent, n) }
    if pow_mod(witness, exponent, n) == n - 1 { return true }
  }

  pow_mod(witness, exponent, n) == 1
}

fn pow_mod(base: Int, exponent: Int, modulus: Int) -> Int {
  require base >= 0, exponent >= 0, modulus >= 2

  claim 0 <= result < modulus and divides(modulus, power(base, exponent) - result)
  claim (result == 1) == divides(modulus, power(base, exponent) - 1)
  claim (result == modulus - 1) == divides(modulus, power(base, exponent) + 1)

  var product = 1, square = base, rest = exponent
  while rest > 0 {
    invariant 0 <= product < modulus and square >= 0 and rest >= 0
    invariant divides(modulus, power(base, exponent) - product * power(square, rest))

    spec before = product * power(square, rest)
    proof fermat.square_and_multiply(product, square, rest, modulus)
    if rest % 2 == 1 { product = Int(i128(product) * square % modulus) }
    square = Int(i128(square) * square % modulus)
    rest /= 2
    proof divisibility.divides_sum(
      modulus,
      power(base, exponent) - before,
      before - product * power(square, rest),
    )
  }

  product
}
