// The base of a p-adic number.

part prime_proofs

import big { power }
import ./integers { int_power_mod }
import ./lemmas/divisibility { divides, divides_product, divides_sum }
import ./lemmas/fermat
import ./lemmas/valuation { is_prime }

// No composite below 2^64 passes the Miller-Rabin test for all of these bases. That's known from
// searches and can't be proved here, so a number that passes is then given Lucas's test.
const witnesses = [2, 3, 5, 7, 11, 13, 17, 19, 23, 29, 31, 37]

// Below this, trial division is the quickest test.
const trial_limit = 1 << 18

// A number that has been checked to be prime.
pub type Prime { pub readonly value: Int } where value >= 2
  claim is_prime(@value)

pub Prime is Equal

pub data NotPrime { value: Int }

pub NotPrime is Shown {
  fn text(self) -> Text { "{@value} isn't prime" }
}

// A composite base is refused, since some of its digits can't be divided by.
pub fn Prime.new(value: Int) -> Prime fails NotPrime {
  claim if succeeds { result.value == value }
  claim succeeds == is_prime(value)

  if not check_prime(value) { fail NotPrime { value } }
  Prime { value }
}

fn check_prime(n: Int) -> Bool {
  claim result == is_prime(n)

  if n < trial_limit { return passes_trial_division(n) }
  passes_miller_rabin(n) and has_primitive_root(n)
}

fn passes_trial_division(n: Int) -> Bool {
  claim result == is_prime(n)

  if n < 2 { return false }
  for divisor in 2..n.isqrt() + 1 {
    if n % divisor == 0 { return false }
  }

  prove every divisor in 2..n { n % divisor != 0 } by {
    if n % divisor == 0 { divisibility.divides_multiple(n / divisor, n, divisor) }
  }

  true
}

// Lucas's test: n is prime if some base has n - 1 different powers. A prime has such a base among
// its first few, but a composite could take seconds to give itself away.
fn has_primitive_root(n: Int) -> Bool {
  require n >= 3

  claim result == is_prime(n)

  // allow(may-not-terminate): the factors of n - 1 are smaller than n.
  factors = prime_factors(n - 1)
  for base in 2..n {
    if not factors.all(q => int_power_mod(base, (n - 1) / q, n) != 1) { continue }
    proof if is_prime(n) { fermat.fermats_little_theorem(base, n) }
    if int_power_mod(base, n - 1, n) != 1 { return false }
    proof lucas_theorem(base, n, factors)
    return true
  }

  panic("a prime has a primitive root, and a composite has a factor")
}

fn prime_factors(n: Int) -> List<Int> {
  require n >= 2

  claim has_prime_factors(result, n) and every q in result { q >= 2 }

  if check_prime(n) { return [n] }

  divisor = proper_divisor(n)
  low = prime_factors(divisor)
  high = prime_factors(n / divisor)
  proof factors_of_product(divisor, low, n / divisor, high)
  low + high
}

// Splits a composite by Pollard's rho method, in about the square root of its least factor in
// steps.
fn proper_divisor(n: Int) -> Int {
  require n >= 2

  claim 1 < result < n and n % result == 0

  for witness in witnesses {
    if witness < n and n % witness == 0 { return witness }
  }

  for increment in 1..n {
    divisor = divisor_from_cycle(n, increment)
    if divisor > 1 { return divisor }
  }

  panic("some sequence splits a composite")
}

// Repeats x -> x^2 + increment until it cycles modulo a factor of n. Returns 1 if that's n itself.
fn divisor_from_cycle(n: Int, increment: Int) -> Int {
  require n >= 2, increment >= 1

  claim 1 <= result < n and n % result == 0

  // A gcd is slow, so it's taken of a whole span's product, or of the part that isn't yet zero.
  var x = 2, span = 1, product = 1
  loop {
    anchor = x
    for _ in 0..span {
      x = Int((i128(x) * x + increment) % n)
      next = Int(i128(product) * (x - anchor) % n)
      if next == 0 { return n.gcd(product) }
      product = next
    }

    divisor = n.gcd(product)
    if divisor > 1 { return divisor }
    span *= 2
  }
}

fn passes_miller_rabin(n: Int) -> Bool {
  claim if is_prime(n) { result }

  if n < 2 { return false }
  if witnesses.any(witness => n % witness == 0) { return witnesses.has(n) }
  witnesses.all(witness => is_strong_probable_prime(n, witness))
}

fn is_strong_probable_prime(n: Int, witness: Size) -> Bool {
  require n >= 2

  spec must_pass = is_prime(n) and not divides(n, witness)

  claim if must_pass { result }

  proof if must_pass { fermat.fermats_little_theorem(witness, n) }
  var exponent = n - 1
  while exponent % 2 == 0 {
    invariant if must_pass { divides(n, power(witness, exponent) - 1) }
    decreases exponent

    exponent /= 2
    proof if must_pass { fermat.square_root_of_one(witness, exponent, n) }
    if int_power_mod(witness, exponent, n) == n - 1 { return true }
  }

  int_power_mod(witness, exponent, n) == 1
}
