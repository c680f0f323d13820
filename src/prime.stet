// The base of a p-adic number.

// No composite below 2^64 passes the Miller-Rabin test for all of these bases.
const witnesses = [2, 3, 5, 7, 11, 13, 17, 19, 23, 29, 31, 37]

// A number that has been checked to be prime.
pub type Prime { pub readonly value: Int } where value >= 2

pub Prime is Equal

pub data NotPrime { value: Int }

pub NotPrime is Shown {
  fn text(self) -> Text { "{@value} isn't prime" }
}

// A composite base is refused, since some of its digits can't be divided by.
pub fn Prime.new(value: Int) -> Prime fails NotPrime {
  claim if succeeds { result.value == value }

  if not passes_miller_rabin(value) { fail NotPrime { value } }
  Prime { value }
}

fn passes_miller_rabin(n: Int) -> Bool {
  if n < 2 { return false }
  if witnesses.any(witness => n % witness == 0) { return witnesses.has(n) }
  witnesses.all(witness => is_strong_probable_prime(n, witness))
}

fn is_strong_probable_prime(n: Int, witness: Int) -> Bool {
  require n >= 2

  var exponent = n - 1
  while exponent % 2 == 0 {
    decreases exponent

    exponent /= 2
    if pow_mod(witness, exponent, n) == n - 1 { return true }
  }

  pow_mod(witness, exponent, n) == 1
}

fn pow_mod(base: Int, exponent: Int, modulus: Int) -> Int {
  require modulus >= 2

  var product = 1, square = base, rest = exponent
  while rest > 0 {
    if rest % 2 == 1 { product = Int(i128(product) * square % modulus) }
    square = Int(i128(square) * square % modulus)
    rest /= 2
  }

  product
}
