// Why Lucas's test shows that a number is prime. Nothing here runs.

part of prime

spec fn is_one_mod(base: Int, exponent: Int, n: Int) -> Bool {
  divides(n, power(base, exponent) - 1)
}

// Whether `factors` has every prime that divides n.
spec fn has_prime_factors(factors: [Int], n: Int) -> Bool {
  every q in 2..=n {
    if is_prime(q) and divides(q, n) { factors.has(q) }
  }
}

spec fn passes_lucas(base: Int, n: Int, factors: [Int]) -> Bool {
  is_one_mod(base, n - 1, n)
    and every q in factors { q >= 2 and not is_one_mod(base, (n - 1) / q, n) }
}

proof fn factors_of_product(a: Int, of_a: [Int], b: Int, of_b: [Int]) {
  require a >= 1, b >= 1, has_prime_factors(of_a, a), has_prime_factors(of_b, b)
  claim has_prime_factors(of_a + of_b, a * b)

  prove every q in 2..=a * b {
    if is_prime(q) and divides(q, a * b) { (of_a + of_b).has(q) }
  } by {
    if not divides(q, a) { valuation.euclids_lemma(q, a, b) }
  }
}

// The least divisor of n that's at least `from`.
spec fn least_divisor(n: Int, from: Int) -> Int {
  require 2 <= from <= n
  decreases n - from
  claim from <= result <= n and n % result == 0
  claim every divisor in from..result { n % divisor != 0 }

  if n % from == 0 { from } else { least_divisor(n, from + 1) }
}

proof fn least_divisor_is_prime(n: Int) {
  require n >= 2
  claim is_prime(least_divisor(n, 2))
}

proof fn multiple_gives_one(base: Int, exponent: Int, times: Int, n: Int) {
  require exponent >= 0, times >= 0, is_one_mod(base, exponent, n)
  claim is_one_mod(base, exponent * times, n)

  fermat.power_of_power(base, exponent, times)
  fermat.congruent_powers(n, power(base, exponent), 1, times)
  prove power(1, times) == 1
}

proof fn remainder_gives_one(base: Int, high: Int, low: Int, n: Int) {
  require high >= 0, low >= 1, is_one_mod(base, high, n), is_one_mod(base, low, n)
  claim is_one_mod(base, high % low, n)

  whole = low * (high / low)
  multiple_gives_one(base, low, high / low, n)
  big.exponents_add(base, whole, high % low)
  divides_product(n, power(base, whole) - 1, power(base, high % low))
}

// An exponent that gave 1 would lead to one that divides n - 1, and then to one that was tested.
proof fn no_lower_power_is_one(base: Int, n: Int, factors: [Int], exponent: Int) {
  require passes_lucas(base, n, factors), has_prime_factors(factors, n - 1), 0 < exponent < n - 1
  decreases exponent
  claim not is_one_mod(base, exponent, n)

  if not is_one_mod(base, exponent, n) { return }
  if (n - 1) % exponent != 0 {
    remainder_gives_one(base, n - 1, exponent, n)
    no_lower_power_is_one(base, n, factors, (n - 1) % exponent)
    return
  }

  times = (n - 1) / exponent
  q = least_divisor(times, 2)
  least_divisor_is_prime(times)
  divisibility.divides_multiple(q, n - 1, exponent * (times / q))
  multiple_gives_one(base, exponent, times / q, n)
}

spec fn reduced_power(base: Int, exponent: Int, n: Int) -> Int {
  if n > 0 { power(base, exponent) % n } else { 0 }
}

proof fn powers_differ(base: Int, n: Int, factors: [Int], low: Int, high: Int) {
  require passes_lucas(base, n, factors), has_prime_factors(factors, n - 1), 0 <= low < high < n - 1
  claim power(base, low) % n != power(base, high) % n

  if power(base, low) % n != power(base, high) % n { return }
  rest = n - 1 - high
  big.exponents_add(base, high, rest)
  big.exponents_add(base, low, rest)
  divides_sum(n, power(base, n - 1) - 1, power(base, n - 1) - power(base, low + rest))
  no_lower_power_is_one(base, n, factors, low + rest)
}

proof fn powers_are_coprime(base: Int, n: Int, exponent: Int, divisor: Int) {
  require is_one_mod(base, n - 1, n), 0 <= exponent < n, divisor >= 2, divides(divisor, n)
  claim not divides(divisor, power(base, exponent) % n)

  raised = power(base, exponent)
  if not divides(divisor, raised % n) { return }
  divides_product(divisor, raised, power(base, n - 1 - exponent))
  big.exponents_add(base, exponent, n - 1 - exponent)
  divides_product(divisor, n, divisibility.cofactor(n, power(base, n - 1) - 1))
  divides_sum(divisor, power(base, n - 1), power(base, n - 1) - 1)
}

// The base has n - 1 different powers, so they take every value from 1 to n - 1. None of them has
// a factor in common with n.
proof fn lucas_theorem(base: Int, n: Int, factors: [Int]) {
  require n >= 2, base >= 1, passes_lucas(base, n, factors), has_prime_factors(factors, n - 1)
  claim is_prime(n)

  prove every high in 0..n - 1 {
    every low in 0..high { reduced_power(base, low, n) != reduced_power(base, high, n) }
  } by {
    powers_differ(base, n, factors, low, high)
  }

  divisor = least_divisor(n, 2)
  prove every exponent in 0..n - 1 {
    1 <= reduced_power(base, exponent, n) < n and reduced_power(base, exponent, n) != divisor
  } by {
    powers_are_coprime(base, n, exponent, divisor)
  }

  pigeonhole_in_range(range_list(0, n - 1), exponent => reduced_power(base, exponent, n), 1, n)
}
