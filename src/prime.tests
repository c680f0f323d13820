test "small numbers are judged as trial division judges them" {
  for n in -5..20_000 {
    var is_prime = n >= 2
    for divisor in 2..=n.abs().isqrt() {
      if n % divisor == 0 { is_prime = false }
    }

    if is_prime { expect Prime(n).value == n } else { expect Prime(n) fails NotPrime { .. } }
  }
}

test "large primes are accepted, up to the largest that fits an Int" {
  n = each(1_000_000_007, 2_305_843_009_213_693_951, 9_223_372_036_854_775_783)
  expect Prime(n).value == n
}

test "composites that fool the first few witnesses are refused" {
  n = each(
    1_373_653,
    25_326_001,
    3_215_031_751,
    2_152_302_898_747,
    3_474_749_660_383,
    341_550_071_728_321,
    3_825_123_056_546_413_051,
  )
  expect Prime(n) fails NotPrime { .. }
}

expect Prime(Int.max_value()) fails NotPrime { .. }
expect Prime(Int.min_value()) fails NotPrime { .. }

test "a refusal names the number" {
  expect Prime(91) fails problem and "{problem}" == "91 isn't prime"
}

test "a prime is accepted however hard the number before it is to factor" {
  // These are one more than twice a product of two 31-bit primes, a smooth number, and multiples of
  // a prime's square and cube.
  n = each(
    9_223_342_770_959_507_363,
    4_179_340_454_199_820_289,
    28_000_168_000_253,
    12_025_217_644_117,
  )
  expect Prime(n).value == n
}

test "Lucas's test judges small numbers as trial division does, even Carmichael numbers" {
  for n in 3..3_000 { expect has_primitive_root(n) == passes_trial_division(n) }
}

test "numbers on both sides of the limit of trial division are judged alike" {
  for n in trial_limit - 500..trial_limit + 5_000 {
    expect check_prime(n) == passes_trial_division(n)
  }
}

test "a product of two primes is split, even if they're equal" {
  primes = List.filled_by(400, n => n).filter(n => passes_trial_division(n))
  for a in primes {
    for b in primes { expect [a, b].has(proper_divisor(a * b)) }
  }
}

// Lucas's test has loops that aren't proved to end, and mustn't turn away what Miller-Rabin passed.
test "a number of any size gets a verdict" (n: Int) {
  for near in n - n % 64..=n - n % 64 + 40 { expect check_prime(near) == passes_miller_rabin(near) }
}
