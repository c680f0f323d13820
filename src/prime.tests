test "small numbers are judged as trial division judges them" {
  for n in -5..20_000 {
    var is_prime = n >= 2
    for divisor in 2..=n.abs().isqrt() {
      if n % divisor == 0 { is_prime = false }
    }

    if is_prime { expect Prime(n).value == n } else { expect Prime(n) fails NotPrime { .. } }
  }
}

test "large primes are accepted, up to the largest that fits an Int" {
  n = each(1_000_000_007, 2_305_843_009_213_693_951, 9_223_372_036_854_775_783)
  expect Prime(n).value == n
}

test "composites that fool the first few witnesses are refused" {
  n = each(
    1_373_653,
    25_326_001,
    3_215_031_751,
    2_152_302_898_747,
    3_474_749_660_383,
    341_550_071_728_321,
    3_825_123_056_546_413_051,
  )
  expect Prime(n) fails NotPrime { .. }
}

expect Prime(Int.max_value()) fails NotPrime { .. }
expect Prime(Int.min_value()) fails NotPrime { .. }
