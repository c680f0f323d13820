// The limit on how many digits a call may work out.

import big { Integer }
import ./prime { Prime }

pub const max_digits = 10_000_000_000

// Panics if `count` digits are too many. Call it before any long work that leads up to them.
internal fn check_digits(count: Int) {
  // A release wouldn't print an interpolated number.
  if count > max_digits {
    panic("this would take more than the limit of 10,000,000,000 digits")
  }
}

// The next three are for a positive integer that's about to be worked out, and then cut to `count`
// digits. A count beyond the limit is fine if the integer has far fewer digits of its own.

// Checks a * b.
internal fn check_product(a: Integer, b: Integer, prime: Prime, count: Int) {
  check_by_logarithm(prime, count, () => logarithm(a, prime) + logarithm(b, prime))
}

// Checks n^exponent.
internal fn check_power(n: Integer, exponent: Int, prime: Prime, count: Int) {
  check_by_logarithm(prime, count, () => logarithm(n, prime) * F64(exponent))
}

// Checks n * p^zeros.
internal fn check_scaled(n: Integer, zeros: Int, prime: Prime, count: Int) {
  check_by_logarithm(prime, count, () => logarithm(n, prime) + F64(zeros))
}

// The integer's logarithm in base p is only asked for beyond the limit, to keep small calls fast.
fn check_by_logarithm(prime: Prime, count: Int, find_logarithm: pure fn() -> F64) {
  if count <= max_digits { return }
  digits = find_logarithm()
  bits = digits * F64(prime.value).log2()

  // With more bits than `count`, cutting the integer would take p^count.
  if digits >= F64(max_digits) or bits >= F64(count) { check_digits(count) }
}

// Returns the logarithm in base p of a positive integer.
fn logarithm(n: Integer, prime: Prime) -> F64 {
  dropped = max(n.magnitude.bit_length() - 64, 0)
  leading = n.shr(dropped).to_float() else panic("64 bits fit a float")
  (leading.log2() + F64(dropped)) / F64(prime.value).log2()
}

// Raises the count of digits that a search tries by `more`, but tries the limit before passing it.
internal fn widened(count: Int, more: Int) -> Int {
  if count < max_digits { min(count + more, max_digits) } else { count + more }
}
