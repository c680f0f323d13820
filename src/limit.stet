// The limit on how many digits a call may work out.

import big { Integer }
import ./prime { Prime }

pub const max_digits = 10_000_000_000

// Panics if `count` digits are too many. Call it before any long work that leads up to them.
internal fn check_digits(count: Int) {
  // A release wouldn't print an interpolated number.
  if count > max_digits {
    panic("this would take more than the limit of 10,000,000,000 digits")
  }
}

// The same, for a positive integer that's to be worked out and then cut to `count` digits. It may
// have far fewer of its own, which its `logarithm` tells.
internal fn check_integer(prime: Prime, count: Int, size: pure fn() -> F64) {
  if count <= max_digits { return }

  // With more bits than `count`, cutting it would take p^count.
  if size() >= F64(max_digits) or size() * F64(prime.value).log2() >= F64(count) {
    check_digits(count)
  }
}

// Returns the logarithm in base p of a positive integer.
internal fn logarithm(n: Integer, prime: Prime) -> F64 {
  dropped = max(n.magnitude.bit_length() - 64, 0)
  leading = n.shr(dropped).to_float() else panic("64 bits fit a float")
  (leading.log2() + F64(dropped)) / F64(prime.value).log2()
}

// Raises the count of digits that a search tries by `more`, but tries the limit before passing it.
internal fn widened(count: Int, more: Int) -> Int {
  if count < max_digits { min(count + more, max_digits) } else { count + more }
}
