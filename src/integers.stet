// Helpers for big integers.

import big { Division, Integer }

// Divides by a number that is known not to be zero, and rounds down.
internal fn divide(n: Integer, divisor: Integer) -> Division {
  claim n.value() == result.quotient.value() * divisor.value() + result.remainder.value()
  claim if divisor.value() > 0 { 0 <= result.remainder.value() < divisor.value() }

  n.div_rem_floor(divisor) else panic("the divisor is never zero")
}
