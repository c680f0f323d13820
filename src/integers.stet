// Helpers for big integers.

import big { Division, Integer }
import ./lemmas/divisibility { divides }

// Divides by a number that is known not to be zero, and rounds down.
internal fn divide(n: Integer, divisor: Integer) -> Division {
  claim n.value() == result.quotient.value() * divisor.value() + result.remainder.value()
  claim if divisor.value() > 0 { 0 <= result.remainder.value() < divisor.value() }
  claim if divisor.value() > 0 {
    divides(divisor.value(), n.value() - result.remainder.value())
  }

  claim if divisor.value() > 0 {
    divides(divisor.value(), n.value()) == (result.remainder.value() == 0)
  }

  n.div_rem_floor(divisor) else panic("the divisor is never zero")
}
