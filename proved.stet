// What's proved about several calls in a row.

import ./padic { Bounds, Fraction, Number, Place, Prime }
import ./src/fraction { equality_compares_values }
import ./src/number as numbers { zero_is_matched }

// A fraction within the bounds comes back unchanged from as many digits as they ask for.
pub fn round_trip(
  numerator: Int,
  denominator: Int,
  prime: Prime,
  precision: Place,
  bounds: Bounds,
) -> Bool {
  claim result

  fraction = Fraction(numerator, denominator) catch _ { return denominator == 0 }
  if not bounds.has(fraction) or precision < bounds.digits_needed(prime) { return true }
  number = Number.from_fraction(fraction, prime, precision)
  recovered = number.recover(bounds) catch _ { return false }
  proof equality_compares_values(recovered, fraction)
  recovered == fraction
}

// A square root, multiplied by itself, can't be told from its number.
pub fn square_root_squares_back(x: Number) -> Bool {
  claim result

  root = x.sqrt() catch _ { return true }
  square = root.mul(root) catch _ { return false }
  difference = square.sub(x) catch _ { return false }

  spec exact = root.known().times(root.known())
  prove root.matches(root.known())
  proof zero_is_matched(difference, exact.plus(exact.negated()))
  difference.may_be_zero()
}
