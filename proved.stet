// What's proved about several calls in a row.

import ./padic { Bounds, Fraction, Number, Place, Prime }
import ./src/fraction { equality_compares_values }

// A fraction within the bounds comes back unchanged from as many digits as they ask for.
pub fn round_trip(
  numerator: Int,
  denominator: Int,
  prime: Prime,
  precision: Place,
  bounds: Bounds,
) -> Bool {
  claim result

  fraction = Fraction(numerator, denominator) catch _ { return denominator == 0 }
  if not bounds.has(fraction) or precision < bounds.digits_needed(prime) { return true }
  number = Number.from_fraction(fraction, prime, precision)
  recovered = number.recover(bounds) catch _ { return false }
  proof equality_compares_values(recovered, fraction)
  recovered == fraction
}
