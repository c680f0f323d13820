// The part of Euclid's algorithm that turns a residue into a fraction.

import big { Integer }
import ./integers { divide }

// Says that factor * residue is congruent to `remainder`.
internal data Multiple { factor: Integer, remainder: Integer }

// Runs Euclid's algorithm on `modulus` and `residue` until a remainder is at most `limit`.
//
// By Wang's theorem, if the residue is congruent to a/b, where |a| <= limit and
// 2 * limit * b < modulus, then a/b is the result's remainder divided by its factor.
internal fn first_small_multiple(residue: Integer, modulus: Integer, limit: Integer) -> Multiple {
  var previous = Multiple { factor: Integer.from_int(0), remainder: modulus }
  var current = Multiple { factor: Integer.from_int(1), remainder: residue }
  while current.remainder.compare(limit) > 0 {
    step = divide(previous.remainder, current.remainder)
    factor = previous.factor.sub(step.quotient.mul(current.factor))
    previous = replace(edit current, Multiple { factor, remainder: step.remainder })
  }

  current
}
