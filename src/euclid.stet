// The part of Euclid's algorithm that turns a residue into a fraction.

import big { Integer }
import ./integers { divide }

// Below this many bits, plain steps cost less than working on the leading bits.
const min_leading_bits = 64

// A multiple of a residue, and what is left of it modulo a modulus.
internal data Multiple { wraps: Integer, factor: Integer, remainder: Integer }

internal spec fn Multiple.is_of(self, residue: Int, modulus: Int) -> Bool {
  @remainder.value() == @wraps.value() * modulus + @factor.value() * residue
}

// Two remainders in a row.
type Pair { previous: Multiple, current: Multiple }

spec fn Pair.is_of(self, residue: Int, modulus: Int) -> Bool {
  @previous.is_of(residue, modulus) and @current.is_of(residue, modulus)
}

// Runs Euclid's algorithm on `modulus` and `residue` until a remainder is at most `limit`.
//
// By Wang's theorem, if the residue is congruent to a/b, where |a| <= limit and
// 2 * limit * b < modulus, then a/b is the result's remainder divided by its factor.
internal fn first_small_multiple(residue: Integer, modulus: Integer, limit: Integer) -> Multiple {
  claim result.is_of(residue.value(), modulus.value())

  var pair = approach(residue, modulus, bits(limit))
  while pair.current.remainder.compare(limit) > 0 {
    invariant pair.is_of(residue.value(), modulus.value())

    pair.push(pair.next())
  }

  pair.current
}

// Takes Euclid's steps while each remainder, and its gap from the one before, has more than
// `floor` bits. This is the "half GCD", which finds most steps from the leading bits alone, and so
// avoids quadratic time.
fn approach(residue: Integer, modulus: Integer, floor: Size) -> Pair {
  claim result.is_of(residue.value(), modulus.value())

  zero = Integer.from_int(0)
  one = Integer.from_int(1)
  var pair = Pair {
    previous: Multiple { wraps: one, factor: zero, remainder: copy modulus },
    current: Multiple { wraps: zero, factor: one, remainder: copy residue },
  }

  while bits(pair.current.remainder) > floor {
    invariant pair.is_of(residue.value(), modulus.value())

    size = bits(pair.previous.remainder)
    leading = min(min(2 * (size - floor), size), bits(modulus) / 2)
    if leading >= min_leading_bits {
      // Stopping just short of half of the leading bits keeps the factors so small that the
      // dropped bits can't change a quotient.
      dropped = size - leading

      // allow(may-not-terminate): each call has at most half as many bits as its caller.
      steps = approach(
        pair.current.remainder.shr(dropped),
        pair.previous.remainder.shr(dropped),
        leading / 2 + 2,
      )
      pair = Pair { previous: pair.combine(steps.previous), current: pair.combine(steps.current) }
    }

    next = pair.next()
    gap = pair.current.remainder.sub(next.remainder)
    if bits(next.remainder) <= floor or bits(gap) <= floor { break }
    pair.push(next)
  }

  pair
}

fn bits(n: Integer) -> Size { n.magnitude.bit_length() }

fn Pair.next(self) -> Multiple {
  claim every residue: Integer, modulus: Integer {
    if @is_of(residue.value(), modulus.value()) { result.is_of(residue.value(), modulus.value()) }
  }

  step = divide(@previous.remainder, @current.remainder)
  Multiple {
    wraps: @previous.wraps.sub(step.quotient.mul(@current.wraps)),
    factor: @previous.factor.sub(step.quotient.mul(@current.factor)),
    remainder: step.remainder,
  }
}

fn Pair.push(edit self, take next: Multiple) { @previous = replace(edit @current, next) }

// Repeats on this pair the steps that led another pair to `weights`.
fn Pair.combine(self, weights: Multiple) -> Multiple {
  claim every residue: Integer, modulus: Integer {
    if @is_of(residue.value(), modulus.value()) { result.is_of(residue.value(), modulus.value()) }
  }

  Multiple {
    wraps: weights.weigh(@previous.wraps, @current.wraps),
    factor: weights.weigh(@previous.factor, @current.factor),
    remainder: weights.weigh(@previous.remainder, @current.remainder),
  }
}

fn Multiple.weigh(self, previous: Integer, current: Integer) -> Integer {
  @wraps.mul(previous).add(@factor.mul(current))
}
