// The part of Euclid's algorithm that turns a residue into a fraction.

part euclid_proofs

import big { Integer, power }
import ../integers { divide }
import ../lemmas/coprime { gcd }
import ../lemmas/divisibility { divides }
import ../lemmas/ratio { Ratio }

// Below this many bits, plain steps cost less than working on the leading bits.
const min_leading_bits = 64

// A multiple of a residue, and what is left of it modulo a modulus. It stands for the fraction
// remainder/factor.
pub data Multiple { wraps: Integer, factor: Integer, remainder: Integer }

// Stands for residue/1.
pub fn Multiple.over_one(residue: Integer) -> Multiple {
  Multiple { wraps: Integer.from_int(0), factor: Integer.from_int(1), remainder: residue }
}

pub spec fn Multiple.is_of(self, residue: Int, modulus: Int) -> Bool {
  @remainder.value() == @wraps.value() * modulus + @factor.value() * residue
}

// Whether `exact` is remainder/factor, with both parts multiplied by the same integer.
pub spec fn Multiple.reduces(self, exact: Ratio) -> Bool {
  factor = @factor.value()
  factor != 0
    and exact.bottom % factor == 0
    and exact.top == exact.bottom / factor * @remainder.value()
}

// Whether Wang's theorem applies to this fraction.
pub spec fn is_small_fraction_of(exact: Ratio, residue: Int, modulus: Int, limit: Int) -> Bool {
  -limit <= exact.top <= limit
    and exact.bottom >= 1
    and 2 * limit * exact.bottom < modulus
    and divides(modulus, exact.top - exact.bottom * residue)
}

// Two remainders in a row.
type Pair { previous: Multiple, current: Multiple }

spec fn Pair.is_of(self, residue: Int, modulus: Int) -> Bool {
  @previous.is_of(residue, modulus) and @current.is_of(residue, modulus)
}

// Runs Euclid's algorithm on `modulus` and `residue` until a remainder is at most `limit`.
//
// By Wang's theorem, if the residue is congruent to a/b, where |a| <= limit and
// 2 * limit * b < modulus, then a/b is the result's remainder divided by its factor.
pub fn first_small_multiple(residue: Integer, modulus: Integer, limit: Integer) -> Multiple {
  proved require 0 <= residue.value() < modulus.value() and limit.value() >= 0
  claim result.is_of(residue.value(), modulus.value())
  claim 0 <= result.remainder.value() <= limit.value()
  claim divides(gcd(result.remainder.value(), result.factor.value()), modulus.value())
  claim every exact: Ratio {
    if is_small_fraction_of(exact, residue.value(), modulus.value(), limit.value()) {
      result.reduces(exact)
    }
  }

  var pair = approach(residue, modulus, bits(limit))
  while pair.current.remainder.compare(limit) > 0 {
    invariant pair.is_step_of(residue.value(), modulus.value())

    // No remainder within the limit has been passed over.
    invariant pair.previous.remainder.value() > limit.value() or modulus.value() <= limit.value()

    pair.push(pair.next())
  }

  prove every exact: Ratio {
    if is_small_fraction_of(exact, residue.value(), modulus.value(), limit.value()) {
      pair.current.reduces(exact)
    }
  } by {
    wangs_theorem(pair, exact, residue.value(), modulus.value(), limit.value())
  }

  proof common_factor_divides_modulus(pair, residue.value(), modulus.value())
  pair.current
}

// Takes Euclid's steps while each remainder, and its gap from the one before, has more than
// `floor` bits. This is the "half GCD", which finds most steps from the leading bits alone, and so
// avoids quadratic time.
fn approach(residue: Integer, modulus: Integer, floor: Size) -> Pair {
  proved require 0 <= residue.value() <= modulus.value()
  claim result.is_step_of(residue.value(), modulus.value())
  claim result.is_start() or result.stays_above(power(2, floor))

  zero = Integer.from_int(0)
  one = Integer.from_int(1)
  var pair = Pair {
    previous: Multiple { wraps: one, factor: zero, remainder: copy modulus },
    current: Multiple { wraps: zero, factor: one, remainder: copy residue },
  }

  while bits(pair.current.remainder) > floor {
    invariant pair.is_step_of(residue.value(), modulus.value())
    invariant pair.is_start() or pair.stays_above(power(2, floor))

    size = bits(pair.previous.remainder)
    leading = min(min(2 * (size - floor), size), bits(modulus) / 2)
    if leading >= min_leading_bits {
      // Stopping just short of half of the leading bits keeps the factors so small that the
      // dropped bits can't change a quotient.
      dropped = size - leading
      high = pair.previous.remainder.shr(dropped)
      low = pair.current.remainder.shr(dropped)

      // allow(may-not-terminate): each call has at most half as many bits as its caller.
      steps = approach(low, high, leading / 2 + 2)
      spec before = pair
      pair = Pair { previous: pair.combine(steps.previous), current: pair.combine(steps.current) }
      proof repeating_alternates(before, steps, pair)
      proof if steps.is_start() {
        prove pair.previous.remainder.value() == before.previous.remainder.value()
        prove pair.current.remainder.value() == before.current.remainder.value()
      } else {
        leading_steps_hold(before, high.value(), low.value(), dropped, leading, steps, pair)
        big.power_of_two_is_monotonic(floor, dropped + leading / 2 + 1)
      }

      // Stating this here keeps the search short.
      prove pair.is_step_of(residue.value(), modulus.value())
    }

    next = pair.next()
    gap = pair.current.remainder.sub(next.remainder)
    if bits(next.remainder) <= floor or bits(gap) <= floor { break }
    proof big.power_of_two_is_monotonic(floor, bits(next.remainder) - 1)
    proof big.power_of_two_is_monotonic(floor, bits(gap) - 1)
    pair.push(next)
  }

  pair
}

fn bits(n: Integer) -> Size { n.magnitude.bit_length() }

fn Pair.next(self) -> Multiple {
  claim every residue: Integer, modulus: Integer {
    if @is_of(residue.value(), modulus.value()) { result.is_of(residue.value(), modulus.value()) }
  }

  claim if @current.remainder.value() > 0 {
    0 <= result.remainder.value() < @current.remainder.value()
  }

  claim if @alternates() and 0 < @current.remainder.value() <= @previous.remainder.value() {
    Pair { previous: @current, current: result }.alternates()
  }

  step = divide(@previous.remainder, @current.remainder)
  Multiple {
    wraps: @previous.wraps.sub(step.quotient.mul(@current.wraps)),
    factor: @previous.factor.sub(step.quotient.mul(@current.factor)),
    remainder: step.remainder,
  }
}

fn Pair.push(edit self, take next: Multiple) { @previous = replace(edit @current, next) }

// Repeats on this pair the steps that led another pair to `weights`.
fn Pair.combine(self, weights: Multiple) -> Multiple {
  claim result.combines(self, weights.wraps.value(), weights.factor.value())
  claim every residue: Integer, modulus: Integer {
    if @is_of(residue.value(), modulus.value()) { result.is_of(residue.value(), modulus.value()) }
  }

  Multiple {
    wraps: weights.weigh(@previous.wraps, @current.wraps),
    factor: weights.weigh(@previous.factor, @current.factor),
    remainder: weights.weigh(@previous.remainder, @current.remainder),
  }
}

fn Multiple.weigh(self, previous: Integer, current: Integer) -> Integer {
  @wraps.mul(previous).add(@factor.mul(current))
}
