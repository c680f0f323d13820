# padic
P-adic numbers for Stet. A `Number` keeps the low digits of a value in a prime base, and knows where they run out. Convert fractions in, calculate without the numbers swelling, lift a polynomial's root to more digits, and recover the small fraction behind the result.

Add it to a project with `stet add DIR local/padic`, where DIR is this folder.

```stet
import local/padic { Bounds, Fraction, Number, Polynomial, Prime }

test "convert, calculate and recover" {
  five = Prime(5)
  third = Number.from_fraction(Fraction(1, 3), five, 5)  // It's known modulo 5^5.
  expect "{third}" == "2 + 3*5 + 5^2 + 3*5^3 + 5^4 + O(5^5)"
  expect third.digit(4) == 1 and third.digit(5) is none

  sum = third.mul(third).add(Number.from_int(2, five, 5))
  expect sum.recover(Bounds(30, 30)) == Fraction(19, 9)
  expect sum.recover(Bounds(100, 100)) fails :too_few_digits(2)
  expect sum.div(third.sub(third)) fails :divisor_may_be_zero
}

test "lift a root" {
  seed = Number.from_int(3, Prime(7), 1)  // 3 is the first digit of a root of x^2 - 2.
  expect Polynomial([-2, 0, 1]).lift_root(seed, 6).digits() == [3, 1, 2, 6, 1, 2]
}
```

demo/main.stet is a whole program to start from. Build it with `stet build demo/main.stet -o tmp/demo`.

## Numbers
The digit at *place* n counts p^n, and places may be negative. A number's `precision` is the lowest place whose digit is unknown, and its `start` is the lowest whose digit isn't known to be zero. So it's `unit * p^start + O(p^precision)`.

| Call | What it does |
|-|-|
| `Prime(p)` | Fails with `NotPrime` unless the Int p is prime. |
| `Fraction(a, b)` | Makes a/b in lowest terms, or fails with `ZeroDenominator`. It has a `numerator` and a `denominator`. |
| `Number.from_fraction(value, prime, precision)` | Converts a value, modulo p^precision. So do `from_int` and `from_integer`. |
| `neg()`, `add(y)`, `sub(y)` | Keep the lower precision. Digits that cancel aren't replaced. |
| `mul(y)`, `div(y)`, `reciprocal()`, `pow(n)` | Keep as many digits as the operand with fewer. Anything to the power 0 is 1. |
| `digits()`, `digit_count()` | The digits from `start` up to `precision`, lowest first, and how many they are. |
| `digit(place)` | One digit, or none if it's unknown. |
| `may_be_zero()` | Whether every known digit is zero. |
| `valuation()` | The power of p in the number, or none if it may be zero. |
| `residue()` | The number as an integer modulo p^precision, or none if `start` is negative. |
| `truncate(precision)` | Forgets digits. It never adds any. |

Arithmetic can fail with `:different_primes`, with `:divisor_may_be_zero`, or with `:out_of_range` if a place would pass ±10^16.

`==` says that two numbers know the same digits, to the same precision. To ask whether they could be the same value, write `x.sub(y).may_be_zero()`.

`Fraction`, `Bounds` and `Polynomial` each have a `from_integers`, which takes `big.Integer`s of any size.

## Recovering a fraction
`x.recover(Bounds(n, d))` returns the only fraction a/b with |a| ≤ n and 1 ≤ b ≤ d that has x's digits. Both bounds must be at least 1. It fails with `:too_few_digits(missing)` if there might be several, and with `:no_fraction` if there's none. `bounds.digits_needed(prime)` gives a precision that's always enough for a result. Start with more, since cancellation and division by p use some up.

**The bounds are your promise.** If the true value is outside them, or is irrational, a fraction within them may still match by chance. Each spare digit makes that about p times less likely.

## Lifting a root
`Polynomial(coefficients)` takes integers, with the constant first. If yours are fractions, multiply them by a common denominator, which keeps the roots.

`f.lift_root(seed, precision)` returns the one root that begins with the seed's known digits. The derivative may be zero modulo p, as for a 2-adic square root, and the root may have p in its denominator. It fails with `:no_root` if no root begins that way. It fails with `:not_isolated` if the seed is too short to settle that or to choose among roots, or if the root is repeated.

## What's proved, and what's tested
These are proved for every call that returns.
- `Prime(p)` accepts p exactly if it is prime.
- Converting a value gives its own digits, to the precision that you asked for.
- Whatever exact fractions lie behind the operands, the result of `neg`, `add`, `sub`, `mul`, `div`, `reciprocal`, `pow` or `truncate` has the digits of the exact answer. So a digit that depends on an unknown one is never reported.
- `digits`, `digit` and `valuation` report those digits rightly, and `digit` is none exactly from the precision on.
- A division is refused if the divisor can't be told from zero. Otherwise it's refused only for different primes or a place out of range.
- A recovered fraction is within the bounds and has every known digit, and no other fraction within the bounds does.

These are checked on every call, which panics if the check fails: the lowest digit of an inverse, and that Newton's method ended at a value that solves the polynomial to the digits required and begins with the seed.

The rest is only tested, mostly against exact fractions and exhaustive searches:
- that `recover` finds the fraction whenever there's one and the digits are enough
- which seeds `lift_root` accepts, and the digits that it returns
- that `add`, `sub`, `mul` and `div` keep every digit that can be known
- reducing a `Fraction` to lowest terms, `residue`, and a number's text

## Speed
bench/main.stet times each operation. With a million 7-adic digits, a product took 0.05 s, a quotient or a square root 0.2 s, and a recovery 0.5 s.

Time and memory grow with the count of digits, and nothing limits that, so check a precision that comes from outside. For `residue` and `lift_root` they also grow with the digits' distance from the units. How long a call takes depends on its values, so don't use this for secrets.
