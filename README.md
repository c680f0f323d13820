# padic
This is a package of p-adic numbers for Stet. An exact calculation with fractions can swell in the middle, even when its answer is small. A p-adic number avoids that by keeping only a value's low digits in a prime base p, and it knows where they run out. The package also finds square roots and the roots of polynomials.

## Convert, calculate and recover
Add the package to your project with `stet add DIR local/padic`, where DIR is this folder. Then put this in a .stet file, and run `stet test`.

```stet
import local/padic { Bounds, Fraction, Number, Prime }

test "convert, calculate and recover" {
  five = Prime(5)
  third = Number.from_fraction(Fraction(1, 3), five, 5)  // It's known modulo 5^5.
  expect "{third}" == "2 + 3*5 + 5^2 + 3*5^3 + 5^4 + O(5^5)"
  expect third.digit(4) == 1 and third.digit(5) is none

  sum = third.mul(third).add(Number.from_int(2, five, 5))
  expect sum.recover(Bounds(30, 30)) == Fraction(19, 9)
  expect sum.recover(Bounds(100, 100)) fails :too_few_digits(2)
  expect sum.div(third.sub(third)) fails :divisor_may_be_zero
}
```

padic.tests has an example of each other job, and demo/main.stet is a whole program.

### Converting
`Prime(p)` takes any prime that fits an Int, and otherwise fails with `NotPrime`. `Fraction(a, b)` makes a/b in lowest terms, or fails with `ZeroDenominator`. `Fraction`, `Bounds` and `Polynomial` also have a `from_integers`, which takes `big.Integer`s of any size.

`Number.from_fraction(value, prime, precision)` gives the value modulo p^precision, as do `from_int` and `from_integer`. The digit at *place* n counts p^n, and places may be negative. A number's `precision` is the lowest place whose digit is unknown, and its `start` is the lowest whose digit isn't known to be zero. So it's `unit * p^start + O(p^precision)`.

### Calculating
| Call | What it does |
|-|-|
| `neg()`, `add(y)`, `sub(y)` | These keep the lower precision. Digits that cancel aren't replaced. |
| `mul(y)`, `div(y)`, `reciprocal()` | These keep as many digits as the operand with fewer. |
| `pow(n)` | It keeps the count of digits. But the power 0 is 1, even if the number may be zero, and its precision is the largest of the number's precision, its count of digits, and 1. |
| `truncate(precision)` | It forgets digits, and never adds any. |
| `digits()`, `digit_count()` | These list and count the digits from `start` up to `precision`, lowest first. |
| `digit(place)` | It gives one digit, or none if that's unknown. **Each call divides the whole number,** so to read many digits, call `digits()` once. |
| `may_be_zero()` | It says whether every known digit is zero. |
| `valuation()` | It gives the power of p in the number, or none if the number may be zero. |
| `residue()` | It gives the number as an integer modulo p^precision, or none if `start` is negative. |

Arithmetic fails with `:different_primes`, with `:divisor_may_be_zero`, or with `:out_of_range` if a place would pass ±10^16.

**`==` compares the known digits and the precision.** To ask whether two numbers could be the same value, write `x.sub(y).may_be_zero()`.

### Recovering
`x.recover(Bounds(n, d))` returns the only fraction a/b with |a| ≤ n and 1 ≤ b ≤ d that has x's digits. Both bounds must be at least 1. It fails with `:too_few_digits(missing)` if there might be several, and with `:no_fraction` if there's none. `bounds.digits_needed(prime)` gives a precision that's always enough for x. Start with more, since cancellation and division by p use some up.

**The bounds are your promise.** If the true value is outside them, or is irrational, a fraction within them may still match by chance. Each spare digit makes that about p times less likely.

## Square roots
`x.sqrt()` gives the root with the smaller first digit, or in base 2 the one whose second digit is 0. That may be the negative root, and `neg()` gives the other. It starts at half of x's `start`, and has as many digits as x, or **one fewer in base 2**, where the next would depend on an unknown one.

It fails with `:no_square_root` if no p-adic number with x's digits has one, and with `:too_few_digits` if only some have. That happens when x may be zero, and in base 2 when its `start` is even and its digits are `[1]` or `[1, 0]`.

## Roots of polynomials
`Polynomial([-2, 0, 1])` is x^2 - 2. The coefficients are integers, so multiply fractions by a common denominator first.

`f.roots(prime, precision)` lists each distinct p-adic root once, including 0 and those with p in the denominator. It leaves out roots that lie only in an extension of the p-adic numbers, and fails only with `ZeroPolynomial`. Each `Root` has a `value` with exactly your precision, a `multiplicity`, and a `fraction`, which is the exact root in lowest terms, or none if it's irrational.

At the lowest place where two roots differ, the one with the smaller digit comes first, even if that's beyond the precision. So two entries may have the same `value`, and the precision, which may be zero or negative, changes only how many digits you get.

`f.lift_root(seed, precision)` returns the one root that begins with the digits of the number `seed`. It fails with `:no_root` if there's none, and with `:not_isolated` if the root is repeated or the seed is too short to tell. **A seed has to rule out the roots in an extension too.** So x^3 - 125x needs `O(5^2)` and not `O(5^1)`, though its only 5-adic root is 0.

## Limits
**A call that would have to work out more than 10^10 digits of one number panics at once,** with a message that gives the limit. It never gives fewer digits instead. The limit is `max_digits`, for every prime. Digits count from a number's `start`, so leave room for factors of p in its denominator. A call near the limit still takes gigabytes and a very long time, so hold a precision that comes from outside to a lower limit of your own.

- A *short* number has a few digits and then only zeros, as 1, 98 and 1/7 have in base 7. At any precision, a short answer comes at once, and so do `recover`, `digit` and `truncate` on one, and its use as a seed. But a negative number, 1/3 in base 7 and an irrational root have no end of digits.
- `digits()` and a number's text count every digit, so beyond the limit they panic even for a short number. Truncate it first. `residue()` counts only its integer's digits, from the units.
- The limit also covers the digits that `Bounds` need, a polynomial's value at a seed, and for `roots` the degree times the length of the longest coefficient.
- A search that can't be sized beforehand may reach the limit before it panics. That takes a very long seed that fits very many roots, or roots that are that close.

Passing a precision beyond ±10^16 panics too, and so does a square root whose precision would pass 10^16.

## Speed
Time and memory grow with the count of digits. With a million 7-adic digits, a product took 0.05 s, a quotient 0.2 s, and a square root or a recovery up to 0.5 s. Listing the roots of degree 100, with coefficients of 200 decimal digits, took at most 0.7 s at precision 20. These cases cost more:
- Listing is quadratic in the degree times the length of the longest coefficient, whatever the precision. Degree 1,000 with 200 decimal digits took 1 s, and degree 100 with 20,000 took 40 s.
- Many roots, a high degree with a large prime, and very close roots, even in an extension, also slow a listing at any precision. The 400 roots of (x - 1)…(x - 400) took up to 5 s. Roots with many factors of p in their denominators take at most about three times as long as their reciprocals.
- `lift_root` can be quadratic in the degree, and a listing lifts each irrational root.
- `Fraction.from_integers` is quadratic, and took 0.5 s for parts of a million bits.
- Confirming a 63-bit prime can take 1 ms, so make a `Prime` once and keep it.

**Don't use this package for secrets,** since a call's time depends on its values.

## What's proved, and what's only tested
These are proved for every call that returns or fails, relying on the claims of Stet's `big` package:
- **Inputs.** `Prime` accepts exactly the primes. `Fraction(a, b)` is a/b in lowest terms unless b is zero, so `==` compares values. A `Polynomial` keeps your coefficients.
- **Digits.** A conversion gives the value's own digits. `digits`, `digit`, `valuation`, `residue` and a number's text report them rightly.
- **Arithmetic.** Whatever exact fractions lie behind the operands, a result has the digits of the exact answer, to the precision in the table. It's refused only for the three reasons above, and always if a divisor may be zero.
- **Recovery.** A recovered fraction is in lowest terms, and is the only match within the bounds. With enough digits, a match is always found, and otherwise `missing` is the shortfall. So a `Fraction(a, b)` within the bounds comes back unchanged at any precision from `digits_needed` on.
- **Square roots.** Whatever fraction lies behind the number, its square roots have the digits of the result and of its negation, and the result's square can't be told from the number. The choice of root, its start, its count of digits and the two cases of `:too_few_digits` are as above, and `:no_square_root` is never wrong.
- **Lifting.** The result has the digits of the only root that begins with the seed, to your precision, and `:no_root` is never wrong. A long enough seed of a simple root is accepted. If its `start` isn't negative, a precision n is long enough once p^n doesn't divide the derivative at the root.
- **Listing.** Only the zero polynomial is refused. Each p-adic root has one entry, in order, with its true digits, multiplicity and fraction, and there are no other entries.

The proofs don't rule out a panic, or a call that never ends. Three things are checked on every call instead of being proved. `Fraction.from_integers` panics unless the gcd of `big` divides both parts. `roots` guesses repeated factors with that gcd until they multiply back. `roots` and `sqrt` panic unless the first digits that they find single out a root.

These are only tested, mostly against exact fractions and exhaustive searches:
- The gcd of `big` is right, so that `Fraction.from_integers` gives lowest terms.
- A `Fraction`'s text is right.
- `add`, `sub`, `mul`, `div` and `sqrt` keep every digit that can be known, and `sqrt` asks for more only if they could change its answer.
- A seed of any length is accepted if it singles out a simple root, and gets `:no_root` if it fits none. Roots in an extension count both times.
- What `lift_root` gives is `==` to a listed root with multiplicity 1, and what `sqrt` gives is `==` to the first listed one.
- A call panics at once beyond the limits, and doesn't within them. Everything about speed is only tested or measured.

## Finding your way in the code
The top of src/ has the public types and the helpers that they share. Arithmetic, recovery, square roots, lifting and listing each have a folder there, and src/lemmas has the general number theory.

Claims stand on the functions that they're about. Beside a file x.stet, x.tests has its tests, x_proofs.stet its longer proofs, and x_spec.stet the terms that its claims use. A claim can't name an irrational root, so it speaks of the fractions that come ever nearer to one. proved.stet has the claims about several calls in a row. The scripts in test/ run the demo and the benchmarks in bench/.
