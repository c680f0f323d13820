# padic
P-adic numbers for Stet. A `Number` keeps the low digits of a value in a prime base, and knows where they run out. Convert fractions in, calculate without the numbers swelling, list a polynomial's roots or lift one to more digits, and recover the small fraction behind the result.

Add it to a project with `stet add DIR local/padic`, where DIR is this folder.

```stet
import local/padic { Bounds, Fraction, Number, Polynomial, Prime, max_digits }

test "convert, calculate and recover" {
  five = Prime(5)
  third = Number.from_fraction(Fraction(1, 3), five, 5)  // It's known modulo 5^5.
  expect "{third}" == "2 + 3*5 + 5^2 + 3*5^3 + 5^4 + O(5^5)"
  expect third.digit(4) == 1 and third.digit(5) is none

  sum = third.mul(third).add(Number.from_int(2, five, 5))
  expect sum.recover(Bounds(30, 30)) == Fraction(19, 9)
  expect sum.recover(Bounds(100, 100)) fails :too_few_digits(2)
  expect sum.div(third.sub(third)) fails :divisor_may_be_zero
}

test "take a square root" {
  seven = Prime(7)
  root = Number.from_fraction(Fraction(2, 49), seven, 1).sqrt()
  expect "{root}" == "3*7^-1 + 1 + 2*7 + O(7^2)"
  expect Number.from_int(3, seven, 4).sqrt() fails :no_square_root
  expect Number.from_int(49, seven, 2).sqrt() fails :too_few_digits
}

test "lift a root" {
  seed = Number.from_int(3, Prime(7), 1)  // 3 is the first digit of a root of x^2 - 2.
  expect Polynomial([-2, 0, 1]).lift_root(seed, 6).digits() == [3, 1, 2, 6, 1, 2]
}

test "list every root" {
  f = Polynomial([-2, 28, -97, -14, 49])  // This is (x^2 - 2)(7x - 1)^2.
  roots = f.roots(Prime(7), 2)
  values = roots.map(root => "{root.value}")
  expect values == ["3 + 7 + O(7^2)", "4 + 5*7 + O(7^2)", "7^-1 + O(7^2)"]
  expect roots[0].multiplicity == 1 and roots[0].fraction is none
  expect roots[2].multiplicity == 2 and roots[2].fraction == Fraction(1, 7)
}

test "check a precision" {
  precision = 1_000_000_000_000_000
  expect precision > max_digits  // So converting -1 would panic.
  expect Number.from_int(98, Prime(7), precision).recover(Bounds(100, 100)) == Fraction(98, 1)
}
```

demo/main.stet is a whole program to start from. Build it with `stet build demo/main.stet -o tmp/demo`.

## Numbers
The digit at *place* n counts p^n, and places may be negative. A number's `precision` is the lowest place whose digit is unknown, and its `start` is the lowest whose digit isn't known to be zero. So it's `unit * p^start + O(p^precision)`.

| Call | What it does |
|-|-|
| `Prime(p)` | Fails with `NotPrime` unless the Int p is prime. |
| `Fraction(a, b)` | Makes a/b in lowest terms, or fails with `ZeroDenominator`. It has a `numerator` and a `denominator`. |
| `Number.from_fraction(value, prime, precision)` | Converts a value, modulo p^precision. So do `from_int` and `from_integer`. |
| `neg()`, `add(y)`, `sub(y)` | Keep the lower precision. Digits that cancel aren't replaced. |
| `mul(y)`, `div(y)`, `reciprocal()`, `pow(n)` | Keep as many digits as the operand with fewer, unless n is 0. |
| `pow(0)` | Is 1, even if the number may be zero. Its precision is the largest of the number's precision, its count of digits, and 1. |
| `sqrt()` | The square root that `roots` would list first, so negate it for the other. It starts at half the number's `start`, and keeps as many digits, or **one fewer in base 2**. |
| `digits()`, `digit_count()` | The digits from `start` up to `precision`, lowest first, and how many they are. |
| `digit(place)` | One digit, or none if it's unknown. **It's slow for a long number,** since each call divides all of it. To read many, call `digits()` once. |
| `may_be_zero()` | Whether every known digit is zero. |
| `valuation()` | The power of p in the number, or none if it may be zero. |
| `residue()` | The number as an integer modulo p^precision, or none if `start` is negative. |
| `truncate(precision)` | Forgets digits. It never adds any. |

Arithmetic can fail with `:different_primes`, with `:divisor_may_be_zero`, or with `:out_of_range` if a place would pass ±10^16. A precision that you pass is a `Place`, so one beyond that range panics. So does a square root whose precision would pass 10^16.

`sqrt` fails only with a `SquareRootError`. That's `:no_square_root` if no p-adic number with the known digits has one, and `:too_few_digits` if some have and some haven't, so try again with more. A number that may be zero always gets `:too_few_digits`. In base 2 it takes three digits to be sure of a root, and the root has one fewer because its next digit depends on an unknown one: 1 and 9 are both `1 + O(2^3)`, but their roots 1 and -3 share only `1 + O(2^2)`.

`==` says that two numbers know the same digits, to the same precision. To ask whether they could be the same value, write `x.sub(y).may_be_zero()`.

`Fraction`, `Bounds` and `Polynomial` each have a `from_integers`, which takes `big.Integer`s of any size.

## Recovering a fraction
`x.recover(Bounds(n, d))` returns the only fraction a/b with |a| ≤ n and 1 ≤ b ≤ d that has x's digits. Both bounds must be at least 1. It fails with `:too_few_digits(missing)` if there might be several, and with `:no_fraction` if there's none. `bounds.digits_needed(prime)` gives a precision that's always enough for a result. Start with more, since cancellation and division by p use some up.

**The bounds are your promise.** If the true value is outside them, or is irrational, a fraction within them may still match by chance. Each spare digit makes that about p times less likely.

## Lifting a root
`Polynomial(coefficients)` takes integers, with the constant first. If yours are fractions, multiply them by a common denominator, which keeps the roots.

`f.lift_root(seed, precision)` returns the one root that begins with the seed's known digits. The derivative may be zero modulo p, as for a 2-adic square root, and the root may have p in its denominator. It fails with `:no_root` if no root begins that way. It fails with `:not_isolated` if the seed is too short to settle that or to choose among roots, or if the root is repeated.

Roots in an extension of the p-adic numbers count among those that a seed has to rule out. So `O(5^1)` is too short for x^3 - 125x, though its only 5-adic root is 0, and `O(5^2)` is long enough.

## Listing every root
`f.roots(prime, precision)` needs no seed. It returns each distinct p-adic root once, including 0, repeated roots and those with p in the denominator. Roots that lie only in an extension are left out, so the list may be empty. It fails only with `ZeroPolynomial`, of which every number is a root.

| A `Root` has | Which is |
|-|-|
| `value` | A `Number` with exactly the precision that you asked for, which may be zero or negative. |
| `multiplicity` | 1 for a simple root, 2 for a double one, and so on. |
| `fraction` | The exact root in lowest terms, of any size, or none if it's irrational. It's never a chance match. |

At the lowest place where two roots' digits differ, the one with the smaller digit comes first, even if that place is beyond the precision. So two entries may have the same `value`, and the precision changes nothing but how many digits you get.

## The limit on digits
**A call that would have to work out more than 10^10 digits of one number panics at once,** with a message that gives the limit. It never gives fewer digits instead. The limit is `max_digits`, for every prime, so you can check a precision first. Digits count from a number's `start`, so leave room for any factors of p in its denominator. A call near the limit still takes gigabytes and a very long time, so hold a precision that comes from outside to a lower limit of your own.

A high precision alone stops nothing. A *short* number has a few digits and then only zeros, as 1, 98 and 1/7 have in base 7, and those zeros cost nothing. A far number's power of 0 is one: `O(5^1000000000000000)` gives 1 with 10^15 digits.

| With more digits than the limit | |
|-|-|
| Conversion, arithmetic, `sqrt`, `lift_root`, `roots` | A short answer comes at once, and so does a refusal. A negative one has no end of digits, and nor has 1/3 or an irrational root, so those panic. |
| `recover`, `digit`, `truncate`, or use as a seed | These come at once for a short number. |
| `residue` | It panics only if the integer would be too long, counting from the units. |
| `digits`, or the number's text | These go through every digit, so they panic. Use `truncate` first. |

The limit also covers what your other arguments bring: the digits that `Bounds` need, a polynomial's value at a seed, and for `roots` the degree times the length of the longest coefficient. One case can't be told at once. If a seed is very long and fits very many roots, or roots are that close, the search widens until it reaches the limit, and only then panics.

## What's proved, and what's tested
These are proved for every call that returns or fails. The proofs rely on the claims of Stet's `big` package.

**Primes and fractions**
- `Prime(p)` succeeds exactly if p is prime, and every `Prime` is.
- `Fraction(a, b)` has the value a/b in lowest terms, and fails only if b is zero. A recovered fraction is in lowest terms too, and `==` on such fractions compares their values.

**Digits and arithmetic**
- Converting a value gives its own digits, to the precision that you asked for.
- Whatever exact fractions lie behind the operands, the result of `neg`, `add`, `sub`, `mul`, `div`, `reciprocal`, `pow` or `truncate` has the digits of the exact answer. So a digit that depends on an unknown one is never reported. Each has the precision that's given in the table above.
- A power of 0 is 1, with no lower a precision and no fewer digits than the number that it came from. It's never refused for a number that may be zero.
- `digits`, `digit`, `valuation` and `residue` report those digits rightly. `digit` is none exactly from the precision on, and `residue` exactly if `start` is negative.
- A number's text has a term for each known digit that isn't zero, and then its precision.
- A division or a negative power is refused if the divisor can't be told from zero. Otherwise a sum, difference, product, quotient or power is refused only for different primes or a place out of range.

**Square roots**
- If `sqrt` succeeds, then whatever exact fraction lies behind the number, one of its true square roots has the result's digits. Every square root has the digits of the result or of its negation.
- The result has the prime, the start and the count of digits that the table gives. Of the two roots, it has the smaller digit at the lowest place where they differ.
- The result, multiplied by itself, can't be told from the number (proved.stet).
- `:no_square_root` is given only if no p-adic number with the known digits has a square root.
- `:too_few_digits` is given in exactly two cases: the number may be zero, or it's in base 2 with an even `start` and its `digits()` are `[1]` or `[1, 0]`.

**Recovery**
- A recovered fraction is within the bounds and has every known digit, and no other fraction within the bounds does.
- `:too_few_digits(missing)` is given exactly if the precision is below `digits_needed`, and `missing` is the shortfall. Each factor of p in the number's denominator counts as two more places of precision.
- `:no_fraction` is given only if no fraction within the bounds matches. So with enough digits, a matching one is always found.
- `Fraction(a, b)` comes back unchanged from conversion and recovery, if it's within the bounds and the precision is at least `digits_needed` (proved.stet).

**Roots**
- A `Polynomial` keeps the coefficients that you gave.
- If `lift_root` succeeds, exactly one root begins with the seed. The result has that root's digits, to the precision that you asked for. This covers irrational roots, and those with p in the denominator.
- `:no_root` is given only if no root begins with the seed.
- A long enough seed of a simple root is always accepted. If the seed's `start` isn't negative, a precision n is long enough once p^n doesn't divide the derivative at the root.

**Lists of roots**
- `roots` fails exactly if the polynomial is zero.
- Each entry stands for one true root, and has its digits, to the precision that you asked for, and its multiplicity.
- Every p-adic root has exactly one entry, and the entries are in the order of their roots' digits.
- An entry has a fraction exactly if its root is that fraction, and it's in lowest terms.

A claim can't name an irrational number, so those about roots speak of the fractions that come ever nearer to one. src/polynomial_spec.stet, src/listing/roots_spec.stet and src/square_root/sqrt.stet define their terms.

**Where the proofs stop**
- `Fraction.from_integers` uses the gcd of `big`, which is only tested. That it divides both parts, so that the value is kept, is checked on every call. That the result is in lowest terms is proved only on the supposition that this gcd is right.
- `roots` uses that gcd too, to guess the polynomial's repeated factors. It multiplies them back, and guesses again until they're right.
- `roots` and `sqrt` find a root's first digits and then lift them. That exactly one root begins with those digits is checked on every call.
- The proofs don't rule out a panic, which is what happens if something that's checked on every call is false. Nor do they rule out a call that never ends, such as a search for roots or factors, or the one by which `Prime` confirms a large prime.

These are only tested, mostly against exact fractions and exhaustive searches:
- that `add`, `sub`, `mul` and `div` keep every digit that can be known
- that a seed of any length is accepted if it singles out a simple root, and gets `:no_root` if it fits none, counting the roots in an extension both times
- that a root which `lift_root` gives is `==` to the value of an entry in the list, with multiplicity 1
- that the result of `sqrt` is `==` to the first value that `roots` lists
- that `sqrt` keeps every digit that can be known, and gives `:too_few_digits` only if the unknown digits could change the answer
- the text of a `Fraction`
- that a power of 0, and its arithmetic with a number that has a few digits, come at once however far from the units it began, and that such a number's square root does too
- that a short answer comes at once at any precision
- that a call panics at once beyond the limit on digits, and doesn't within it
- that a root with many factors of p in its denominator is listed about as fast as its reciprocal

## Speed
bench/main.stet times each operation. With a million 7-adic digits, a product took 0.05 s, a quotient 0.2 s, a square root 0.2 to 0.4 s, and a recovery 0.5 s.

bench/roots.stet times `roots`. At precision 20, degree 100 with coefficients of 200 decimal digits took under 0.01 s if they were random, and at most 0.7 s for hundreds of polynomials that were made to be hard, with primes of up to 63 bits. A cubic with two roots that share 1,000 digits took under 0.1 s, and both square roots of 2 took 0.4 s to a million 7-adic digits. These make it slow, and a lower precision only helps with the last:
- **A long polynomial.** Finding repeated roots is quadratic in the degree times the length of the longest coefficient. Degree 1,000 with 200 decimal digits took 1 s, and degree 100 with 20,000 took about 40 s.
- **A high degree,** with a large prime or many roots. Degree 4,000 took 9 s with a 63-bit prime, and the 400 roots of (x - 1)…(x - 400) took up to 5 s.
- **Very close roots,** even in an extension. Each is worked out until it parts from the others, which can take about the degree times a coefficient's length. Two roots of a cubic that share 100,000 digits took 1.5 s in base 7.
- **Many digits of many roots.** Each irrational root costs what `lift_root` does.

bench/deep.stet times roots with many factors of p in their denominators. Listing them takes at most about three times as long as with the coefficients reversed, and usually about as long. With a leading coefficient of 10^200 in base 5, degree 1,000 took 0.5 s either way, and degree 4,000 took 7 s and 14 MB.

Make a `Prime` once and keep it. Confirming a 63-bit one means factoring p - 1, which took about 0.06 ms, or about 1 ms if that has two large factors.

Two other costs are quadratic. `Fraction.from_integers` took 0.5 s for parts of a million bits, and 8 s for four million. `lift_root` can grow with the square of the degree, as when the seed fits many roots.

Time and memory grow with the count of digits that a call works out. For `residue` they also grow with the digits' distance from the units, as its result does. How long a call takes depends on its values, so don't use this for secrets.
