# Reviews

## 2027-01-07, at f37227f
**No bug found.**

I read the code that runs, and compared a caller's answers with separate models in Python. None differed.
- **Square roots:** every short number in bases 2 to 17, against a search of its unknown digits, at places out to ±10^16. Also 20,000 squares of known fractions, with primes of up to 63 bits.
- **Arithmetic and recovery:** 40,000 operations, with negative precisions and numbers that may be zero. 10,000 recoveries against a search of the bounds, and 600 of fractions with up to 9,000 bits, from the least precision that's always enough.
- **Roots:** 5,000 lists, with repeated roots, close ones, and p in the denominator, and about 16,000 seeds to lift.
- **Primes and fractions:** 65,000 candidates for a prime, with strong pseudoprimes and the top of an Int, and fractions at both ends of an Int.
- **Speed:** a square root of a million 7-adic digits took at most 0.6 s, and a short one far from the units under 1 ms. 900 hard polynomials of degree up to 100, with coefficients of up to 200 decimal digits, took at most 0.7 s each. Roots that share 30,000 digits took at most 1.5 s.

### For the owner to decide
README.md or NOTES.md already names each of these. I tried them, and they could hurt a user.
1. **The square root of a far number's power of 0 doesn't come back.** Take 7^(10^15) with two digits, as in the ticket's case 8. Its `pow(0).sqrt()` is 1, but I stopped the call after 60 s, when it had used about 850 MB. Such a 1 as a seed for x^2 - 1 hadn't given five digits after 10 s. Nothing limits the count of digits, so there's no failure to catch. Should these calls be answered or refused at once?
2. **In base 2, a square root has one digit fewer than the ticket asks for.** 17 at precision 6 gives `1 + 2^3 + O(2^5)`. In each case that I searched, the missing digit depends on an unknown one, so SPEC.md rules out giving it. I'd keep this. It's the open question in NOTES.md.
3. **A value outside the bounds can come back as another fraction, with no warning.** In base 7, 1201 at precision 4, with both bounds 10, gives 1/2. The digits can't tell the two apart.
4. **A seed can be refused because of roots that aren't p-adic.** `O(5^1)` gets `:not_isolated` for x^3 - 125x, whose only 5-adic root is 0, and for x^2 - 125, which has none. A caller could take that to mean that there are several roots.

## 2027-01-07, second review, at 427636e
**No bug found.**

I read the code that runs, added the package to a separate project, and tried what the review above didn't. No answer differed from the exact or known one.
- **As a user:** README.md's examples pass there. Six attempts to forge or edit a `Prime`, `Number`, `Fraction` or `Polynomial` didn't compile.
- **Chains of calls:** 4,000 calculations of 14 steps, with cancellation and truncation, against exact fractions. Each result's text was read back too.
- **The ends of the range:** 40,000 operations at places on either side of where `:out_of_range` begins, with exponents out to both ends of an Int.
- **The gcd that's only tested, and a fraction's text:** 20,000 big fractions, with awkward bit patterns, Fibonacci ratios and huge partial quotients.
- **Large values:** 1,500 recoveries with the tightest bounds, with parts of up to a few hundred thousand bits. At 2.8 million bits in five bases, a square's root and its quotient gave the number back. No product, quotient, square root, recovery or printing took over 0.8 s there, even with lopsided bounds.
- **Roots:** 3,000 polynomials (b^n x^n - a^n)^m, against known roots of unity, for their digits, order, multiplicities and fractions. I also timed Chebyshev, Legendre, Bernoulli and other such polynomials, and their reverses, without checking those lists. Degree 256 took under 0.2 s.
- **Primes:** about 2,500 in which p - 1 has a square or a higher power of a prime above 37. Each took under 1 ms.

### For the owner to decide
These add to the four above. They break no promise, but could hurt a user.
1. **A root with many factors of p in its denominator makes a listing 10 to 25 times slower.** README.md's list of what's slow leaves that out. Take degree n, with 10^200 as the leading coefficient and 3^(1000(i + 1)^2) mod 10^200 as that of each lower x^i, as after clearing the denominators of decimals. In base 5 at precision 20, n = 1,000 took 4.5 s and n = 4,000 took 71 s. With 10^200 + 1 leading, they took 0.25 s and 3.8 s. Degree 100 took 0.04 s, so the promise in NOTES.md holds.
2. **Reading a long number by `digit(place)` would take minutes.** For the 7-adic square root of 2 at precision 200,000, reading every hundredth digit took 4.6 s, while `digits()` gave them all in 0.02 s. The function's comment says to use `digits` for many, but README.md doesn't.
3. **A precision that's far too high gives no failure to catch,** as README.md warns. 10^16 + 1 panics. In base 7 at precision 10^15, `from_int` converts 1 at once, but hadn't converted -1 after 10 s, and nor had `from_fraction` converted 1/1. Like the first gap above, it asks whether the count of digits should have a limit.
