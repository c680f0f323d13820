# Reviews

## 2027-01-07, at f37227f
**No bug found.**

I read the code that runs, and compared a caller's answers with separate models in Python. None differed.
- **Square roots:** every short number in bases 2 to 17, against a search of its unknown digits, at places out to ±10^16. Also 20,000 squares of known fractions, with primes of up to 63 bits.
- **Arithmetic and recovery:** 40,000 operations, with negative precisions and numbers that may be zero. 10,000 recoveries against a search of the bounds, and 600 of fractions with up to 9,000 bits, from the least precision that's always enough.
- **Roots:** 5,000 lists, with repeated roots, close ones, and p in the denominator, and about 16,000 seeds to lift.
- **Primes and fractions:** 65,000 candidates for a prime, with strong pseudoprimes and the top of an Int, and fractions at both ends of an Int.
- **Speed:** a square root of a million 7-adic digits took at most 0.6 s, and a short one far from the units under 1 ms. 900 hard polynomials of degree up to 100, with coefficients of up to 200 decimal digits, took at most 0.7 s each. Roots that share 30,000 digits took at most 1.5 s.

### For the owner to decide
README.md or NOTES.md already names each of these. I tried them, and they could hurt a user.
1. **The square root of a far number's power of 0 doesn't come back.** Take 7^(10^15) with two digits, as in the ticket's case 8. Its `pow(0).sqrt()` is 1, but I stopped the call after 60 s, when it had used about 850 MB. Such a 1 as a seed for x^2 - 1 hadn't given five digits after 10 s. Nothing limits the count of digits, so there's no failure to catch. Should these calls be answered or refused at once?
2. **In base 2, a square root has one digit fewer than the ticket asks for.** 17 at precision 6 gives `1 + 2^3 + O(2^5)`. In each case that I searched, the missing digit depends on an unknown one, so SPEC.md rules out giving it. I'd keep this. It's the open question in NOTES.md.
3. **A value outside the bounds can come back as another fraction, with no warning.** In base 7, 1201 at precision 4, with both bounds 10, gives 1/2. The digits can't tell the two apart.
4. **A seed can be refused because of roots that aren't p-adic.** `O(5^1)` gets `:not_isolated` for x^3 - 125x, whose only 5-adic root is 0, and for x^2 - 125, which has none. A caller could take that to mean that there are several roots.
