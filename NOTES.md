# Notes

## Open questions about the spec
None.

## Rules that must always hold
1. Every digit that I'm given is a digit of the exact answer.
2. A digit that was lost stays unknown. It's never shown to me as a zero.
3. I can't divide by a number that might be zero, and I can divide by any other.
4. I get a fraction back only if it matches every known digit, is within my bounds, and is the only such fraction.
5. If the answer is within my bounds and I kept enough digits, I get it back.
6. A lifted root is a true root, and the only one that begins with the digits that I gave.
7. A power of 0 is never known to fewer places than the number it came from, nor to fewer than that number's count of digits, nor to fewer than one.

## Other rules
- A precision n means known modulo p^n, as in the usual O(p^n). It doesn't count from the first digit that isn't zero.
- There are enough digits to recover a fraction if p^n > 2 × the numerator's bound × the denominator's bound. n is the precision, or if p is in the denominator, the count of digits plus its power there. With fewer, recovery is refused even if just one fraction happens to match.
- The prime is any that fits an Int. Numerators, denominators and coefficients may be of any size.
- A polynomial's coefficients are exact integers, the caller gives a seed of the root's first digits, and a repeated root is refused.
- A seed has to rule out the roots in an extension of the p-adic numbers too. Otherwise it gets `:not_isolated`, even if no p-adic root begins with it.
- `x.pow(0)` is 1, and its precision is the largest of x's precision, x's count of digits, and 1. It's never refused for a number that may be zero.
- A power of 0 comes back at once, however far x is from the units. So do its sum, difference, product and quotient, either way round, with a number that has a few digits near the units.
