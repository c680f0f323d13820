# Notes

## Open questions about the spec
- **What does a precision count?** Here a number of precision n is known modulo p^n, as in the usual O(p^n). It doesn't count from the first digit that isn't zero, since zero has no such digit.
- **How many digits are "enough" to recover a fraction?** Here it's the usual test, p^n > 2 × the numerator's bound × the denominator's bound, which a caller can plan for. n is the precision, or if p is in the denominator, the count of digits plus its power there. With fewer, recovery is refused even if just one fraction happens to match.
- **How large may the prime be?** Here it's any prime that fits an Int. For those, an exact test of primality is quick. Numerators, denominators and coefficients may be of any size.
- **Which polynomials and roots?** Here the coefficients are exact integers, and the caller gives the root's first digits. A repeated root is refused.
- **Should a seed be accepted whenever just one p-adic root begins with it?** Here it also has to rule out the roots in an extension of the p-adic numbers, or it gets `:not_isolated`, even if no p-adic root begins with it. The alternative is to search the seed's next digits, which means factoring the polynomial modulo p.
- **How many digits should `x.pow(0)` have?** The answer is exactly 1, but a number needs a precision. Here it has as many digits as x, or one if x may be zero. So a sum of powers of `O(5^20)` that includes the power 0 is known only modulo 5. The alternative is to use x's precision where that's more.

## Rules that must always hold
1. Every digit that I'm given is a digit of the exact answer.
2. A digit that was lost stays unknown. It's never shown to me as a zero.
3. I can't divide by a number that might be zero, and I can divide by any other.
4. I get a fraction back only if it matches every known digit, is within my bounds, and is the only such fraction.
5. If the answer is within my bounds and I kept enough digits, I get it back.
6. A lifted root is a true root, and the only one that begins with the digits that I gave.
