# Notes

## Open questions about the spec
- **Should a short number with more digits than the limit have a text?** The limit was asked to cover a number's text, so it panics, as `digits` does, though `1 + O(7^1000000000000002)` is short.
- **Should a square root whose precision would pass 10^16 be a failure?** That of 1/49 in base 7 at precision 10^16 would. No call was to gain a failure or lose a digit, so it panics, as any such precision does.
- **May a search reach the limit before it stops?** A seed of n digits that fits m roots takes up to m × n digits to judge, and m isn't known beforehand. Stopping at once, as rule 13 asks, would also stop seeds that are within the limit. So the search stops when it gets there, and so does the one that parts close roots.

## Rules that must always hold
1. Every digit that I'm given is a digit of the exact answer.
2. A digit that was lost stays unknown. It's never shown to me as a zero.
3. I can't divide by a number that might be zero, and I can divide by any other.
4. I get a fraction back only if it matches every known digit, is within my bounds, and is the only such fraction.
5. If the answer is within my bounds and I kept enough digits, I get it back.
6. A lifted root is a true root, and the only one that begins with the digits that I gave.
7. A power of 0 is never known to fewer places than the number it came from, nor to fewer than that number's count of digits, nor to fewer than one.
8. Every entry in a list of roots is a true root, and every digit that I'm given is that root's.
9. No p-adic root is missing from the list or listed twice, and each has its true multiplicity.
10. A listed root comes with a fraction exactly if it is that fraction.
11. A square root, multiplied by itself, can't be told from my number.
12. I'm told that there's no square root only if no p-adic number with the known digits has one.
13. No call sets out to work out more digits than the limit. It gives the right answer without them, or stops at once.
14. I'm never given fewer digits than the rules promise in order to stay within the limit.

## Other rules
- A precision n means known modulo p^n, as in the usual O(p^n). It doesn't count from the first digit that isn't zero.
- There are enough digits to recover a fraction if p^n > 2 × the numerator's bound × the denominator's bound. n is the precision, or if p is in the denominator, the count of digits plus its power there. With fewer, recovery is refused even if just one fraction happens to match.
- The prime is any that fits an Int. Numerators, denominators and coefficients may be of any size.
- A polynomial's coefficients are exact integers. To lift a root, the caller gives a seed of its first digits, and a repeated root is refused.
- A seed has to rule out the roots in an extension of the p-adic numbers too. Otherwise it gets `:not_isolated`, even if no p-adic root begins with it.
- Listing roots takes no seed and no bounds, and refuses only the zero polynomial. Roots that lie only in an extension are left out, however close they come.
- Each listed root has exactly the precision that was asked for, which may be zero or negative. Roots that agree in all of those digits are still separate entries.
- At the lowest place where two roots' digits differ, the one with the smaller digit is listed first, even if that's beyond the precision. So the precision changes nothing in the list but the count of digits.
- A root that's lifted from a seed is in the list for the same prime and precision, with multiplicity 1.
- With any prime, a listing takes a few seconds at most for degree 100 with coefficients of 200 decimal digits at precision 20, or for a cubic with two roots that share 1,000 digits. So do both 7-adic roots of x^2 - 2, to a million digits.
- `x.pow(0)` is 1, and its precision is the largest of x's precision, x's count of digits, and 1. It's never refused for a number that may be zero.
- A power of 0 comes back at once, however far x is from the units. So do its sum, difference, product and quotient, either way round, with a number that has a few digits near the units.
- A square root starts at half the place where its number starts. It has as many digits as the number, or one fewer in base 2.
- Of the two square roots, I get the one that a list of roots would put first. That's the one with the smaller first digit, or in base 2 the one whose second digit is 0.
- A square root is given only if every p-adic number with the known digits has one. If some have and some haven't, there are too few digits to tell. That's so for a number that may be zero, and in base 2 for one that starts at an even place and whose digits are just 1, or 1 and then 0.
- A million 7-adic digits of a square root take a few seconds at most. That of a number with a few digits comes back at once, however far it is from the units.
- The limit counts an answer's digits from its start. An answer with exactly that many is worked out, even if a step on the way is longer, as a product is before it's cut.
- A refusal that needs no digits comes before the limit. So a power that's out of range fails, and doesn't panic.
- At degree 4,000, listing the roots of bench/deep.stet's polynomial with the leading coefficient 10^200 takes under 200 MB.
