# Notes

## Rules that must always hold
1. Every digit that I'm given is a digit of the exact answer. One that was lost stays unknown, and is never shown to me as a zero.
2. I can't divide by a number that might be zero, and I can divide by any other.
3. A power of 0 is never known to fewer places than the number it came from, nor to fewer than that number's count of digits, nor to fewer than one.
4. A square root, multiplied by itself, can't be told from my number. I'm told that there's none only if no p-adic number with the known digits has one.
5. I get a fraction back only if it matches every known digit, is within my bounds, and is the only such fraction. If the answer is within my bounds and I kept enough digits, I get it back.
6. A lifted root is a true root, and the only one that begins with the digits that I gave.
7. A list of roots has every p-adic root once, with its true multiplicity, and nothing else. A root there comes with a fraction exactly if it is that fraction.
8. No call sets out to work out more digits than the limit, or gives me fewer than it promises in order to stay within it. It gives the right answer without them, or stops at once. Only a search that can't be sized beforehand may reach the limit before it stops.

## Other rules
- There are enough digits to recover a fraction if p^n > 2 × the numerator's bound × the denominator's bound. n is the precision, or if p is in the denominator, the count of digits plus its power there. With fewer, recovery is refused even if just one fraction happens to match.
- An answer with exactly as many digits as the limit is worked out, even if a step on the way is longer, as a product is before it's cut.
- A refusal that needs no digits comes before the limit. So a power that's out of range fails, and doesn't panic.
- A power of 0 comes at once, however far its number is from the units. So do its sum, difference, product and quotient, either way round, with a number that has a few digits near the units.
- The square root of a number with a few digits comes at once, however far it is from the units.
- With any prime, a listing takes a few seconds at most for degree 100 with coefficients of 200 decimal digits at precision 20, or for a cubic with two roots that share 1,000 digits. So do a million 7-adic digits of a square root, or of both roots of x^2 - 2.
- At degree 4,000, listing the roots of bench/deep.stet's polynomial with the leading coefficient 10^200 takes under 200 MB.
