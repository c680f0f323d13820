#!/bin/sh
set -e

# The demo's sum is 1/((n + 1)(n + 2)), which is 1/1003002 for n = 1000.
stet build demo/main.stet -o tmp/demo
tmp/demo > tmp/demo.txt
diff - tmp/demo.txt <<'END'
From precision 12, the sum has precision 8: these bounds need 2 more digits
From precision 16, the sum has precision 12: 1/1003002
root = 3 + 7 + 2*7^2 + 6*7^3 + 7^4 + 2*7^5 + O(7^6)
root^2 - 2 = O(7^6)
root / (root^2 - 2): the divisor may be zero, since all of its known digits are
END
