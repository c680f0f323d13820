// Why a root's next digit is a root of the dominant terms modulo p. Nothing here runs.

part of polynomial

// The digit of n that follows the disk's.
spec fn Disk.next_digit(self, n: Int) -> Int {
  if @p < 2 {
    0
  } else {
    divisibility.cofactor(power(@p, @known), n - @center).floor_mod(@p)
  }
}

// The part of the disk that goes on with this digit.
spec fn Disk.branch(self, digit: Int) -> Disk {
  Disk { center: @center + digit * power(@p, @known), p: @p, known: @known + 1 }
}

proof fn is_in_a_branch(disk: Disk, n: Int) {
  require disk.has(n)
  claim 0 <= disk.next_digit(n) < disk.p and disk.branch(disk.next_digit(n)).has(n)
}

// Whether n has only zeros below `place`, and this digit there, modulo p.
spec fn leads_with(n: Int, digit: Int, p: Int, place: Int) -> Bool {
  place >= 0 and divides(power(p, place + 1), n - digit * power(p, place))
}

// Whether these are the terms' digits at the dominant term's level.
spec fn Shifted.has_leading_digits(self, disk: Disk, level: Int, digits: [Int]) -> Bool {
  every degree in 0..digits.size {
    leads_with(@taylor(disk.center, degree, 0), digits[degree], disk.p, level - degree * disk.known)
  }
}

proof fn term_has_leading_digit(
  f: Shifted,
  disk: Disk,
  term: DominantTerm,
  degree: Int,
  reduced: Int,
  digit: Int,
) {
  spec p = disk.p
  spec place = term.valuation - degree * disk.known
  spec exact = f.taylor(disk.center, degree, 0)

  require is_prime(p), disk.known >= 0, f.is_dominated_by(term, disk, f.size())
  require 0 <= degree <= term.degree,
    reduced >= 0,
    divides(power(p, term.valuation + 1), exact - reduced)
  require digit == reduced / power(p, place) % p

  claim leads_with(exact, digit, p, place) and 0 <= digit < p
  claim degree < term.degree or digit != 0

  prove f.term_reaches(disk, degree, term.valuation)
  prove term.valuation - term.degree * disk.known >= 0
  fewer_factors(p, term.valuation + 1, place + 1, exact - reduced)
  congruent_divides(power(p, place), exact, reduced)
}

proof fn leading_digits_multiply(p: Int, a: Int, of_a: Int, m: Int, b: Int, of_b: Int, n: Int) {
  require p >= 2, leads_with(a, of_a, p, m), leads_with(b, of_b, p, n)
  claim leads_with(a * b, of_a * of_b, p, m + n)

  big.exponents_add(p, m, n)
}

// Horner's rule on the Taylor series does to the leading digits what it does to the terms.
proof fn difference_leads(f: Shifted, disk: Disk, level: Int, digits: [Int], n: Int, from: Int) {
  spec p = disk.p
  spec place = level - from * disk.known

  require disk.has(n), f.has_leading_digits(disk, level, digits), 0 <= from < digits.size
  require f.terms_reach(disk, digits.size, f.size(), level + 1)
  decreases digits.size - from

  claim leads_with(
    f.difference(disk.center, from, n, 1, 0),
    roots_mod_prime.value(digits, disk.next_digit(n), from),
    p,
    place,
  )

  (x, digit) = (disk.center, disk.next_digit(n))
  higher = f.difference(x, from + 1, n, 1, 0)
  rest = roots_mod_prime.value(digits, digit, from + 1)
  difference_step(f, x, from, n, 0, 0)
  prove leads_with((n - x) * higher, digit * rest, p, place) by {
    if from + 1 == digits.size {
      difference_is_steady(f, disk, level + 1, from, n, 0)
    } else {
      difference_leads(f, disk, level, digits, n, from + 1)
      leading_digits_multiply(p, n - x, digit, disk.known, higher, rest, place - disk.known)
    }
  }

  divides_sum(
    power(p, place + 1),
    f.taylor(x, from, 0) - digits[from] * power(p, place),
    (n - x) * higher - digit * rest * power(p, place),
  )
}

proof fn next_digit_is_root(f: Shifted, disk: Disk, level: Int, digits: [Int], n: Int) {
  spec p = disk.p

  require disk.has(n), f.has_leading_digits(disk, level, digits), digits.size > 0
  require f.terms_reach(disk, digits.size, f.size(), level + 1), f.vanishes(n, p, level + 1)

  claim 0 <= disk.next_digit(n) < p and roots_mod_prime.is_root(digits, disk.next_digit(n), p)

  value = roots_mod_prime.value(digits, disk.next_digit(n), 0)
  difference_leads(f, disk, level, digits, n, 0)
  difference_is_taylor(f, disk.center, n, 1, 0)
  congruent_divides(power(p, level + 1), f.taylor(n, 0, 0), value * power(p, level))
  divisibility.cancel_factors(p, 1, value, level)
}
