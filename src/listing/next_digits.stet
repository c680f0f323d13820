// Finds the digits with which a root can go on.

part of polynomial

// Returns the digits that can come next in a root, lowest first. They're the roots modulo p of
// f(rough + p^known * y), once that's divided by the dominant term's power of p.
fn Shifted.next_digits(self, rough: Approximation, term: DominantTerm) -> List<Int> {
  spec disk = rough.disk(@prime.value)

  proved require @is_dominated_by(term, disk, @size())
  claim every n: Whole {
    if disk.has(n.value) and @vanishes(n.value, disk.p, term.valuation + 1) {
      result.has(disk.next_digit(n.value))
    }
  }

  claim are_rising_digits(result, disk.p)

  taylor = @taylor_terms(rough, term.degree + 1, term.valuation + 1)
  lowest_digits = List.filled_by(
    taylor.size,
    degree => digit_at(taylor[degree], @prime, term.valuation - degree * rough.known),
  )
  prove every degree, digit in lowest_digits {
    leads_with(@taylor(disk.center, degree, 0), digit, disk.p, term.valuation - degree * disk.known)
      and 0 <= digit < disk.p
      and (degree < term.degree or digit != 0)
  } by {
    term_has_leading_digit(self, disk, term, degree, taylor[degree].value(), digit)
  }

  prove every n: Whole {
    if disk.has(n.value) and @vanishes(n.value, disk.p, term.valuation + 1) {
      roots_mod_prime.is_root(lowest_digits, disk.next_digit(n.value), disk.p)
    }
  } by {
    next_digit_is_root(self, disk, term.valuation, lowest_digits, n.value)
  }

  roots_mod_prime(lowest_digits, @prime)
}
