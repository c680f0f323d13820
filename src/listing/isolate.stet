// Follows each root that's a p-adic integer until its digits part from the others'.

part of polynomial

// Singles out each root that begins with `rough`, and goes on with one of these digits.
fn Shifted.isolate_each(self, rough: Approximation, digits: [Int]) -> List<Approximation> {
  spec disk = rough.disk(@prime.value)

  proved require disk.is_bare() and are_rising_digits(digits, disk.p)
  claim @are_branches_caught(disk, digits, result)
  claim every root in result {
    any at in 0..digits.size { root.disk(disk.p).is_within(disk.branch(digits[at])) }
  }

  claim are_in_order(result, disk.p) and every root in result { root.disk(disk.p).is_within(disk) }

  var found = List<Approximation>()
  for at, digit in digits {
    // The roots that go on with a smaller digit have all been found, in order.
    invariant @are_branches_caught(disk, digits[..at], found) and are_in_order(found, disk.p)

    // allow(may-not-terminate): no root is repeated, so enough digits tell any two apart.
    more = @isolate(rough.extended(Integer.from_int(digit), @prime, 1))
    proof branch_is_added(self, disk, digits[..at], found, digit, more)
    proof branch_keeps_order(disk, digits, at, found, more)
    found += more
  }

  found
}

// Singles out each root that begins with `rough`. The dominant term's degree counts them, along
// with those in extensions, which drop out at the first place where they have no digit.
fn Shifted.isolate(self, rough: Approximation) -> List<Approximation> {
  spec disk = rough.disk(@prime.value)

  proved require disk.is_bare()
  claim @is_caught(disk, result)
  claim are_in_order(result, disk.p) and every root in result { root.disk(disk.p).is_within(disk) }

  term = @find_dominant_term(rough)
  proof if term.degree == 0 { nothing_to_catch(self, disk, term) }
  if term.degree == 0 { return [] }
  if term.degree == 1 { return [rough] }

  digits = @next_digits(rough, term)
  if digits.size == 1 and @skip_shared_digits(rough, term) is some(longer) {
    found = @isolate(longer)
    proof caught_within(
      self,
      disk,
      longer.disk(disk.p),
      term.valuation + term.degree * disk.known,
      found,
    )
    prove every root in found { root.disk(disk.p).is_within(disk) } by {
      within_chains(root.disk(disk.p), longer.disk(disk.p), disk)
    }

    return found
  }

  found = @isolate_each(rough, digits)
  proof caught_in_branches(self, disk, digits, term.valuation + 1, found)
  found
}
