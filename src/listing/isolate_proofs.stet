// Why the search catches every root that's a p-adic integer, in order. Nothing here runs.

part of polynomial

spec fn Disk.is_within(self, outer: Disk) -> Bool {
  @p == outer.p and @known >= outer.known and outer.has(@center)
}

// Whether the center has no digits but the known ones.
spec fn Disk.is_bare(self) -> Bool { 0 <= @center < power(@p, @known) }

proof fn within_chains(inner: Disk, middle: Disk, outer: Disk) {
  require inner.is_within(middle), middle.is_within(outer)
  claim inner.is_within(outer)

  fewer_factors(outer.p, middle.known, outer.known, inner.center - middle.center)
}

spec fn is_in_any(found: [Approximation], p: Int, n: Int) -> Bool {
  any root in found { root.disk(p).has(n) }
}

spec fn Shifted.is_caught_at(self, disk: Disk, found: [Approximation], depth: Int) -> Bool {
  opaque

  every n: Whole {
    if disk.has(n.value) and @vanishes(n.value, disk.p, depth) { is_in_any(found, disk.p, n.value) }
  }
}

// Whether each root in the disk begins with one of those that were found.
spec fn Shifted.is_caught(self, disk: Disk, found: [Approximation]) -> Bool {
  opaque

  any depth: Whole { @is_caught_at(disk, found, depth.value) }
}

proof fn nothing_to_catch(f: Shifted, disk: Disk, term: DominantTerm) {
  require is_prime(disk.p), f.is_dominated_by(term, disk, f.size()), term.degree == 0
  claim f.is_caught(disk, [])

  constant_term_dominates(f, disk, term)
}

proof fn caught_within(f: Shifted, disk: Disk, inner: Disk, level: Int, found: [Approximation]) {
  require inner.p == disk.p, f.is_caught(inner, found)
  require every n: Whole {
    if disk.has(n.value) and f.vanishes(n.value, disk.p, level) { inner.has(n.value) }
  }

  claim f.is_caught(disk, found)

  prove every depth: Whole {
    if f.is_caught_at(inner, found, depth.value) { f.is_caught(disk, found) }
  } by {
    deeper = Whole { value: max(depth.value, level) }
    prove every n: Whole {
      if disk.has(n.value) and f.vanishes(n.value, disk.p, deeper.value) {
        is_in_any(found, disk.p, n.value)
      }
    } by {
      vanishes_at_both(f, n.value, disk.p, depth.value, level)
    }
  }
}

proof fn vanishes_at_both(f: Shifted, n: Int, p: Int, a: Int, b: Int) {
  require p >= 2, f.vanishes(n, p, max(a, b))
  claim f.vanishes(n, p, a) and f.vanishes(n, p, b)

  fewer_factors(p, max(a, b), min(a, b), f.taylor(n, 0, 0))
}

spec fn Shifted.are_branches_caught_at(
  self,
  disk: Disk,
  digits: [Int],
  found: [Approximation],
  depth: Int,
) -> Bool {
  opaque

  every n: Whole {
    if disk.has(n.value)
        and digits.has(disk.next_digit(n.value))
        and @vanishes(n.value, disk.p, depth) {
      is_in_any(found, disk.p, n.value)
    }
  }
}

// The same as `is_caught`, for the roots that go on with one of these digits.
spec fn Shifted.are_branches_caught(
  self,
  disk: Disk,
  digits: [Int],
  found: [Approximation],
) -> Bool {
  opaque

  any depth: Whole { @are_branches_caught_at(disk, digits, found, depth.value) }
}

proof fn branches_caught_at(
  f: Shifted,
  disk: Disk,
  digits: [Int],
  found: [Approximation],
  depth: Whole,
) {
  require f.are_branches_caught_at(disk, digits, found, depth.value)
  claim f.are_branches_caught(disk, digits, found)
}

proof fn branch_is_added(
  f: Shifted,
  disk: Disk,
  digits: [Int],
  found: [Approximation],
  digit: Int,
  more: [Approximation],
) {
  require f.are_branches_caught(disk, digits, found), f.is_caught(disk.branch(digit), more)
  claim f.are_branches_caught(disk, digits + [digit], found + more)

  prove every a: Whole, b: Whole {
    if f.are_branches_caught_at(disk, digits, found, a.value)
        and f.is_caught_at(disk.branch(digit), more, b.value) {
      f.are_branches_caught(disk, digits + [digit], found + more)
    }
  } by {
    deeper = Whole { value: max(a.value, b.value) }
    prove every n: Whole {
      if disk.has(n.value)
          and (digits + [digit]).has(disk.next_digit(n.value))
          and f.vanishes(n.value, disk.p, deeper.value) {
        is_in_any(found + more, disk.p, n.value)
      }
    } by {
      vanishes_at_both(f, n.value, disk.p, a.value, b.value)
      is_in_a_branch(disk, n.value)
    }

    branches_caught_at(f, disk, digits + [digit], found + more, deeper)
  }
}

proof fn caught_in_branches(
  f: Shifted,
  disk: Disk,
  digits: [Int],
  level: Int,
  found: [Approximation],
) {
  require f.are_branches_caught(disk, digits, found)
  require every n: Whole {
    if disk.has(n.value) and f.vanishes(n.value, disk.p, level) {
      digits.has(disk.next_digit(n.value))
    }
  }

  claim f.is_caught(disk, found)

  prove every depth: Whole {
    if f.are_branches_caught_at(disk, digits, found, depth.value) { f.is_caught(disk, found) }
  } by {
    deeper = Whole { value: max(depth.value, level) }
    prove every n: Whole {
      if disk.has(n.value) and f.vanishes(n.value, disk.p, deeper.value) {
        is_in_any(found, disk.p, n.value)
      }
    } by {
      vanishes_at_both(f, n.value, disk.p, depth.value, level)
    }
  }
}

spec fn Fork.parts(self, a: Disk, b: Disk) -> Bool {
  opaque

  @rises(a.p)
    and a.is_within(Disk { center: @low, p: a.p, known: @shared + 1 })
    and b.is_within(Disk { center: @high, p: a.p, known: @shared + 1 })
}

spec fn Disk.comes_before(self, other: Disk) -> Bool {
  opaque

  any fork: Fork { fork.parts(self, other) }
}

spec fn are_in_order(found: [Approximation], p: Int) -> Bool {
  every later in 0..found.size {
    every at in 0..later { found[at].disk(p).comes_before(found[later].disk(p)) }
  }
}

proof fn branches_are_in_order(disk: Disk, a: Disk, low: Int, b: Disk, high: Int) {
  require disk.is_bare(), disk.known >= 0, 0 <= low < high < disk.p
  require a.is_within(disk.branch(low)), b.is_within(disk.branch(high))
  claim a.comes_before(b)

  fork = Fork { low: disk.branch(low).center, high: disk.branch(high).center, shared: disk.known }
  prove fork.rises(disk.p)
  prove fork.parts(a, b)
}

// What's found in the branch at this index comes after what was found in the earlier ones.
proof fn branch_keeps_order(
  disk: Disk,
  digits: [Int],
  at: Int,
  found: [Approximation],
  more: [Approximation],
) {
  require disk.is_bare(), disk.known >= 0, are_rising_digits(digits, disk.p), 0 <= at < digits.size
  require are_in_order(found, disk.p), are_in_order(more, disk.p)
  require every root in found {
    any earlier in 0..at { root.disk(disk.p).is_within(disk.branch(digits[earlier])) }
  }

  require every root in more { root.disk(disk.p).is_within(disk.branch(digits[at])) }

  claim are_in_order(found + more, disk.p)
  claim every root in more { root.disk(disk.p).is_within(disk) }

  prove every a in found {
    every b in more { a.disk(disk.p).comes_before(b.disk(disk.p)) }
  } by {
    prove every earlier in 0..at {
      if a.disk(disk.p).is_within(disk.branch(digits[earlier])) {
        a.disk(disk.p).comes_before(b.disk(disk.p))
      }
    } by {
      branches_are_in_order(disk, a.disk(disk.p), digits[earlier], b.disk(disk.p), digits[at])
    }
  }
}
