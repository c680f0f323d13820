// Why the seeds are in the order of their digits. Nothing here runs.

part of polynomial

proof fn moved_seed_begins(disk: Disk, outer: Disk, seed: Number, shift: Int) {
  require disk.is_moved_to(seed, shift), disk.is_within(outer)
  claim begins_with(seed, outer.center, -shift, outer.known)

  (p, end) = (disk.p, outer.known - shift)
  center = scaled(disk.center, p, -shift)
  ratio.agreement_weakens(center, seed.known(), p, seed.precision, end)
  ratio.congruent_scaled_agree(disk.center, outer.center, p, -shift, end)
  ratio.agreement_chains(seed.known(), center, scaled(outer.center, p, -shift), p, end)
}

proof fn moving_keeps_order(found: [Approximation], seeds: [Number], p: Int, shift: Int) {
  require are_moved_to(found, seeds, p, shift), are_in_order(found, p)
  claim are_in_digit_order(seeds)

  prove every later in 0..seeds.size {
    every at in 0..later { has_smaller_digit(seeds[at], seeds[later]) }
  } by {
    (a, b) = (found[at].disk(p), found[later].disk(p))
    prove every fork: Fork {
      if fork.parts(a, b) { has_smaller_digit(seeds[at], seeds[later]) }
    } by {
      moved_seed_begins(a, Disk { center: fork.low, p, known: fork.shared + 1 }, seeds[at], shift)
    }
  }
}

proof fn fork_gives_order(a: Number, b: Number, fork: Fork, start: Whole) {
  require a.prime == b.prime, fork.rises(a.prime.value)
  require begins_with(a, fork.low, start.value, fork.shared + 1),
    begins_with(b, fork.high, start.value, fork.shared + 1)
  claim has_smaller_digit(a, b)
}

// Whether the seed knows its digit at place -shift, and so has exactly this shift.
spec fn has_shift(seed: Number, p: Int, shift: Int) -> Bool {
  opaque

  seed.prime.value == p and any digit in 0..p {
    begins_with(seed, digit, -shift, 1) and (shift == 0 or digit != 0)
  }
}

proof fn search_keeps_shift(search: Search, found: [Approximation], seeds: [Number]) {
  require are_moved_to(found, seeds, search.p, search.shift)
  require every digit in search.digits {
    0 <= digit < search.p and (search.shift == 0 or digit != 0)
  }

  require every root in found {
    any at in 0..search.digits.size {
      root.disk(search.p).is_within(search.disk().branch(search.digits[at]))
    }
  }

  claim every seed in seeds { has_shift(seed, search.p, search.shift) }

  prove every at, seed in seeds { has_shift(seed, search.p, search.shift) } by {
    disk = found[at].disk(search.p)
    prove every digit in search.digits {
      if disk.is_within(search.disk().branch(digit)) { has_shift(seed, search.p, search.shift) }
    } by {
      moved_seed_begins(disk, search.disk().branch(digit), seed, search.shift)
    }
  }
}

// Whether the seed is known to have only zeros, up to and at place -shift.
spec fn is_above(seed: Number, p: Int, shift: Int) -> Bool {
  seed.prime.value == p and seed.precision > -shift and seed.known().is_zero_below(p, 1 - shift)
}

proof fn shift_leaves_zeros(seed: Number, p: Int, shift: Int) {
  require has_shift(seed, p, shift)
  claim is_above(seed, p, shift + 1)

  prove every digit in 0..p {
    if begins_with(seed, digit, -shift, 1) { is_above(seed, p, shift + 1) }
  } by {
    digit_windows.nothing_below(Window { p, shift, count: 1 }, seed.known(), digit)
  }
}

proof fn deeper_seed_is_later(a: Number, b: Number, p: Int, shift: Int) {
  require is_above(a, p, shift), has_shift(b, p, shift), shift >= 1
  claim has_smaller_digit(a, b)

  ratio.zeros_agree(a.known(), scaled(0, p, -shift), p, 1 - shift)
  prove every digit in 1..p {
    if begins_with(b, digit, -shift, 1) { has_smaller_digit(a, b) }
  } by {
    fork_gives_order(a, b, Fork { low: 0, high: digit, shared: 0 }, Whole { value: -shift })
  }
}

proof fn deeper_seeds_follow(seeds: [Number], more: [Number], p: Int, shift: Int) {
  require are_in_digit_order(seeds), are_in_digit_order(more), shift >= 1 or seeds.size == 0
  require every seed in seeds { is_above(seed, p, shift) }
  require every seed in more { has_shift(seed, p, shift) }

  claim are_in_digit_order(seeds + more)
  claim every seed in seeds + more { is_above(seed, p, shift + 1) }

  prove every seed in more { is_above(seed, p, shift + 1) } by {
    shift_leaves_zeros(seed, p, shift)
  }

  prove every a in seeds {
    every b in more { has_smaller_digit(a, b) }
  } by {
    deeper_seed_is_later(a, b, p, shift)
  }
}
