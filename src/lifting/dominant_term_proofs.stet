// What a dominant term says about the integers that begin with a seed. Nothing here runs.

part of polynomial

// The divided difference of f at i copies of x and j copies of y. It leads from the Taylor series
// around x, where j is 0, to the one around y, where i is 0.
spec fn Shifted.difference(self, x: Int, i: Int, y: Int, j: Int, from: Int) -> Int {
  decreases max(@size() - from, 0)

  if j <= 0 { return @taylor(x, i - 1, from) }
  if from >= @size() { return 0 }
  lower = if i + j == 1 { @coefficient(from) } else { @difference(x, i, y, j - 1, from + 1) }
  lower + y * @difference(x, i, y, j, from + 1)
}

proof fn difference_is_taylor(f: Shifted, x: Int, y: Int, j: Int, from: Int) {
  decreases max(f.size() - from, 0)
  claim f.difference(x, 0, y, j, from) == f.taylor(y, j - 1, from)

  if from < f.size() {
    difference_is_taylor(f, x, y, j - 1, from + 1)
    difference_is_taylor(f, x, y, j, from + 1)
  }
}

proof fn difference_step(f: Shifted, x: Int, i: Int, y: Int, j: Int, from: Int) {
  require i >= 0, j >= 0
  decreases max(f.size() - from, 0)
  claim f.difference(x, i, y, j + 1, from)
    == f.difference(x, i + 1, y, j, from) + (y - x) * f.difference(x, i + 1, y, j + 1, from)

  if from < f.size() {
    difference_step(f, x, i, y, j, from + 1)
    if j > 0 { difference_step(f, x, i, y, j - 1, from + 1) }
  }
}

proof fn high_differences_vanish(f: Shifted, x: Int, i: Int, y: Int, j: Int, from: Int) {
  require i >= 0, j >= 0, i + j + from > f.size()
  decreases max(f.size() - from, 0)
  claim f.difference(x, i, y, j, from) == 0

  if j == 0 {
    high_terms_vanish(f, x, i - 1, from)
  } else if from < f.size() {
    high_differences_vanish(f, x, i, y, j - 1, from + 1)
    high_differences_vanish(f, x, i, y, j, from + 1)
  }
}

spec fn Disk.has(self, n: Int) -> Bool {
  is_prime(@p) and @known >= 0 and divides(power(@p, @known), n - @center)
}

// What the Taylor terms from degree `first` on are divisible by carries over to the differences.
proof fn difference_reaches(
  f: Shifted,
  disk: Disk,
  first: Int,
  level: Int,
  i: Int,
  y: Int,
  j: Int,
) {
  spec size = f.size()
  spec count = level - (i + j - 1) * disk.known

  require disk.has(y), f.terms_reach(disk, first, size, level), i >= 0, j >= 0, i + j - 1 >= first
  decreases (j, max(size + 1 - i, 0))

  claim divides(power(disk.p, count), f.difference(disk.center, i, y, j, 0))

  x = disk.center
  if i + j > size {
    high_differences_vanish(f, x, i, y, j, 0)
  } else if j == 0 {
    prove f.term_reaches(disk, i - 1, level)
  } else {
    difference_step(f, x, i, y, j - 1, 0)
    difference_reaches(f, disk, first, level, i + 1, y, j - 1)
    difference_reaches(f, disk, first, level, i + 1, y, j)
    higher = f.difference(x, i + 1, y, j, 0)
    factors_add(disk.p, disk.known, y - x, count - disk.known, higher)
  }
}

// If the higher terms are beyond a level, then a difference doesn't depend on y up to that level.
proof fn difference_is_steady(f: Shifted, disk: Disk, level: Int, i: Int, y: Int, j: Int) {
  spec x = disk.center

  require disk.has(y), f.terms_reach(disk, i + j + 1, f.size(), level), i >= 0, j >= 0

  claim divides(
    power(disk.p, level - (i + j) * disk.known),
    f.difference(x, i, y, j + 1, 0) - f.difference(x, i + 1, y, j, 0),
  )

  difference_step(f, x, i, y, j, 0)
  difference_reaches(f, disk, i + j + 1, level, i + 1, y, j + 1)
  factors_add(
    disk.p,
    disk.known,
    y - x,
    level - (i + j + 1) * disk.known,
    f.difference(x, i + 1, y, j + 1, 0),
  )
}

// Whether p^depth divides f(n).
spec fn Shifted.vanishes(self, n: Int, p: Int, depth: Int) -> Bool {
  divides(power(p, depth), @taylor(n, 0, 0))
}

// Whether f stays clear of zero on the whole disk.
spec fn Shifted.avoids_zero(self, disk: Disk) -> Bool {
  depth = order(disk.p, @taylor(disk.center, 0, 0)) + 1
  every n: Whole {
    not (disk.has(n.value) and @vanishes(n.value, disk.p, depth))
  }
}

proof fn constant_term_dominates(f: Shifted, disk: Disk, term: DominantTerm) {
  require is_prime(disk.p), f.is_dominated_by(term, disk, f.size()), term.degree == 0
  claim f.avoids_zero(disk)

  constant = f.taylor(disk.center, 0, 0)
  prove f.term_reaches(disk, 0, term.valuation)
  valuation.power_divides_by_order(disk.p, constant, term.valuation)
  valuation.power_divides_by_order(disk.p, constant, term.valuation + 1)
  prove order(disk.p, constant) == term.valuation
  prove every n: Whole {
    not (disk.has(n.value) and f.vanishes(n.value, disk.p, term.valuation + 1))
  } by {
    if disk.has(n.value) {
      difference_is_steady(f, disk, term.valuation + 1, 0, n.value, 0)
      difference_is_taylor(f, disk.center, n.value, 1, 0)
      congruent_divides(power(disk.p, term.valuation + 1), f.taylor(n.value, 0, 0), constant)
    }
  }
}

// The disk's known digits settle as many of the value's.
proof fn known_digit_stays(f: Shifted, disk: Disk, width: Int) {
  spec constant = f.taylor(disk.center, 0, 0)

  require disk.p == f.prime.value, 0 <= width <= disk.known
  require not divides(power(disk.p, width), constant)

  claim f.avoids_zero(disk)

  depth = order(disk.p, constant) + 1
  valuation.power_divides_by_order(disk.p, constant, width)
  valuation.power_divides_by_order(disk.p, constant, depth)
  later_terms_reach(f, disk, 1, depth - 1)
  prove every n: Whole {
    not (disk.has(n.value) and f.vanishes(n.value, disk.p, depth))
  } by {
    if disk.has(n.value) {
      difference_is_steady(f, disk, depth, 0, n.value, 0)
      difference_is_taylor(f, disk.center, n.value, 1, 0)
    }
  }
}

proof fn higher_term_dominates(f: Shifted, disk: Disk, term: DominantTerm) {
  require disk.p >= 2, disk.known >= 0, f.is_dominated_by(term, disk, f.size()), term.degree >= 2
  claim divides(power(disk.p, disk.known), f.taylor(disk.center, 1, 0))

  prove f.term_reaches(disk, 1, term.valuation)

  fewer_factors(disk.p, term.valuation - disk.known, disk.known, f.taylor(disk.center, 1, 0))
}

spec fn has_zeros(n: Int, p: Int, count: Int) -> Bool {
  count >= 0 and divides(power(p, count), n) and not divides(power(p, count + 1), n)
}

// Whether the linear term dominates, with this many factors of p in the slope.
spec fn Shifted.isolates(self, disk: Disk, slope_zeros: Int) -> Bool {
  is_prime(disk.p)
    and disk.known >= 0
    and @vanishes(disk.center, disk.p, disk.known + slope_zeros)
    and has_zeros(@taylor(disk.center, 1, 0), disk.p, slope_zeros)
    and @terms_reach(disk, 2, @size(), disk.known + slope_zeros + 1)
}

proof fn linear_term_dominates(f: Shifted, disk: Disk, term: DominantTerm) {
  require is_prime(disk.p),
    disk.known >= 0,
    f.is_dominated_by(term, disk, f.size()),
    term.degree == 1
  claim f.isolates(disk, term.valuation - disk.known)

  prove f.term_reaches(disk, 0, term.valuation) and f.term_reaches(disk, 1, term.valuation)
}

proof fn exact_root_is_isolated(f: Shifted, disk: Disk, width: Int, slope: Int) {
  spec p = disk.p

  require p == f.prime.value, width <= disk.known, f.taylor(disk.center, 0, 0) == 0
  require 0 < slope < power(p, width), divides(power(p, width), f.taylor(disk.center, 1, 0) - slope)

  claim f.isolates(disk, order(p, slope))

  zeros = order(p, slope)
  valuation.power_divides_by_order(p, slope, width)
  congruent_zeros(f.taylor(disk.center, 1, 0), slope, p, zeros)
  later_terms_reach(f, disk, 2, disk.known + zeros)
}

// Between the center and any other point, f changes as a line with the center's slope would.
proof fn secant_has_slope(f: Shifted, disk: Disk, slope_zeros: Int, y: Int) {
  spec secant = f.difference(disk.center, 1, y, 1, 0)

  require f.isolates(disk, slope_zeros), disk.has(y)

  claim f.taylor(y, 0, 0) - f.taylor(disk.center, 0, 0) == (y - disk.center) * secant
  claim has_zeros(secant, disk.p, slope_zeros)

  difference_step(f, disk.center, 0, y, 0, 0)
  difference_is_taylor(f, disk.center, y, 1, 0)
  difference_is_steady(f, disk, disk.known + slope_zeros + 1, 1, y, 0)
  congruent_zeros(secant, f.taylor(disk.center, 1, 0), disk.p, slope_zeros)
}

proof fn congruent_zeros(a: Int, b: Int, p: Int, count: Int) {
  require p >= 2, divides(power(p, count + 1), a - b), has_zeros(b, p, count)
  claim has_zeros(a, p, count)
}

// Any point of a disk can serve as its center.
proof fn recenter(f: Shifted, disk: Disk, slope_zeros: Int, y: Int) {
  spec moved = Disk { ..disk, center: y }

  require f.isolates(disk, slope_zeros), disk.has(y)

  claim f.isolates(moved, slope_zeros)

  (x, p, level) = (disk.center, disk.p, disk.known + slope_zeros)
  secant = f.difference(x, 1, y, 1, 0)
  secant_has_slope(f, disk, slope_zeros, y)
  factors_add(p, disk.known, y - x, slope_zeros, secant)
  congruent_divides(power(p, level), f.taylor(y, 0, 0), f.taylor(x, 0, 0))

  difference_is_steady(f, disk, level + 1, 0, y, 1)
  difference_is_taylor(f, x, y, 2, 0)
  congruent_zeros(f.taylor(y, 1, 0), secant, p, slope_zeros)

  prove every degree in 2..f.size() { f.term_reaches(moved, degree, level + 1) } by {
    difference_reaches(f, disk, 2, level + 1, 0, y, degree + 1)
    difference_is_taylor(f, x, y, degree + 1, 0)
  }
}

// Two points where f is as near to zero have the same digits, so a disk has one root at most.
proof fn near_roots_agree(f: Shifted, disk: Disk, slope_zeros: Int, a: Int, b: Int, count: Int) {
  spec p = disk.p

  require f.isolates(disk, slope_zeros), disk.has(a), disk.has(b)
  require f.vanishes(a, p, count + slope_zeros), f.vanishes(b, p, count + slope_zeros)

  claim divides(power(p, count), b - a)

  recenter(f, disk, slope_zeros, a)
  secant_has_slope(f, Disk { ..disk, center: a }, slope_zeros, b)
  secant = f.difference(a, 1, b, 1, 0)
  divides_sum(power(p, count + slope_zeros), f.taylor(b, 0, 0), f.taylor(a, 0, 0))
  valuation.order_of_product(p, b - a, secant)
  valuation.power_divides_by_order(p, secant, slope_zeros + 1)
}
