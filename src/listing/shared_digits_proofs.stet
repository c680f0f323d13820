// Why no root leaves a run of digits that keeps the same term dominant. Nothing here runs.

part of polynomial

// Whether this term is still no larger than the dominant one, after `count` more digits.
spec fn Shifted.stays_behind(
  self,
  disk: Disk,
  term: DominantTerm,
  degree: Int,
  count: Int,
) -> Bool {
  @term_reaches(disk, degree, term.valuation + (term.degree - degree) * count)
}

proof fn lead_lasts(
  f: Shifted,
  disk: Disk,
  term: DominantTerm,
  degree: Int,
  reduced: Int,
  count: Int,
) {
  spec lead = order(disk.p, reduced) + degree * disk.known - term.valuation
  spec width = term.valuation + term.degree * disk.known

  require is_prime(disk.p), 0 <= degree < term.degree, 0 <= count <= disk.known
  require divides(power(disk.p, width), f.taylor(disk.center, degree, 0) - reduced)
  require reduced == 0 or count <= lead.floor_div(term.degree - degree)

  claim f.stays_behind(disk, term, degree, count)

  reduced_term_reaches(
    f,
    disk,
    degree,
    reduced,
    width,
    term.valuation + (term.degree - degree) * count,
  )
}

// A difference of the dominant term's degree has as many zeros, wherever in the disk it's taken.
proof fn dominant_difference_has_zeros(f: Shifted, disk: Disk, term: DominantTerm, y: Int, j: Int) {
  spec zeros = term.valuation - term.degree * disk.known
  spec i = term.degree + 1 - j

  require disk.has(y), f.is_dominated_by(term, disk, f.size()), 0 <= j <= term.degree + 1
  decreases j

  claim has_zeros(f.difference(disk.center, i, y, j, 0), disk.p, zeros)

  if j == 0 {
    prove f.term_reaches(disk, term.degree, term.valuation)
    return
  }

  dominant_difference_has_zeros(f, disk, term, y, j - 1)
  difference_is_steady(f, disk, term.valuation + 1, i, y, j - 1)
  congruent_zeros(
    f.difference(disk.center, i, y, j, 0),
    f.difference(disk.center, i + 1, y, j - 1, 0),
    disk.p,
    zeros,
  )
}

// The same term dominates around any point of the disk.
proof fn dominance_moves(f: Shifted, disk: Disk, term: DominantTerm, y: Int) {
  spec moved = Disk { ..disk, center: y }
  spec size = f.size()

  require disk.has(y), f.is_dominated_by(term, disk, size)

  claim f.is_dominated_by(term, moved, size)

  dominant_difference_has_zeros(f, disk, term, y, term.degree + 1)
  prove every degree in 0..size { f.term_reaches(moved, degree, term.valuation) } by {
    difference_reaches(f, disk, 0, term.valuation, 0, y, degree + 1)
    difference_is_taylor(f, disk.center, y, degree + 1, 0)
  }

  prove every degree in term.degree + 1..size {
    f.term_reaches(moved, degree, term.valuation + 1)
  } by {
    difference_reaches(f, disk, term.degree + 1, term.valuation + 1, 0, y, degree + 1)
    difference_is_taylor(f, disk.center, y, degree + 1, 0)
  }
}

// If n leaves the run after `kept` digits, then no lower term can cancel the dominant one.
proof fn leaving_keeps_zeros(
  f: Shifted,
  disk: Disk,
  term: DominantTerm,
  count: Int,
  n: Int,
  kept: Int,
  from: Int,
) {
  spec p = disk.p
  spec zeros = term.valuation - from * disk.known + (term.degree - from) * kept

  require disk.has(n), f.is_dominated_by(term, disk, f.size()), 0 <= from <= term.degree
  require every degree in 0..term.degree { f.stays_behind(disk, term, degree, count) }
  require 0 <= kept < count, has_zeros(n - disk.center, p, disk.known + kept)
  decreases term.degree - from

  claim has_zeros(f.difference(disk.center, from, n, 1, 0), p, zeros)

  if from == term.degree {
    dominant_difference_has_zeros(f, disk, term, n, 1)
    return
  }

  x = disk.center
  higher = f.difference(x, from + 1, n, 1, 0)
  leaving_keeps_zeros(f, disk, term, count, n, kept, from + 1)
  zeros_add(p, n - x, disk.known + kept, higher, zeros - disk.known - kept)
  prove f.stays_behind(disk, term, from, count)
  fewer_factors(
    p,
    term.valuation + (term.degree - from) * count - from * disk.known,
    zeros + 1,
    f.taylor(x, from, 0),
  )
  difference_step(f, x, from, n, 0, 0)
  congruent_zeros(f.difference(x, from, n, 1, 0), (n - x) * higher, p, zeros)
}

proof fn zeros_are_order(p: Int, n: Int, count: Int) {
  require is_prime(p)
  claim has_zeros(n, p, count) == (n != 0 and order(p, n) == count)

  valuation.power_divides_by_order(p, n, count)
}

proof fn zeros_add(p: Int, a: Int, m: Int, b: Int, n: Int) {
  require is_prime(p), has_zeros(a, p, m), has_zeros(b, p, n)
  claim has_zeros(a * b, p, m + n)

  zeros_are_order(p, a, m)
  valuation.order_of_product(p, a, b)
}

// The run is the `count` digits of `guess` that follow the disk's.
proof fn near_root_keeps_to_run(
  f: Shifted,
  disk: Disk,
  term: DominantTerm,
  guess: Int,
  count: Int,
  n: Int,
) {
  spec p = disk.p
  spec moved = Disk { ..disk, center: guess }
  spec depth = term.valuation + term.degree * count

  require disk.has(guess), f.is_dominated_by(term, disk, f.size()), term.degree >= 1
  require every degree in 0..term.degree { f.stays_behind(moved, term, degree, count) }
  require disk.has(n), f.vanishes(n, p, depth), count >= 0

  claim divides(power(p, disk.known + count), n - guess)

  valuation.power_divides_by_order(p, n - guess, disk.known)
  kept = order(p, n - guess) - disk.known
  if n != guess and kept < count {
    dominance_moves(f, disk, term, guess)
    leaving_keeps_zeros(f, moved, term, count, n, kept, 0)
    difference_is_taylor(f, guess, n, 1, 0)
    fewer_factors(p, depth, term.valuation + term.degree * kept + 1, f.taylor(n, 0, 0))
  }
}
