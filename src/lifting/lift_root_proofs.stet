// Why the roots of a polynomial that's been shifted are those of the original. Nothing here runs.

part of polynomial

// The polynomial's roots are p^shift times those of f.
spec fn Shifted.is_shifted(self, f: Polynomial, p: Int, shift: Int) -> Bool {
  shift >= 0 and @size() == f.coefficients.size and every at in 0..@size() {
    @coefficient(at) == f.coefficient(at) * power(p, shift * (f.degree() - at))
  }
}

proof fn values_are_shown(
  f: Polynomial,
  shifted: Shifted,
  window: Window,
  x: Ratio,
  n: Int,
  from: Int,
) {
  spec lower = window.shift * (f.degree() - from - 1)
  spec of_value = Window { ..window, shift: window.shift + lower }

  require shifted.is_shifted(f, window.p, window.shift), window.shows(x, n), from >= 0
  decreases max(f.coefficients.size - from, 0)

  claim of_value.shows(f.value_at(x, from), shifted.taylor(n, 0, from))
  claim Window { ..window, shift: lower }.shows(f.slope_at(x, from), shifted.taylor(n, 1, from))

  if from >= f.coefficients.size { return }

  values_are_shown(f, shifted, window, x, n, from + 1)
  (value, shown_value) = (f.value_at(x, from + 1), shifted.taylor(n, 0, from + 1))
  (slope, shown_slope) = (f.slope_at(x, from + 1), shifted.taylor(n, 1, from + 1))
  digit_windows.shows_product(window, x, n, lower, value, shown_value)
  digit_windows.shows_sum(
    of_value,
    Ratio { top: f.coefficient(from), bottom: 1 },
    shifted.coefficient(from),
    x.times(value),
    n * shown_value,
  )
  digit_windows.shows_product(window, x, n, lower - window.shift, slope, shown_slope)
}

// A call of `lift_root`, and the problem about integers that it becomes.
spec data Problem { f: Polynomial, seed: Number, shifted: Shifted, shift: Int, disk: Disk }

spec fn Problem.is_posed(self) -> Bool {
  @shift == max(-@seed.start, 0)
    and @shifted.is_shifted(@f, @disk.p, @shift)
    and @disk == Disk {
      center: @seed.unit.value() * power(@disk.p, @seed.start + @shift),
      p: @seed.prime.value,
      known: @seed.precision + @shift,
    }
}

spec fn Problem.window(self, count: Int) -> Window { Window { p: @disk.p, shift: @shift, count } }

// The shifted polynomial's values have this many more factors of p.
spec fn Problem.gain(self) -> Int { @shift * @f.degree() }

proof fn seed_is_shown(problem: Problem, x: Ratio) {
  spec seed = problem.seed

  require problem.is_posed()

  claim seed.matches(x) == problem.window(problem.disk.known).shows(x, problem.disk.center)
}

// A fraction, and an integer that shows enough of its digits, answer both questions alike.
proof fn problems_correspond(problem: Problem, x: Ratio, n: Int, count: Int, depth: Int) {
  spec p = problem.disk.p

  require problem.is_posed(),
    problem.window(count).shows(x, n),
    count >= problem.disk.known,
    0 <= depth <= count

  claim problem.seed.matches(x) == problem.disk.has(n)
  claim problem.f.is_near_root(x, p, depth - problem.gain())
    == problem.shifted.vanishes(n, p, depth)

  seed_is_shown(problem, x)
  digit_windows.shown_by_congruent(problem.window(problem.disk.known), x, n, problem.disk.center)

  values_are_shown(problem.f, problem.shifted, problem.window(depth), x, n, 0)
  digit_windows.shown_as_zero(
    Window { p, shift: problem.gain(), count: depth },
    problem.f.value_at(x, 0),
    problem.shifted.taylor(n, 0, 0),
  )
}

spec fn Problem.integer_for(self, x: Ratio, depth: Int) -> Int {
  @window(max(depth, @disk.known)).digits_of(x)
}

proof fn near_root_has_integer(problem: Problem, x: Ratio, depth: Int) {
  spec n = problem.integer_for(x, depth)
  spec count = max(depth, problem.disk.known)

  require problem.is_posed(),
    problem.seed.matches(x),
    problem.f.is_near_root(x, problem.disk.p, depth - problem.gain())

  claim problem.window(count).shows(x, n)
  claim problem.disk.has(n) and problem.shifted.vanishes(n, problem.disk.p, depth)

  digit_windows.nothing_below(problem.window(problem.disk.known), x, problem.disk.center)
  digit_windows.digits_are_shown(problem.window(count), x)
  problems_correspond(problem, x, n, count, max(depth, 0))
}

proof fn no_root_begins(problem: Problem) {
  spec p = problem.disk.p

  require problem.is_posed(), problem.shifted.avoids_zero(problem.disk)

  claim not problem.f.has_root_in(problem.seed)

  depth = order(p, problem.shifted.taylor(problem.disk.center, 0, 0)) + 1
  shallow = Whole { value: depth - problem.gain() }
  prove every x: Ratio {
    not (problem.seed.matches(x) and problem.f.is_near_root(x, p, shallow.value))
  } by {
    if problem.seed.matches(x) and problem.f.is_near_root(x, p, shallow.value) {
      near_root_has_integer(problem, x, depth)
    }
  }
}

proof fn slope_is_flat(problem: Problem, x: Ratio) {
  spec disk = problem.disk
  spec slope = problem.shifted.taylor(disk.center, 1, 0)

  require problem.is_posed(), problem.seed.matches(x), divides(power(disk.p, disk.known), slope)

  claim problem.f.slope_at(x, 0)
    .is_zero_below(disk.p, problem.seed.precision - problem.shift * (problem.f.degree() - 2))

  values_are_shown(problem.f, problem.shifted, problem.window(disk.known), x, disk.center, 0)
  window = Window {
    p: disk.p,
    shift: problem.shift * (problem.f.degree() - 0 - 1),
    count: disk.known,
  }

  digit_windows.shown_as_zero(window, problem.f.slope_at(x, 0), slope)
}

proof fn root_begins(problem: Problem, slope_zeros: Int) {
  spec p = problem.disk.p

  require problem.is_posed(), problem.shifted.isolates(problem.disk, slope_zeros)

  claim problem.f.has_root_in(problem.seed)

  prove every depth: Whole { problem.f.nears_zero_in(problem.seed, depth.value) } by {
    count = max(depth.value + problem.gain(), problem.disk.known)
    n = problem.shifted.root_digits(problem.disk, slope_zeros, count)
    hensels_lemma(problem.shifted, problem.disk, slope_zeros, count)
    x = scaled(n, p, -problem.shift)
    problems_correspond(problem, x, n, count + slope_zeros, count + slope_zeros)
  }
}

// A fraction that's near enough to a root has the digits of an integer that's as near.
proof fn near_root_is_shown(problem: Problem, slope_zeros: Int, x: Ratio, root: Int, count: Int) {
  spec p = problem.disk.p

  require problem.is_posed(), problem.shifted.isolates(problem.disk, slope_zeros), count >= 0
  require problem.disk.has(root), problem.shifted.vanishes(root, p, count + slope_zeros)
  require problem.seed.matches(x),
    problem.f.is_near_root(x, p, count + slope_zeros - problem.gain())

  claim problem.window(count).shows(x, root)

  n = problem.integer_for(x, count + slope_zeros)
  near_root_has_integer(problem, x, count + slope_zeros)
  near_roots_agree(problem.shifted, problem.disk, slope_zeros, root, n, count)
  digit_windows.shown_by_congruent(problem.window(count), x, n, root)
}

proof fn root_is_unique(problem: Problem, slope_zeros: Int) {
  spec p = problem.disk.p
  spec seed = problem.seed

  require problem.is_posed(), problem.shifted.isolates(problem.disk, slope_zeros)

  claim problem.f.has_one_root_at_most(seed)

  loss = Whole { value: slope_zeros - problem.gain() + problem.shift }
  prove every a: Ratio, b: Ratio, depth: Whole {
    if seed.matches(a)
        and seed.matches(b)
        and problem.f.is_near_root(a, p, depth.value)
        and problem.f.is_near_root(b, p, depth.value) {
      agree(a, b, p, depth.value - loss.value)
    }
  } by {
    near_roots_share_digits(problem, slope_zeros, a, b, depth.value + problem.gain() - slope_zeros)
  }
}

proof fn near_roots_share_digits(
  problem: Problem,
  slope_zeros: Int,
  a: Ratio,
  b: Ratio,
  count: Int,
) {
  spec p = problem.disk.p
  spec seed = problem.seed
  spec depth = count + slope_zeros - problem.gain()

  require problem.is_posed(), problem.shifted.isolates(problem.disk, slope_zeros)
  require seed.matches(a),
    problem.f.is_near_root(a, p, depth),
    seed.matches(b),
    problem.f.is_near_root(b, p, depth)

  claim agree(a, b, p, count - problem.shift)

  end = count - problem.shift
  root = problem.shifted.root_digits(problem.disk, slope_zeros, count)
  common = if count < problem.disk.known { seed.known() } else { scaled(root, p, -problem.shift) }
  if count < problem.disk.known {
    ratio.agreement_weakens(b, common, p, seed.precision, end)
  } else {
    hensels_lemma(problem.shifted, problem.disk, slope_zeros, count)
    near_root_is_shown(problem, slope_zeros, a, root, count)
    ratio.agreement_weakens(b, common, p, end, end)
  }

  ratio.agreement_chains(a, common, b, p, end)
}

proof fn lifted_digits_are_right(
  problem: Problem,
  slope_zeros: Int,
  root: Int,
  count: Int,
  lifted: Number,
) {
  spec p = problem.disk.p
  spec shifted_back = scaled(root, p, -problem.shift)

  require problem.is_posed(), problem.shifted.isolates(problem.disk, slope_zeros)
  require problem.disk.has(root), problem.shifted.vanishes(root, p, count + slope_zeros)
  require lifted.prime == problem.seed.prime,
    lifted.matches(shifted_back),
    count >= max(lifted.precision + problem.shift, 0)

  claim problem.f.roots_in_match(problem.seed, lifted)

  depth = Whole { value: count + slope_zeros - problem.gain() }
  prove every x: Ratio {
    if problem.seed.matches(x) and problem.f.is_near_root(x, p, depth.value) { lifted.matches(x) }
  } by {
    near_root_is_shown(problem, slope_zeros, x, root, count)
    ratio.agreement_chains(x, shifted_back, lifted.known(), p, lifted.precision)
  }
}

proof fn value_has_bottom(f: Polynomial, x: Ratio, from: Int) {
  decreases max(f.coefficients.size - from, 0)
  claim x.bottom == 0 or f.value_at(x, from).bottom != 0

  if from < f.coefficients.size { value_has_bottom(f, x, from + 1) }
}
