// Why Newton's method converges on an isolated root. Nothing here runs.

part of polynomial

// What the tangent at a predicts for f(b).
spec fn Shifted.tangent(self, a: Int, b: Int) -> Int {
  @taylor(a, 0, 0) + (b - a) * @taylor(a, 1, 0)
}

// f(b) is what the tangent at a predicts, but for a multiple of (b - a)^2.
proof fn tangent_is_close(f: Shifted, disk: Disk, slope_zeros: Int, b: Int, known: Int, next: Int) {
  spec a = disk.center
  spec p = disk.p

  require f.isolates(disk, slope_zeros), known >= disk.known, divides(power(p, known), b - a)
  require next <= 2 * known - min(slope_zeros, disk.known - 1)

  claim divides(power(p, next + slope_zeros), f.taylor(b, 0, 0) - f.tangent(a, b))

  secant_has_slope(f, disk, slope_zeros, b)
  difference_step(f, a, 1, b, 0, 0)
  difference_reaches(f, disk, 2, disk.known + slope_zeros + 1, 2, b, 1)
  curve = f.difference(a, 2, b, 1, 0)
  curve_zeros = max(slope_zeros + 1 - disk.known, 0)
  factors_add(p, known, b - a, curve_zeros, curve)
  fewer_factors(p, 2 * known + curve_zeros, next + slope_zeros, (b - a) * ((b - a) * curve))
}

// One step, from `known` digits at `from` to `next` digits at `to`. The error and the slope are
// without the slope's factors of p.
spec data NewtonStep {
  from: Int,
  known: Int,
  to: Int,
  next: Int,
  error: Int,
  slope: Int,
  per_slope: Int,
}

spec fn NewtonStep.is_taken_on(self, f: Shifted, p: Int, slope_zeros: Int) -> Bool {
  scale = power(p, slope_zeros)
  divides(power(p, @next + slope_zeros), f.taylor(@from, 0, 0) - @error * scale)
    and divides(power(p, @next - @known + slope_zeros), f.taylor(@from, 1, 0) - @slope * scale)
    and divides(power(p, @next - @known), @slope * @per_slope - 1)
    and divides(power(p, @next), @from - @error * @per_slope - @to)
}

proof fn step_meets_tangent(f: Shifted, p: Int, slope_zeros: Int, step: NewtonStep) {
  spec value = f.taylor(step.from, 0, 0)
  spec slope = f.taylor(step.from, 1, 0)
  spec scale = power(p, slope_zeros)
  spec modulus = power(p, step.next + slope_zeros)

  require p >= 2,
    slope_zeros >= 0,
    0 <= step.known <= step.next,
    step.is_taken_on(f, p, slope_zeros)
  require f.vanishes(step.from, p, step.known + slope_zeros)

  claim divides(power(p, step.known), step.to - step.from)
  claim divides(modulus, value + (step.to - step.from) * slope)

  // The error, and so the step, leaves the known digits alone.
  fewer_factors(p, step.next + slope_zeros, step.known + slope_zeros, value - step.error * scale)
  divisibility.cancel_factors(p, step.known, step.error, slope_zeros)
  rounding = step.from - step.error * step.per_slope - step.to
  fewer_factors(p, step.next, step.known, rounding)

  // Each of the four approximations is off by a multiple of the modulus.
  of_error = value - step.error * scale
  of_slope = (step.to - step.from) * (slope - step.slope * scale)
  of_inverse = step.error * (step.slope * step.per_slope - 1) * scale
  of_rounding = rounding * (step.slope * scale)
  factors_add(
    p,
    step.known,
    step.to - step.from,
    step.next - step.known + slope_zeros,
    slope - step.slope * scale,
  )
  factors_add(p, step.known, step.error, step.next - step.known, step.slope * step.per_slope - 1)
  factors_add(p, step.next, step.error * (step.slope * step.per_slope - 1), slope_zeros, scale)
  factors_add(p, step.next, rounding, slope_zeros, step.slope * scale)
  divides_sum(modulus, of_error, of_slope)
  divides_sum(modulus, of_error + of_slope, of_inverse + of_rounding)
}

// Where the tangent at one approximation meets zero, there's a better one.
proof fn step_gains_digits(f: Shifted, disk: Disk, slope_zeros: Int, from: Disk, to: Disk) {
  spec p = disk.p

  require f.isolates(disk, slope_zeros), disk.has(from.center)
  require disk.known <= from.known <= to.known <= 2 * from.known - min(slope_zeros, disk.known - 1)
  require divides(power(p, from.known), to.center - from.center)
  require divides(power(p, to.known + slope_zeros), f.tangent(from.center, to.center))

  claim disk.has(to.center) and f.vanishes(to.center, p, to.known + slope_zeros)

  recenter(f, disk, slope_zeros, from.center)
  moved = Disk { ..disk, center: from.center }
  tangent_is_close(f, moved, slope_zeros, to.center, from.known, to.known)
  fewer_factors(p, from.known, disk.known, to.center - from.center)
}

// The slope's factors of p can be divided out of the error, even once it's reduced.
proof fn error_divides_exactly(f: Shifted, p: Int, slope_zeros: Int, step: NewtonStep, error: Int) {
  spec value = f.taylor(step.from, 0, 0)

  require p >= 2, 0 <= step.known <= step.next, f.vanishes(step.from, p, step.known + slope_zeros)
  require divides(power(p, step.next + slope_zeros), value - error)

  claim divides(power(p, slope_zeros), error)

  fewer_factors(p, step.known + slope_zeros, slope_zeros, value)
  fewer_factors(p, step.next + slope_zeros, slope_zeros, value - error)
}

// The slope has no more factors of p once it's reduced, so what's left of it has an inverse.
proof fn slope_leaves_unit(
  f: Shifted,
  p: Int,
  slope_zeros: Int,
  from: Int,
  count: Int,
  slope: Int,
  unit: Int,
) {
  spec exact = f.taylor(from, 1, 0)

  require p >= 2, has_zeros(exact, p, slope_zeros), count >= 1
  require divides(power(p, count + slope_zeros), exact - slope)

  claim divides(power(p, slope_zeros), slope)
  claim if slope == unit * power(p, slope_zeros) { not divides(p, unit) }

  fewer_factors(p, count + slope_zeros, slope_zeros + 1, slope - exact)
  congruent_zeros(slope, exact, p, slope_zeros)
}

// A step that gains one digit, with nothing reduced.
spec fn Shifted.slow_step(self, p: Int, slope_zeros: Int, from: Int, known: Int) -> NewtonStep {
  error = divisibility.cofactor(power(p, slope_zeros), @taylor(from, 0, 0))
  slope = divisibility.cofactor(power(p, slope_zeros), @taylor(from, 1, 0))
  per_slope = inverses.inverse_of(slope, p, 1)
  NewtonStep { from, known, to: from - error * per_slope, next: known + 1, error, slope, per_slope }
}

// The root's lowest `count` digits, for a count that may be far more than code could work out.
spec fn Shifted.root_digits(self, disk: Disk, slope_zeros: Int, count: Int) -> Int {
  opaque

  decreases max(count - disk.known, 0)

  if count <= disk.known { return disk.center }
  @slow_step(disk.p, slope_zeros, @root_digits(disk, slope_zeros, count - 1), count - 1).to
}

proof fn hensels_lemma(f: Shifted, disk: Disk, slope_zeros: Int, count: Int) {
  spec p = disk.p
  spec root = f.root_digits(disk, slope_zeros, count)

  require f.isolates(disk, slope_zeros), count >= disk.known
  decreases count - disk.known

  claim disk.has(root) and f.vanishes(root, p, count + slope_zeros)

  if count == disk.known { return }
  hensels_lemma(f, disk, slope_zeros, count - 1)
  step = f.slow_step(p, slope_zeros, f.root_digits(disk, slope_zeros, count - 1), count - 1)
  recenter(f, disk, slope_zeros, step.from)
  fewer_factors(p, disk.known + slope_zeros, slope_zeros, f.taylor(step.from, 0, 0))
  if divides(p, step.slope) {
    factors_add(p, slope_zeros, power(p, slope_zeros), 1, step.slope)
  }

  inverses.inverse_inverts(step.slope, p, 1)
  step_meets_tangent(f, p, slope_zeros, step)
  from = Disk { center: step.from, p, known: step.known }
  step_gains_digits(f, disk, slope_zeros, from, Disk { center: step.to, p, known: count })
}

proof fn derivative_is_linear_term(f: Shifted, derivative: Shifted, x: Int, from: Int) {
  require derivative.is_derivative_of(f), from >= 0
  decreases max(f.size() - from, 0)
  claim derivative.taylor(x, 0, from) == f.taylor(x, 1, from) + from * f.taylor(x, 0, from + 1)

  if from < f.size() { derivative_is_linear_term(f, derivative, x, from + 1) }
}
