// Why splitting a polynomial modulo a prime loses no root. Nothing here runs.

part of roots_mod_prime

proof fn value_is_cleared(f: [Int], x: Int, from: Int) {
  decreases max(f.size - from, 0)
  claim value(f, x, from) == cleared(f, Ratio { top: x, bottom: 1 }, from, f.size)

  if from < f.size {
    value_is_cleared(f, x, from + 1)
    power_of_one(f.size - 1 - from)
  }
}

proof fn power_of_one(count: Int) {
  decreases max(count, 0)
  claim power(1, count) == 1

  if count > 0 { power_of_one(count - 1) }
}

proof fn constant_subtracts(f: [Int], exact: Int, constant: Int, rest: [Int], p: Int, x: Int) {
  require has_value(f, x, exact, p), has_value(rest, x, value(f, x, 0) - value([constant], x, 0), p)
  claim is_root(rest, x, p) == divides(p, exact - constant)
}

proof fn values_subtract(f: [Int], g: [Int], rest: [Int], p: Int, x: Int, from: Int) {
  spec end = max(max(f.size, g.size), rest.size)

  require p >= 1, from >= 0
  require every at in 0..end { divides(p, term(f, at) - term(g, at) - term(rest, at)) }
  decreases max(end - from, 0)

  claim divides(p, value(f, x, from) - value(g, x, from) - value(rest, x, from))

  if from >= end { return }
  values_subtract(f, g, rest, p, x, from + 1)
  higher = value(f, x, from + 1) - value(g, x, from + 1) - value(rest, x, from + 1)
  divides_sum(p, term(f, from) - term(g, from) - term(rest, from), higher * x)
}

proof fn product_has_value(f: [Int], g: [Int], reduced: [Int], p: Int, x: Int) {
  require p >= 1, reduced.size == f.size + g.size - 1
  require every at in 0..reduced.size { divides(p, convolution(f, g, at, 0) - reduced[at]) }
  claim has_value(reduced, x, value(f, x, 0) * value(g, x, 0), p)

  exact = polynomial_products.multiplied(f, g, 0)
  polynomial_products.values_multiply(f, g, Ratio { top: x, bottom: 1 }, 0)
  value_is_cleared(f, x, 0)
  values_subtract(exact, [], reduced, p, x, 0)
}

// Euler's criterion.
proof fn half_power_is_sign(n: Int, p: Int) {
  require is_prime(p)
  claim divides(p, n) or divides(p, power(n, p / 2) - 1) or divides(p, power(n, p / 2) + 1)

  if divides(p, n) { return }
  fermat.fermats_little_theorem(n, p)
  if p > 2 { fermat.square_root_of_one(n, p / 2, p) }
}

proof fn line_has_one_root(f: [Int], p: Int, per_slope: Int, root: Int, x: Int) {
  require is_prime(p), f.size == 2, is_trimmed(f, p), divides(p, power(f[1], p - 2) - per_slope)
  require 0 <= root < p, divides(p, (p - f[0]) * per_slope - root), 0 <= x < p
  claim if is_root(f, x, p) { x == root }

  if not is_root(f, x, p) { return }
  prove value(f, x, 0) == f[0] + x * f[1] by { unfold value(f, x, 0) 3 }
  fermat.fermats_little_theorem(f[1], p)
  prove divides(p, x - root)
}

proof fn value_of_rest(f: [Int], x: Int, count: Int, from: Int) {
  require 0 <= count <= f.size, from >= 0
  decreases max(f.size - count - from, 0)
  claim value(f[count..], x, from) == value(f, x, count + from)

  if count + from < f.size { value_of_rest(f, x, count, from + 1) }
}

proof fn low_zeros_add_no_root(f: [Int], p: Int, x: Int, count: Int) {
  require is_prime(p), 0 < x < p, is_root(f, x, p)
  require 0 <= count <= f.size, every at in 0..count { f[at] == 0 }
  decreases count
  claim divides(p, value(f, x, count)) and is_root(f[count..], x, p)

  value_of_rest(f, x, count, 0)
  if count > 0 {
    low_zeros_add_no_root(f, p, x, count - 1)
    valuation.euclids_lemma(p, x, value(f, x, count))
  }
}
