// Why a square root of a number's unit gives a square root of the number. Nothing here runs.

part of number

// The places of the known digits.
spec fn Number.window(self) -> Window {
  Window { p: @prime.value, shift: -@start, count: @precision - @start }
}

// As many places, from where a square root starts.
spec fn Number.root_window(self) -> Window { Window { ..@window(), shift: -(@start / 2) } }

spec fn Number.is_square_of_integer(self, n: Int) -> Bool {
  @start % 2 == 0 and squares_to(n, @unit.value(), @prime.value, @precision - @start)
}

// Whether `root` has the places of a square root, and its unit squares to this number's.
spec fn Number.has_root_unit(self, root: Number) -> Bool {
  @is_square_of_integer(root.unit.value())
    and @precision - @start >= deciding_digits(@prime.value)
    and root.prime == @prime
    and root.start == @start / 2
    and root.precision - root.start == @precision - @start - lost_digits(@prime.value)
}

proof fn square_has_integer_root(x: Number, r: Ratio) {
  spec n = x.root_window().digits_of(r)

  require x.start < x.precision, x.matches(r.times(r))

  claim x.root_window().shows(r, n) and x.is_square_of_integer(n)

  p = x.prime.value
  start_is_exact(r.times(r), x)
  valuation.order_of_product(p, r.top, r.top)
  valuation.order_of_product(p, r.bottom, r.bottom)
  digit_windows.digits_are_shown(x.root_window(), r)
  digit_windows.shows_product(x.root_window(), r, n, -(x.start / 2), r, n)
  digit_windows.shown_by_congruent(x.window(), r.times(r), n * n, x.unit.value())
}

proof fn squares_have_integer_roots(x: Number) {
  require x.start < x.precision
  claim every r: Ratio {
    if x.matches(r.times(r)) {
      x.start % 2 == 0
        and not has_no_square_root(x.unit.value(), x.prime.value, x.precision - x.start)
    }
  } by {
    square_has_integer_root(x, r)
  }
}

// Dropping the digits that aren't settled changes neither the square nor which root it is.
proof fn reduced_root_is_root(x: Number, n: Int, root: Number) {
  spec p = x.prime.value
  spec count = x.precision - x.start

  require x.is_square_of_integer(n), precedes_negation(n, p), count >= deciding_digits(p)
  require root.prime == x.prime, root.start == x.start / 2, root.matches(scaled(n, p, root.start))
  require root.precision - root.start == count - lost_digits(p)

  claim x.has_root_unit(root) and precedes_negation(root.unit.value(), p)

  exact = scaled(n, p, root.start)
  digit_windows.shown_by_congruent(root.window(), exact, root.unit.value(), n)
  modular_squares.congruent_keeps_order(root.unit.value(), n, p, count - lost_digits(p))
  modular_squares.congruent_keeps_square(root.unit.value(), n, x.unit.value(), p, count)
}

proof fn root_squares_back(x: Number, root: Number) {
  require x.has_root_unit(root)
  claim x.matches(root.known().times(root.known()))

  (p, n) = (x.prime.value, root.unit.value())
  ratio.product_of_scaled(n, root.start, n, root.start, p, x.precision)
  ratio.congruent_scaled_agree(n * n, x.unit.value(), p, x.start, x.precision)
  matches_through(x, root.known().times(root.known()), scaled(n * n, p, x.start))
}

proof fn root_has_known_digits(x: Number, root: Number, r: Ratio) {
  require x.has_root_unit(root), x.matches(r.times(r))
  claim root.matches(r) or root.matches(r.negated())

  (p, unit) = (x.prime.value, root.unit.value())
  n = x.root_window().digits_of(r)
  square_has_integer_root(x, r)
  modular_squares.roots_differ_by_sign(n, unit, x.unit.value(), p, x.precision - x.start)
  shown = scaled(n, p, root.start)
  ratio.agreement_weakens(r, shown, p, root.start + x.precision - x.start, root.precision)
  digit_windows.shown_by_congruent(root.window(), r, n, unit)
  digit_windows.shown_by_congruent(root.window(), r.negated(), -n, unit)
}

proof fn root_goes_on(x: Number, root: Number, a: Ratio, depth: Int) {
  require x.has_root_unit(root), x.matches(a)
  claim root.nears_square_root_of(a, depth)

  // The unit has the digits of `a` as far as the depth, and begins with the known ones.
  (p, known) = (x.prime.value, x.precision - x.start)
  count = max(depth - x.start, known)
  deep = Window { ..x.window(), count }
  unit = deep.digits_of(a)
  start_is_exact(a, x)
  digit_windows.digits_are_shown(deep, a)
  digit_windows.shown_by_congruent(x.window(), a, x.unit.value(), unit)
  rough = root.unit.value()
  divisibility.divides_sum(power(p, known), rough * rough - x.unit.value(), x.unit.value() - unit)

  n = modular_squares.longer_root(rough, unit, p, known, count)
  modular_squares.longer_root_squares(rough, unit, p, known, count)
  r = scaled(n, p, root.start)
  ratio.congruent_scaled_agree(n, rough, p, root.start, root.precision)

  end = x.start + count
  ratio.product_of_scaled(n, root.start, n, root.start, p, end)
  divisibility.divides_product(power(p, count), n * n - unit, -1)
  digit_windows.shown_by_congruent(deep, a, unit, n * n)
  ratio.agreement_weakens(a, scaled(n * n, p, x.start), p, end, end)
  ratio.agreement_chains(r.times(r), scaled(n * n, p, x.start), a, p, end)
}
