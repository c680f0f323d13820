// How an integer can stand for a fraction's digits once they're moved up to the units, for claims
// and proofs. Nothing here runs.

import big { power }
import ./divisibility { divides }
import ./inverses { inverse_inverts, inverse_of }
import ./ratio { Ratio, agree, agreement_chains, agreement_weakens, scaled }
import ./valuation { is_prime, order, unit_part }

// The `count` digits of a fraction from place -shift on, with none below them.
pub spec data Window { p: Int, shift: Int, count: Int }

// Whether the fraction's digits in the window are the lowest digits of n.
pub spec fn Window.shows(self, exact: Ratio, n: Int) -> Bool {
  @count >= 0 and agree(exact, scaled(n, @p, -@shift), @p, @count - @shift)
}

pub proof fn nothing_below(window: Window, exact: Ratio, n: Int) {
  spec p = window.p

  require window.shows(exact, n)

  claim is_prime(p)
    and exact.is_zero_below(p, -window.shift)
    and scaled(n, p, -window.shift).is_zero_below(p, -window.shift)

  ratio.start_of_scaled(n, p, -window.shift)
  ratio.agreement_keeps_zeros(exact, scaled(n, p, -window.shift), p, -window.shift, -window.shift)
}

pub proof fn shows_sum(window: Window, a: Ratio, m: Int, b: Ratio, n: Int) {
  require window.shows(a, m), window.shows(b, n)
  claim window.shows(a.plus(b), m + n)

  (p, start, end) = (window.p, -window.shift, window.count - window.shift)
  ratio.sums_agree(a, scaled(m, p, start), b, scaled(n, p, start), p, end)
  agreement_chains(
    a.plus(b),
    scaled(m, p, start).plus(scaled(n, p, start)),
    scaled(m + n, p, start),
    p,
    end,
  )
}

pub proof fn shows_product(window: Window, a: Ratio, m: Int, shift: Int, b: Ratio, n: Int) {
  require window.shows(a, m), Window { ..window, shift }.shows(b, n)
  claim Window { ..window, shift: window.shift + shift }.shows(a.times(b), m * n)

  (p, end) = (window.p, window.count - window.shift - shift)
  (x, y) = (scaled(m, p, -window.shift), scaled(n, p, -shift))
  nothing_below(window, a, m)
  ratio.products_agree(a, x, b, p, window.count - window.shift, -shift)
  ratio.products_agree(b, y, x, p, window.count - shift, -window.shift)
  agreement_chains(a.times(b), x.times(b), x.times(y), p, end)
  ratio.product_of_scaled(m, -window.shift, n, -shift, p, end)
}

proof fn scaled_agree_if_congruent(window: Window, m: Int, n: Int) {
  spec p = window.p

  require is_prime(p), window.count >= 0

  claim window.shows(scaled(m, p, -window.shift), n) == divides(power(p, window.count), m - n)

  zeros = max(window.shift, -window.shift)
  valuation.order_of_power(p, zeros)
  valuation.order_of_product(p, m - n, power(p, zeros))
  valuation.power_divides_by_order(p, m - n, window.count)
}

// The integers that show a fraction's digits are those with the same `count` lowest digits.
pub proof fn shown_by_congruent(window: Window, exact: Ratio, m: Int, n: Int) {
  require window.shows(exact, m)
  claim window.shows(exact, n) == divides(power(window.p, window.count), m - n)

  (p, end) = (window.p, window.count - window.shift)
  (x, y) = (scaled(m, p, -window.shift), scaled(n, p, -window.shift))
  agreement_weakens(exact, x, p, end, end)
  scaled_agree_if_congruent(window, m, n)
  if agree(exact, y, p, end) { agreement_chains(x, exact, y, p, end) }
}

pub proof fn shown_as_zero(window: Window, exact: Ratio, n: Int) {
  require window.shows(exact, n)
  claim exact.is_zero_below(window.p, window.count - window.shift)
    == divides(power(window.p, window.count), n)

  (p, end) = (window.p, window.count - window.shift)
  zero = scaled(0, p, -window.shift)
  shown_by_congruent(window, exact, n, 0)
  if exact.is_zero_below(p, end) { ratio.zeros_agree(exact, zero, p, end) }
  if agree(exact, zero, p, end) { ratio.agreement_keeps_zeros(exact, zero, p, end, end) }
}

// An integer that shows the fraction's digits.
pub spec fn Window.digits_of(self, exact: Ratio) -> Int {
  opaque

  if exact.top == 0 { return 0 }
  zeros = order(@p, exact.top) - order(@p, exact.bottom) + @shift
  unit_part(@p, exact.top) * inverse_of(unit_part(@p, exact.bottom), @p, @count - zeros)
    * power(@p, zeros)
}

pub proof fn digits_are_shown(window: Window, exact: Ratio) {
  spec p = window.p

  require is_prime(p), window.count >= 0, exact.is_zero_below(p, -window.shift)

  claim window.shows(exact, window.digits_of(exact))

  if exact.top == 0 { return }
  end = window.count - window.shift
  start = order(p, exact.top) - order(p, exact.bottom)
  (top, bottom) = (unit_part(p, exact.top), unit_part(p, exact.bottom))
  valuation.splits_by_order(p, exact.top)
  per_bottom = inverse_of(bottom, p, end - start)
  inverse_inverts(bottom, p, end - start)
  ratio.fraction_agrees(
    exact,
    p,
    top,
    order(p, exact.top),
    bottom,
    order(p, exact.bottom),
    top * per_bottom,
    end,
  )

  shown = scaled(window.digits_of(exact), p, -window.shift)
  ratio.rescaling_agrees(top * per_bottom, p, -window.shift, start, end)
  agreement_weakens(shown, scaled(top * per_bottom, p, start), p, end, end)
  agreement_chains(exact, scaled(top * per_bottom, p, start), shown, p, end)
}
