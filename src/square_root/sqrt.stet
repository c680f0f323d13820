// The square root of a number.

part of number

pub type SquareRootError =
  // No p-adic number with the known digits has a square root.
  | no_square_root
  // Some of the numbers with the known digits have one and some haven't.
  | too_few_digits

pub SquareRootError is Shown {
  fn text(self) -> Text {
    match self {
      :no_square_root => "the number has no p-adic square root"
      :too_few_digits => "too few digits are known to tell whether the number has a square root"
    }
  }
}

pub spec fn Number.nears_square_root_of(self, a: Ratio, depth: Int) -> Bool {
  any r: Ratio { @matches(r) and agree(r.times(r), a, @prime.value, depth) }
}

// Whether a p-adic square root of `a` has the known digits. That's so exactly if the fractions that
// have them give squares as near to `a` as you like.
pub spec fn Number.begins_square_root_of(self, a: Ratio) -> Bool {
  every depth: Whole { @nears_square_root_of(a, depth.value) }
}

// Returns the square root that a list of roots would put first. Negate it for the other. It starts
// at half this number's start, and has as many digits, or one fewer in base 2.
pub fn Number.sqrt(self) -> Number fails SquareRootError {
  spec p = @prime.value
  spec is_short_one = p == 2 and @start % 2 == 0 and @digit_count() < 3 and @unit.value() == 1

  claim (fails :too_few_digits) == (@may_be_zero() or is_short_one)
  claim if succeeds { result.prime == @prime and 2 * result.start == @start }
  claim if succeeds { result.digit_count() == @digit_count() - lost_digits(p) }
  claim if succeeds { precedes_negation(result.unit.value(), p) }
  claim if succeeds { @matches(result.known().times(result.known())) }

  // Whatever the unknown digits are, there's a true square root that has the result's digits.
  claim every a: Ratio {
    if succeeds and @matches(a) { result.begins_square_root_of(a) }
  }

  // A root is seldom a fraction, but those near one have squares with the same known digits. So
  // these two cover every p-adic root. None is denied, and each has the digits of ±result.
  claim every r: Ratio {
    if fails :no_square_root { not @matches(r.times(r)) }
  }

  claim every r: Ratio {
    if succeeds and @matches(r.times(r)) { result.matches(r) or result.matches(r.negated()) }
  }

  if @may_be_zero() { fail :too_few_digits }
  proof squares_have_integer_roots(self)
  if @start % 2 != 0 { fail :no_square_root }

  // In base 2, a square's digits begin with 1, 0, 0.
  if @prime.value == 2 and @digit_count() < 3 {
    proof modular_squares.short_square_is_one(@unit.value(), @digit_count())
    fail if @unit.to_int() == 1 { :too_few_digits } else { :no_square_root }
  }

  // (r + 2^n)^2 has the same n + 1 lowest digits as r^2, so those settle only n digits of r.
  count = if @prime.value == 2 { @digit_count() - 1 } else { @digit_count() }
  proof modular_squares.more_digits_give_no_root(@unit.value(), p, @digit_count())
  unit = unit_square_root(@unit, @prime, count) else fail :no_square_root

  // With over 10^16 digits, the precision may be out of range, and then this panics.
  root = Number.from_scaled(unit, @start / 2, @prime, @start / 2 + count)
  proof modular_squares.root_is_unit(unit.value(), @unit.value(), p, @digit_count())
  proof reduced_root_is_root(self, unit.value(), root)
  proof root_squares_back(self, root)
  prove every r: Ratio {
    if @matches(r.times(r)) { root.matches(r) or root.matches(r.negated()) }
  } by {
    root_has_known_digits(self, root, r)
  }

  prove every a: Ratio {
    if @matches(a) { root.begins_square_root_of(a) }
  } by {
    prove every depth: Whole { root.nears_square_root_of(a, depth.value) } by {
      root_goes_on(self, root, a, depth.value)
    }
  }

  root
}
