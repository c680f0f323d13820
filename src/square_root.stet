// The square root of a number.

part of number

pub type SquareRootError =
  // No p-adic number with the known digits has a square root.
  | no_square_root
  // Some of the numbers with the known digits have one and some haven't.
  | too_few_digits

pub SquareRootError is Shown {
  fn text(self) -> Text {
    match self {
      :no_square_root => "the number has no p-adic square root"
      :too_few_digits => "too few digits are known to tell whether the number has a square root"
    }
  }
}

// Returns the square root that a list of roots would put first. Negate it for the other. It starts
// at half this number's start, and has as many digits, or one fewer in base 2.
pub fn Number.sqrt(self) -> Number fails SquareRootError {
  if @may_be_zero() { fail :too_few_digits }
  if @start % 2 != 0 { fail :no_square_root }

  // In base 2, a square's digits begin with 1, 0, 0.
  if @prime.value == 2 and @digit_count() < 3 {
    fail if @unit.to_int() == 1 { :too_few_digits } else { :no_square_root }
  }

  // (r + 2^n)^2 has the same n + 1 lowest digits as r^2, so those settle only n digits of r.
  count = if @prime.value == 2 { @digit_count() - 1 } else { @digit_count() }
  unit = unit_square_root(@unit, @prime, count) else fail :no_square_root

  // The precision could be out of range only for over 10^16 digits, which no memory holds.
  Number.from_scaled(unit, @start / 2, @prime, @start / 2 + count)
}
