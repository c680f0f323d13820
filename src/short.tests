// A short number has a few digits and then only zeros. Those cost nothing, however many they are.

import ./bounds { Bounds }
import ./fraction { Fraction }
import ./number { Number }
import ./polynomial { Polynomial }
import ./prime { Prime }
import ./samples { far_one, far_place }

test "a whole fraction is converted and recovered at any precision" {
  number = Number.from_fraction(Fraction(98, 1), Prime(7), far_place)
  expect number == Number.from_int(98, Prime(7), far_place)
  expect number.recover(Bounds(100, 100)) == Fraction(98, 1)
  expect number.recover(Bounds(10, 10)) fails :no_fraction
}

test "1 is its own reciprocal at any precision" {
  one = far_one()
  expect one.precision == far_place + 2
  expect one.reciprocal() == one and one.pow(-2) == one and one.pow(Int.min_value()) == one
}

test "1 is its own square root at any precision" {
  expect far_one().sqrt() == far_one()
  expect Number.from_int(1, Prime(2), far_place).sqrt()
    == Number.from_int(1, Prime(2), far_place - 1)
}

test "the seed 1 is judged at any precision" {
  expect "{Polynomial([-1, 0, 1]).lift_root(far_one(), 5)}" == "1 + O(7^5)"
  expect Polynomial([-8, 0, 1]).lift_root(far_one(), 5) fails :no_root
  expect Polynomial([1, -2, 1]).lift_root(far_one(), 5) fails :not_isolated
}
