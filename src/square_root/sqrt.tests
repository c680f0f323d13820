import ../polynomial { Polynomial }
import ../samples {
  FarDistance, PrimeChoice, Sample, chosen_prime, far_place, has_digits_of, in_base, moved,
}

test "a square root may have none itself, while its negation has" {
  root = in_base(7, 2, 1, 4).sqrt()
  expect "{root}" == "3 + 7 + 2*7^2 + 6*7^3 + O(7^4)"
  expect root.sqrt() fails :no_square_root
  expect "{root.neg().sqrt()}" == "2 + 3*7 + 2*7^2 + O(7^4)"
}

expect "{in_base(5, -1, 1, 5).sqrt()}" == "2 + 5 + 2*5^2 + 5^3 + 3*5^4 + O(5^5)"
expect "{in_base(7, 98, 1, 5).sqrt()}" == "3*7 + 7^2 + 2*7^3 + O(7^4)"
expect "{in_base(7, 2, 49, 1).sqrt()}" == "3*7^-1 + 1 + 2*7 + O(7^2)"
expect "{in_base(7, 4, 1, 1).sqrt()}" == "2 + O(7^1)"

test "the first root of a fraction may be the negative one" {
  root = in_base(7, 25, 9, 8).sqrt()
  expect root.precision == 8 and root.recover(Bounds(10, 10)) == Fraction(-5, 3)
}

expect in_base(7, 3, 1, 4).sqrt() fails :no_square_root
expect in_base(7, 7, 1, 4).sqrt() fails :no_square_root
expect in_base(7, 2, 7, 4).sqrt() fails :no_square_root

test "a number that may be zero has too few digits, at any precision" {
  expect in_base(7, 49, 1, 2).sqrt() fails :too_few_digits
  precision = each(4, 3, 0, -1, max_place, -max_place)
  expect in_base(each(2, 7), 0, 1, precision).sqrt() fails :too_few_digits
}

test "a large prime's digits aren't tried one by one" {
  mersenne = (1 << 61) - 1
  expect in_base(mersenne, 2, 1, 1).sqrt().digits() == [2_147_483_648]
  expect in_base(mersenne, -1, 1, 1).sqrt() fails :no_square_root
  expect in_base(998_244_353, -1, 1, 1).sqrt().digits() == [86_583_718]
}

test "in base 2, a square root leaves out the digit that isn't settled" {
  expect in_base(2, 1, 1, 3) == in_base(2, 9, 1, 3)
  expect "{in_base(2, 1, 1, 3).sqrt()}" == "1 + O(2^2)"
  expect "{in_base(2, 1, 1, 4).sqrt()}" == "1 + O(2^3)"
  expect "{in_base(2, 9, 1, 4).sqrt()}" == "1 + 2^2 + O(2^3)"
  expect "{in_base(2, 17, 4, 5).sqrt()}" == "2^-1 + 2^2 + 2^4 + O(2^5)"
}

test "in base 2, it takes three digits to be sure of a square root" {
  expect in_base(2, 1, 1, 1).sqrt() fails :too_few_digits
  expect in_base(2, 5, 1, 2).sqrt() fails :too_few_digits
  expect in_base(2, 5, 1, 3).sqrt() fails :no_square_root
  expect in_base(2, 3, 1, 2).sqrt() fails :no_square_root
  expect in_base(2, 2, 1, 2).sqrt() fails :no_square_root
}

// A slow model. It lists the square roots of each number that has these digits and then any
// three more, and keeps the first of each.
fn first_roots(unit: Int, start: Int, count: Int, prime: Prime) -> List<Number?> {
  p = prime.value
  List.filled_by(p.pow(3), unknown => {
    top = (unit + unknown * p.pow(count)) * p.pow(max(start, 0))
    roots = Polynomial([-top, 0, p.pow(max(-start, 0))]).roots(prime, 20) catch _ {
      panic("the polynomial isn't zero")
    }

    roots.first()?.value
  })
}

test "a number with few digits gets just what holds for every value of its unknown digits" {
  (base, longest) = each((2, 7), (3, 3), (5, 1))
  (prime, start) = (Prime(base), each(-2..=2))
  for count in 0..=longest {
    for unit in 0..base.pow(count) {
      if count > 0 and unit % base == 0 { continue }
      number = moved(Number.from_int(unit, prime, count), start)
      roots = first_roots(unit, start, count, prime)
      if roots.all(root => root is none) {
        expect number.sqrt() fails :no_square_root
      } else if roots.any(root => root is none) {
        expect number.sqrt() fails :too_few_digits
      } else {
        answer = number.sqrt()
        expect roots.all(root => root?.truncate(answer.precision) == answer)
        expect roots.any(root => root?.digit(answer.precision) != roots[0]?.digit(answer.precision))
      }
    }
  }
}

test "a square has a root, which gives it back" (choice: PrimeChoice, sample: Sample) {
  prime = chosen_prime(choice)
  exact = sample.exact(prime)
  square = sample.number(prime).pow(2)
  if square.digit_count() < if prime.value == 2 { 3 } else { 1 } {
    expect square.sqrt() fails :too_few_digits
    return
  }

  root = square.sqrt()
  expect has_digits_of(root, exact) or has_digits_of(root.neg(), exact)
  expect root.digits() < root.neg().digits()
  expect root.mul(root).sub(square).may_be_zero()
}

test "a square root comes at once, however far the number is from the units" {
  seven = in_base(7, 7, 1, 3)
  expect "{seven.pow(far_place).sqrt()}" == "7^500000000000000 + O(7^500000000000002)"
  expect seven.pow(-max_place).sqrt() == seven.pow(-max_place / 2)
  expect seven.pow(max_place - 2).sqrt() == seven.pow(max_place / 2 - 1)
  expect seven.pow(1 - max_place).sqrt() fails :no_square_root
}

test "a square root has the same digits however far they are from the units" (
  choice: PrimeChoice,
  sample: Sample,
  distance: FarDistance,
) {
  square = sample.number(chosen_prime(choice)).pow(2)
  if square.digit_count() < 3 { return }
  for half in [-distance / 2, distance / 2] {
    expect moved(square, 2 * half).sqrt() == moved(square.sqrt(), half)
    expect moved(square, 2 * half + 1).sqrt() fails :no_square_root
  }
}

test "the two refusals are worded differently" {
  expect "{SquareRootError.no_square_root}" == "the number has no p-adic square root"
  expect "{SquareRootError.too_few_digits}"
    == "too few digits are known to tell whether the number has a square root"
}
