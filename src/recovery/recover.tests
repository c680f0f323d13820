import ../samples { PrimeChoice, Sample, chosen_prime, far_place, five_adic }

expect five_adic(-22, 7, 4).recover(Bounds(22, 7)) == Fraction(-22, 7)
expect five_adic(-22, 7, 3).recover(Bounds(22, 7)) fails :too_few_digits(1)
expect five_adic(-22, 7, 9).recover(Bounds(21, 7)) fails :no_fraction
expect five_adic(-22, 7, 9).recover(Bounds(22, 6)) fails :no_fraction
expect five_adic(0, 1, 4).recover(Bounds(22, 7)) == Fraction(0, 1)
expect five_adic(0, 1, -9).recover(Bounds(22, 7)) fails :too_few_digits(13)

test "a refusal says how many digits are missing" {
  expect five_adic(-22, 7, 3).recover(Bounds(22, 7)) fails problem
    and "{problem}" == "these bounds need 1 more digit"
}

test "a value beyond the bounds may match a fraction by chance, until it has another digit" {
  expect Number.from_int(1201, Prime(7), 4).recover(Bounds(10, 10)) == Fraction(1, 2)
  expect Number.from_int(1201, Prime(7), 5).recover(Bounds(10, 10)) fails problem
    and "{problem}" == "no fraction within the bounds has these digits"
}

test "a power of the prime that's too large to write out matches nothing" {
  number = five_adic(5, 1, 4).pow(each(1, -1) * far_place)
  expect number.recover(Bounds(1000, 1000)) fails :no_fraction
}

test "a fraction of any size comes back once the missing digits are added" (
  choice: PrimeChoice,
  top: Integer,
  bottom: Integer,
  precision: i8,
) {
  prime = chosen_prime(choice)
  fraction = Fraction.from_integers(top, bottom.abs().add_int(1))
  bounds = Bounds.from_integers(top.abs().add_int(1), fraction.denominator)
  planned = Number.from_fraction(fraction, prime, bounds.digits_needed(prime))
  expect planned.recover(bounds) == fraction

  recovered = Number.from_fraction(fraction, prime, precision)
      .recover(bounds) catch :too_few_digits(missing) {
    Number.from_fraction(fraction, prime, missing + precision).recover(bounds)
  }

  expect recovered == fraction
}

// Converts every fraction within the bounds, and groups them by the series that they give.
fn fractions_by_series(
  prime: Prime,
  precision: Int,
  top: Int,
  bottom: Int,
) -> Map<Text, List<Fraction>> {
  var groups = Map<Text, List<Fraction>>()
  for numerator in -top..=top {
    for denominator in 1..=bottom {
      if numerator.gcd(denominator) != 1 { continue }
      fraction = Fraction(numerator, denominator)
      groups.get_or_insert("{Number.from_fraction(fraction, prime, precision)}", []).push(fraction)
    }
  }

  groups
}

test "every number with few digits recovers what a search of all fractions finds" {
  (base, most) = each((2, 9), (3, 5), (5, 3))
  (top, bottom) = each((1, 1), (4, 1), (1, 9), (3, 4), (6, 10), (13, 9), (30, 2))
  prime = Prime(base)
  bounds = Bounds(top, bottom)
  for precision in -2..=most {
    groups = fractions_by_series(prime, precision, top, bottom)
    for scaled in 0..base.pow(precision + 2) {
      number = Number.from_fraction(Fraction(scaled, base * base), prime, precision)
      matching = groups.get("{number}") else []
      fraction = number.recover(bounds) catch problem {
        match problem {
          :no_fraction => expect matching.is_empty()
          :too_few_digits(_) =>
            expect base.pow(max(precision, number.digit_count())) <= 2 * top * bottom
        }

        continue
      }

      expect matching == [fraction]
    }
  }
}

test "the count of missing digits is the fewest that would do" (
  choice: PrimeChoice,
  sample: Sample,
  top: u32,
  bottom: u32,
) {
  prime = chosen_prime(choice)
  bounds = Bounds(Int(top) + 1, Int(bottom) + 1)
  missing = digits_missing(sample.number(prime), bounds)
  for extra in 0..=missing {
    longer = Number.from_fraction(sample.exact(prime), prime, sample.precision + extra)

    // A digit that turns up at a negative place counts for more, since it shows the denominator.
    if sample.number(prime).may_be_zero() and longer.valuation() is some(place) and place < 0 {
      expect digits_missing(longer, bounds) <= missing - extra
    } else {
      expect digits_missing(longer, bounds) == missing - extra
    }
  }
}

fn digits_missing(number: Number, bounds: Bounds) -> Int {
  _ = number.recover(bounds) catch problem {
    return if problem is :too_few_digits(missing) { missing } else { 0 }
  }

  0
}
