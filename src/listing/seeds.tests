import ../fraction { Fraction }
import ../samples { PrimeChoice, Sample, chosen_prime, exact_sum, exact_term, has_digits_of }
import /test/polynomials { line_through, product_of }

fn seed_texts(coefficients: [Int], base: Int) -> List<Text> {
  Polynomial(coefficients).seeds(Prime(base)).map(seed => "{seed}")
}

test "a seed ends where its root parts from the others" {
  expect seed_texts([-2, 0, 1], 7) == ["3 + O(7^1)", "4 + O(7^1)"]
  expect seed_texts([-17, 0, 1], 2) == ["1 + O(2^2)", "1 + 2 + O(2^2)"]
  expect seed_texts([2, -15, 7], 7) == ["2 + O(7^1)", "7^-1 + O(7^0)"]
}

test "roots in an extension get no seed, and no seed fits them" {
  expect seed_texts([-5, 0, 1], 2) == []
  expect seed_texts([-1, 0, 7], 7) == []
  expect seed_texts([0, -125, 0, 1], 5) == ["O(5^2)"]
}

fn expect_one_seed_each(drawn: [Fraction], prime: Prime) {
  var roots = List<Fraction>()
  for root in drawn { roots.push_unique(root) }

  f = product_of(roots.map(line_through))
  seeds = f.seeds(prime)
  expect seeds.size == roots.size
  for root in roots {
    matching = seeds.filter(seed => has_digits_of(seed, root))
    expect matching.size == 1 and has_digits_of(f.lift_root(matching[0], 40), root)
  }
}

test "each root has one seed, which lifts to it" (choice: PrimeChoice, samples: [Sample; 5]) {
  prime = chosen_prime(choice)
  expect_one_seed_each(samples.map(sample => sample.exact(prime)), prime)
}

test "skipping a run of shared digits loses no root, wherever each one leaves it" (
  sample: Sample,
  exits: [(i8, u8); 4],
) {
  // A mean is less like its roots if the prime divides their count, as 2 and 3 can.
  for base in [2, 3, 7] {
    prime = Prime(base)
    gaps = exits.map(((multiple, place)) => exact_term(multiple, prime, place))
    expect_one_seed_each(gaps.map(gap => exact_sum(sample.exact(prime), gap)), prime)
  }
}
