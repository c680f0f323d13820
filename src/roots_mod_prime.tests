import ./samples { PrimeChoice, chosen_prime }

fn searched_digits(f: [Int], p: Int) -> List<Int> {
  var digits = List<Int>()
  for digit in 0..p {
    var value = 0
    for coefficient in reverse f { value = (value * digit + coefficient) % p }
    if value == 0 { digits.push(digit) }
  }

  digits
}

test "every small polynomial has the root digits that a search finds" {
  (p, size) = each((2, 8), (3, 6), (5, 4), (7, 4))
  for code in 1..p.pow(size) {
    var f = List<Int>(), rest = code
    while rest > 0 {
      f.push(rest % p)
      rest /= p
    }

    expect roots_mod_prime(f, Prime(p)) == searched_digits(f, p)
  }
}

test "every digit is a root of x^p - x" {
  p = each(2, 3, 5, 101)
  f = [0, p - 1] + List.filled(p - 2, 0) + [1]
  expect roots_mod_prime(f, Prime(p)) == List.filled_by(p, digit => digit)
}

test "each root of a product of lines is found once, in any base" (
  choice: PrimeChoice,
  drawn: [Int; 8],
) {
  prime = chosen_prime(choice)
  p = prime.value
  roots = drawn.map(n => n.floor_mod(p))
  var f: List<Int> = [p - 1]
  for root in roots { f = product(f, [(p - root) % p, 1], p) }

  expect roots_mod_prime(f, prime) == Set.of(roots).keys().sorted()
}

test "a factor with no roots adds none, in a large base" {
  p = (1 << 61) - 1
  expect roots_mod_prime([1, 0, 1], Prime(p)) == []
  expect roots_mod_prime(product([1, 0, 1], [p - 2, 0, 1], p), Prime(p)) == [1 << 31, p - (1 << 31)]
}
