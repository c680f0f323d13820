// Times the listing of roots for polynomials that are hard in different ways, and checks each list.

import big { Integer }
import padic { Number, Polynomial, Prime, Root }
import random
import /test/polynomials { line, product_of, reversed, whole }

const bases = [2, 3, 7, 101, 2_147_483_647, 9_223_372_036_854_775_783]

// Draws coefficients with about this many decimal digits.
fn drawn(edit rng: random.Rng, degree: Int, digits: Int) -> Polynomial {
  var terms = List.filled(degree + 1, whole(0))
  for edit term in terms {
    for _ in 0..digits { term = term.mul_int(10).add_int(rng.below(19) - 9) }
  }

  Polynomial.from_integers(terms)
}

// Returns the highest power of the prime with at most this many decimal digits.
fn power_within(prime: Prime, digits: Int) -> Integer {
  var power = whole(1)
  while power.mul_int(prime.value).decimal().size <= digits { power = power.mul_int(prime.value) }

  power
}

// Returns (x - center)^100 - (x - center - gap)^count, after Mignotte. It has `count` roots that
// share 100/count times as many digits as the gap has zeros.
fn clustered(center: Int, gap: Integer, count: Int) -> Polynomial {
  var terms = copy product_of(List.filled(100, Polynomial([-center, 1]))).coefficients
  close = product_of(List.filled(count, line(gap.add_int(center).neg(), whole(1))))
  for at, term in close.coefficients { terms[at] = terms[at].sub(term) }

  Polynomial.from_integers(terms)
}

fn time(name: Str, f: Polynomial, prime: Prime, precision: Int, is_right: fn([Root]) -> Bool) {
  began = Clock.monotonic()
  roots = f.roots(prime, precision)
  Console.print("  {name.pad_end(26)}{Clock.monotonic() - began}")
  if not is_right(roots) { panic("wrong roots for: {name}") }
}

fn fraction_count(roots: [Root]) -> Int { roots.count(root => root.fraction is not none) }

fn time_degree_100(prime: Prime) {
  var rng = random.new(1)
  time("drawn", drawn(edit rng, 100, 200), prime, 20, roots => fraction_count(roots) == 0)

  half = product_of([drawn(edit rng, 49, 50), drawn(edit rng, 1, 49)])
  time("squared", product_of([half, half]), prime, 20, roots => {
    fraction_count(roots) == 1 and roots.all(root => root.multiplicity == 2)
  })

  counted = List.filled_by(100, at => Polynomial([-at - 1, 1]))
  time("1 to 100", product_of(counted), prime, 20, roots => fraction_count(roots) == 100)
  time(
    "1 to 1/100",
    reversed(product_of(counted)),
    prime,
    20,
    roots => fraction_count(roots) == 100,
  )
  time("one root 100 times", product_of(List.filled(100, counted[98])), prime, 20, roots => {
    roots is [root] and root.multiplicity == 100
  })

  deep = product_of([line(whole(1), power_within(prime, 190)), drawn(edit rng, 99, 9)])
  time("a deep denominator", deep, prime, 20, roots => fraction_count(roots) == 1)

  for count in [2, 10] {
    gap = power_within(prime, 200 / count)
    time("{count} close roots", clustered(1, gap, count), prime, 20, roots => roots.size >= 2)
    time(
      "{count} close and deep roots",
      reversed(clustered(0, gap, count)),
      prime,
      20,
      roots => roots.size >= 2,
    )
  }
}

fn main() {
  for base in bases {
    Console.print("Base {base}")
    prime = Prime(base)
    time_degree_100(prime)

    neighbor = line(whole(base).pow(1000).add_int(1), whole(5))
    cubic = product_of([Polynomial([1, 5]), neighbor, Polynomial([-2, 1])])
    time("1,000 shared digits", cubic, prime, 20, roots => fraction_count(roots) == 3)
  }

  Console.print("Base 7")
  time("a million digits", Polynomial([-2, 0, 1]), Prime(7), 1_000_000, roots => {
    two = Number.from_int(2, roots[0].value.prime, 1_000_000)
    roots.size == 2 and roots.all(root => (root.value.pow(2) == two) catch _ { false })
  })
}
