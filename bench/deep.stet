// Times the listing of roots that have many factors of p in their denominators, at the given
// degree. Each has to keep up with that of the reversed polynomial, whose roots are the
// reciprocals.

import big
import padic { Polynomial, Prime, Root }
import random
import tasks
import /test/polynomials { line, product_of, reversed, whole }

const bases = [2, 7, 101, 9_223_372_036_854_775_783]
const max_memory = 200_000_000

// A time can be off by this much on a busy machine.
const noise = 20ms

data Listing { roots: List<Root>, time: Duration }

fn list(f: Polynomial, prime: Prime) -> Listing {
  began = Clock.monotonic()
  roots = tasks.isolated(limits: tasks.Limits { memory: max_memory }, () => f.roots(prime, 20))
  Listing { roots, time: Clock.monotonic() - began }
}

// Returns the roots, once they've come in at most three times as long as those of the reverse.
fn race(name: Str, f: Polynomial, prime: Prime) -> List<Root> {
  for _ in 0..3 {
    backward = list(reversed(f), prime)
    forward = list(f, prime)
    Console.print("  {name.pad_end(22)}{forward.time}, and {backward.time} in reverse")
    if forward.roots.size != backward.roots.size { panic("wrong roots for: {name}") }
    if forward.time <= backward.time * 3 + noise { return forward.roots }
  }

  panic("too slow in three tries: {name}")
}

// The leading coefficient is 10^200, as after clearing the denominators of decimals.
fn decimals(degree: Int) -> Polynomial {
  leading = whole(10).pow(200)
  lower = List.filled_by(degree, at => {
    exponent = whole(1000 * (at + 1).pow(2))
    power = big.pow_mod(whole(3).magnitude, exponent.magnitude, leading.magnitude)
    (power else panic("the modulus isn't zero")).to_integer()
  })

  Polynomial.from_integers(lower + [leading])
}

fn are_decimal_roots_of_degree_1000(roots: [Root]) -> Bool {
  residues = [42_691_465_460_182, 15_570_291_854_818, 19_498_542_407_499].map(whole)
  roots.size == 4
    and roots.all(root => root.multiplicity == 1 and root.fraction is none)
    and roots[..3].filter_map(root => root.value.residue()) == residues
    and roots[3].value.start == -200
    and roots[3].value.digits()[..3] == [4, 4, 4]
}

// Plants deep roots in long, short and sparse coefficients.
fn race_planted(degree: Int, prime: Prime) {
  var rng = random.new(prime.value)
  base = whole(prime.value)
  depth = 600 / prime.value.bit_width()
  deep = line(whole(1), base.pow(depth))
  close = line(base.pow(depth / 2).add_int(1), base.pow(depth))
  stairs = List.filled_by(6, at => line(whole(1), base.pow((at + 1) * depth.ceil_div(20))))
  plantings: List<(Str, List<Polynomial>)> = [
    ("one", [deep]),
    ("double", [deep, deep]),
    ("close", [deep, close]),
    ("six depths", stairs),
  ]

  long = List.filled_by(degree, _ => whole(rng.below(1 << 60)).pow(5).add_int(rng.below(1000)))
  short = List.filled_by(degree, _ => whole(rng.below(19) - 9))
  sparse = [whole(1 + rng.below(9)).mul(base)] + List.filled(degree - 2, whole(0)) + [whole(1)]
  for (name, terms) in [("long", long), ("short", short), ("sparse", sparse)] {
    f = Polynomial.from_integers(terms)
    for (kind, lines) in plantings {
      _ = race("{name}, {kind}", product_of([copy f] + lines), prime)
    }

    _ = race("{name}, irrational", Polynomial.from_integers(terms + [base.pow(depth)]), prime)
  }

  _ = race(
    "few terms, very deep",
    Polynomial.from_integers(short[..25] + [base.pow(50 * depth)]),
    prime,
  )
}

fn run(degree: Int) {
  Console.print("Base 5")
  roots = race("decimals", decimals(degree), Prime(5))
  if degree == 1000 and not are_decimal_roots_of_degree_1000(roots) {
    panic("wrong roots for: decimals")
  }

  for base in bases {
    Console.print("Base {base}, at a quarter of the degree")
    race_planted(degree / 4, Prime(base))
  }
}

fn main() -> u8 {
  if Env.args() is [word] and word.to_int() is some(degree) and degree >= 100 {
    run(degree)
    return 0
  }

  Log.line("give a degree, which is at least 100")
  2
}
