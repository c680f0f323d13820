// Times each operation on 7-adic numbers with the given count of digits, and checks its answer.

import big { Integer }
import padic { Bounds, Fraction, Number, Polynomial, Prime }

fn timed<T: Owned, E>(name: Str, work: fn() -> T fails E) -> T {
  began = Clock.monotonic()
  answer = work()
  Console.print("{name.pad_end(14)}{Clock.monotonic() - began}")
  answer
}

fn verify(what: Str, holds: Bool) {
  if not holds { panic("wrong {what}") }
}

fn run(count: Int) {
  seven = Prime(7)
  top = Integer.from_int(2).pow(count)
  bottom = Integer.from_int(3).pow(count)
  fraction = timed("Fraction", () => Fraction.from_integers(top, bottom))
  number = timed("from_fraction", () => Number.from_fraction(fraction, seven, count))

  seed = Number.from_int(3, seven, 1)
  root = timed("lift_root", () => Polynomial([-2, 0, 1]).lift_root(seed, count))
  verify("square", timed("mul", () => root.mul(root)) == Number.from_int(2, seven, count))
  verify("sum", timed("add", () => number.add(root)).sub(root) == number)
  verify("quotient", timed("div", () => number.div(root)).mul(root) == number)

  two = Number.from_int(2, seven, count)
  verify("root of 2", timed("sqrt of 2", () => two.sqrt()) == root)
  square = number.mul(number)
  long_root = timed("sqrt", () => square.sqrt())
  verify("square root", long_root == number or long_root == number.neg())

  digits = timed("digits", () => root.digits())
  verify("digits", digits.size == count and digits.last() == root.digit(count - 1))

  bounds = Bounds.from_integers(top, bottom)
  verify("fraction", timed("recover", () => number.recover(bounds)) == fraction)
}

fn main() -> u8 {
  if Env.args() is [word] and word.to_int() is some(count) and count >= 5 {
    run(count)
    return 0
  }

  Log.line("give a count of digits, which is at least 5")
  2
}
