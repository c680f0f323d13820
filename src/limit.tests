import runtime
import sim
import tasks
import ./fraction { Fraction }
import ./number { Number, max_place }
import ./polynomial { Polynomial }
import ./samples {
  PrimeChoice, SmallPlace, chosen_prime, exact_term, far_one, far_place, in_base, moved,
}
import /test/polynomials { line_through, product_of }

const limit_message = "this would take more than the limit of 10,000,000,000 digits"

type Outcome = answered | stopped | panicked(Text) | still_working

// Gives a call a moment to run. It has stopped only if it panicked with the limit in its message.
fn outcome<T, E: Copy>(call: concurrent fn() -> T fails E) -> Outcome {
  sim.allow_panics(1000)
  limits = tasks.Limits { cpu: :total(50ms), memory: 64 << 20 }
  tasks.isolated(limits, () => { _ = call() }) catch tasks.StopReport(report) {
    if report.reason is not :panic { return :still_working }
    message = runtime.last_stop()?.message else ""
    return if message == limit_message { :stopped } else { :panicked(message) }
  }

  :answered
}

expect max_digits == 10_000_000_000

test "an answer that no machine could hold stops the call at once" {
  (one, seven) = (far_one(), Prime(7))
  expect outcome(() => one.neg()) == :stopped
  expect outcome(() => one.digits()) == :stopped
  expect outcome(() => Number.from_int(-1, seven, far_place)) == :stopped
  expect outcome(() => Number.from_fraction(Fraction(1, 3), seven, far_place)) == :stopped
  expect outcome(() => Number.from_int(-1, Prime(2), 10_000_000_001)) == :stopped
}

test "an irrational root stops at a precision that the root 0 is listed at" {
  (f, seven) = (Polynomial([-2, 0, 1]), Prime(7))
  expect outcome(() => f.roots(seven, far_place)) == :stopped
  expect outcome(() => f.lift_root(Number.from_int(3, seven, 1), far_place)) == :stopped

  [root] = Polynomial([0, 0, 1]).roots(seven, max_place) else panic("x^2 has one root")
  expect root.value == Number.from_int(0, seven, max_place) and root.multiplicity == 2
}

fn far_whole(n: Int) -> Number { Number.from_int(n, Prime(7), far_place) }

test "a difference stops only if it's negative" {
  (smaller, larger) = (far_whole(48), far_whole(49))
  expect larger.sub(far_whole(1)) == smaller
  expect outcome(() => smaller.sub(larger)) == :stopped
}

test "a whole square root stops only if the first root is the negative one" {
  expect far_whole(9).sqrt() == far_whole(3)

  // -4 begins with the digit 3, and so comes before 4.
  sixteen = far_whole(16)
  expect outcome(() => sixteen.sqrt()) == :stopped
}

test "a root that only looks short stops at once" {
  f = Polynomial([-7, 1] + List.filled(28, 0) + [1])  // This is x^30 + x - 7.
  seed = Number.from_int(0, Prime(7), 1)
  expect "{f.lift_root(seed, 31)}" == "7 + 6*7^30 + O(7^31)"
  expect outcome(() => f.lift_root(seed, far_place)) == :stopped
}

test "a square root panics only if its precision would pass the furthest place" {
  expect max_place == 10.pow(16)
  expect in_base(7, 1, 49, max_place - 1).sqrt() == in_base(7, 1, 7, max_place)
  expect in_base(2, 1, 4, max_place).sqrt() == in_base(2, 1, 2, max_place)

  // The guard on a Place panics with no message.
  too_long = in_base(7, 1, 49, max_place)
  expect outcome(() => too_long.sqrt()) == :panicked("")
}

type Call =
  | from_int
  | from_fraction
  | neg
  | add
  | sub
  | sub_from_far
  | sub_far
  | div
  | reciprocal
  | pow
  | negative_pow
  | sqrt
  | lift_root
  | roots
  | digits
  | text
  | residue

// Makes a call on short operands, whose answer has `count` digits.
fn Call.outcome_for(self, prime: Prime, start: Int, count: Int) -> Outcome {
  (p, end) = (prime.value, start + count)
  one = moved(Number.from_int(1, prime, count), start)
  x = moved(Number.from_int(11, prime, count), start)
  exact_one = Number.from_int(1, prime, 2 * far_place)
  last = moved(exact_one, count - 1)

  // This has no square root that's a fraction.
  radicand = Integer.from_int(p).pow(4).mul_int(4).add_int(1)
  square =
    moved(Number.from_integer(radicand, prime, if p == 2 { count + 1 } else { count }), 2 * start)

  // Its second root has one digit fewer, and is listed first.
  root = exact_term(-11, prime, start)
  f = product_of([root, exact_term(-1, prime, start + 1)].map(line_through))
  match self {
    :from_int => outcome(() => Number.from_int(-1, prime, count))
    :from_fraction => outcome(() => Number.from_fraction(root, prime, end))
    :neg => outcome(() => x.neg())
    :add => outcome(() => exact_one.add(last))
    :sub => outcome(() => x.sub(x).sub(one))
    :sub_from_far => outcome(() => last.sub(exact_one))
    :sub_far => outcome(() => one.sub(moved(one, 9_000_000_000)))
    :div => outcome(() => one.div(x))
    :reciprocal => outcome(() => x.reciprocal())
    :pow => outcome(() => moved(x, -start).pow(Int.max_value()))
    :negative_pow => outcome(() => x.pow(-2))
    :sqrt => outcome(() => square.sqrt())
    :lift_root => outcome(() => f.lift_root(Number.from_fraction(root, prime, start + 1), end))
    :roots => outcome(() => f.roots(prime, end))
    :digits => outcome(() => x.digits())
    :text => outcome(() => "{x}")
    :residue => outcome(() => last.residue())
  }
}

type Excess = Int where 1 <= it <= far_place

test "every call stops at once if its answer is beyond the limit" (
  choice: PrimeChoice,
  start: SmallPlace,
  excess: Excess,
) {
  for call in Call.all {
    for extra in [1, excess] {
      expect (call, call.outcome_for(chosen_prime(choice), start, 10_000_000_000 + extra))
        == (call, :stopped)
    }
  }
}

test "no call stops, or gives fewer digits, if its answer is just within the limit" {
  (base, start) = each((2, 0), (7, -3), (7, 3))
  expect each(Call.all).outcome_for(Prime(base), start, 10_000_000_000) == :still_working
}

test "a power stops by its own length, and not by the precision" {
  // 2^28,073,549,221 is the first power of 2 with over 10^10 digits in base 7.
  two = Number.from_int(2, Prime(7), far_place)
  expect two.pow(40) == Number.from_int(1 << 40, Prime(7), far_place)
  expect outcome(() => two.pow(28_073_549_220)) == :still_working
  expect outcome(() => two.pow(28_073_549_221)) == :stopped
}

test "a polynomial whose exact value would pass the limit stops the call at once" {
  long = Integer.from_int(1).shl(1_000_000).add_int(1)
  zeros = List.filled(100_000, Integer.from_int(0))
  seed = Number.from_integer(long, Prime(2), far_place)
  line = [Integer.from_int(1)]
  expect outcome(() => Polynomial.from_integers(line + zeros + line).lift_root(seed, 5)) == :stopped
  expect outcome(() => Polynomial.from_integers([long] + zeros + line).roots(Prime(2), 5))
    == :stopped
}

test "a refusal that needs no digits is still given" {
  fourteen = Number.from_int(14, Prime(7), far_place)
  expect fourteen.pow(each(Int.min_value(), Int.max_value())) fails :out_of_range
  expect Polynomial([-3, 0, 1]).roots(Prime(7), far_place) == []
  expect Polynomial([-2, 0, 1]).lift_root(fourteen.truncate(1), far_place) fails :no_root
  expect Polynomial([-2, 0, 1]).lift_root(fourteen.truncate(0), far_place) fails :not_isolated
}
