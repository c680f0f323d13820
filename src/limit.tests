import runtime
import sim
import tasks
import ./fraction { Fraction }
import ./number { Number, max_place }
import ./polynomial { Polynomial }
import ./prime { Prime }
import ./samples { far_one, far_place }

type Outcome = answered | stopped | still_working

// Gives a call a moment to run. It has stopped only if it panicked with the limit in its message.
fn outcome<T, E: Copy>(call: concurrent fn() -> T fails E) -> Outcome {
  sim.allow_panics(1000)
  limits = tasks.Limits { cpu: :total(50ms), memory: 64 << 20 }
  tasks.isolated(limits, () => { _ = call() }) catch tasks.StopReport(report) {
    if report.reason is not :panic { return :still_working }
    message = runtime.last_stop()?.message else ""
    expect message == "this would take more than the limit of 10,000,000,000 digits"
    return :stopped
  }

  :answered
}

test "an answer that no machine could hold stops the call at once" {
  (one, seven) = (far_one(), Prime(7))
  expect outcome(() => one.neg()) == :stopped
  expect outcome(() => one.digits()) == :stopped
  expect outcome(() => Number.from_int(-1, seven, far_place)) == :stopped
  expect outcome(() => Number.from_fraction(Fraction(1, 3), seven, far_place)) == :stopped
  expect outcome(() => Number.from_int(-1, Prime(2), 10_000_000_001)) == :stopped
}

test "an irrational root stops at a precision that the root 0 is listed at" {
  (f, seven) = (Polynomial([-2, 0, 1]), Prime(7))
  expect outcome(() => f.roots(seven, far_place)) == :stopped
  expect outcome(() => f.lift_root(Number.from_int(3, seven, 1), far_place)) == :stopped

  [root] = Polynomial([0, 0, 1]).roots(seven, max_place) else panic("x^2 has one root")
  expect root.value == Number.from_int(0, seven, max_place) and root.multiplicity == 2
}
