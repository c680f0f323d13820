import random

// Returns every (factor, remainder) of Euclid's algorithm, a step at a time.
fn plain_steps(residue: Integer, modulus: Integer) -> List<(Integer, Integer)> {
  var steps: List<(Integer, Integer)> = [
    (Integer.from_int(0), modulus),
    (Integer.from_int(1), residue),
  ]
  loop {
    (previous_factor, previous) = steps[steps.size - 2]
    (factor, current) = steps[steps.size - 1]
    step = previous.div_rem_floor(current) else return steps
    steps.push((previous_factor.sub(step.quotient.mul(factor)), step.remainder))
  }
}

test "working on the leading bits finds the same steps as the plain algorithm" {
  // Runs of ones and sudden huge quotients are where leading bits would mislead.
  (largest_small, one_huge_in) = each((1, 10_000), (2, 150), (9, 40), (1000, 10_000))
  var rng = random.new(each(0..10))
  var modulus = Integer.from_int(2 + rng.below(5)), residue = Integer.from_int(1)
  for _ in 0..900 {
    zeros = if rng.below(one_huge_in) == 0 { rng.below(700) } else { 0 }
    next = modulus.mul_int(1 + rng.below(largest_small)).shl(zeros).add(residue)
    residue = replace(edit modulus, next)
  }

  steps = plain_steps(residue, modulus)
  for at in [1, 2, steps.size - 1] + List.filled_by(12, _ => 1 + rng.below(steps.size - 1)) {
    for limit in [steps[at].1, steps[at - 1].1.sub_int(1)] {
      found = first_small_multiple(residue, modulus, limit)
      expect (found.factor, found.remainder) == steps[at]
    }
  }
}
