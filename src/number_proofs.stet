// Why a number has the digits of the value that it was made from. Nothing here runs.

part of number

proof fn zeros_match(exact: Ratio, p: Int, precision: Int) {
  require is_prime(p), exact.is_zero_below(p, precision)
  claim agree(exact, scaled(0, p, precision), p, precision)

  ratio.zeros_agree(exact, scaled(0, p, precision), p, precision)
}

// Moving the factors of p into the exponent, and dropping the unknown digits, changes no known one.
proof fn normal_form_matches(n: Int, exponent: Int, count: Int, rest: Int, number: Number) {
  spec p = number.prime.value

  require is_prime(p), count >= 0, n == power(p, count) * rest
  require number.start == exponent + count
  require divides(power(p, number.precision - number.start), rest - number.unit.value())

  claim number.matches(scaled(n, p, exponent))
  ratio.rescaling_agrees(rest, p, exponent, number.start, number.precision)
  ratio.congruent_scaled_agree(rest, number.unit.value(), p, number.start, number.precision)
  matches_through(number, scaled(n, p, exponent), scaled(rest, p, number.start))
}

proof fn matches_through(number: Number, exact: Ratio, middle: Ratio) {
  require agree(exact, middle, number.prime.value, number.precision), number.matches(middle)
  claim number.matches(exact)

  ratio.agreement_chains(exact, middle, number.known(), number.prime.value, number.precision)
}

proof fn start_is_exact(exact: Ratio, number: Number) {
  require number.matches(exact), number.start < number.precision
  claim exact.starts_at(number.prime.value, number.start)

  p = number.prime.value
  ratio.start_of_scaled(number.unit.value(), p, number.start)
  ratio.agreement_keeps_start(exact, number.known(), p, number.precision, number.start)
}

pub proof fn zero_is_matched(number: Number, zero: Ratio) {
  require number.matches(zero), zero.top == 0
  claim number.matches(Ratio { top: 0, bottom: 1 })

  p = number.prime.value
  ratio.agreement_chains(Ratio { top: 0, bottom: 1 }, zero, number.known(), p, number.precision)
}
