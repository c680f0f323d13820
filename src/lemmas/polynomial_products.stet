// Why multiplying two lists of coefficients multiplies their values. Nothing here runs.

import big { power }
import ./ratio { Ratio }

pub spec fn term(f: [Int], at: Int) -> Int {
  if 0 <= at < f.size { f[at] } else { 0 }
}

// The value at x of the coefficients in `from..end`, by Horner's rule, with the denominator
// cleared.
pub spec fn cleared(f: [Int], x: Ratio, from: Int, end: Int) -> Int {
  decreases max(end - from, 0)

  if from >= end { return 0 }
  term(f, from) * power(x.bottom, end - 1 - from) + x.top * cleared(f, x, from + 1, end)
}

// The coefficient of x^degree in the product, without the terms of f below `from`.
pub spec fn convolution(f: [Int], g: [Int], degree: Int, from: Int) -> Int {
  decreases max(f.size - from, 0)

  if from >= f.size { return 0 }
  term(f, from) * term(g, degree - from) + convolution(f, g, degree, from + 1)
}

pub proof fn high_terms_add_nothing(f: [Int], g: [Int], degree: Int, from: Int) {
  require from > degree or from >= f.size or g.size == 0
  decreases max(f.size - from, 0)
  claim convolution(f, g, degree, from) == 0

  if from < f.size { high_terms_add_nothing(f, g, degree, from + 1) }
}

pub proof fn low_terms_add_nothing(f: [Int], g: [Int], degree: Int, from: Int) {
  require 0 <= from <= max(degree + 1 - g.size, 0)
  decreases from
  claim convolution(f, g, degree, from) == convolution(f, g, degree, 0)

  if from > 0 { low_terms_add_nothing(f, g, degree, from - 1) }
}

// The coefficients of the product, without the terms of f below `from`.
pub spec fn multiplied(f: [Int], g: [Int], from: Int) -> [Int] {
  opaque

  claim result.size == max(f.size + g.size - 1, 0)
  claim every degree in 0..result.size { result[degree] == convolution(f, g, degree, from) }

  range_list(0, max(f.size + g.size - 1, 0)).map(degree => convolution(f, g, degree, from))
}

pub proof fn padding_scales(f: [Int], x: Ratio, from: Int, end: Int) {
  require end >= f.size
  decreases max(end - from, 0)
  claim cleared(f, x, from, end) == power(x.bottom, end - f.size) * cleared(f, x, from, f.size)

  if from < end { padding_scales(f, x, from + 1, end) }
  if from < f.size { big.exponents_add(x.bottom, end - f.size, f.size - 1 - from) }
}

// Each term of f adds a multiple of g to the product.
proof fn term_adds_multiple(f: [Int], g: [Int], x: Ratio, at: Int, from: Int) {
  spec end = f.size + g.size - 1

  require 0 <= at < f.size, from >= 0
  decreases max(end - from, 0)

  claim cleared(multiplied(f, g, at), x, from, end)
    == f[at] * cleared(g, x, from - at, end - at) + cleared(multiplied(f, g, at + 1), x, from, end)

  if from < end {
    term_adds_multiple(f, g, x, at, from + 1)
    prove term(multiplied(f, g, at), from)
      == f[at] * term(g, from - at) + term(multiplied(f, g, at + 1), from)
  }
}

pub proof fn values_multiply(f: [Int], g: [Int], x: Ratio, from: Int) {
  spec end = f.size + g.size - 1

  require from >= 0
  decreases max(f.size + g.size - from, 0)

  claim cleared(multiplied(f, g, from), x, from, end)
    == cleared(f, x, from, f.size) * cleared(g, x, 0, g.size)

  if from >= f.size {
    zeros_clear_to_zero(multiplied(f, g, from), x, from, end)
    return
  }

  values_multiply(f, g, x, from + 1)
  term_adds_multiple(f, g, x, from, from)
  padding_scales(g, x, 0, end - from)
  high_terms_add_nothing(f, g, from, from + 1)
}

proof fn zeros_clear_to_zero(f: [Int], x: Ratio, from: Int, end: Int) {
  require every at in 0..f.size { f[at] == 0 }
  decreases max(end - from, 0)
  claim cleared(f, x, from, end) == 0

  if from < end { zeros_clear_to_zero(f, x, from + 1, end) }
}
