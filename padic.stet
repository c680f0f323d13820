// P-adic numbers: numbers that are known modulo a power of a prime, and keep track of which power.
//
// Convert fractions to Numbers, calculate with them or lift a Polynomial's root, and then recover
// the Fraction behind the result. A Polynomial can also list all of its Roots.

pub module

import ./src/bounds
import ./src/fraction
import ./src/limit
import ./src/number
import ./src/polynomial
import ./src/prime
import ./src/lemmas/ratio

// A call panics at once if it would have to work out more digits of one number than this.
pub const max_digits = limit.max_digits

pub type Prime = prime.Prime
pub type NotPrime = prime.NotPrime

pub type Fraction = fraction.Fraction
pub type ZeroDenominator = fraction.ZeroDenominator

pub type Number = number.Number
pub type Place = number.Place
pub type ArithmeticError = number.ArithmeticError
pub type SquareRootError = number.SquareRootError

pub type Bounds = bounds.Bounds
pub type InvalidBounds = bounds.InvalidBounds
pub type RecoveryError = number.RecoveryError

pub type Polynomial = polynomial.Polynomial
pub type LiftError = polynomial.LiftError
pub type Root = polynomial.Root
pub type ZeroPolynomial = polynomial.ZeroPolynomial

// An exact fraction, which only claims use.
pub type Ratio = ratio.Ratio
