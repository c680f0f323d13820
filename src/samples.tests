// Inputs that the tests share.

import ./prime { Prime }

const primes = [2, 3, 5, 7, 101, 9_223_372_036_854_775_783]

pub type PrimeChoice = Int where 0 <= it < 6

pub fn chosen_prime(choice: PrimeChoice) -> Prime { Prime(primes[choice]) }
