test "a power modulo a number is the exact power's" (base: Integer, exponent: u8, modulus: u32) {
  (n, m) = (Int(exponent) + 1, Integer.from_int(Int(modulus) + 1))
  expect divide(big_power_mod(base, n, m).sub(base.pow(n)), m).remainder.is_zero()
}
