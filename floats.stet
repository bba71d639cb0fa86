// The prover can't follow some of std's float functions. What the proofs need to know about them is
// all here, and is checked on every call.

import ./bounds {
  least_chance, least_in_reach, least_mean, most_chance, most_mean_bits, most_pick_bits, reach_bits,
}

// Returns value * 2^exponent, where the caller knows that this fits in a float.
pub fn scaled(value: F64, exponent: Int) -> F64 {
  claim result.is_finite()

  product = value.ldexp(exponent)
  if not product.is_finite() { panic("a scaled feature fits in a float") }
  product
}

// Returns the logarithm of a chance, which rounding may have left just above 1.
pub fn log2_of_chance(chance: F64) -> F64 {
  proved require least_chance <= chance <= most_chance
  claim identical(result, chance.log2()) and -F64(most_pick_bits) <= result <= 1e-11
  claim if chance >= least_mean { result >= -F64(most_mean_bits) }

  bits = chance.log2()
  least = if chance >= least_mean { -F64(most_mean_bits) } else { -F64(most_pick_bits) }
  if not least <= bits <= 1e-11 { panic("log2 is right") }
  bits
}

pub inline fn log2(value: F64) -> F64 {
  proved require 0.0 < value <= F64.max_value()
  claim identical(result, value.log2()) and -1074.0 <= result <= 1024.0

  bits = value.log2()
  if not -1074.0 <= bits <= 1024.0 { panic("log2 is right") }
  bits
}

// Returns 2^bits, which may be infinite.
pub fn exp2(bits: F64) -> F64 {
  proved require not bits.is_nan()
  claim identical(result, bits.exp2()) and is_plausible_exp2(bits, result)

  value = bits.exp2()
  if not is_plausible_exp2(bits, value) { panic("exp2 is right") }
  value
}

// Choosing limits, where `and` and `or` would branch, lets the loops that call this be vectorized.
pub fn is_plausible_exp2(bits: F64, value: F64) -> Bool {
  least = if bits == 0.0 { 1.0 } else if bits >= -F64(reach_bits) { least_in_reach } else { 0.0 }
  most = if bits > 0.0 { F64.infinity() } else { 1.0 }
  least <= value <= most
}

// The prover's own rules for rounding don't reach numbers as small as the ones that this is for.
pub proof fn division_keeps_order(low: F64, high: F64, divisor: F64) {
  require 0.0 <= low <= high <= 1.0, 1.0 <= divisor <= 1e20
  claim low / divisor <= high / divisor
}
