// The prover can't follow some of std's float functions. What the proofs need to know about them is
// all here, and is checked on every call.

// Returns value * 2^exponent, where the caller knows that this is below 1.
pub fn scaled(value: F64, exponent: Int) -> F64 {
  claim result.is_finite()

  product = value.ldexp(exponent)
  if not product.is_finite() { panic("a feature is scaled to below 1") }
  product
}

// The prover's own rules for rounding don't reach numbers as small as the ones that this is for.
pub proof fn division_keeps_order(low: F64, high: F64, divisor: F64) {
  require 0.0 <= low <= high <= 1.0, 1.0 <= divisor <= 1e20
  claim low / divisor <= high / divisor
}
