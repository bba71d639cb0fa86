// The proofs assume that these functions' checks pass. Each test calls one on the edges of its
// range, and on generated numbers.

type Chance = F64 where 1e-120 <= it <= 1.0 + 1e-12
type Positive = F64 where 0.0 < it <= F64.max_value()
type Number = F64 where not it.is_nan()

test "any number can be scaled to below 1" (value: Positive) {
  for size in [value, 5e-324, F64.smallest_normal(), F64.max_value()] {
    expect 0.5 <= scaled(size, -size.frexp().1) < 1.0
  }
}

test "log2 passes its checks" (chance: Chance, value: Positive) {
  for each in [chance, 1e-120, 1e-20, 1.0, 1.0 + 1e-12] {
    expect log2_of_chance(each) == each.log2()
  }

  for each in [value, 5e-324, 1.0, F64.max_value()] { expect log2(each) == each.log2() }
}

test "exp2 passes its checks" (bits: Number) {
  for size in [bits, 0.0, 5e-324, 1e-16, 1.0 / 16_777_216.0, 900.0, 1075.0, F64.infinity()] {
    expect exp2(size) == size.exp2() and exp2(-size) == (-size).exp2()
  }
}
