test "each limit in bits is the logarithm of its least weight, rounded to the safe side" {
  expect F64(most_pick_bits) == (-least_chance.log2()).ceil()
  expect F64(most_mean_bits) == (-least_mean.log2()).ceil()
  expect F64(reach_bits) == (-least_in_reach.log2()).floor()
}

// The claims are written in these names, so they would say less, and still pass, if one changed.
test "an item stays in reach from as far behind as callers are told" {
  expect reach_bits == 900 and reach_bits - mean_allowance == 800 and pick_allowance == 400
}
