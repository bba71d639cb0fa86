// The limits that the claims and the run-time checks use, and where each comes from. A weight
// that's n bits behind another is 2^-n times as heavy. bounds.tests checks the arithmetic.

// The chance of a pick. The lowest slip rate, shared out over the largest panel, comes to more than
// the least, and rounding can take a sure pick just above 1.
pub const least_chance = 1e-120
pub const most_chance = 1.0 + 1e-12

// So one pick sets a weight back by at most this much, which is -log2(least_chance) rounded up.
pub const most_pick_bits = 399

// The mean of some weights, as a share of the heaviest. No list is long enough to bring it lower.
pub const least_mean = 1e-20

// So a mean is at most this far behind the heaviest, which is -log2(least_mean) rounded up.
pub const most_mean_bits = 67

// A weight is *in reach* if it's at most this far behind the heaviest. It's a round number that
// leaves the weight's probability at 1e-300 or more, well above the smallest float, even after it's
// divided by the total of the longest list.
pub const reach_bits = 900

// This is 2^-reach_bits, rounded down.
pub const least_in_reach = 1e-271

// The claims that callers see allow a round number of bits for a mean, and for a pick.
pub const mean_allowance = most_mean_bits.round_up(100)
pub const pick_allowance = most_pick_bits.round_up(100)

// How far an item's best pair may trail the best of all, with the item still in reach. With several
// ways that's less, since an item's weight is then the mean of its pairs'.
pub spec fn pair_reach_bits(way_count: Int) -> Int {
  if way_count == 1 { reach_bits } else { reach_bits - mean_allowance }
}
