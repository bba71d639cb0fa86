// Arithmetic on weights, such as the chance of all the picks so far, which may be far too small for
// a float. So a weight is kept as its *surprise*, which is -log2 of it, as a whole number of units.

import ./bounds {
  least_chance, least_in_reach, least_mean, most_chance, most_mean_bits, most_pick_bits, reach_bits,
}
import ./floats
import ./lists { are_items, has_no_repeats }

// Rounding to this changes a pick's chance by about 2 parts in 10^8 at most.
pub const units_per_bit = 16_777_216

// A pick adds less than 2^33 to a total, so it takes more than a billion to get here.
pub fn too_many_picks() -> never { panic("the search has more picks than it can add up") }

pub fn surprise_of(chance: F64) -> Int {
  proved require least_chance <= chance <= most_chance
  claim 0 <= result <= most_pick_bits * units_per_bit and is_surprise_of(chance, result)
  claim if chance >= least_mean { result <= most_mean_bits * units_per_bit }

  (-floats.log2_of_chance(chance) * F64(units_per_bit)).round().to_int() else never
}

pub fn chance_of(surprise: Int) -> F64 {
  claim result >= 0.0 and identical(result, weight_of(surprise))
  claim if surprise >= 0 { result <= 1.0 }
  claim if surprise == 0 { result == 1.0 }
  claim if surprise <= reach_bits * units_per_bit { result >= least_in_reach }

  floats.exp2(-F64(surprise) / F64(units_per_bit))
}

// Returns the probability at each position, given that it's one of `items` that's true.
pub fn probabilities(surprises: [Int], items: [Int]) -> List<F64> {
  proved require covers(surprises, items)
  claim result.size == surprises.size
  claim every item, share in result {
    if items.has(item) { 0.0 < share <= 1.0 } else { share == 0.0 }
  }

  claim if not items.is_empty() { are_in_proportion(result, surprises, items) }

  // This is far above the floor, so it's the item's own share.
  claim every item in items {
    if is_in_reach(surprises, items, item) { result[item] >= 1e-300 }
  }

  var shares = List.filled(surprises.size, 0.0), total = 0.0
  if items.is_empty() { return shares }

  least = least_surprise(surprises, items)
  for at, item in items {
    invariant 0.0 <= total <= 1e20
    invariant every done in items[..at] {
      identical(shares[done], weight_of(surprises[done] - least))
    }

    invariant every done in items[..at] {
      0.0 <= shares[done] <= 1.0
        and (surprises[done] - least > reach_bits * units_per_bit or shares[done] >= least_in_reach)
    }

    invariant if (any done in items[..at] { surprises[done] == least }) { total >= 1.0 }

    shares[item] = chance_of(surprises[item] - least)
    total += shares[item]
  }

  // Hundreds of contrary picks can leave a share too small for a float, and 0 would mean "ruled
  // out".
  spec weights = shares
  prove 1.0 <= total <= 1e20
  prove least_in_reach / total >= 1e-300
  for at, item in items {
    invariant every later in at..items.size {
      identical(shares[items[later]], weights[items[later]])
    }

    invariant every done in items[..at] {
      identical(shares[done], max(F64.smallest_normal(), weights[done] / total))
    }

    invariant every done in items[..at] {
      0.0 < shares[done] <= 1.0 and (weights[done] < least_in_reach or shares[done] >= 1e-300)
    }

    prove if shares[item] >= least_in_reach { shares[item] / total >= least_in_reach / total } by {
      floats.division_keeps_order(least_in_reach, shares[item], total)
    }

    shares[item] = max(F64.smallest_normal(), shares[item] / total)
  }

  prove are_scaled(shares, surprises, items, least, total)
  shares
}

// Returns the probability at each position, when none is ruled out.
pub fn shares_of(surprises: [Int]) -> List<F64> {
  proved require every surprise in surprises { surprise >= 0 }
  claim result.size == surprises.size and every share in result { 0.0 < share <= 1.0 }
  claim surprises.is_empty() or are_in_proportion(result, surprises, range_list(0, surprises.size))

  probabilities(surprises, List.filled_by(surprises.size, at => at))
}

// Returns the surprise of the mean of some weights, given the surprise of each. It's worked out
// relative to the heaviest, so it's as good for weights that are too small for a float.
pub fn pooled(surprises: [Int]) -> Int {
  proved require not surprises.is_empty() and every surprise in surprises { surprise >= 0 }
  claim is_pooled(result, surprises)

  if surprises.size == 1 { return surprises[0] }

  least = surprises.min() else never
  least.checked_add(surprise_of(mean_chance(surprises, least))) else too_many_picks()
}

// Returns the mean of some weights, as a share of the heaviest.
pub fn mean_chance(surprises: [Int], least: Int) -> F64 {
  proved require surprises.has(least) and every surprise in surprises { 0 <= least <= surprise }
  claim least_mean <= result <= 1.0 and identical(result, mean_weight(surprises, least))

  var total = 0.0, count = 0.0
  for at, surprise in surprises {
    invariant 0.0 <= total <= count <= 1e19
    invariant identical((total, count), total_and_count(surprises[..at], least))
    invariant if surprises[..at].has(least) { total >= 1.0 }

    total += chance_of(surprise - least)
    count += 1.0
  }

  total / count
}

fn least_surprise(surprises: [Int], items: [Int]) -> Int {
  proved require covers(surprises, items) and not items.is_empty()
  claim every item in items { result <= surprises[item] }
  claim any item in items { result == surprises[item] }

  items.map(item => surprises[item]).min() else never
}

// The claims above are written in these terms.

// Whether these are different items, and each has a surprise.
pub spec fn covers(surprises: [Int], items: [Int]) -> Bool {
  has_no_repeats(items)
    and are_items(items, surprises.size)
    and every item in items { surprises[item] >= 0 }
}

// Whether each of these items' shares is in proportion to the chance of the picks if it's wanted,
// unless that's too small for a float.
pub spec fn are_in_proportion(shares: [F64], surprises: [Int], items: [Int]) -> Bool {
  any least: Int {
    any total: F64 { are_scaled(shares, surprises, items, least, total) }
  }
}

spec fn are_scaled(shares: [F64], surprises: [Int], items: [Int], least: Int, total: F64) -> Bool {
  1.0 <= total <= 1e20 and every item in items {
    0 <= item < min(shares.size, surprises.size)
      and 0 <= surprises[item] - least <= Int.max_value()
      and identical(
        shares[item],
        max(F64.smallest_normal(), weight_of(surprises[item] - least) / total),
      )
  }
}

spec fn weight_of(surprise: Int) -> F64 { (-F64(surprise) / F64(units_per_bit)).exp2() }

// Whether this is the surprise of the mean of some weights. That's no heavier than the heaviest,
// and no lighter than the heaviest shared out over the longest list.
pub spec fn is_pooled(mean: Int, surprises: [Int]) -> Bool {
  mean == surprise_of_mean(surprises)
    and (surprises.size != 1 or mean == surprises[0])
    and mean >= 0
    and (any surprise in surprises { surprise <= mean })
    and every surprise in surprises { mean <= surprise + most_mean_bits * units_per_bit }
}

// The surprise of the mean of some weights, which are added up in order as shares of the heaviest.
pub spec fn surprise_of_mean(surprises: [Int]) -> Int {
  opaque

  least = least_of(surprises)
  if surprises.size == 1 { return least }
  least + ((-mean_weight(surprises, least).log2() * F64(units_per_bit)).round().to_int() else 0)
}

pub spec fn least_of(surprises: [Int]) -> Int {
  claim surprises.size == 0 or surprises.has(result)
  claim every surprise in surprises { result <= surprise }

  last = surprises.last() else return 0
  if surprises.size == 1 { last } else { min(least_of(surprises[..surprises.size - 1]), last) }
}

spec fn mean_weight(surprises: [Int], least: Int) -> F64 {
  (total, count) = total_and_count(surprises, least)
  total / count
}

spec fn total_and_count(surprises: [Int], least: Int) -> (F64, F64) {
  last = surprises.last() else return (0.0, 0.0)
  (total, count) = total_and_count(surprises[..surprises.size - 1], least)
  gap = last - least
  (total + if 0 <= gap <= Int.max_value() { weight_of(gap) } else { 0.0 }, count + 1.0)
}

// Whether an item is at least 2^-reach_bits times as likely as each of the others.
pub spec fn is_in_reach(surprises: [Int], items: [Int], item: Int) -> Bool {
  every other in items {
    surprises[item] - surprises[other] <= reach_bits * units_per_bit
  }
}

pub spec fn is_surprise_of(chance: F64, surprise: Int) -> Bool {
  (-chance.log2() * F64(units_per_bit)).round().to_int() is some(units) and units == surprise
}
