// The model of how someone answers. They usually look at the panel and favor what's closest to the
// item they want, but sometimes they slip, and pick at random.

import ./bounds { least_chance, most_chance }
import ./collection { Collection }
import ./floats
import ./lists { are_items }

// A rate of 0 would let one wrong pick eliminate an item, and so could one that rounds to 0 when
// it's shared out over a panel.
pub type SlipRate = F64 where 1e-100 <= it < 1.0
pub type Sharpness = Int where it >= 1

pub data Person {
  // How often an answer is a random pick from the panel.
  slip_rate: SlipRate = 0.1,

  // How well they judge closeness. Unless they slip, an item that's half as far away as another is
  // 2^sharpness times as likely to be picked.
  sharpness: Sharpness = 6,
}

// Fills in the chance that each of a panel's items is picked by someone who wants this item.
internal fn Person.fill_chances(
  self,
  edit chances: [F64],
  collection: Collection,
  panel: [Int],
  wanted: Int,
) {
  require chances.size == panel.size
  proved require collection.has(wanted) and are_items(panel, collection.size)
  claim @allows_slips(chances)

  for place, shown in panel { chances[place] = collection.distance(wanted, shown) }

  @distances_to_chances(edit chances)
}

// Replaces each distance from the wanted item with the chance that its item is picked.
internal fn Person.distances_to_chances(self, edit values: [F64]) {
  proved require every distance in values { distance >= 0.0 }
  claim @allows_slips(values)

  nearest = values.min() else return

  // The nearest item's appeal is 1, even at distance 0, so the total can't vanish or overflow.
  var total = 0.0
  for place, edit value in values {
    invariant 0.0 <= total <= 1e20
    invariant every appeal in values[..place] { 0.0 <= appeal <= 1.0 }
    invariant every later in place..values.size { identical(values[later], (old values)[later]) }
    invariant if (any distance in (old values)[..place] { distance == nearest }) { total >= 1.0 }

    value = if value == nearest { 1.0 } else { power(nearest / value, @sharpness) }
    total += value
  }

  by_slip = @slip_rate / F64(values.size)
  by_appeal = (1.0 - @slip_rate) / total
  prove 1.0 <= F64(values.size) <= 1e17
  prove least_chance <= 1e-100 / F64(values.size)
  proof floats.division_keeps_order(1e-100, @slip_rate, F64(values.size))
  prove least_chance <= by_slip <= 1.0
  prove 0.0 <= by_appeal <= 1.0
  prove by_slip <= @slip_rate and by_appeal <= 1.0 - @slip_rate
  prove by_slip + by_appeal <= most_chance
  for place, edit value in values {
    invariant every chance in values[..place] { by_slip <= chance <= most_chance }
    invariant every later in place..values.size { 0.0 <= values[later] <= 1.0 }

    value = by_slip + by_appeal * value
  }
}

// This gives the same result as std's `powi`, which the prover can't follow.
inline fn power(ratio: F64, exponent: Sharpness) -> F64 {
  proved require 0.0 <= ratio <= 1.0
  claim 0.0 <= result <= 1.0

  var product = 1.0, square = ratio, left: Int = exponent
  while left > 0 {
    invariant 0.0 <= product <= 1.0 and 0.0 <= square <= 1.0

    if left % 2 == 1 { product *= square }
    square *= square
    left /= 2
  }

  product
}

// Whether every pick from a panel has at least its share of the slips.
internal spec fn Person.allows_slips(self, chances: [F64]) -> Bool {
  every chance in chances {
    chance >= @slip_rate / F64(chances.size) and least_chance <= chance <= most_chance
  }
}
