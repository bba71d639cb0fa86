// The model of how someone answers. They usually look at the panel and favor what's closest to the
// item they want, but sometimes they slip, and pick at random.

import ./collection { Collection }

// A rate of 0 would let one wrong pick eliminate an item, and so could one that rounds to 0 when
// it's shared out over a panel.
pub type SlipRate = F64 where 1e-100 <= it < 1.0
pub type Sharpness = Int where it >= 1

pub data Person {
  // How often an answer is a random pick from the panel.
  slip_rate: SlipRate = 0.1,

  // How well they judge closeness. Unless they slip, an item that's half as far away as another is
  // 2^sharpness times as likely to be picked.
  sharpness: Sharpness = 6,
}

// Fills in the chance that each of a panel's items is picked by someone who wants this item.
internal fn Person.fill_chances(
  self,
  edit chances: [F64],
  collection: Collection,
  panel: [Int],
  wanted: Int,
) {
  require chances.size == panel.size

  for place, shown in panel { chances[place] = collection.distance(wanted, shown) }
  @distances_to_chances(edit chances)
}

// Replaces each distance from the wanted item with the chance that its item is picked.
internal fn Person.distances_to_chances(self, edit values: [F64]) {
  nearest = values.min() else return

  // The nearest item's appeal is 1, even at distance 0, so the total can't vanish or overflow.
  var total = 0.0
  for edit value in values {
    value = if value == nearest { 1.0 } else { (nearest / value).powi(@sharpness) }
    total += value
  }

  by_slip = @slip_rate / F64(values.size)
  by_appeal = (1.0 - @slip_rate) / total
  for edit value in values { value = by_slip + by_appeal * value }
}
