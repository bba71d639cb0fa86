// What the picks so far say about each item.
//
// It's kept as whole numbers that are added up, and not as floats that are multiplied. So a pick
// can be taken back exactly, and an item that falls far behind can still catch up.

import ./collection { Collection }
import ./person { Person }

// Rounding to this changes a pick's chance by about 2 parts in 10^8 at most.
const units_per_bit = 16_777_216.0

pub data Evidence {
  // How unlikely the picks would be if this were the wanted item, as -log2 of their chance.
  surprise: Int = 0,
}

pub fn Evidence.plus(self, other: Evidence) -> Evidence {
  Evidence { surprise: @surprise + other.surprise }
}

pub fn Evidence.minus(self, other: Evidence) -> Evidence {
  Evidence { surprise: @surprise - other.surprise }
}

// Returns what one pick says about each item in the collection.
pub fn of_pick(
  collection: Collection,
  person: Person,
  panel: [Int],
  closest: Int,
) -> List<Evidence> {
  claim result.size == collection.size

  place = panel.find(closest) else panic("a pick is one of its panel's items")
  var chances = List.filled(panel.size, 0.0), evidence = List<Evidence>()
  for wanted in 0..collection.size {
    person.fill_chances(edit chances, collection, panel, wanted)
    evidence.push(Evidence { surprise: in_units(-chances[place].log2()) })
  }

  evidence
}

fn in_units(bits: F64) -> Int {
  (bits * units_per_bit).round().to_int() else panic("no pick has a chance of 0")
}

// Returns the probability of each item in the collection, given that one of these is wanted.
pub fn probabilities(evidence: [Evidence], items: [Int]) -> List<F64> {
  claim result.size == evidence.size

  var shares = List.filled(evidence.size, 0.0), total = 0.0
  least = items.map(item => evidence[item].surprise).min() else return shares
  for item in items {
    shares[item] = (F64(least - evidence[item].surprise) / units_per_bit).exp2()
    total += shares[item]
  }

  // Hundreds of contrary picks can leave a share too small for a float, and 0 would mean "ruled
  // out".
  for item in items {
    shares[item] = F64.smallest_normal().max_ignoring_nan(shares[item] / total)
  }

  shares
}
