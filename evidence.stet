// What the picks so far say about each item.
//
// It's kept as whole numbers that are added up, and not as floats that are multiplied. So a pick
// can be taken back exactly, and an item that falls far behind can still catch up.

import ./collection { Collection }
import ./person { Person }

// Rounding to this changes a pick's chance by about 2 parts in 10^8 at most.
const units_per_bit = 16_777_216.0

pub data Evidence {
  // How unlikely the picks would be if this were the wanted item, as -log2 of their chance.
  surprise: Int = 0,

  // The same, if half of the picks were guesses that had nothing to do with the item.
  surprise_if_guessing: Int = 0,
}

pub fn Evidence.plus(self, other: Evidence) -> Evidence {
  Evidence {
    surprise: @surprise + other.surprise,
    surprise_if_guessing: @surprise_if_guessing + other.surprise_if_guessing,
  }
}

pub fn Evidence.minus(self, other: Evidence) -> Evidence {
  Evidence {
    surprise: @surprise - other.surprise,
    surprise_if_guessing: @surprise_if_guessing - other.surprise_if_guessing,
  }
}

// Returns what one pick says about each item in the collection.
pub fn of_pick(
  collection: Collection,
  person: Person,
  panel: [Int],
  closest: Int,
) -> List<Evidence> {
  proved require every shown in panel { collection.has(shown) }
  claim result.size == collection.size

  place = panel.find(closest) else panic("a pick is one of its panel's items")
  var chances = List.filled(panel.size, 0.0), evidence = List<Evidence>()
  for wanted in 0..collection.size {
    person.fill_chances(edit chances, collection, panel, wanted)
    evidence.push(Evidence {
      surprise: surprise_of(chances[place]),
      surprise_if_guessing: surprise_of((chances[place] + 1.0 / F64(panel.size)) / 2.0),
    })
  }

  evidence
}

fn surprise_of(chance: F64) -> Int {
  (-chance.log2() * units_per_bit).round().to_int() else panic("no pick has a chance of 0")
}

fn chance_of(surprise: Int) -> F64 { (-F64(surprise) / units_per_bit).exp2() }

// Returns the probability of each item in the collection, given that one of these is wanted.
pub fn probabilities(evidence: [Evidence], items: [Int]) -> List<F64> {
  claim result.size == evidence.size
  claim every item, share in result {
    if items.has(item) { share > 0.0 } else { share == 0.0 }
  }

  var shares = List.filled(evidence.size, 0.0), total = 0.0
  least = items.map(item => evidence[item].surprise).min() else return shares
  for item in items {
    shares[item] = chance_of(evidence[item].surprise - least)
    total += shares[item]
  }

  // Hundreds of contrary picks can leave a share too small for a float, and 0 would mean "ruled
  // out".
  for item in items {
    shares[item] = F64.smallest_normal().max_ignoring_nan(shares[item] / total)
  }

  shares
}

// Returns how many times likelier the picks are from someone who guesses half the time than from
// someone who follows the model, given that one of these items is wanted. It may be infinite.
//
// For someone who does follow the model, and is as likely to want any item, this is a martingale
// that starts at 1. So by Ville's inequality, its chance of ever reaching x is at most 1 / x.
pub fn odds_of_guessing(evidence: [Evidence], items: [Int]) -> F64 {
  require not items.is_empty()

  // Both totals are scaled alike, so that the one that divides is at least 1.
  least = items.map(item => evidence[item].surprise).min() else panic("there are items")
  var guessing = 0.0, following = 0.0
  for item in items {
    guessing += chance_of(evidence[item].surprise_if_guessing - least)
    following += chance_of(evidence[item].surprise - least)
  }

  guessing / following
}
