// What the picks so far say about each item, under one way of judging.
//
// It's kept as whole numbers that are added up, and not as floats that are multiplied. So a pick
// can be taken back exactly, and an item that falls far behind can still catch up.

import ./bounds { most_pick_bits }
import ./collection { Collection }
import ./lists { are_items }
import ./person { Person }
import ./weights {
  chance_of, is_surprise_of, mean_chance, surprise_of, too_many_picks, units_per_bit,
}

pub data Evidence {
  // How unlikely the picks would be if this were the wanted item, as -log2 of their chance.
  surprise: Int = 0,

  // The same, if half of the picks were guesses that had nothing to do with the item.
  surprise_if_guessing: Int = 0,
}

pub fn Evidence.plus(self, other: Evidence) -> Evidence {
  Evidence {
    surprise: @surprise.checked_add(other.surprise) else too_many_picks(),
    surprise_if_guessing: @surprise_if_guessing.checked_add(other.surprise_if_guessing)
      else too_many_picks(),
  }
}

pub fn Evidence.minus(self, other: Evidence) -> Evidence {
  proved require other.is_valid() and @includes(other)
  claim result.is_valid()

  Evidence {
    surprise: @surprise - other.surprise,
    surprise_if_guessing: @surprise_if_guessing - other.surprise_if_guessing,
  }
}

pub fn Evidence.includes(self, other: Evidence) -> Bool {
  @surprise >= other.surprise and @surprise_if_guessing >= other.surprise_if_guessing
}

pub fn all_include(totals: [Evidence], news: [Evidence]) -> Bool {
  require totals.size == news.size
  claim result == every item, total in totals { total.includes(news[item]) }

  for item, total in totals {
    if not total.includes(news[item]) { return false }
  }

  true
}

// Returns what one pick says about each item in the collection.
pub fn of_pick(
  collection: Collection,
  person: Person,
  panel: [Int],
  closest: Int,
) -> List<Evidence> {
  proved require panel.has(closest) and are_items(panel, collection.size)
  claim result.size == collection.size
  claim every news in result {
    news.is_valid() and is_slip_at_worst(news.surprise, person, panel.size)
  }

  place = panel.find(closest) else never
  var chances = List.filled(panel.size, 0.0), evidence = List<Evidence>()
  for wanted in 0..collection.size {
    person.fill_chances(edit chances, collection, panel, wanted)
    evidence.push(Evidence {
      surprise: surprise_of(chances[place]),
      surprise_if_guessing: surprise_of((chances[place] + 1.0 / F64(panel.size)) / 2.0),
    })
  }

  evidence
}

// Returns how many times likelier the picks are from someone who guesses half the time than from
// someone who wants one of these items and follows the model. It's for the item where that's
// lowest, and may be infinite. The guesser wants either the same item or, just as likely, any item
// in the collection.
//
// For someone who does follow the model, their own item's odds are a martingale that starts at 1.
// So by Ville's inequality, their chance of ever reaching x is at most 1 / x, whichever item it is.
pub fn odds_of_guessing(evidence: [Evidence], items: [Int]) -> F64 {
  proved require not items.is_empty() and are_items(items, evidence.size)
  proved require every total in evidence { total.is_valid() }
  claim result >= 0.0  // A NaN would turn the warning off.
  claim if (any item in items { beats_guessing(evidence, item) }) { result <= 1.0 }

  // The mean is taken relative to the likeliest guesser, so that it can't vanish.
  least = evidence.map(total => total.surprise_if_guessing).min() else never
  mean = mean_chance(evidence.map(total => total.surprise_if_guessing), least)

  var lowest = F64.infinity()
  for item in items {
    total = evidence[item]
    for_same_item = chance_of(total.surprise_if_guessing - total.surprise)
    for_any_item = mean * chance_of(least - total.surprise)
    lowest = min(lowest, (for_same_item + for_any_item) / 2.0)
  }

  lowest
}

// The claims above are written in these terms.

pub spec fn Evidence.is_valid(self) -> Bool { @surprise >= 0 and @surprise_if_guessing >= 0 }

pub spec fn Evidence.is_sum_of(self, a: Evidence, b: Evidence) -> Bool {
  @surprise == a.surprise + b.surprise
    and @surprise_if_guessing == a.surprise_if_guessing + b.surprise_if_guessing
}

// Whether the picks are at least as likely from someone who wants this item as from someone who
// guesses half the time, whichever item the guesser wants.
pub spec fn beats_guessing(evidence: [Evidence], item: Int) -> Bool {
  0 <= item < evidence.size
    and every other in evidence { evidence[item].surprise <= other.surprise_if_guessing }
}

// Whether this is the surprise of a pick that's at least as likely as a slip makes it.
pub spec fn is_slip_at_worst(surprise: Int, person: Person, panel_size: Size) -> Bool {
  0 <= surprise <= most_pick_bits * units_per_bit and any chance: F64 {
    chance >= person.slip_rate / F64(panel_size) and is_surprise_of(chance, surprise)
  }
}
