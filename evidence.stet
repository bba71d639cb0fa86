// What the picks so far say about each item, under one way of judging.
//
// It's kept as whole numbers that are added up, and not as floats that are multiplied. So a pick
// can be taken back exactly, and an item that falls far behind can still catch up.

import ./collection { Collection }
import ./floats
import ./lists { are_items, has_no_repeats }
import ./person { Person, least_chance, most_chance }

// Rounding to this changes a pick's chance by about 2 parts in 10^8 at most.
pub const units_per_bit = 16_777_216

pub data Evidence {
  // How unlikely the picks would be if this were the wanted item, as -log2 of their chance.
  surprise: Int = 0,

  // The same, if half of the picks were guesses that had nothing to do with the item.
  surprise_if_guessing: Int = 0,
}

pub fn Evidence.plus(self, other: Evidence) -> Evidence {
  Evidence {
    surprise: @surprise.checked_add(other.surprise) else too_many_picks(),
    surprise_if_guessing: @surprise_if_guessing.checked_add(other.surprise_if_guessing)
      else too_many_picks(),
  }
}

// A pick adds less than 2^33 to a total, so it takes more than a billion to get here.
pub fn too_many_picks() -> never { panic("the search has more picks than it can add up") }

pub fn Evidence.minus(self, other: Evidence) -> Evidence {
  proved require other.is_valid() and @includes(other)
  claim result.is_valid()

  Evidence {
    surprise: @surprise - other.surprise,
    surprise_if_guessing: @surprise_if_guessing - other.surprise_if_guessing,
  }
}

pub fn Evidence.includes(self, other: Evidence) -> Bool {
  @surprise >= other.surprise and @surprise_if_guessing >= other.surprise_if_guessing
}

pub fn all_include(totals: [Evidence], news: [Evidence]) -> Bool {
  require totals.size == news.size
  claim result == every item, total in totals { total.includes(news[item]) }

  for item, total in totals {
    if not total.includes(news[item]) { return false }
  }

  true
}

// Returns what one pick says about each item in the collection.
pub fn of_pick(
  collection: Collection,
  person: Person,
  panel: [Int],
  closest: Int,
) -> List<Evidence> {
  proved require panel.has(closest) and are_items(panel, collection.size)
  claim result.size == collection.size
  claim every news in result {
    news.is_valid() and is_slip_at_worst(news.surprise, person, panel.size)
  }

  place = panel.find(closest) else never
  var chances = List.filled(panel.size, 0.0), evidence = List<Evidence>()
  for wanted in 0..collection.size {
    person.fill_chances(edit chances, collection, panel, wanted)
    evidence.push(Evidence {
      surprise: surprise_of(chances[place]),
      surprise_if_guessing: surprise_of((chances[place] + 1.0 / F64(panel.size)) / 2.0),
    })
  }

  evidence
}

fn surprise_of(chance: F64) -> Int {
  proved require least_chance <= chance <= most_chance
  claim 0 <= result <= 399 * units_per_bit and is_surprise_of(chance, result)
  claim if chance >= 1e-20 { result <= 67 * units_per_bit }

  (-floats.log2_of_chance(chance) * F64(units_per_bit)).round().to_int() else never
}

fn chance_of(surprise: Int) -> F64 {
  claim result >= 0.0 and identical(result, weight_of(surprise))
  claim if surprise >= 0 { result <= 1.0 }
  claim if surprise == 0 { result == 1.0 }
  claim if surprise <= 900 * units_per_bit { result >= 1e-271 }

  floats.exp2(-F64(surprise) / F64(units_per_bit))
}

// Returns the probability at each position, given that it's one of `items` that's true.
pub fn probabilities(surprises: [Int], items: [Int]) -> List<F64> {
  proved require covers(surprises, items)
  claim result.size == surprises.size
  claim every item, share in result {
    if items.has(item) { 0.0 < share <= 1.0 } else { share == 0.0 }
  }

  claim if not items.is_empty() { are_in_proportion(result, surprises, items) }

  // This is far above the floor, so it's the item's own share.
  claim every item in items {
    if is_in_reach(surprises, items, item) { result[item] >= 1e-300 }
  }

  var shares = List.filled(surprises.size, 0.0), total = 0.0
  if items.is_empty() { return shares }

  least = least_surprise(surprises, items)
  for at, item in items {
    invariant 0.0 <= total <= 1e20
    invariant every done in items[..at] {
      identical(shares[done], weight_of(surprises[done] - least))
    }

    invariant every done in items[..at] {
      0.0 <= shares[done] <= 1.0
        and (surprises[done] - least > 900 * units_per_bit or shares[done] >= 1e-271)
    }

    invariant if (any done in items[..at] { surprises[done] == least }) { total >= 1.0 }

    shares[item] = chance_of(surprises[item] - least)
    total += shares[item]
  }

  // Hundreds of contrary picks can leave a share too small for a float, and 0 would mean "ruled
  // out".
  spec weights = shares
  prove 1.0 <= total <= 1e20
  prove 1e-271 / total >= 1e-300
  for at, item in items {
    invariant every later in at..items.size {
      identical(shares[items[later]], weights[items[later]])
    }

    invariant every done in items[..at] {
      identical(shares[done], max(F64.smallest_normal(), weights[done] / total))
    }

    invariant every done in items[..at] {
      0.0 < shares[done] <= 1.0 and (weights[done] < 1e-271 or shares[done] >= 1e-300)
    }

    prove if shares[item] >= 1e-271 { shares[item] / total >= 1e-271 / total } by {
      floats.division_keeps_order(1e-271, shares[item], total)
    }

    shares[item] = max(F64.smallest_normal(), shares[item] / total)
  }

  prove are_scaled(shares, surprises, items, least, total)
  shares
}

// Returns the probability at each position, when none is ruled out.
pub fn shares_of(surprises: [Int]) -> List<F64> {
  proved require every surprise in surprises { surprise >= 0 }
  claim result.size == surprises.size and every share in result { 0.0 < share <= 1.0 }
  claim surprises.is_empty() or are_in_proportion(result, surprises, range_list(0, surprises.size))

  probabilities(surprises, List.filled_by(surprises.size, at => at))
}

// Returns how many times likelier the picks are from someone who guesses half the time than from
// someone who wants one of these items and follows the model. It's for the item where that's
// lowest, and may be infinite. The guesser wants either the same item or, just as likely, any item
// in the collection.
//
// For someone who does follow the model, their own item's odds are a martingale that starts at 1.
// So by Ville's inequality, their chance of ever reaching x is at most 1 / x, whichever item it is.
pub fn odds_of_guessing(evidence: [Evidence], items: [Int]) -> F64 {
  proved require not items.is_empty() and are_items(items, evidence.size)
  proved require every total in evidence { total.is_valid() }
  claim result >= 0.0  // A NaN would turn the warning off.
  claim if (any item in items { beats_guessing(evidence, item) }) { result <= 1.0 }

  // The mean is taken relative to the likeliest guesser, so that it can't vanish.
  least = evidence.map(total => total.surprise_if_guessing).min() else never
  mean = mean_chance(evidence.map(total => total.surprise_if_guessing), least)

  var lowest = F64.infinity()
  for item in items {
    total = evidence[item]
    for_same_item = chance_of(total.surprise_if_guessing - total.surprise)
    for_any_item = mean * chance_of(least - total.surprise)
    lowest = min(lowest, (for_same_item + for_any_item) / 2.0)
  }

  lowest
}

// Returns the surprise of the mean of some weights, given the surprise of each. It's worked out
// relative to the heaviest, so it's as good for weights that are too small for a float.
pub fn pooled(surprises: [Int]) -> Int {
  proved require not surprises.is_empty() and every surprise in surprises { surprise >= 0 }
  claim is_pooled(result, surprises)

  if surprises.size == 1 { return surprises[0] }

  least = surprises.min() else never
  least.checked_add(surprise_of(mean_chance(surprises, least))) else too_many_picks()
}

// Returns the mean of some weights, as a share of the heaviest.
fn mean_chance(surprises: [Int], least: Int) -> F64 {
  proved require surprises.has(least) and every surprise in surprises { 0 <= least <= surprise }
  claim 1e-20 <= result <= 1.0 and identical(result, mean_weight(surprises, least))

  var total = 0.0, count = 0.0
  for at, surprise in surprises {
    invariant 0.0 <= total <= count <= 1e19
    invariant identical((total, count), total_and_count(surprises[..at], least))
    invariant if surprises[..at].has(least) { total >= 1.0 }

    total += chance_of(surprise - least)
    count += 1.0
  }

  total / count
}

fn least_surprise(surprises: [Int], items: [Int]) -> Int {
  proved require covers(surprises, items) and not items.is_empty()
  claim every item in items { result <= surprises[item] }
  claim any item in items { result == surprises[item] }

  items.map(item => surprises[item]).min() else never
}

// The claims above are written in these terms.

pub spec fn Evidence.is_valid(self) -> Bool { @surprise >= 0 and @surprise_if_guessing >= 0 }

pub spec fn Evidence.is_sum_of(self, a: Evidence, b: Evidence) -> Bool {
  @surprise == a.surprise + b.surprise
    and @surprise_if_guessing == a.surprise_if_guessing + b.surprise_if_guessing
}

// Whether these are different items, and each has a surprise.
pub spec fn covers(surprises: [Int], items: [Int]) -> Bool {
  has_no_repeats(items)
    and are_items(items, surprises.size)
    and every item in items { surprises[item] >= 0 }
}

// Whether the picks are at least as likely from someone who wants this item as from someone who
// guesses half the time, whichever item the guesser wants.
pub spec fn beats_guessing(evidence: [Evidence], item: Int) -> Bool {
  0 <= item < evidence.size
    and every other in evidence { evidence[item].surprise <= other.surprise_if_guessing }
}

// Whether each of these items' shares is in proportion to the chance of the picks if it's wanted,
// unless that's too small for a float.
pub spec fn are_in_proportion(shares: [F64], surprises: [Int], items: [Int]) -> Bool {
  any least: Int {
    any total: F64 { are_scaled(shares, surprises, items, least, total) }
  }
}

spec fn are_scaled(shares: [F64], surprises: [Int], items: [Int], least: Int, total: F64) -> Bool {
  1.0 <= total <= 1e20 and every item in items {
    0 <= item < min(shares.size, surprises.size)
      and 0 <= surprises[item] - least <= Int.max_value()
      and identical(
        shares[item],
        max(F64.smallest_normal(), weight_of(surprises[item] - least) / total),
      )
  }
}

spec fn weight_of(surprise: Int) -> F64 { (-F64(surprise) / F64(units_per_bit)).exp2() }

// Whether this is the surprise of the mean of some weights. That's no heavier than the heaviest,
// and no lighter than the heaviest shared out over the longest list.
pub spec fn is_pooled(mean: Int, surprises: [Int]) -> Bool {
  mean == surprise_of_mean(surprises)
    and (surprises.size != 1 or mean == surprises[0])
    and mean >= 0
    and (any surprise in surprises { surprise <= mean })
    and every surprise in surprises { mean <= surprise + 67 * units_per_bit }
}

// The surprise of the mean of some weights, which are added up in order as shares of the heaviest.
pub spec fn surprise_of_mean(surprises: [Int]) -> Int {
  opaque

  least = least_of(surprises)
  if surprises.size == 1 { return least }
  least + ((-mean_weight(surprises, least).log2() * F64(units_per_bit)).round().to_int() else 0)
}

pub spec fn least_of(surprises: [Int]) -> Int {
  claim surprises.size == 0 or surprises.has(result)
  claim every surprise in surprises { result <= surprise }

  last = surprises.last() else return 0
  if surprises.size == 1 { last } else { min(least_of(surprises[..surprises.size - 1]), last) }
}

spec fn mean_weight(surprises: [Int], least: Int) -> F64 {
  (total, count) = total_and_count(surprises, least)
  total / count
}

spec fn total_and_count(surprises: [Int], least: Int) -> (F64, F64) {
  last = surprises.last() else return (0.0, 0.0)
  (total, count) = total_and_count(surprises[..surprises.size - 1], least)
  gap = last - least
  (total + if 0 <= gap <= Int.max_value() { weight_of(gap) } else { 0.0 }, count + 1.0)
}

// Whether an item is at least 2^-900 times as likely as each of the others.
pub spec fn is_in_reach(surprises: [Int], items: [Int], item: Int) -> Bool {
  every other in items { surprises[item] - surprises[other] <= 900 * units_per_bit }
}

// Whether this is the surprise of a pick that's at least as likely as a slip makes it.
pub spec fn is_slip_at_worst(surprise: Int, person: Person, panel_size: Size) -> Bool {
  0 <= surprise <= 399 * units_per_bit and any chance: F64 {
    chance >= person.slip_rate / F64(panel_size) and is_surprise_of(chance, surprise)
  }
}

spec fn is_surprise_of(chance: F64, surprise: Int) -> Bool {
  (-chance.log2() * F64(units_per_bit)).round().to_int() is some(units) and units == surprise
}
