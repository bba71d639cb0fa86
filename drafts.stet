// Proposes panels that are worth considering. It judges them on a sample of the items, to be quick
// on a large collection, and leaves the exact comparison to its caller.

import random { Rng }
import ./collection { Collection }
import ./information { Forecast }
import ./person { Person }

// How many items are tried for a panel, and how many it's judged on, beyond the panel's own size.
const spare_candidates = 48
const spare_sample = 320

// Stands in for all of the remaining items. Its first few items are the candidates for a panel.
type Sample {
  items: List<Int>,
  probabilities: List<F64>,

  // For each item, how far each candidate is from it.
  distances: List<List<F64>>,
}
  claim every row in @distances {
    every distance in row { distance >= 0.0 }
  }

// Returns up to `count` different panels of the remaining items, each in the collection's order.
pub fn propose(
  collection: Collection,
  person: Person,
  remaining: [Int],
  probabilities: [F64],
  panel_size: Size,
  count: Size,
  edit rng: Rng,
) -> List<List<Int>> {
  proved require remaining.all_distinct(item => item)
  claim if count > 0 { result.size > 0 }
  claim every panel in result {
    panel.size == min(panel_size, remaining.size) and is_choice_from(remaining, panel)
  }

  if remaining.size <= panel_size { return [copy remaining] }

  (items, shares) = draw(remaining, probabilities, panel_size + spare_sample, edit rng)
  candidates = items.first_items(panel_size + spare_candidates)
  distances = items.map(wanted => candidates.map(shown => collection.distance(wanted, shown)))
  sample = Sample { items, probabilities: shares, distances }

  // The first draft starts from the items that were drawn first, and the others start at random.
  var lineup = List.filled_by(candidates.size, candidate => candidate), panels = List<List<Int>>()
  for _ in 0..count {
    invariant lineup.size == candidates.size and lineup.all_distinct(candidate => candidate)

    sample.improve(edit lineup, panel_size, person)
    panels.push_unique(sample.items_of(lineup[..panel_size]))
    rng.shuffle(edit lineup)
  }

  panels
}

// Draws different items, favoring the likely ones, and returns them with the share of the
// probability that each stands for. This is priority sampling (Duffield, Lund and Thorup, 2007),
// which keeps the runners-up in the sample even when one item has nearly all of the probability.
fn draw(
  remaining: [Int],
  probabilities: [F64],
  count: Size,
  edit rng: Rng,
) -> (List<Int>, List<F64>) {
  proved require remaining.all_distinct(item => item)
  claim result.0.size == min(count, remaining.size) and is_choice_from(remaining, result.0)

  priorities = probabilities.map(probability => probability / (1.0 - rng.float()))
  var items = copy remaining
  items.sort_by(item => -priorities[item])
  cutoff = if items.size > count { priorities[items[count]] } else { 0.0 }
  items.truncate(count)

  weights = items.map(item => max(probabilities[item], cutoff))
  total = weights.sum()
  (items, weights.map(weight => weight / total))
}

// The lineup holds every candidate, and its first few are the panel. This tries each of the others
// in each place on the panel, and keeps the swaps that help.
fn Sample.improve(self, edit lineup: [Int], panel_size: Size, person: Person) {
  claim is_permutation(lineup, old lineup)

  var best = @information(lineup[..panel_size], person)
  for place in 0..panel_size {
    for spare in panel_size..lineup.size {
      lineup.swap(place, spare)
      bits = @information(lineup[..panel_size], person)
      if bits > best { best = bits } else { lineup.swap(place, spare) }
    }
  }
}

// Returns the items that these candidates stand for, in the collection's order.
fn Sample.items_of(self, panel: [Int]) -> List<Int> {
  proved require @items.all_distinct(item => item) and panel.all_distinct(candidate => candidate)
  claim result.size == panel.size and is_choice_from(@items, result)

  panel.map(candidate => @items[candidate]).sorted()
}

fn Sample.information(self, panel: [Int], person: Person) -> F64 {
  var forecast = Forecast(panel.size), values = List.filled(panel.size, 0.0)
  for row, distances in @distances {
    for place, candidate in panel {
      invariant every distance in values[..place] { distance >= 0.0 }

      values[place] = distances[candidate]
    }

    person.distances_to_chances(edit values)
    forecast.add(@probabilities[row], values)
  }

  forecast.information()
}

// Whether each chosen item is one of these, and none is chosen twice.
spec fn is_choice_from(items: [Int], chosen: [Int]) -> Bool {
  chosen.all_distinct(item => item) and every item in chosen { items.has(item) }
}
