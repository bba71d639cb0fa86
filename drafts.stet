// Proposes panels that are worth considering. It judges them on a sample of the items, to be quick
// on a large collection, and leaves the exact comparison to its caller.

import random { Rng }
import ./information { Bits, panel_information }
import ./keeping { Keeping }
import ./lists { are_items, are_probabilities, has_no_repeats }
import ./views { View }

// How many items are tried for a panel, and how many it's judged on, beyond the panel's own size.
const spare_candidates = 48
const spare_sample = 320

// Stands in for all of the remaining items.
type Sample {
  probabilities: List<F64>,

  // The items that are tried for a panel. They needn't be among those that it's judged on.
  candidates: List<Int>,

  // There's one of these for each way.
  views: List<View>,
}
  claim are_probabilities(@probabilities)
  claim every view in @views { view.fits(@probabilities.size, @candidates.size) }

// How good a draft is.
type Score { due_places_filled: Int, information: Bits }

// Filling the places that are meant for due items comes before telling more.
fn Score.beats(self, other: Score) -> Bool {
  if @due_places_filled != other.due_places_filled {
    return @due_places_filled > other.due_places_filled
  }

  @information > other.information
}

// Returns up to `count` different panels of the remaining items, each in the collection's order,
// and each with what keeping needs.
pub fn propose(
  remaining: [Int],
  probabilities: [F64],
  views: [View],
  keeping: Keeping,
  panel_size: Size,
  count: Size,
  edit rng: Rng,
) -> List<List<Int>> {
  proved require can_draw(remaining, probabilities)
  proved require keeping.fits(remaining, probabilities.size) and panel_size > 1
  proved require every view in views { view.fits(probabilities.size, probabilities.size) }
  claim result.size <= max(count, 1)
  claim if count > 0 { result.size > 0 }
  claim every panel in result {
    panel.size == min(panel_size, remaining.size) and is_choice_from(remaining, panel)
  }

  claim every panel in result { keeping.is_met_by(panel) }

  if remaining.size <= panel_size { return [copy remaining] }

  (items, shares) = draw(remaining, probabilities, panel_size + spare_sample, edit rng)
  candidates = keeping.candidates_from(items.first_items(panel_size + spare_candidates))
  sample = Sample {
    probabilities: shares,
    candidates,
    views: views.map(view => view.sampled(items, candidates)),
  }

  // The first draft starts from the items that were drawn first, and the others start at random. A
  // kept item is the first candidate, and never leaves the first place.
  var lineup = List.filled_by(candidates.size, candidate => candidate), panels = List<List<Int>>()
  spec first_lineup = lineup
  prove if keeping.due_places > 0 { sample.has_due(first_lineup, keeping) }
  for draft in 0..count {
    invariant panels.size <= draft and every panel in panels { keeping.is_met_by(panel) }
    invariant sample.are_candidates(lineup) and is_permutation(lineup, first_lineup)
    invariant if keeping.kept_places() > 0 { lineup[0] == 0 }

    sample.improve(edit lineup, panel_size, keeping)
    panels.push_unique(sample.items_of(lineup[..panel_size]))

    // With one place to fill, this draft has tried every panel.
    if panel_size - keeping.kept_places() == 1 { break }
    rng.shuffle(edit lineup[keeping.kept_places()..])
  }

  panels
}

// Draws different items, favoring the likely ones, and returns them with the share of the
// probability that each stands for. This is priority sampling (Duffield, Lund and Thorup, 2007),
// which keeps the runners-up in the sample even when one item has nearly all of the probability.
fn draw(
  remaining: [Int],
  probabilities: [F64],
  count: Size,
  edit rng: Rng,
) -> (List<Int>, List<F64>) {
  proved require can_draw(remaining, probabilities)
  claim result.0.size == min(count, remaining.size) and is_choice_from(remaining, result.0)
  claim result.1.size == result.0.size and are_probabilities(result.1)

  var priorities = List<F64>()
  for at, probability in probabilities {
    invariant priorities.size == at and every priority in priorities { 0.0 <= priority <= 1e17 }

    priorities.push(probability / (1.0 - rng.float()))
  }

  var items = copy remaining
  items.sort_by(item => -priorities[item])
  cutoff = if items.size > count { priorities[items[count]] } else { 0.0 }
  items.truncate(count)

  weights = items.map(item => max(probabilities[item], cutoff))
  prove every weight in weights { 0.0 < weight <= 1e17 }
  var total = 0.0
  for at, weight in weights {
    invariant 0.0 <= total <= 1e35 and every earlier in weights[..at] { earlier <= total }

    total += weight
  }

  (items, weights.map(weight => weight / total))
}

// The lineup holds every candidate, and its first few are the panel. This tries each of the others
// in each free place on the panel, and keeps the swaps that help.
fn Sample.improve(self, edit lineup: [Int], panel_size: Size, keeping: Keeping) {
  proved require 1 < panel_size <= lineup.size and @are_candidates(lineup)
  proved require are_items(@candidates, keeping.are_due.size)
  claim is_permutation(lineup, old lineup)
  claim if keeping.kept_places() > 0 { lineup[0] == (old lineup)[0] }
  claim if keeping.due_places > 0 and @has_due(old lineup, keeping) {
    @has_due(lineup[..panel_size], keeping)
  }

  var best = @score(lineup[..panel_size], keeping)
  for place in keeping.kept_places()..panel_size {
    for spare in panel_size..lineup.size {
      invariant if keeping.due_places > 0 {
        (best.due_places_filled > 0) == @has_due(lineup[..panel_size], keeping)
          and best.due_places_filled >= 0
          and (best.due_places_filled > 0 or not @has_due(lineup[..spare], keeping))
      }

      lineup.swap(place, spare)
      score = @score(lineup[..panel_size], keeping)
      if score.beats(best) { best = score } else { lineup.swap(place, spare) }
    }
  }
}

fn Sample.score(self, panel: [Int], keeping: Keeping) -> Score {
  proved require @are_candidates(panel) and are_items(@candidates, keeping.are_due.size)
  claim if keeping.due_places > 0 {
    result.due_places_filled >= 0 and (result.due_places_filled > 0) == @has_due(panel, keeping)
  }

  Score { due_places_filled: @due_places_filled(panel, keeping), information: @information(panel) }
}

fn Sample.due_places_filled(self, panel: [Int], keeping: Keeping) -> Int {
  proved require @are_candidates(panel) and are_items(@candidates, keeping.are_due.size)
  claim if keeping.due_places > 0 { result >= 0 and (result > 0) == @has_due(panel, keeping) }

  min(panel.count(candidate => keeping.are_due[@candidates[candidate]]), keeping.due_places)
}

fn Sample.information(self, panel: [Int]) -> Bits {
  proved require @are_candidates(panel)

  panel_information(panel, @probabilities, @views)
}

// Returns the items that these candidates stand for, in the collection's order.
fn Sample.items_of(self, panel: [Int]) -> List<Int> {
  proved require has_no_repeats(@candidates) and has_no_repeats(panel)
  proved require @are_candidates(panel)
  claim result.size == panel.size and is_choice_from(@candidates, result)
  claim every candidate in panel { result.has(@candidates[candidate]) }

  panel.map(candidate => @candidates[candidate]).sorted()
}

// Whether each chosen item is one of these, and none is chosen twice.
spec fn is_choice_from(items: [Int], chosen: [Int]) -> Bool {
  has_no_repeats(chosen) and every item in chosen { items.has(item) }
}

// Whether these are different items, and each has a probability above 0.
spec fn can_draw(items: [Int], probabilities: [F64]) -> Bool {
  has_no_repeats(items)
    and are_probabilities(probabilities)
    and are_items(items, probabilities.size)
    and every item in items { probabilities[item] > 0.0 }
}

spec fn Sample.are_candidates(self, lineup: [Int]) -> Bool { are_items(lineup, @candidates.size) }

spec fn Sample.has_due(self, lineup: [Int], keeping: Keeping) -> Bool {
  any candidate in lineup { keeping.are_due[@candidates[candidate]] }
}
