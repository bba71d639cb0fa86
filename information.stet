// How much a panel's answer is expected to tell us about which item is wanted.

import ./bounds { most_chance }
import ./floats
import ./lists { are_probabilities }
import ./views { View }

pub type Bits = F64 where it >= 0.0

// Returns a panel's expected information, given each item's probability and each way's view of
// them.
//
// This is the hot loop of a search. It and its helpers are inline because that's measurably faster.
pub inline fn panel_information(panel: [Int], probabilities: [F64], views: [View]) -> Bits {
  proved require are_probabilities(probabilities)
  proved require every view in views {
    view.shares.size == probabilities.size
      and are_probabilities(view.shares)
      and every wanted in 0..probabilities.size { view.covers(panel, wanted) }
  }

  var forecast = Forecast(panel.size)
  var chances = List.filled(panel.size, 0.0), mixed = List.filled(panel.size, 0.0)
  for wanted, probability in probabilities {
    if probability == 0.0 { continue }

    // Mixing would give the same for one way, but more slowly.
    if views is [view] {
      view.fill_chances(edit mixed, panel, wanted)
    } else {
      mixed.fill(0.0)
      for view in views {
        view.fill_chances(edit chances, panel, wanted)
        mix_in(edit mixed, view.shares[wanted], chances)
      }
    }

    forecast.add(probability, mixed)
  }

  forecast.information()
}

// A forecast of the answer to one panel, built up from each item that may be wanted.
type Forecast {
  // The chance of each pick, over all of those items.
  picks: List<F64>,

  // The entropy that the answer would still have if we knew which item was wanted.
  noise: F64 = 0.0,
}
  // These limits only show that nothing becomes infinite or NaN. Each is so large that adding one
  // more term to it rounds back down.
  claim every pick in @picks { 0.0 <= pick <= 1e35 }
  claim -1e58 <= @noise <= 1e58

fn Forecast.new(panel_size: Size) -> Forecast {
  claim result.panel_size() == panel_size

  Forecast { picks: List.filled(panel_size, 0.0) }
}

fn Forecast.panel_size(self) -> Size { @picks.size }

// Adds an item that's wanted with this probability, and leads to each pick with these chances.
inline fn Forecast.add(edit self, probability: F64, chances: [F64]) {
  require chances.size == @panel_size()
  proved require 0.0 <= probability <= 1.0
  proved require are_bounded(chances)
  claim @panel_size() == (old self).panel_size()

  for place, chance in chances { @picks[place] += probability * chance }

  @noise += probability * entropy(chances)
}

// Adds one way's part to the chances of each pick from someone who wants a given item. The ways are
// mixed before a forecast sees them, so an answer that only tells them apart counts as noise.
inline fn mix_in(edit mixed: [F64], share: F64, chances: [F64]) {
  require mixed.size == chances.size
  proved require are_bounded(mixed) and 0.0 <= share <= 1.0
  proved require every chance in chances { 0.0 <= chance <= most_chance }
  claim are_bounded(mixed)

  for place, chance in chances { mixed[place] += share * chance }
}

// Returns the mutual information between the answer and the wanted item, once the probabilities
// that were added come to 1. It's highest when the picks are evenly divided, and each item clearly
// leads to one of them.
fn Forecast.information(self) -> Bits {
  bits = entropy(@picks) - @noise
  if bits < 0.0 { 0.0 } else { bits }  // Rounding can take a useless panel just below 0.
}

inline fn entropy(chances: [F64]) -> F64 {
  proved require every chance in chances { 0.0 <= chance <= 1e35 }
  claim -1e56 <= result <= 1e56
  claim if are_bounded(chances) { -1e41 <= result <= 1e41 }

  var bits = 0.0
  for chance in chances {
    invariant -1e56 <= bits <= 1e56

    if chance != 0.0 { bits -= chance * floats.log2(chance) }
  }

  bits
}

// A mix of chances is at most 1, but for rounding. The proofs only need a limit like Forecast's.
spec fn are_bounded(chances: [F64]) -> Bool {
  every chance in chances { 0.0 <= chance <= 1e17 }
}
