// How much a panel's answer is expected to tell us about which item is wanted.

pub type Bits = F64 where it >= 0.0

// A forecast of the answer to one panel, built up from each item that may be wanted.
pub type Forecast {
  // The chance of each pick, over all of those items.
  picks: List<F64>,

  // The entropy that the answer would still have if we knew which item was wanted.
  noise: F64 = 0.0,
}

pub fn Forecast.new(panel_size: Size) -> Forecast {
  Forecast { picks: List.filled(panel_size, 0.0) }
}

// Adds an item that's wanted with this probability, and leads to each pick with these chances.
pub fn Forecast.add(edit self, probability: F64, chances: [F64]) {
  require chances.size == @picks.size

  for place, chance in chances { @picks[place] += probability * chance }
  @noise += probability * entropy(chances)
}

// Returns the mutual information between the answer and the wanted item, once the probabilities
// that were added come to 1. It's highest when the picks are evenly divided, and each item clearly
// leads to one of them.
pub fn Forecast.information(self) -> Bits {
  bits = entropy(@picks) - @noise
  if bits < 0.0 { 0.0 } else { bits }  // Rounding can take a useless panel just below 0.
}

fn entropy(chances: [F64]) -> F64 {
  var bits = 0.0
  for chance in chances {
    if chance != 0.0 { bits -= chance * chance.log2() }
  }

  bits
}
