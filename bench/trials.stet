// Simulated people and their searches, for the benchmarks to share.

import closest { Collection, Options, Person, Search, Way }
import random { Rng }
import ../tests/simulated { next_items }

// Someone minds all of the features alike, or one pair of them five times as much as the others.
pub data Taste { pair: Int? = none, person: Person = Person {} }

fn Taste.way(self, rows: [List<F64>]) -> Way {
  scaled = rows.map(row => {
    List.filled_by(row.size, at => if @pair == at / 2 { 5.0 * row[at] } else { row[at] })
  })

  Way { collection: Collection.from_features(scaled), person: @person }
}

// One simulated person's search among random points.
pub data Trial { search: Search, theirs: Way, wanted: Int, rng: Rng }

// A missing item is one more point, which the search doesn't have.
pub fn Trial.new(
  seed: Int,
  size: Size,
  width: Size,
  listed: [Taste],
  taste: Taste,
  is_missing: Bool = false,
  options: Options = Options {},
) -> Trial {
  var rng = random.new(seed)
  rows = List.filled_by(size + 1, _ => List.filled_by(width, _ => rng.float()))
  search = Search.from_ways(listed.map(each => each.way(rows[..size])), Options { ..options, seed })
  wanted = if is_missing { size } else { rng.below(size) }
  Trial { search, theirs: taste.way(rows), wanted, rng }
}

// Picks from a panel as the model says.
pub fn Trial.pick(edit self, panel: [Int]) {
  Person { slip_rate, sharpness } = @theirs.person

  // The tiny distance stands in for 0, whose appeal would be infinite.
  appeals =
    panel.map(shown => (@theirs.collection.distance(@wanted, shown) + 1e-30).pow(-F64(sharpness)))
  var left = @rng.float()
  for place, appeal in appeals {
    left -= slip_rate / F64(panel.size) + (1.0 - slip_rate) * appeal / appeals.sum()
    if left < 0.0 or place == panel.size - 1 { return @search.pick(panel, panel[place]) }
  }
}

// Says how often the first favorite above 90% is right, and how soon it comes. Nothing is rejected.
pub fn measure_favorites<E>(
  searches: Size,
  most_panels: Size,
  start: fn(Int) -> Trial fails E,
) -> Text {
  var right = 0, sure = 0, panels = 0
  for seed in 0..searches {
    var trial = start(seed)
    for round in 1..=most_panels {
      trial.pick(next_items(trial.search))
      best = trial.search.favorites(1)[0]
      if best.probability <= 0.9 { continue }

      sure += 1
      panels += round
      if best.item == trial.wanted { right += 1 }
      break
    }
  }

  "right in {right} of {sure}, after {mean(panels, sure)} panels"
}

pub fn mean(total: Int, count: Int) -> Text {
  if count == 0 { "no" } else { (F64(total) / F64(count)).to_fixed(1) }
}
