// Measures what several ways of judging gain and cost, on simulated people. README.md quotes it.

import closest { Collection, Options, Person, Search, Way }
import random { Rng }

const searches = 100
const most_panels = 100

const careful = Person {}
const hasty = Person { slip_rate: 0.25, sharpness: 4 }
const careless = Person { slip_rate: 0.5, sharpness: 2 }

// Someone minds all of the features alike, or one pair of them five times as much as the others.
type Taste { pair: Int? = none, person: Person = careful }

// What a caller may bet on.
const plain: List<Taste> = [Taste {}]
const with_pairs: List<Taste> = [Taste {}, Taste { pair: 0 }, Taste { pair: 1 }, Taste { pair: 2 }]
const with_hasty: List<Taste> = [Taste {}, Taste { person: hasty }]
const with_careless: List<Taste> = [Taste {}, Taste { person: careless }]

fn Taste.way(self, rows: [List<F64>]) -> Way {
  scaled = rows.map(row => {
    List.filled_by(row.size, at => if @pair == at / 2 { 5.0 * row[at] } else { row[at] })
  })

  Way { collection: Collection.from_features(scaled), person: @person }
}

// One simulated person's search among random points.
type Trial { search: Search, theirs: Way, wanted: Int, rng: Rng }

// A missing item is one more point, which the search doesn't have.
fn Trial.new(
  seed: Int,
  size: Size,
  width: Size,
  listed: [Taste],
  taste: Taste,
  is_missing: Bool = false,
) -> Trial {
  var rng = random.new(seed)
  rows = List.filled_by(size + 1, _ => List.filled_by(width, _ => rng.float()))
  search = Search.from_ways(listed.map(each => each.way(rows[..size])), Options { seed })
  wanted = if is_missing { size } else { rng.below(size) }
  Trial { search, theirs: taste.way(rows), wanted, rng }
}

fn Trial.next_items(self) -> List<Int> { @search.next_panel()?.items else [] }

// Picks from a panel as the model says.
fn Trial.pick(edit self, panel: [Int]) {
  Person { slip_rate, sharpness } = @theirs.person

  // The tiny distance stands in for 0, whose appeal would be infinite.
  appeals =
    panel.map(shown => (@theirs.collection.distance(@wanted, shown) + 1e-30).pow(-F64(sharpness)))
  var left = @rng.float()
  for place, appeal in appeals {
    left -= slip_rate / F64(panel.size) + (1.0 - slip_rate) * appeal / appeals.sum()
    if left < 0.0 or place == panel.size - 1 { return @search.pick(panel, panel[place]) }
  }
}

// Nothing is rejected, and each search stops when its favorite is above 90%.
fn measure_favorites(label: Str, listed: [Taste], taste: Taste) {
  var right = 0, sure = 0, panels = 0
  for seed in 0..searches {
    var trial = Trial(seed, 500, 6, listed, taste)
    for round in 1..=most_panels {
      trial.pick(trial.next_items())
      best = trial.search.favorites(1)[0]
      if best.probability <= 0.9 { continue }

      sure += 1
      panels += round
      if best.item == trial.wanted { right += 1 }
      break
    }
  }

  Console.print("{label}: right in {right} of {sure}, after {mean(panels, sure)} panels")
}

// Each panel that lacks the item is rejected, and each search stops at the item or a warning.
fn measure_warnings(
  label: Str,
  size: Size,
  width: Size,
  listed: [Taste],
  taste: Taste,
  is_missing: Bool,
) {
  var rounds = List<Int>()
  for seed in 0..searches {
    var trial = Trial(seed, size, width, listed, taste, is_missing)
    for round in 1..=most_panels {
      panel = trial.next_items()
      if panel.is_empty() or panel.has(trial.wanted) { break }

      trial.pick(panel)
      trial.search.reject(panel)
      if trial.search.warning() == :nothing_fits {
        rounds.push(round)
        break
      }
    }
  }

  Console.print(
    "{label}: warned in {rounds.size} of {searches}, after {mean(rounds.sum(), rounds.size)} panels"
  )
}

fn mean(total: Int, count: Int) -> Text {
  if count == 0 { "no" } else { (F64(total) / F64(count)).to_fixed(1) }
}

fn main() -> u8 {
  match Env.args().map(arg => arg.utf8_lossy()) {
    ["favorites"] => {
      for (bet, listed) in [("one way", plain), ("with pairs", with_pairs)] {
        measure_favorites("{bet}, minds all", listed, Taste {})
        measure_favorites("{bet}, minds two", listed, Taste { pair: 1 })
      }
    }
    ["careless"] => {
      for (bet, listed) in [("one way", plain), ("with careless", with_careless)] {
        measure_warnings(
          "{bet}, careless",
          500,
          6,
          listed,
          Taste { person: careless },
          is_missing: false,
        )
        measure_favorites("{bet}, careless", listed, Taste { person: careless })
        measure_favorites("{bet}, careful", listed, Taste {})
      }
    }
    ["missing"] => {
      for (bet, listed) in [
        ("one way", plain),
        ("with pairs", with_pairs),
        ("with hasty", with_hasty),
        ("with careless", with_careless),
      ] {
        measure_warnings("{bet}, missing from 500", 500, 6, listed, Taste {}, is_missing: true)
      }
    }
    else => {
      Log.line("usage: ways favorites|careless|missing")
      return 2
    }
  }

  0
}
