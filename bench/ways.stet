// Measures what several ways of judging gain and cost, on simulated people. README.md quotes it.

import closest { Person }
import ../tests/simulated { next_items }
import ./trials { Taste, Trial, mean, measure_favorites }

const searches = 100
const most_panels = 100

const hasty = Person { slip_rate: 0.25, sharpness: 4 }
const careless = Person { slip_rate: 0.5, sharpness: 2 }

// What a caller may bet on.
const plain: List<Taste> = [Taste {}]
const with_pairs: List<Taste> = [Taste {}, Taste { pair: 0 }, Taste { pair: 1 }, Taste { pair: 2 }]
const with_hasty: List<Taste> = [Taste {}, Taste { person: hasty }]
const with_careless: List<Taste> = [Taste {}, Taste { person: careless }]

fn print_favorites(label: Str, listed: [Taste], taste: Taste) {
  favorites = measure_favorites(searches, most_panels, seed => Trial(seed, 500, 6, listed, taste))
  Console.print("{label}: {favorites}")
}

// Each panel that lacks the item is rejected, and each search stops at the item or a warning.
fn print_warnings(
  label: Str,
  size: Size,
  width: Size,
  listed: [Taste],
  taste: Taste,
  is_missing: Bool,
) {
  var rounds = List<Int>()
  for seed in 0..searches {
    var trial = Trial(seed, size, width, listed, taste, is_missing)
    for round in 1..=most_panels {
      if trial.search.remaining().is_empty() { break }

      panel = next_items(trial.search)
      if panel.has(trial.wanted) { break }

      trial.pick(panel)
      trial.search.reject(panel)
      if trial.search.warning() == :nothing_fits {
        rounds.push(round)
        break
      }
    }
  }

  Console.print(
    "{label}: warned in {rounds.size} of {searches}, after {mean(rounds.sum(), rounds.size)} panels"
  )
}

fn main() -> u8 {
  match Env.args().map(arg => arg.utf8_lossy()) {
    ["favorites"] => {
      for (bet, listed) in [("one way", plain), ("with pairs", with_pairs)] {
        print_favorites("{bet}, minds all", listed, Taste {})
        print_favorites("{bet}, minds two", listed, Taste { pair: 1 })
      }
    }
    ["careless"] => {
      for (bet, listed) in [("one way", plain), ("with careless", with_careless)] {
        print_warnings(
          "{bet}, careless",
          500,
          6,
          listed,
          Taste { person: careless },
          is_missing: false,
        )
        print_favorites("{bet}, careless", listed, Taste { person: careless })
        print_favorites("{bet}, careful", listed, Taste {})
      }
    }
    ["missing"] => {
      for (bet, listed) in [
        ("one way", plain),
        ("with pairs", with_pairs),
        ("with hasty", with_hasty),
        ("with careless", with_careless),
      ] {
        print_warnings("{bet}, missing from 500", 500, 6, listed, Taste {}, is_missing: true)
      }
    }
    else => {
      Log.line("usage: ways favorites|careless|missing")
      return 2
    }
  }

  0
}
