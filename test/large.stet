// Checks that someone who never slips finds their item among 100,000, well within a session, both
// when the search knows how they judge and when it has to learn that, and with or without their
// latest pick kept in view.

import closest { Collection, Options, Person, Search, Way }
import random { Rng }
import ../tests/simulated { next_items }

const size = 100_000
const most_panels = 20

fn random_points(edit rng: Rng) -> Collection {
  Collection.from_features(List.filled_by(size, _ => List.filled_by(4, _ => rng.float())))
}

fn is_found(take search: Search, theirs: Collection, wanted: Int) -> Bool {
  for _ in 0..most_panels {
    shown = next_items(search)
    if search.options.keeps_latest_pick and search.answers.last() is some(:picked(_, latest)) {
      if not shown.has(latest) { panic("the latest pick wasn't kept") }
    }

    if shown.has(wanted) { return true }
    if search.warning() is some(warning) { panic("a false alarm: {warning}") }

    nearest = shown.min_by(item => theirs.distance(wanted, item)) else panic("it has 4 items")
    search.pick(shown, nearest)
  }

  Log.line("with {search.ways.size} ways, the item wasn't shown in {most_panels} panels")
  false
}

fn main() -> u8 {
  var rng = random.new(7)
  theirs = random_points(edit rng)
  wanted = rng.below(size)
  collections = [random_points(edit rng), random_points(edit rng), theirs]
  ways = collections.map(collection => Way { collection, person: Person {} })
  for keeps_latest_pick in [false, true] {
    options = Options { keeps_latest_pick }
    if not is_found(Search(theirs, options), theirs, wanted) { return 1 }
    if not is_found(Search.from_ways(ways, options), theirs, wanted) { return 1 }
  }

  0
}
