// Checks that someone who never slips finds their item among 100,000, well within a session.

import closest { Collection, Search }
import random

const size = 100_000
const most_panels = 20

fn main() -> u8 {
  var rng = random.new(7)
  rows = List.filled_by(size, _ => List.filled_by(4, _ => rng.float()))
  collection = Collection.from_features(rows)
  wanted = rng.below(size)

  var search = Search(collection)
  for _ in 0..most_panels {
    shown = search.next_panel()?.items else panic("nothing was rejected")
    if shown.has(wanted) { return 0 }
    if search.warning() is some(warning) { panic("a false alarm: {warning}") }

    nearest = shown.min_by(item => collection.distance(wanted, item)) else panic("it has 4 items")
    search.pick(shown, nearest)
  }

  Log.line("the item wasn't shown in {most_panels} panels")
  1
}
