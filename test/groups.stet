// Checks that large groups of alike items don't take much longer to go through than they would with
// every place on every panel. Among five groups of 200, that would be a mean of 33 panels.

import closest { Collection, Search }
import ../tests/simulated { panels_until }

const most_mean_panels = 45.0

fn main() -> u8 {
  collection = Collection.from_features(List.filled_by(1000, item => [F64(item / 200)]))
  counts = List.filled_by(28, at => {
    panels_until(37 * at, Search(collection), most_panels: collection.size, rejects: true)
      else panic("each panel rejects some items")
  })

  mean = F64(counts.sum()) / F64(counts.size)
  Log.line("a mean of {mean.to_fixed(1)} panels")
  if mean <= most_mean_panels { 0 } else { 1 }
}
