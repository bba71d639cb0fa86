// Checks that large groups of alike items don't take much longer to go through than they would with
// every place on every panel. Among five groups of 200, that would be a mean of 33 panels.

import closest { Collection, Search }

const most_mean_panels = 45.0

// The person never slips, and rejects each panel that lacks their item.
fn panels_until(wanted: Int, collection: Collection) -> Int {
  var search = Search(collection), panels = 1
  loop {
    shown = search.next_panel()?.items else panic("the wanted item is never rejected")
    if shown.has(wanted) { return panels }

    nearest = shown.min_by(item => collection.distance(wanted, item)) else panic("it has items")
    search.pick(shown, nearest)
    search.reject(shown)
    panels += 1
  }
}

fn main() -> u8 {
  collection = Collection.from_features(List.filled_by(1000, item => [F64(item / 200)]))
  counts = List.filled_by(28, at => panels_until(37 * at, collection))
  mean = F64(counts.sum()) / F64(counts.size)
  Log.line("a mean of {mean.to_fixed(1)} panels")
  if mean <= most_mean_panels { 0 } else { 1 }
}
