// Items are alike if they're at distance 0 from each other in every way. A panel of those tells
// nothing, so it can't correct a mistake that favored them.

import ./ways { Way }

// Whether each of these items is like each one on a panel.
pub fn are_alike(ways: [Way], items: [Int], panel: [Int]) -> Bool {
  items.all(item => is_like_all(ways, item, panel))
}

fn is_like_all(ways: [Way], item: Int, others: [Int]) -> Bool {
  others.all(other => ways.all(way => {
    way.collection.distance(item, other) == 0.0 and way.collection.distance(other, item) == 0.0
  }))
}

// Takes a panel of alike items, and gives the place of its least likely one to the likeliest item
// that differs. It returns none if there's no such item.
pub fn with_outsider(
  ways: [Way],
  panel: [Int],
  kept: Int?,
  remaining: [Int],
  surprises: [Int],
) -> List<Int>? {
  leaving = try panel.filter(item => kept != item).max_by(item => surprises[item])
  staying = panel.filter(item => item != leaving)
  outsiders = remaining.filter(item => not is_like_all(ways, item, staying))
  outsider = try outsiders.min_by(item => surprises[item])
  (staying + [outsider]).sorted()
}
