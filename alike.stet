// Gets a search out of a crowd of items that are at distance 0 from each other. A panel of those
// tells nothing, so it can't correct a mistake that favored them, and a large crowd can fill the
// sample that panels are drafted from.

import ./ways { Way }

// If a panel's items are alike in all of these ways, this gives the least likely one's place to the
// likeliest item that differs. It returns none if there's no such item, or if the person has just
// seen one, so a crowd may fill every other panel and is still quick to go through.
pub fn with_outsider(
  ways: [Way],
  panel: [Int],
  last_seen: [Int],
  kept: Int?,
  remaining: [Int],
  surprises: [Int],
) -> List<Int>? {
  if not panel.all(item => is_like_all(ways, item, panel)) { return none }
  if not last_seen.all(item => is_like_all(ways, item, panel)) { return none }

  leaving = try panel.filter(item => kept != item).max_by(item => surprises[item])
  staying = panel.filter(item => item != leaving)
  outsiders = remaining.filter(item => not is_like_all(ways, item, staying))
  outsider = try outsiders.min_by(item => surprises[item])
  (staying + [outsider]).sorted()
}

fn is_like_all(ways: [Way], item: Int, others: [Int]) -> Bool {
  others.all(other => ways.all(way => {
    way.collection.distance(item, other) == 0.0 and way.collection.distance(other, item) == 0.0
  }))
}
