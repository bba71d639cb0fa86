// Plays a search for someone who never slips. Scripts and benchmarks use this as well as tests, so
// it can't be in helpers.tests.

import closest { Search }

pub fn next_items(search: Search) -> List<Int> {
  search.next_panel()?.items else panic("some items remain")
}

// Picks the item that's nearest to the wanted one in the first way, and the first of a tie. Someone
// who rejects the panel leaves out a pick that's to be kept.
pub fn answer(edit search: Search, panel: [Int], wanted: Int, rejects: Bool) {
  picked = panel.min_by(item => search.collection.distance(wanted, item)) else panic("it's empty")
  search.pick(panel, picked)
  if rejects {
    search.reject(panel.filter(item => item != picked or not search.options.keeps_latest_pick))
  }
}

// Returns the number of the panel that shows the wanted item, unless that's over the limit.
pub fn panels_until(wanted: Int, take search: Search, most_panels: Size, rejects: Bool) -> Size? {
  for number in 1..=most_panels {
    panel = next_items(search)
    if panel.has(wanted) { return number }
    answer(edit search, panel, wanted, rejects)
  }

  none
}
