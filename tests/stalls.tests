// Whole searches in which the most informative panels would never show the wanted item. Unless a
// test says otherwise, the person picks the item that's nearest to theirs, and the first of a tie.

import closest { Collection, Options, Person, Search, Way }

const keeping = Options { keeps_latest_pick: true }
const keeping_pairs = Options { keeps_latest_pick: true, panel_size: 2 }

fn line(places: [F64]) -> Collection { Collection.from_features(places.map(x => [x])) }

// Puts the items at 0, 1, 2 and so on, with this many at each place.
fn groups(size: Size, each_has: Int) -> Collection {
  line(List.filled_by(size, item => F64(item / each_has)))
}

fn next_items(search: Search) -> List<Int> {
  search.next_panel()?.items else panic("the wanted item is never rejected")
}

// Someone who rejects leaves out a pick that's to be kept.
fn answer(edit search: Search, panel: [Int], wanted: Int, rejects: Bool) {
  picked = panel.min_by(item => search.collection.distance(wanted, item)) else panic("it's empty")
  search.pick(panel, picked)
  if rejects {
    search.reject(panel.filter(item => item != picked or not search.options.keeps_latest_pick))
  }
}

fn is_shown(take search: Search, wanted: Int, most_panels: Size, rejects: Bool) -> Bool {
  for _ in 0..most_panels {
    panel = next_items(search)
    if panel.has(wanted) { return true }
    answer(edit search, panel, wanted, rejects)
  }

  false
}

test "an item that's like the kept one is soon shown" {
  search = Search(groups(1000, each_has: 10), keeping)
  expect is_shown(search, 70 + 37 * each(0..26), most_panels: 20, rejects: true)
}

test "an item that's like the kept one in just the person's way is soon shown" {
  jumbled = line(List.filled_by(1000, item => F64(387 * item % 1000)))
  ways =
    [groups(1000, each_has: 10), jumbled].map(each => Way { collection: each, person: Person {} })

  search = Search.from_ways(ways, keeping)
  expect is_shown(search, 70 + 37 * each(0..26), most_panels: 20, rejects: true)
}

test "an item that's like the kept one is soon shown on a panel of two" {
  search = Search(groups(999, each_has: 3), keeping_pairs)
  expect is_shown(search, 10 * each(0..100), most_panels: 30, rejects: true)
}

test "items that are like a mistaken pick don't crowd out the others on a panel of two" {
  var search = Search(line([0.0, 0.0, 0.0, 10.0, 20.0, 30.0]), keeping_pairs)
  for _ in 0..3 { search.pick([0, 3], closest: 0) }
  expect is_shown(search, 4, most_panels: 8, rejects: false)
}

test "a pick that's far from five likely items doesn't hold them back" {
  var search = Search(line([0.0, 100.0, 101.0, 102.0, 103.0, 104.0, 204.0]), keeping_pairs)
  for _ in 0..3 { search.pick([0, 3, 6], closest: 3) }
  search.pick([0, 6], closest: 0)
  expect search.probabilities()[3].is_near(0.199996, 1e-6) and next_items(search).has(0)

  // At a tie, this person picks the item that they didn't pick last.
  var latest = 0, panels = 1
  while not next_items(search).has(3) {
    panel = next_items(search)
    latest = panel.min_by(item => (search.collection.distance(3, item), item == latest))
      else panic("it has 2")
    search.pick(panel, latest)
    panels += 1
    expect panels <= 12
  }
}

test "a large search soon comes back from a far-off pick" {
  var search = Search(groups(10_000, each_has: 1), Options { ..keeping_pairs, seed: each(0..20) })
  for _ in 0..12 {
    answer(edit search, next_items(search), 4321, rejects: false)
  }

  search.pick([1000, 9000], closest: 1000)
  expect is_shown(search, 4321, most_panels: 12, rejects: false)
}
