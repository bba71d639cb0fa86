// Searches that keep the latest pick on the next panel, mostly among six items on a line.

import closest { Options, PanelSize, Person, Search, Way }
import ../helpers { are_near, expect_offer, line, replayed, ruler }

const person = Person { slip_rate: 0.2, sharpness: 2 }
const positions = [0.0, 1.0, 3.0, 7.0, 12.0, 20.0]

fn six_items(keeps_latest_pick: Bool = true, panel_size: PanelSize = 2) -> Search {
  Search(line(positions), Options { panel_size, person, keeps_latest_pick })
}

fn always_shows(search: Search, item: Int) -> Bool {
  panels = search.considered_panels()
  panels.size > 0 and panels.all(panel => panel.items.has(item))
}

// Returns a search with the same answers, and the option off.
fn without_keeping(search: Search) -> Search {
  replayed(search, Options { ..search.options, keeps_latest_pick: false })
}

fn keeps_nothing(search: Search) -> Bool {
  search.considered_panels() == without_keeping(search).considered_panels()
}

test "the first panel is the same with the option on or off" {
  expect_offer(six_items(keeps_latest_pick: each(true, false)), [1, 4], 0.362095)
}

test "nothing is kept before the first pick, whatever is rejected" {
  var search = Search(ruler(500), Options { keeps_latest_pick: true })
  expect keeps_nothing(search)
  search.reject([0, 250])
  expect keeps_nothing(search)
}

test "a pick from the caller's own panel is kept, and changes only the panels" {
  var search = six_items()
  search.pick([0, 5], closest: 0)
  expect_offer(search, [0, 3], 0.334327)
  expect_offer(without_keeping(search), [1, 3], 0.342963)

  either = if each(true, false) { copy search } else { without_keeping(search) }
  expected = [0.234377, 0.233802, 0.228085, 0.187549, 0.090145, 0.026042]
  expect are_near(either.probabilities(), expected, 1e-6)
  expect either.expected_information([1, 3]).is_near(0.342963, 1e-6)
}

test "a later pick replaces the kept item, even from a panel that lacks it" {
  var search = six_items()
  search.pick([0, 5], closest: 0)
  search.pick([4, 5], closest: 5)
  expect_offer(search, [0, 5], 0.198568)
  expect always_shows(search, 5)
  expect_offer(without_keeping(search), [1, 2], 0.337152)
}

test "keeping costs nothing when the best panel has the pick anyway" {
  var search = six_items(keeps_latest_pick: each(true, false))
  search.pick([1, 4], closest: 1)
  expect_offer(search, [1, 2], 0.356649)
}

test "the kept item takes one of a larger panel's places" {
  var search = six_items(panel_size: 3)
  search.pick([0, 5], closest: 0)
  expect_offer(search, [0, 2, 3], 0.678660)
  expect_offer(without_keeping(search), [1, 2, 3], 0.704133)
}

test "the pick is kept with several ways" {
  ways = [positions, [12.0, 0.0, 7.0, 20.0, 1.0, 3.0]].map(each => Way {
    collection: line(each),
    person,
  })

  var search = Search.from_ways(ways, Options { panel_size: 2, keeps_latest_pick: true })
  search.pick([0, 5], closest: 0)
  search.pick([4, 5], closest: 5)
  expect_offer(search, [0, 5], 0.163506)
  expect_offer(without_keeping(search), [0, 3], 0.333884)
}

test "a very unlikely pick is kept in a large collection" {
  var search = Search(ruler(10_000), Options { person, keeps_latest_pick: true })
  for _ in 0..20 { search.pick([0, 9999], closest: 0) }
  search.pick([0, 9999], closest: 9999)

  panels = search.considered_panels()
  expect panels.size > 0
  expect panels.all(panel => panel.items.size == 4 and panel.items[3] == 9999)
}

test "the pick stays while other items are rejected, down to the last" {
  var search = six_items(panel_size: 3)
  search.pick([0, 5], closest: 0)
  for item in 1..6 {
    search.reject([item])
    expect always_shows(search, 0)
  }

  expect_offer(search, [0], 0.0)
}

test "a rejected pick isn't kept, and nor is the one before it, until that's undone" {
  var search = six_items()
  search.pick([0, 5], closest: 0)
  search.pick([4, 5], closest: 5)
  search.reject([5])
  expect keeps_nothing(search) and not always_shows(search, 0)

  _ = search.undo()
  expect_offer(search, [0, 5], 0.198568)
  _ = search.undo()
  expect_offer(search, [0, 3], 0.334327)
  _ = search.undo()
  expect_offer(search, [1, 4], 0.362095)
}

test "picking an item that's already rejected leaves nothing kept" {
  var search = six_items()
  search.reject([5])
  search.pick([0, 4], closest: 0)
  search.pick([4, 5], closest: 5)
  expect keeps_nothing(search) and not always_shows(search, 0)
}

test "a refused pick leaves the kept item as it was" {
  var search = six_items()
  search.pick([0, 5], closest: 0)
  expect search.pick([4, 5], closest: 3) fails :not_on_panel(3)
  expect_offer(search, [0, 3], 0.334327)
}

// Narrows a search of a ruler down to the items around one, by picks from ever closer pairs.
fn close_in(edit search: Search, center: Int) {
  for gap in [400, 200, 100, 50] {
    for side in [-1, 1, -1, 1, -1, 1] { search.pick([center, center + side * gap], center) }
  }
}

fn is_likely(search: Search, item: Int) -> Bool {
  32.0 * search.probabilities()[item] >= search.favorites(1)[0].probability
}

test "a far-off pick gets a likely companion, under the way that's likely" {
  size = 3000
  by_order = Way { collection: ruler(size), person: Person {} }
  jumbled = line(List.filled_by(size, item => F64(item * 1237 % size)))
  unlikely = Way { collection: jumbled, person: Person {}, starting_weight: 1e-9 }
  ways: List<Way> = if each(false, true) { [unlikely, by_order] } else { [by_order] }

  var search = Search.from_ways(ways, Options { panel_size: 2, keeps_latest_pick: true })
  close_in(edit search, 1500)
  kept = each(700, 1350, 1800, 2900)
  search.pick([1500, kept], closest: kept)

  panel = search.next_panel() else panic("nothing was rejected")
  expect search.probabilities()[kept] < 1e-6 and panel.items.has(kept)
  expect panel.items.any(item => is_likely(search, item) and (item - 1500).abs() < 50)
}

test "a far-off pick's companion is never an item that was rejected" {
  var search = Search(ruler(3000), Options { panel_size: 2, keeps_latest_pick: true })
  close_in(edit search, 1500)
  search.pick([1500, 1800], closest: 1800)
  expect search.next_panel() is some(before) and 1400 < before.items[0] < 1600

  search.reject(List.filled_by(1600, item => item))
  expect search.next_panel() is some(after) and after.items[0] >= 1600 and after.items.has(1800)
}

test "a pick is kept among items that are all alike" {
  var search = Search(line([1.0; 100]), Options { panel_size: 2, keeps_latest_pick: true })
  search.pick([0, 99], closest: 99)
  expect search.next_panel() is some(panel) and panel.items.size == 2 and panel.items[1] == 99
}
