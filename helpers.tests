// Helpers that several test files share.

import ./closest { Collection, Options, Search }

pub fn are_near(actual: [F64], expected: [F64], tolerance: F64 = 1e-12) -> Bool {
  if actual.size != expected.size { return false }
  for place, value in actual {
    if not value.is_near(expected[place], tolerance) { return false }
  }

  true
}

// Makes a collection of items at these positions on a line.
pub fn line(positions: [F64]) -> Collection { Collection.from_features(positions.map(x => [x])) }

// Puts the items at 0, 1, 2 and so on.
pub fn ruler(size: Size) -> Collection { line(List.filled_by(size, item => F64(item))) }

pub fn favorite_items(search: Search, count: Size) -> List<Int> {
  search.favorites(count).map(favorite => favorite.item)
}

pub fn expect_offer(search: Search, items: [Int], bits: F64) {
  panel = search.next_panel() else panic("some items remain")
  expect panel.items == items and panel.information.is_near(bits, 1e-6)
}

// Returns a new search with these options, and the same ways and answers.
pub fn replayed(search: Search, options: Options) -> Search {
  var again = Search.from_ways(search.ways, options)
  for answer in search.answers {
    match answer {
      :picked(panel, closest) => again.pick(panel, closest)
      :rejected(items) => again.reject(items)
    }
  }

  again
}
