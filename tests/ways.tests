// Searches with several ways of judging, mostly among three items on a line.

import closest { Collection, Options, Person, Search, Way }
import ../helpers { are_near, favorite_items, line, replayed }

const person = Person { slip_rate: 0.2, sharpness: 1 }

fn way_at(positions: [F64], starting_weight: F64 = 1.0) -> Way {
  Way { collection: line(positions), person, starting_weight }
}

fn way_a(starting_weight: F64 = 1.0) -> Way { way_at([0.0, 1.0, 3.0], starting_weight) }
fn way_b(starting_weight: F64 = 1.0) -> Way { way_at([0.0, 3.0, 1.0], starting_weight) }

fn way_b_as_table() -> Way {
  rows: List<List<F64>> = [[0.0, 3.0, 1.0], [3.0, 0.0, 2.0], [1.0, 2.0, 0.0]]
  Way { collection: Collection.from_distances(rows), person }
}

fn pick(edit search: Search, closest: Int, times: Int = 1) {
  for _ in 0..times { search.pick([1, 2], closest) }
}

fn expect_items(search: Search, expected: [F64]) {
  expect are_near(search.probabilities(), expected, 1e-6)
}

fn expect_ways(search: Search, expected: [F64]) {
  expect are_near(search.way_probabilities(), expected, 1e-6)
}

test "picks update the probabilities, whether a way has features or a table" {
  var search = Search.from_ways([way_a(), each(way_b(), way_b_as_table())])
  expect_items(search, [0.333333, 0.333333, 0.333333])
  expect_ways(search, [0.5, 0.5])

  pick(edit search, 1)
  expect_items(search, [0.333333, 0.6, 0.066667])
  expect_ways(search, [0.566667, 0.433333])

  pick(edit search, 1)
  expect_items(search, [0.261261, 0.729730, 0.009009])
  expect_ways(search, [0.590090, 0.409910])
  expect favorite_items(search, 3) == [1, 0, 2]
}

test "rejections hold under every way, and undo restores everything" {
  var search = Search.from_ways([way_a(), way_b()])
  pick(edit search, 1)
  after_pick = copy search

  search.reject([1])
  expect_items(search, [0.833333, 0.0, 0.166667])
  expect_ways(search, [0.666667, 0.333333])

  search.reject([0, 2])
  expect search.way_probabilities() == [0.0, 0.0]
  expect search.next_panel() is none and search.warning() == :all_rejected

  _ = search.undo()
  _ = search.undo()
  expect search == after_pick and search.way_probabilities() == after_pick.way_probabilities()
}

test "each way has its own person, and only the ratio of the starting weights matters" {
  (heavy, light) = each((3.0, 1.0), (1.5e308, 0.5e308), (1.5e-323, 5e-324))
  careless = Way { ..way_a(light), person: Person { slip_rate: 0.6, sharpness: 2 } }
  var search = Search.from_ways([way_a(heavy), careless])
  expect_ways(search, [0.75, 0.25])

  pick(edit search, 1)
  expect_items(search, [0.408284, 0.502959, 0.088757])
  expect_ways(search, [0.754438, 0.245562])
}

test "a panel is worth what it tells about the item, with the way unknown" {
  var search = Search.from_ways([way_a(), each(way_b(), way_b_as_table())])
  expect search.expected_information([1, 2]).is_near(0.354003, 1e-6)

  pick(edit search, 1, times: 2)
  expect search.expected_information([1, 2]).is_near(0.077328, 1e-6)
}

test "a panel that would only tell the ways apart is worth nothing" {
  var search = Search.from_ways([way_a(), way_b()])
  search.reject([1, 2])
  expect search.expected_information([1, 2]) == 0.0
}

test "a way survives any number of contrary picks, and catches up exactly" {
  var search = Search.from_ways([way_a(), way_b()])
  search.reject([1, 2])

  pick(edit search, 1, times: 1000)
  expect 0.0 < search.way_probabilities()[1] < 1e-300

  pick(edit search, 2, times: 1000)
  expect search.way_probabilities() == [0.5, 0.5]
}

test "a way that starts too far behind for a float can still win" {
  var search = Search.from_ways([way_a(F64.max_value()), way_b(5e-324)])
  search.reject([1, 2])
  expect 0.0 < search.way_probabilities()[1] < 1e-300

  // It starts 2,098 bits behind, and each pick is 7/3 times as likely under it.
  pick(edit search, 2, times: 1716)
  odds = (1716.0 * (7.0 / 3.0).log2() - 2098.0).exp2()
  expect are_near(search.way_probabilities(), [1.0 / (1.0 + odds), odds / (1.0 + odds)], 1e-4)
}

test "a plain search has one way, which is certain" {
  var search = Search(way_a().collection, Options { person })
  pick(edit search, 1)
  expect search.ways == [way_a()] and search.way_probabilities() == [1.0]
}

test "a search is resumed from its ways, options and answers" {
  var search = Search.from_ways([way_a(0.2), way_b()], Options { seed: 5 })
  pick(edit search, 1, times: 2)
  _ = search.undo()
  search.reject([1])
  pick(edit search, 2)

  resumed = replayed(search, search.options)
  expect resumed == search and resumed.way_probabilities() == search.way_probabilities()
}

test "items that tie under every way stay tied, in the collection's order" {
  var search = Search.from_ways([
    way_at([5.0, 1.0, 3.0, 5.0]),
    way_at([0.0, 3.0, 1.0, 0.0], 0.3),
    way_at([2.5, 4.0, 0.0, 2.5], 7.0),
  ])

  pick(edit search, 1, times: each(1, 7, 1000))
  expect search.probabilities()[0] == search.probabilities()[3]
  expect favorite_items(search, 4) == [1, 0, 3, 2]
}

test "items that are too unlikely for a float rank by their weight over all the ways" {
  // Item 0 is as well placed as item 3 under one way, but item 3 is that well placed under both.
  var search = Search.from_ways([way_at([9.0, 1.0, 3.0, 9.0]), way_at([3.5, 1.0, 3.0, 9.0])])
  pick(edit search, 1, times: 2000)
  expect search.probabilities()[0] == search.probabilities()[3]
  expect favorite_items(search, 4) == [1, 3, 0, 2]
}

// Returns whether there's a warning after each of these picks, once all but one item is rejected.
fn warnings(ways: [Way], only: Int, closest: Int, times: Size) -> List<Bool> {
  var search = Search.from_ways(ways), are_warned = List<Bool>()
  search.reject([0, 1, 2].filter(item => item != only))
  for _ in 0..times {
    pick(edit search, closest)
    are_warned.push(search.warning() is not none)
  }

  are_warned
}

test "there's no warning while one way fits, however low its starting weight" {
  ways = [way_a(), way_b(each(1.0, 1e-200))]
  expect not warnings(ways, only: 0, closest: 2, times: 100).has(true)
  expect warnings([way_a()], only: 0, closest: 2, times: 100).find(true) == 5
}

test "the warning comes once each way alone would give it, and an undo clears it" {
  expect warnings([way_a()], only: 2, closest: 1, times: 3) == [false, true, true]
  expect warnings([way_b()], only: 2, closest: 1, times: 3) == [false, false, true]
  expect warnings([way_a(), way_b()], only: 2, closest: 1, times: 3) == [false, false, true]

  var search = Search.from_ways([way_a(), way_b()])
  search.reject([0, 1])
  pick(edit search, 1, times: 3)
  expect search.warning() == :nothing_fits
  _ = search.undo()
  expect search.warning() is none
}

test "a bad list of ways is refused" {
  expect Search.from_ways([]) fails :empty
  expect Search.from_ways([way_a(), way_b(), way_at([0.0, 1.0, 2.0, 3.0])]) fails :wrong_size(2)

  weight = each(0.0, -1.0, F64.infinity(), F64.nan())
  expect Search.from_ways([way_a(), way_b(weight)]) fails :bad_weight(1)
}
