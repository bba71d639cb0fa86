// Small searches on a line, whose exact answers pin down the edges of the rules.

import closest { Collection, Options, Person, Search, Way }
import ../helpers { are_near, expect_offer, line, ruler }
import ./simulated { next_items }

const keeping_pairs = Options { keeps_latest_pick: true, panel_size: 2 }

test "an item with 1/31 of the best one's probability is likely, and one with under 1/32 isn't" {
  (slip_rate, items, bits) = each((0.0625, [0, 2], 0.069106), (0.06, [0, 1], 0.0))
  options = Options { ..keeping_pairs, person: Person { slip_rate } }
  var search = Search(line([0.0, 0.0, 10.0]), options)
  search.pick([0, 2], closest: 0)
  expect_offer(search, items, bits)
}

// Picks item 0 from four pairs, among four items that are alike and one that's far from them.
fn after_four_picks(second_shown: Int) -> Search {
  var search = Search(line([0.0, 0.0, 0.0, 0.0, 10.0]), keeping_pairs)
  for other in [1, second_shown, 4, 4] { search.pick([0, other], closest: 0) }
  search
}

test "likely items take turns beside the kept one, and undo gives a turn back" {
  var search = after_four_picks(second_shown: 2)
  expect next_items(search) == [0, 3]
  search.pick([0, 3], closest: 0)
  expect next_items(search) == [0, 4]
  _ = search.undo()
  expect next_items(search) == [0, 3]

  expect next_items(after_four_picks(second_shown: 3)) == [0, 2]
}

test "after a panel of alike items, the one panel considered has the likeliest that differs" {
  keeps_latest_pick = each(false, true)
  var search = Search(line(List.filled(1000, 0.0) + [1.0, 5.0]), Options { keeps_latest_pick })
  for _ in 0..3 { search.pick([0, 1000], closest: 0) }
  search.pick([0, 1, 2, 3], closest: 0)

  [panel] = search.considered_panels() else panic("just one panel is considered")
  expect panel.items.size == 4 and panel.items.count(item => item < 1000) == 3
  expect panel.items.has(1001) and search.probabilities()[1001] > search.probabilities()[1000]
  if keeps_latest_pick { expect panel.items.has(0) }
}

test "a pick from a panel of one tells nothing, but is kept" {
  options = Options { ..keeping_pairs, person: Person { slip_rate: 0.2, sharpness: 2 } }
  var search = Search(line([0.0, 1.0, 3.0, 7.0, 12.0, 20.0]), options)
  search.pick([5], closest: 5)
  expect are_near(search.probabilities(), [0.166667; 6], 1e-6) and search.warning() is none
  expect_offer(search, [1, 5], 0.319288)
}

test "a panel may have room for more than the whole collection" {
  expect_offer(Search(line([0.0, 1.0, 3.0]), Options { panel_size: 10 }), [0, 1, 2], 1.164937)
}

test "a collection's only item is certain, however often it's picked" {
  var search = Search(ruler(1), Options { panel_size: each(4, 10) })
  for _ in 0..50 { search.pick([0], closest: 0) }
  expect_offer(search, [0], 0.0)
  expect search.favorites(5).map(favorite => (favorite.item, favorite.probability)) == [(0, 1.0)]
  expect search.warning() is none
}

test "rejecting an empty list is an answer to undo, and changes no probability" {
  expected = [0.490663, 0.483512, 0.025824]
  var search = Search(line([0.0, 1.0, 3.0]))
  search.pick([0, 2], closest: 0)
  search.reject([])
  expect search.answers.size == 2 and are_near(search.probabilities(), expected, 1e-6)

  expect search.undo() == :rejected([])
  expect search.answers == [:picked([0, 2], 0)] and are_near(search.probabilities(), expected, 1e-6)
}

// Returns the message of the failure that a call ends with.
fn refusal<E: Shown>(call: fn() fails E) -> Text {
  call() catch e { return "{e}" }
  panic("the call wasn't refused")
}

test "a refused answer names the item at fault" {
  var search = Search(ruler(3))
  expect refusal(() => search.reject([7])) == "the collection has no item 7"
  expect refusal(() => search.pick([1, 1], closest: 1)) == "item 1 is on the panel twice"
  expect refusal(() => search.pick([0, 1], closest: 2)) == "item 2 isn't on the panel"
}

test "a refused collection names the row at fault" {
  expect refusal(() => { _ = Collection.from_features([[1.0], [1.0, 2.0]]) })
    == "row 1 has the wrong length"
  expect refusal(() => { _ = Collection.from_distances([[0.0, 1.0], [-1.0, 0.0]]) })
    == "row 1 has a negative distance"
}

test "a refused list of ways names the way at fault" {
  first = Way { collection: ruler(3), person: Person {} }
  (shorter, weightless) =
    (Way { ..first, collection: ruler(2) }, Way { ..first, starting_weight: 0.0 })
  expect refusal(() => { _ = Search.from_ways([first, shorter]) })
    == "way 1 doesn't have the same number of items as way 0"
  expect refusal(() => { _ = Search.from_ways([first, weightless]) })
    == "way 1 has a starting weight that isn't finite and above 0"
}
