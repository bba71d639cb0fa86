import ./helpers { are_near, favorite_items, line, ruler }
import ./tests/simulated { next_items }

test "the default options are the ones in README.md" {
  person = Person { slip_rate: 0.1, sharpness: 6 }
  expect Options {} == Options { panel_size: 4, person, false_alarm_rate: 0.05, drafts: 6, seed: 0 }
  expect not Options {}.keeps_latest_pick
}

test "every item starts out equally likely" {
  search = Search(ruler(4))
  expect search.probabilities() == [0.25, 0.25, 0.25, 0.25]
  expect favorite_items(search, 9) == [0, 1, 2, 3] and search.favorites(0).is_empty()
}

test "a pick updates the probabilities by Bayes' rule" {
  options = Options { person: Person { slip_rate: 0.2, sharpness: 2 } }
  var search = Search(line([9.0, 3.0, 0.0]), options)
  search.pick([0, 2], closest: 2)

  // People who want each item would make that pick with chances of 0.1, 0.74 and 0.9.
  expect are_near(search.probabilities(), [0.1 / 1.74, 0.74 / 1.74, 0.9 / 1.74], 1e-7)
  expect favorite_items(search, 2) == [2, 1]
  expect search.favorites(1)[0].probability == search.probabilities()[2]
}

test "one huge feature doesn't stop picks from telling the other items apart" {
  var search = Search(line([1.0, 2.0, 3.0, each(1e200, F64.max_value())]))
  for _ in 0..3 { search.pick([0, 1, 2], closest: 2) }
  expect favorite_items(search, 1) == [2] and search.probabilities()[2] > 0.9
}

test "a bad pick is refused, and changes nothing" {
  var search = Search(ruler(3))
  expect search.pick([0, 3], closest: 0) fails :no_such_item(3)
  expect search.pick([-1, 0], closest: 0) fails :no_such_item(-1)
  expect search.pick([1, 0, 1], closest: 0) fails :shown_twice(1)
  expect search.pick([0, 1], closest: 2) fails :not_on_panel(2)
  expect search.pick([], closest: 0) fails :not_on_panel(0)
  expect search == Search(ruler(3))
}

test "an item survives any number of wrong picks, and can win back the lead" {
  var search = Search(ruler(2), Options { person: Person { slip_rate: each(0.1, 1e-100) } })
  for _ in 0..500 { search.pick([0, 1], closest: 0) }
  expect search.probabilities()[1] > 0.0

  for _ in 0..500 { search.pick([0, 1], closest: 1) }
  expect search.probabilities() == [0.5, 0.5]

  search.pick([0, 1], closest: 1)
  expect favorite_items(search, 1) == [1]
}

test "an item that's far behind has its own share, and not the floor" {
  var search = Search(ruler(2))
  picks = each(1, 30, 230)
  for _ in 0..picks { search.pick([0, 1], closest: 0) }

  // Each pick is 19 times likelier from someone who wants item 0.
  probabilities = search.probabilities()
  expect (probabilities[1] / probabilities[0] * F64(19).powi(picks)).is_near(1.0, 1e-5)
}

test "a rejected item's probability goes to the others" {
  var search = Search(ruler(4))
  search.reject([2, 0, 2])
  search.reject([0])
  expect search.probabilities() == [0.0, 0.5, 0.0, 0.5]
  expect search.remaining() == [1, 3] and favorite_items(search, 4) == [1, 3]
}

test "picking a rejected item favors its neighbors, and doesn't bring it back" {
  var search = Search(ruler(5))
  search.reject([4])
  for _ in 0..500 { search.pick([0, 4], closest: 4) }
  expect favorite_items(search, 5) == [3, 2, 1, 0]
  expect search.probabilities()[4] == 0.0 and search.probabilities()[3].is_near(1.0, 1e-12)
}

test "a bad rejection is refused, and changes nothing" {
  var search = Search(ruler(3))
  expect search.reject([0, 3]) fails :no_such_item(3)
  expect search.reject([-1]) fails :no_such_item(-1)
  expect search == Search(ruler(3))
}

test "every item can be rejected" {
  var search = Search(ruler(2))
  search.reject([0, 1])
  expect search.probabilities() == [0.0, 0.0] and search.favorites(1).is_empty()
}

test "undo takes back answers, latest first" {
  var search = Search(ruler(4))
  search.pick([0, 3], closest: 3)
  search.reject([1])
  earlier = copy search
  search.reject([1, 2])

  // Item 1 was rejected twice, so it stays out.
  expect search.undo() == :rejected([1, 2])
  expect search == earlier and search.remaining() == [0, 2, 3]
  expect search.undo() == :rejected([1])
  expect search.undo() == :picked([0, 3], 3)
  expect search.undo() is none
  expect search == Search(ruler(4))
}

test "a panel that divides the items evenly tells the most" {
  search = Search(ruler(8))
  expect search.expected_information([1, 6]) > search.expected_information([0, 2])
  expect search.expected_information([3]).is_near(0.0, 1e-12)
  expect search.expected_information([3, 3]) fails :shown_twice(3)
}

test "even a very unlikely item counts toward a panel's information" {
  var search = Search(ruler(2))
  for _ in 0..8 { search.pick([0, 1], closest: 0) }

  // For a small probability, this is how far its picks of 5% and 95% diverge from the favorite's.
  expected = search.probabilities()[1] * 0.9 * F64(19).log2()
  expect (search.expected_information([0, 1]) / expected).is_near(1.0, 1e-4)
}

test "a panel takes one item from each cluster" {
  clusters = line(List.filled_by(1000, item => F64(item / 250 * 10_000 + item)))
  search = Search(clusters, Options { seed: each(0..3) })
  expect next_items(search).map(item => item / 250) == [0, 1, 2, 3]
}

test "a panel is within 2% of the best of all panels" {
  var rng = random.new(each(0..5))
  points = Collection.from_features(List.filled_by(16, _ => [rng.float(), rng.float()]))
  var search = Search(points, Options { panel_size: 3 })
  for _ in 0..4 {
    panel = search.next_panel() else panic("nothing was rejected")
    for a in 0..16 {
      for b in 0..a {
        for c in 0..b {
          expect panel.information >= 0.98 * search.expected_information([a, b, c])
        }
      }
    }

    search.pick(panel.items, panel.items[rng.below(3)])
  }
}

test "a clear favorite is still shown" {
  var search = Search(ruler(500))
  for _ in 0..20 { search.pick([299, 300, 301], closest: 300) }
  expect next_items(search).has(300)
}

test "panels shrink as the items run out, even if they're all alike" {
  var search = Search(line([1.0; 6]))
  expect next_items(search).size == 4
  search.reject([0, 2, 3])
  expect next_items(search) == [1, 4, 5]
  search.reject([1, 5])
  expect next_items(search) == [4]
  search.reject([4])
  expect search.next_panel() is none
}

test "undo brings back the same panel" {
  var search = Search(ruler(500))
  first = next_items(search)
  search.pick(first, first[0])
  expect next_items(search) != first
  _ = search.undo()
  expect next_items(search) == first
}

test "one slip brings no warning, but picks that keep contradicting each other do" {
  var search = Search(ruler(2))
  expect search.warning() is none
  search.pick([0, 1], closest: 0)
  search.pick([0, 1], closest: 1)
  expect search.warning() is none

  for round in 0..10 { search.pick([0, 1], closest: round % 2) }
  expect search.warning() == :nothing_fits

  // With 6 slips, the odds of guessing are 24.1 after 25 good picks, and 18.4 after 26.
  for _ in 0..19 { search.pick([0, 1], closest: 1) }
  expect search.warning() == :nothing_fits
  search.pick([0, 1], closest: 1)
  expect search.warning() is none
}

test "rejecting the only item that fits brings a warning" {
  var search = Search(ruler(3))
  for _ in 0..3 { search.pick([0, 1, 2], closest: 1) }
  expect search.warning() is none
  search.reject([1])
  expect search.warning() == :nothing_fits
  search.reject([0, 2])
  expect search.warning() == :all_rejected
}

test "the warning stays on when the odds are too large for a float" {
  var search = Search(ruler(2), Options { person: Person { slip_rate: 1e-100 } })
  for round in 0..100 { search.pick([0, 1], closest: round % 2) }
  expect search.warning() == :nothing_fits
}
