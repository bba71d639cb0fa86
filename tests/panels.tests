// Checks that the drafts follow the caller's options and distances.

import closest { Collection, DraftCount, Options, Panel, Person, Search, Way }
import random { Rng }
import ../helpers { line }
import ./simulated { next_items }

const size = 12

// Makes a table in which the way from a to b has nothing to do with the way back.
fn lopsided_table(edit rng: Rng) -> Collection {
  Collection.from_distances(List.filled_by(size, wanted => {
    List.filled_by(size, shown => if shown == wanted { 0.0 } else { 0.1 + rng.float() })
  }))
}

// Whether the panel would tell more with another item in this place.
fn can_improve(search: Search, panel: Panel, place: Int) -> Bool {
  for item in search.remaining() {
    if panel.items.has(item) { continue }
    var changed = copy panel.items
    changed[place] = item
    if search.expected_information(changed) > panel.information + 1e-9 { return true }
  }

  false
}

test "drafts are judged by the caller's person and distances, and by the answers so far" {
  var rng = random.new(each(0..8))
  person = Person { slip_rate: each(0.001, 0.99), sharpness: each(1, 30) }
  expect_good_drafts(Search(lopsided_table(edit rng), Options { panel_size: 3, person }), edit rng)
}

test "drafts are judged by every way, at its present probability for each item" {
  var rng = random.new(each(0..8))
  ways = [
    Way {
      collection: lopsided_table(edit rng),
      person: Person {},
      starting_weight: each(1e-9, 1.0),
    },
    Way { collection: lopsided_table(edit rng), person: Person { slip_rate: 0.01, sharpness: 30 } },
    Way {
      collection: lopsided_table(edit rng),
      person: Person { slip_rate: 0.5, sharpness: 2 },
      starting_weight: 3.0,
    },
  ]

  expect_good_drafts(Search.from_ways(ways, Options { panel_size: 3 }), edit rng)
}

// On a collection this small, the sample is all of it. So the place that a draft filled last has
// the very best item for it, unless the drafts' model differs in some way from the search's.
fn expect_good_drafts(take search: Search, edit rng: Rng) {
  for _ in 0..3 {
    for panel in search.considered_panels() {
      expect [0, 1, 2].any(place => not can_improve(search, panel, place))
    }

    shown = rng.sample(search.remaining(), 3)
    search.pick(shown, closest: shown[0])
    search.reject([shown[1]])
  }
}

fn considered(seed: Int, drafts: DraftCount) -> List<List<Int>> {
  var rng = random.new(1)
  points = Collection.from_features(List.filled_by(60, _ => List.filled_by(6, _ => rng.float())))
  Search(points, Options { seed, drafts }).considered_panels().map(panel => panel.items)
}

test "the same seed gives the same panels, and another seed gives others" {
  seed = each(0, -1, Int.max_value() - 1)
  expect considered(seed, drafts: 3) == considered(seed, drafts: 3)
  expect considered(seed, drafts: 3) != considered(seed + 1, drafts: 3)
}

test "each further draft adds at most one panel, and keeps the earlier ones" {
  many = considered(seed: 0, drafts: 16)
  expect Options {}.drafts < many.size <= 16 and Set.of(many).size == many.size
  expect considered(seed: 0, drafts: 1) == many[..1]
  expect considered(seed: 0, drafts: 3) == many[..3]
}

test "a panel lists its items in the collection's order" {
  expect considered(seed: each(0..3), drafts: 3).all(panel => panel.is_sorted())
}

// A caller may have saved a seed and some answers, so a change here needs a reason.
test "the default options give the panels that they always have" {
  var rng = random.new(1)
  points = Collection.from_features(List.filled_by(500, _ => List.filled_by(3, _ => rng.float())))
  recorded: List<List<List<Int>>> = [
    [[24, 28, 110, 234], [28, 247, 252, 325]],
    [[147, 225, 434, 450], [225, 434, 450, 480]],
    [[11, 292, 337, 406], [263, 296, 394, 440]],
  ]

  var search = Search(points)
  for panels in recorded {
    expect search.considered_panels()[..2].map(panel => panel.items) == panels
    shown = next_items(search)
    search.pick(shown, shown[0])
  }
}

// Returns the first four panels for someone who always picks the first item.
fn first_panels(ways: [List<Int>]) -> List<List<Int>> {
  var search = Search.from_ways(ways.map(places => Way {
    collection: line(places.map(place => F64(place))),
    person: Person {},
  }))

  List.filled_by(4, _ => {
    shown = next_items(search)
    search.pick(shown, shown[0])
    shown
  })
}

test "panels are the ones that they always were if only some of their items are alike" {
  expect first_panels([List.filled_by(30, item => item / 10)])
    == [[9, 16, 24, 28], [3, 7, 19, 22], [0, 2, 12, 26], [0, 9, 17, 29]]
}

test "panels are the ones that they always were if their items are alike in only one way" {
  crowd = List.filled_by(1001, item => item / 1000)
  expect first_panels([crowd, List.filled_by(1001, item => item % 1000)])
    == [[163, 336, 638, 814], [36, 85, 151, 201], [67, 108, 533, 1000], [36, 43, 50, 57]]
}
