// Runs whole searches for simulated people, who look for a point in a cube.

import closest { Collection, Options, Person, Search, Way }
import random { Rng }
import ./simulated { answer, next_items }

const size = 100
const searches = 20
const slip_rate = 0.1

type Outcome { is_found: Bool = false, was_warned: Bool = false, panels: Int = 0 }

fn point(edit rng: Rng) -> List<F64> { List.filled_by(3, _ => rng.float()) }

fn squared_distance(from: [F64], to: [F64]) -> F64 {
  List.filled_by(3, axis => (from[axis] - to[axis]).powi(2)).sum()
}

// The person picks the nearest item unless they slip, and rejects each panel that lacks theirs.
// They stop when they see their item, or at a warning.
fn look(seed: Int, is_present: Bool) -> Outcome {
  var rng = random.new(seed)
  points = List.filled_by(size, _ => point(edit rng))
  wanted = if is_present { copy points[rng.below(size)] } else { point(edit rng) }

  var search = Search(Collection.from_features(points), Options { seed, drafts: 2 })
  for panels in 1..=15 {
    shown = next_items(search)
    if shown.any(item => points[item] == wanted) { return Outcome { is_found: true, panels } }

    nearest = shown.min_by(item => squared_distance(points[item], wanted)) else panic("it has 4")
    search.pick(shown, if rng.chance(slip_rate) { shown[rng.below(shown.size)] } else { nearest })
    search.reject(shown)
    if search.warning() is not none { return Outcome { was_warned: true, panels } }
  }

  Outcome { panels: 15 }
}

test "people find their item in a few panels, despite slips" {
  outcomes = List.filled_by(searches, seed => look(seed, is_present: true))
  expect outcomes.all(outcome => outcome.is_found)

  // Paging through the items would take 13 panels on average.
  expect outcomes.sum(outcome => outcome.panels) <= 5 * searches
}

test "people whose item isn't there are warned" {
  outcomes = List.filled_by(searches, seed => look(seed, is_present: false))
  expect outcomes.all(outcome => outcome.was_warned)
}

test "someone who wants the one unusual item, and never slips, finds it with no warning" {
  var rng = random.new(1)
  points =
    Collection.from_features(List.filled_by(10_000, _ => point(edit rng)) + [[5.0, 5.0, 5.0]])
  wanted = points.size - 1

  var search = Search(points, Options { drafts: 2 })
  for _ in 0..20 {
    shown = next_items(search)
    if shown.has(wanted) { return }

    answer(edit search, shown, wanted, rejects: true)
    expect search.warning() is none
  }

  panic("the item wasn't shown in 20 panels")
}

// Makes a way that minds one axis five times as much as the others.
fn minding(axis: Int, points: [List<F64>]) -> Way {
  rows =
    points.map(point => List.filled_by(3, at => point[at] * if at == axis { 5.0 } else { 1.0 }))
  Way { collection: Collection.from_features(rows), person: Person {} }
}

fn pick_nearest(edit search: Search, shown: [Int], theirs: Way, wanted: Int) {
  nearest = shown.min_by(item => theirs.collection.distance(wanted, item)) else panic("it has 4")
  search.pick(shown, nearest)
  expect search.warning() is none
}

test "a search learns which axis someone minds most, as well as their item" {
  var rng = random.new(each(0..5))
  points = List.filled_by(size, _ => point(edit rng))
  ways = List.filled_by(3, axis => minding(axis, points))
  (theirs, wanted) = (each(0..3), rng.below(size))

  var search = Search.from_ways(ways, Options { drafts: 2 })
  for _ in 0..10 {
    shown = next_items(search)
    pick_nearest(edit search, shown, ways[theirs], wanted)
  }

  expect search.probabilities()[wanted] > 0.9

  // The offered panels now hold the item, which is nearest under every way. Others tell them apart.
  others = search.remaining().filter(item => item != wanted)
  for _ in 0..20 {
    pick_nearest(edit search, rng.sample(others, 4), ways[theirs], wanted)
  }

  expect search.way_probabilities().find_max_by(probability => probability) == theirs
}
