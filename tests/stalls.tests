// Whole searches in which the most informative panels would never show the wanted item. Unless a
// test says otherwise, the person picks the item that's nearest to theirs, and the first of a tie.

import closest { Collection, Options, Person, Search, Way }
import random { Rng }
import ../helpers { line }
import ./simulated { answer, next_items, panels_until }

const keeping = Options { keeps_latest_pick: true }
const keeping_pairs = Options { keeps_latest_pick: true, panel_size: 2 }

// Puts the items at 0, 1, 2 and so on, with this many at each place.
fn groups(size: Size, each_has: Int) -> Collection {
  line(List.filled_by(size, item => F64(item / each_has)))
}

fn is_shown(search: Search, wanted: Int, most_panels: Size, rejects: Bool) -> Bool {
  panels_until(wanted, search, most_panels, rejects) is not none
}

test "an item that's like the kept one is soon shown" {
  search = Search(groups(1000, each_has: 10), keeping)
  expect is_shown(search, 70 + 37 * each(0..26), most_panels: 20, rejects: true)
}

test "an item that's like the kept one in just the person's way is soon shown" {
  jumbled = line(List.filled_by(1000, item => F64(387 * item % 1000)))
  ways =
    [groups(1000, each_has: 10), jumbled].map(each => Way { collection: each, person: Person {} })

  search = Search.from_ways(ways, keeping)
  expect is_shown(search, 70 + 37 * each(0..26), most_panels: 20, rejects: true)
}

test "an item that's like the kept one is soon shown on a panel of two" {
  search = Search(groups(999, each_has: 3), keeping_pairs)
  expect is_shown(search, 10 * each(0..100), most_panels: 30, rejects: true)
}

test "items that are like a mistaken pick don't crowd out the others on a panel of two" {
  var search = Search(line([0.0, 0.0, 0.0, 10.0, 20.0, 30.0]), keeping_pairs)
  for _ in 0..3 { search.pick([0, 3], closest: 0) }
  expect is_shown(search, 4, most_panels: 8, rejects: false)
}

test "a pick that's far from five likely items doesn't hold them back" {
  var search = Search(line([0.0, 100.0, 101.0, 102.0, 103.0, 104.0, 204.0]), keeping_pairs)
  for _ in 0..3 { search.pick([0, 3, 6], closest: 3) }
  search.pick([0, 6], closest: 0)
  expect search.probabilities()[3].is_near(0.199996, 1e-6) and next_items(search).has(0)

  // At a tie, this person picks the item that they didn't pick last.
  var latest = 0, panels = 1
  while not next_items(search).has(3) {
    panel = next_items(search)
    latest = panel.min_by(item => (search.collection.distance(3, item), item == latest))
      else panic("it has 2")
    search.pick(panel, latest)
    panels += 1
    expect panels <= 12
  }
}

test "a large search soon comes back from a far-off pick" {
  var search = Search(groups(10_000, each_has: 1), Options { ..keeping_pairs, seed: each(0..20) })
  for _ in 0..12 {
    answer(edit search, next_items(search), 4321, rejects: false)
  }

  search.pick([1000, 9000], closest: 1000)
  expect is_shown(search, 4321, most_panels: 12, rejects: false)
}

// Makes a line on which items often coincide, and a few are far from the rest.
fn clumps(size: Size, edit rng: Rng) -> Collection {
  places = 1 + size / (1 + rng.below(5))
  line(
    List.filled_by(size, _ => F64(rng.below(places)) * if rng.chance(0.1) { -20.0 } else { 1.0 })
  )
}

// Starts a search of one or two ways, in which someone has already picked from panels of the
// caller's own. They have only picked at random, and often the same item several times.
fn misled_search(size: Size, options: Options, edit rng: Rng) -> Search {
  ways = List.filled_by(1 + rng.below(2), _ => Way {
    collection: clumps(size, edit rng),
    person: Person {},
  })

  var search = Search.from_ways(ways, options)
  for _ in 0..=rng.below(3) {
    panel = rng.sample(search.remaining(), 2)
    for _ in 0..=rng.below(4) { search.pick(panel, panel[0]) }
  }

  search
}

// Whether every item beside the kept one is a thousand times less likely than one that waits.
fn is_wasted(search: Search, panel: [Int]) -> Bool {
  some(:picked(_, kept)) =
    search.answers.last_where(each => each is :picked(_, _)) else return false
  if not panel.has(kept) { return false }

  probabilities = search.probabilities()
  shown =
    panel.filter(item => item != kept).map(item => probabilities[item]).max() else return false
  search.remaining().any(item => item != kept and probabilities[item] > 1000.0 * shown)
}

type SmallPanel = Int where 2 <= it <= 4

// The ways in which a caller might report one panel.
type Report =
  | pick
  | pick_and_reject
  | pick_and_reject_each
  | pick_and_reject_none
  | pick_and_reject_again
  | reject

fn report(edit search: Search, panel: [Int], picked: Int, how: Report) {
  others = panel.filter(item => item != picked)
  if how != :reject { search.pick(panel, picked) }
  match how {
    :pick => {}
    :pick_and_reject | :reject => search.reject(others)
    :pick_and_reject_each => for item in others { search.reject([item]) }
    :pick_and_reject_none => search.reject([])
    :pick_and_reject_again => {
      remaining = search.remaining()
      search.reject(
        others + List
          .filled_by(search.collection.size, item => item)
          .filter(item => not remaining.has(item))
      )
    }
  }
}

test "keeping never wastes two panels in a row on items that are all but ruled out" (
  seed: Int,
  panel_size: SmallPanel,
  how: Report,
) {
  var rng = random.new(seed)
  var search = misled_search(40, Options { ..keeping, panel_size, drafts: 1, seed }, edit rng)
  wanted = rng.below(40)
  var was_wasted = false
  for _ in 0..12 {
    panel = next_items(search)
    expect not (was_wasted and is_wasted(search, panel))
    was_wasted = is_wasted(search, panel)

    nearest =
      panel.min_by(item => search.collection.distance(wanted, item)) else panic("it's empty")
    report(
      edit search,
      panel,
      if rng.chance(0.2) { panel[rng.below(panel.size)] } else { nearest },
      how,
    )
  }
}

// Returns how many panels 50 people take between them.
fn panels_when_misled(options: Options, rejects: Bool) -> Int {
  List
    .filled_by(50, seed => {
      var rng = random.new(seed)
      search = misled_search(300, Options { ..options, drafts: 1, seed }, edit rng)
      panels_until(rng.below(300), search, 100, rejects) else panic("search {seed} stalled")
    })
    .sum()
}

test "people who were misled all find their item, and keeping costs them under 50% more panels" {
  (panel_size, rejects) = (each(2, 3), each(true, false))
  without = panels_when_misled(Options { panel_size }, rejects)
  expect 2 * panels_when_misled(Options { ..keeping, panel_size }, rejects) < 3 * without
}

test "a mistake in favor of a thousand alike items can be corrected" {
  options = Options { keeps_latest_pick: each(false, true), seed: each(0..20) }
  var search = Search(groups(1001, each_has: 1000), options)
  search.pick([0, 1000], closest: 0)
  expect is_shown(search, 1000, most_panels: 3, rejects: each(false, true))
}

// Makes a crowd of alike items, and then a few others, as features or as a table. In the table, the
// crowd's items are at distance 0 from each other, but not equally far from the rest.
fn crowd(size: Size, others: Size, edit rng: Rng) -> Collection {
  places = List.filled(size, 0.0) + List.filled_by(others, _ => F64(1 + rng.below(9)))
  if rng.chance(0.5) { return line(places) }

  Collection.from_distances(
    places.map(from => places.map(to => (from - to).abs() * (1.0 + rng.float())))
  )
}

test "two panels in a row are never only alike items, while a different one remains" (
  seed: Int,
  panel_size: SmallPanel,
  keeps_latest_pick: Bool,
  how: Report,
) {
  var rng = random.new(seed)
  collection = crowd(200, 1 + rng.below(3), edit rng)
  var search = Search(collection, Options { panel_size, keeps_latest_pick, drafts: 1, seed })
  for _ in 0..rng.below(4) { search.pick([0, 200], closest: 0) }

  var was_alike = false
  for _ in 0..8 {
    panel = next_items(search)
    is_alike = panel.all(item => item < 200)
    expect not (was_alike and is_alike and search.remaining().any(item => item >= 200))
    was_alike = is_alike
    report(edit search, panel, panel[0], how)
  }
}

test "someone who wants an item outside a crowd finds it, despite mistakes" {
  seed = each(0..20)
  var rng = random.new(seed)
  options = Options {
    panel_size: each(2, 4),
    keeps_latest_pick: each(false, true),
    drafts: 1,
    seed,
  }

  var search = Search(crowd(400, 3, edit rng), options)
  wanted = 400 + rng.below(3)
  for _ in 0..=rng.below(3) { search.pick([0, wanted], closest: 0) }
  expect is_shown(search, wanted, most_panels: 20, rejects: each(false, true))
}

test "with keeping, a mistake can be corrected if the items are alike in just the person's way" {
  jumbled = line(List.filled_by(1001, item => F64(387 * item % 1001)))
  ways =
    [groups(1001, each_has: 1000), jumbled].map(each => Way { collection: each, person: Person {} })
  var search = Search.from_ways(ways, Options {
    ..keeping,
    panel_size: each(2, 4),
    drafts: 1,
    seed: each(0..4),
  })

  for _ in 0..each(1, 3) { search.pick([0, 1000], closest: 0) }
  expect is_shown(search, 1000, most_panels: 3, rejects: each(false, true))
}
