// Works out the exact chance of a false alarm, by trying every pick from the panels that are
// offered.

import closest { Collection, FalseAlarmRate, Options, PanelSize, Person, Search, Way }
import random
import ../helpers { ruler }
import ./simulated { next_items }

const slip_rate = 0.2
const sharpness = 3

// What someone rejects after each pick, apart from their own item.
type Habit = no_items | whole_panel | favorite | farthest

fn rejected_by(habit: Habit, search: Search, panel: [Int], wanted: Int) -> List<Int> {
  items: List<Int> = match habit {
    :no_items => []
    :whole_panel => copy panel
    :favorite => [search.favorites(1)[0].item]
    :farthest => panel.sorted_by(item => search.collection.distance(wanted, item))[panel.size - 1..]
  }

  items.filter(item => item != wanted)
}

// Returns the chance of each pick from a panel, by the rule in README.md.
fn chances(way: Way, panel: [Int], wanted: Int) -> List<F64> {
  (slips, power) = (way.person.slip_rate, F64(way.person.sharpness))

  // The tiny distance stands in for 0, whose appeal would be infinite.
  appeals = panel.map(shown => (way.collection.distance(wanted, shown) + 1e-30).pow(-power))
  appeals.map(appeal => slips / F64(panel.size) + (1.0 - slips) * appeal / appeals.sum())
}

// Returns the chance of a warning after any answer, within this many more panels, for someone who
// follows the search's last way.
fn chance_of_warning(search: Search, wanted: Int, habit: Habit, panels_left: Int) -> F64 {
  if search.warning() is not none { return 1.0 }
  if panels_left == 0 { return 0.0 }

  panel = next_items(search)
  var total = 0.0
  for place, chance in chances(search.ways[search.ways.size - 1], panel, wanted) {
    var next = copy search
    next.pick(panel, closest: panel[place])
    if next.warning() is none { next.reject(rejected_by(habit, next, panel, wanted)) }
    total += chance * chance_of_warning(next, wanted, habit, panels_left - 1)
  }

  total
}

fn square(size: Size) -> List<List<F64>> {
  var rng = random.new(1)
  List.filled_by(size, _ => [rng.float(), rng.float()])
}

fn search_among(
  rows: [List<F64>],
  panel_size: PanelSize,
  false_alarm_rate: FalseAlarmRate,
) -> Search {
  person = Person { slip_rate, sharpness }
  Search(Collection.from_features(rows), Options {
    panel_size,
    person,
    false_alarm_rate,
    drafts: 1,
  })
}

test "someone who follows the model gets a false alarm no more often than the rate allows" {
  false_alarm_rate = each(0.05, 0.3)
  search = Search(ruler(2), Options { false_alarm_rate })
  chance = chance_of_warning(search, wanted: each(0, 1), habit: :no_items, panels_left: 12)
  expect 0.0 < chance <= false_alarm_rate
}

test "false alarms stay within their rate for each item, whatever someone's habit of rejecting" {
  (size, panel_size, panels) = each((6, 2, 8), (9, 3, 6))
  false_alarm_rate = each(0.2, 0.5)
  habit = each(Habit.all)

  search = search_among(square(size), panel_size, false_alarm_rate)
  by_item = List.filled_by(size, wanted => chance_of_warning(search, wanted, habit, panels))
  expect by_item.sum() > 0.0
  for chance in by_item { expect chance <= false_alarm_rate }
}

test "false alarms stay within their rate for an item that's unlike the rest" {
  false_alarm_rate = each(0.2, 0.5)
  habit = each(Habit.all)

  search = search_among(square(100) + [[20.0, 20.0]], panel_size: 3, false_alarm_rate)
  expect chance_of_warning(search, wanted: 100, habit, panels_left: 6) <= false_alarm_rate
}

test "false alarms stay within their rate for someone who follows an unlikely way" {
  false_alarm_rate = each(0.2, 0.5)
  habit = each(Habit.all)

  // They mind only the second feature, and are less careful than the likely way says.
  likely = Way { collection: Collection.from_features(square(6)), person: Person {} }
  theirs = Way {
    collection: Collection.from_features(square(6).map(row => [row[1]])),
    person: Person { slip_rate, sharpness },
    starting_weight: each(0.1, 1e-200),
  }

  search =
    Search.from_ways([likely, theirs], Options { panel_size: 2, false_alarm_rate, drafts: 1 })
  by_item = List.filled_by(6, wanted => chance_of_warning(search, wanted, habit, panels_left: 8))
  expect by_item.sum() > 0.0
  for chance in by_item { expect chance <= false_alarm_rate }
}
