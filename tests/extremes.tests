// Runs searches with odd collections and options, and checks what must hold for all of them.

import closest { Collection, FalseAlarmRate, Options, Person, Search, Way }
import ../helpers { favorite_items, line }
import ./simulated { next_items }

type Finite = F64 where it.is_finite()
type SmallPanel = Int where 2 <= it <= 6

test "one pick costs an item a bounded share of its probability, in any search" (
  first: (Finite, Finite),
  rest: List<(Finite, Finite)>,
  person: Person,
  panel_size: SmallPanel,
  false_alarm_rate: FalseAlarmRate,
  seed: Int,
  places: [u8; 4],
) {
  var rows: List<List<F64>> = [[first.0, first.1]]
  for (x, y) in rest { rows.push([x, y]) }
  options = Options { panel_size, person, false_alarm_rate, drafts: 2, seed }
  var search = Search(Collection.from_features(rows), options)

  for place in places {
    before = search.probabilities()
    panel = search.next_panel() else panic("nothing was rejected")
    expect panel.information <= F64(panel.items.size).log2() + 1e-9

    search.pick(panel.items, panel.items[Int(place) % panel.items.size])
    after = search.probabilities()
    expect after.sum().is_near(1.0, 1e-9) and search.warning() != :all_rejected

    least_share = 0.999_999 * person.slip_rate / F64(panel.items.size)
    for item, probability in after { expect probability >= before[item] * least_share }
  }
}

test "a table with the smallest and largest distances can be searched" {
  (near, far) = (5e-324, F64.max_value())
  rows: List<List<F64>> = [[0.0, near, far], [far, -0.0, far], [near, near, 0.0]]
  var search = Search(Collection.from_distances(rows), Options { panel_size: 2 })
  search.pick([1, 2], closest: 2)
  expect favorite_items(search, 3) == [2, 0, 1]
  expect search.next_panel() is some(panel) and 0.0 < panel.information < 1.0
}

type Weight = F64 where 0.0 < it <= F64.max_value()
type OddWay { positions: [Finite; 5], person: Person, weight: Weight }
type Item = Int where 0 <= it < 5
type Step = pick(place: u8) | reject(Item) | undo

fn OddWay.way(self) -> Way {
  Way { collection: line(@positions.map(x => F64(x))), person: @person, starting_weight: @weight }
}

fn apply(edit search: Search, step: Step, panel: [Int]) {
  match step {
    :pick(place) => search.pick(panel, panel[Int(place) % panel.size])
    :reject(item) => search.reject([Int(item)])
    :undo => _ = search.undo()
  }
}

// Any panel will do once every item has been rejected.
fn panel_to_answer(search: Search) -> List<Int> {
  if search.remaining().is_empty() { [0, 1] } else { next_items(search) }
}

test "any ways stay possible, and warn exactly when each would alone" (
  odd_ways: [OddWay; 3],
  false_alarm_rate: FalseAlarmRate,
  steps: List<Step>,
) {
  ways = odd_ways.map(odd => odd.way())
  options = Options { panel_size: 3, false_alarm_rate, drafts: 2 }
  var search = Search.from_ways(ways, options)
  var alone = ways.map(way => Search(way.collection, Options { ..options, person: way.person }))

  for step in steps {
    panel = panel_to_answer(search)
    apply(edit search, step, panel)
    for edit other in alone { apply(edit other, step, panel) }

    expect search.warning()
      == if alone.any(other => other.warning() is none) { none } else { alone[0].warning() }
    if search.remaining().is_empty() { continue }

    (by_item, by_way) = (search.probabilities(), search.way_probabilities())
    expect by_item.sum().is_near(1.0, 1e-9) and search.remaining().all(item => by_item[item] > 0.0)
    expect by_way.sum().is_near(1.0, 1e-9) and by_way.all(probability => probability > 0.0)
  }
}

test "a list of one way is exactly a plain search, whatever its weight and the options' person" (
  odd: OddWay,
  unused: Person,
  false_alarm_rate: FalseAlarmRate,
  seed: Int,
  steps: List<Step>,
) {
  options = Options { panel_size: 3, person: unused, false_alarm_rate, seed }
  var listed = Search.from_ways([odd.way()], options)
  var plain = Search(odd.way().collection, Options { ..options, person: odd.person })

  for step in steps {
    panel = panel_to_answer(plain)
    apply(edit listed, step, panel)
    apply(edit plain, step, panel)

    expect listed.probabilities() == plain.probabilities()
      and listed.favorites(5) == plain.favorites(5)
    expect listed.considered_panels() == plain.considered_panels()
      and listed.warning() == plain.warning()
  }
}

test "keeping the latest pick changes nothing but the panels, in any search" (
  odd_ways: [OddWay; 2],
  panel_size: SmallPanel,
  false_alarm_rate: FalseAlarmRate,
  seed: Int,
  steps: List<Step>,
) {
  ways = odd_ways.map(odd => odd.way())
  options = Options { panel_size, false_alarm_rate, drafts: 2, seed }
  var plain = Search.from_ways(ways, options)
  var keeping = Search.from_ways(ways, Options { ..options, keeps_latest_pick: true })

  for step in steps {
    panel = panel_to_answer(keeping)
    apply(edit plain, step, panel)
    apply(edit keeping, step, panel)

    expect keeping.probabilities() == plain.probabilities()
    expect keeping.way_probabilities() == plain.way_probabilities()
    expect keeping.favorites(5) == plain.favorites(5) and keeping.warning() == plain.warning()

    if keeping.answers.last_where(answer => answer is :picked(_, _)) is some(:picked(_, latest))
        and keeping.remaining().has(latest) {
      expect keeping.next_panel() is some(offered)
        and offered.items.has(latest)
        and offered.information == plain.expected_information(offered.items)
    } else {
      expect keeping.considered_panels() == plain.considered_panels()
    }
  }
}
