// Runs searches with odd collections and options, and checks what must hold for all of them.

import closest { Collection, FalseAlarmRate, Options, Person, Search }

type Finite = F64 where it.is_finite()
type SmallPanel = Int where 2 <= it <= 6

test "one pick costs an item a bounded share of its probability, in any search" (
  first: (Finite, Finite),
  rest: List<(Finite, Finite)>,
  person: Person,
  panel_size: SmallPanel,
  false_alarm_rate: FalseAlarmRate,
  seed: Int,
  places: [u8; 4],
) {
  var rows: List<List<F64>> = [[first.0, first.1]]
  for (x, y) in rest { rows.push([x, y]) }
  options = Options { panel_size, person, false_alarm_rate, drafts: 2, seed }
  var search = Search(Collection.from_features(rows), options)

  for place in places {
    before = search.probabilities()
    panel = search.next_panel() else panic("nothing was rejected")
    expect panel.information <= F64(panel.items.size).log2() + 1e-9

    search.pick(panel.items, panel.items[Int(place) % panel.items.size])
    after = search.probabilities()
    expect after.sum().is_near(1.0, 1e-9) and search.warning() != :all_rejected

    least_kept = 0.999_999 * person.slip_rate / F64(panel.items.size)
    for item, probability in after { expect probability >= before[item] * least_kept }
  }
}

test "a table with the smallest and largest distances can be searched" {
  (near, far) = (5e-324, F64.max_value())
  rows: List<List<F64>> = [[0.0, near, far], [far, -0.0, far], [near, near, 0.0]]
  var search = Search(Collection.from_distances(rows), Options { panel_size: 2 })
  search.pick([1, 2], closest: 2)
  expect search.favorites(3).map(favorite => favorite.item) == [2, 0, 1]
  expect search.next_panel() is some(panel) and 0.0 < panel.information < 1.0
}
