// Compares a search with a slow, plain model that's worked out afresh from the answers.

import closest { Answer, Collection, Options, Person, Search, Way }
import ../helpers { are_near }

const size = 6

// A way of judging items that lie on a line.
type Line { positions: [F64; 6], slip_rate: F64, sharpness: Int, weight: F64 = 1.0 }

// Items 1 and 2 are twins, and 0 and 3 are equally far from them.
const plain = Line { positions: [0.0, 2.0, 2.0, 4.0, 5.0, 11.0], slip_rate: 0.15, sharpness: 3 }
const careless = Line { ..plain, slip_rate: 0.6, sharpness: 1, weight: 0.02 }

const shuffled = Line {
  positions: [7.0, 0.0, 9.0, 1.0, 7.0, 3.0],
  slip_rate: 0.05,
  sharpness: 5,
  weight: 3.0,
}

type Item = Int where 0 <= it < 6
type Step = pick(closest: Item, others: List<Item>) | reject(Item) | undo

// Returns the chance that someone who wants one item picks another from a panel.
fn Line.chance(self, wanted: Int, panel: [Int], picked: Int) -> F64 {
  // The tiny distance stands in for 0, whose appeal would be infinite.
  appeals = panel.map(shown => {
    ((@positions[wanted] - @positions[shown]).abs() + 1e-30).pow(-F64(@sharpness))
  })

  appeal = appeals[panel.find(picked) else panic("the pick is on the panel")]
  @slip_rate / F64(panel.size) + (1.0 - @slip_rate) * appeal / appeals.sum()
}

// It's a logarithm because a few hundred picks would take the product to 0, as if by a rejection.
fn Line.log_likelihood(self, wanted: Int, answers: [Answer], guess_rate: F64 = 0.0) -> F64 {
  var sum = 0.0
  for answer in answers {
    sum += match answer {
      :picked(panel, picked) => {
        (guess_rate / F64(panel.size) + (1.0 - guess_rate) * @chance(wanted, panel, picked)).ln()
      }
      :rejected(items) => if items.has(wanted) { -F64.infinity() } else { 0.0 }
    }
  }

  sum
}

fn are_possible(answers: [Answer]) -> List<Bool> {
  List.filled_by(
    size,
    item => not answers.any(answer => answer is :rejected(items) and items.has(item)),
  )
}

// Returns each pair's share of the weight of all the pairs, by way and then by item.
fn pair_shares(lines: [Line], answers: [Answer]) -> List<List<F64>> {
  logs = lines.map(
    line => List.filled_by(size, item => line.weight.ln() + line.log_likelihood(item, answers))
  )
  all_logs = logs.flat_map(row => copy row)
  logs.map(row => row.map(own => if own.is_finite() {
    1.0 / all_logs.map(log => (log - own).exp()).sum()
  } else {
    0.0
  }))
}

fn posterior(lines: [Line], answers: [Answer]) -> List<F64> {
  shares = pair_shares(lines, answers)
  List.filled_by(size, item => shares.map(row => row[item]).sum())
}

// This is about the item alone, and not the way.
fn uncertainty(lines: [Line], answers: [Answer]) -> F64 {
  posterior(lines, answers).map(p => if p == 0.0 { 0.0 } else { -p * p.log2() }).sum()
}

// Returns how much less uncertain we'd be after the answer to a panel, on average.
fn expected_gain(lines: [Line], answers: [Answer], panel: [Int]) -> F64 {
  shares = pair_shares(lines, answers)
  var gain = uncertainty(lines, answers)
  for picked in panel {
    uncertainty_after = uncertainty(lines, answers + [Answer.picked(panel, picked)])
    for way, line in lines {
      for wanted, share in shares[way] {
        gain -= share * line.chance(wanted, panel, picked) * uncertainty_after
      }
    }
  }

  gain
}

fn expect_favorites(search: Search, expected: [F64]) {
  favorites = search.favorites(size)
  expect favorites.map(favorite => favorite.item).sorted() == search.remaining()
  expect favorites.map(favorite => -favorite.probability).is_sorted()
  expect favorites.all(favorite => favorite.probability.is_near(expected[favorite.item], 1e-6))
}

fn expect_ways(search: Search, lines: [Line], answers: [Answer]) {
  probabilities = search.way_probabilities()
  expect are_near(probabilities, pair_shares(lines, answers).map(row => row.sum()), 1e-6)
  expect probabilities.all(p => (p > 0.0) == are_possible(answers).has(true))
}

fn Line.odds_of_guessing(self, items: [Int], answers: [Answer]) -> List<F64> {
  picks = answers.filter(answer => answer is :picked(_, _))
  guessing = List.filled_by(size, item => @log_likelihood(item, picks, 0.5))
  items.map(item => {
    following = @log_likelihood(item, answers)
    ratios = guessing.map(log => (log - following).exp())
    (ratios[item] + ratios.sum() / F64(size)) / 2.0
  })
}

fn expect_warning(search: Search, lines: [Line], answers: [Answer]) {
  odds = lines.flat_map(line => line.odds_of_guessing(search.remaining(), answers))
  if odds.is_empty() {
    expect search.warning() == :all_rejected
  } else if odds.all(each => each > 2.0001) {
    expect search.warning() == :nothing_fits
  } else if odds.any(each => each < 1.9999) {
    expect search.warning() is none
  }
}

// Returns the item that was picked last, unless it's been rejected.
fn pick_to_keep(answers: [Answer]) -> Int? {
  picks = answers.filter_map(answer => if answer is :picked(_, item) { item } else { none })
  latest = try picks.last()
  if are_possible(answers)[latest] { latest } else { none }
}

fn times_shown(answers: [Answer], item: Int) -> Int {
  answers.count(answer => answer is :picked(panel, _) and panel.has(item))
}

// Every panel has the kept item, and a likely one. One of its other places has the best item for
// it, except that a likely item needn't give way to one that's unlikely or was shown more often.
fn expect_kept(search: Search, lines: [Line], answers: [Answer], kept: Int) {
  chances = posterior(lines, answers)
  best = search.remaining().filter(item => item != kept).map(item => chances[item]).max() else 0.0
  for panel in search.considered_panels() {
    expect panel.items.has(kept) and panel.items.is_sorted()

    others = panel.items.filter(item => item != kept)
    expect others.is_empty() or others.any(item => 32.001 * chances[item] >= best)

    spares = search.remaining().filter(item => not panel.items.has(item))
    expect others.is_empty() or others.any(out => spares.all(spare => {
      is_outranked =
        31.999 * chances[spare] < best or times_shown(answers, spare) > times_shown(answers, out)
      if is_outranked and 32.001 * chances[out] >= best { return true }

      changed = panel.items.map(item => if item == out { spare } else { item })
      expected_gain(lines, answers, changed) <= panel.information + 1e-5
    }))
  }
}

fn expect_panel(search: Search, lines: [Line], answers: [Answer]) {
  possible = are_possible(answers)
  remaining = possible.count(is_possible => is_possible)
  panel = search.next_panel() else {
    expect remaining == 0
    return
  }

  expect Set.of(panel.items).size == panel.items.size and panel.items.size == min(remaining, 3)
  expect panel.items.all(item => possible[item])
  expect panel.information.is_near(expected_gain(lines, answers, panel.items), 1e-5)
  for other in search.considered_panels() {
    expect expected_gain(lines, answers, other.items) <= panel.information + 1e-5
  }
}

fn Line.way(self) -> Way {
  Way {
    collection: Collection.from_features(@positions.map(x => [x])),
    person: Person { slip_rate: @slip_rate, sharpness: @sharpness },
    starting_weight: @weight,
  }
}

// One line makes a plain search, and more make one from ways.
fn search_on(lines: [Line], keeps_latest_pick: Bool) -> Search {
  ways = lines.map(line => line.way())
  options = Options { panel_size: 3, false_alarm_rate: 0.5, keeps_latest_pick }
  [only] = ways else return Search.from_ways(ways, options)
  Search(only.collection, Options { ..options, person: only.person })
}

fn expect_agreement(lines: [Line], steps: [Step], keeps_latest_pick: Bool = false) {
  var search = search_on(lines, keeps_latest_pick)
  var answers = List<Answer>(), earlier = List<Search>()
  for step in steps {
    match step {
      :pick(picked, others) => {
        var panel = Set.of(others.map(item => Int(item))).keys()
        panel.push_unique(picked)
        expect search.expected_information(panel)
          .is_near(expected_gain(lines, answers, panel), 1e-5)
        earlier.push(search)
        search.pick(panel, picked)
        answers.push(:picked(panel, picked))
      }
      :reject(item) => {
        earlier.push(search)
        search.reject([Int(item)])
        answers.push(:rejected([Int(item)]))
      }
      :undo => {
        expect search.undo() == answers.pop()
        if earlier.pop() is some(before) { expect search == before }
      }
    }

    expected = posterior(lines, answers)
    expect search.answers == answers
    expect are_near(search.probabilities(), expected, 1e-6)
    expect search.probabilities().map(p => p > 0.0) == are_possible(answers)
    expect_favorites(search, expected)
    expect_ways(search, lines, answers)
    expect_panel(search, lines, answers)
    expect_warning(search, lines, answers)
    if keeps_latest_pick and pick_to_keep(answers) is some(kept) {
      expect_kept(search, lines, answers, kept)
    }
  }
}

test "a search agrees with the model after any answers" (steps: List<Step>) {
  expect_agreement([plain], steps)
}

test "a search agrees with the model once some weights are too small for a float" {
  expect_agreement([plain], List.filled(270, Step.pick(1, [5, 3, 5])))
}

test "a search with several ways agrees with the model after any answers" (steps: List<Step>) {
  expect_agreement([careless, shuffled, plain], steps)
}

test "a search agrees with the model once a way's weights are too small for a float" {
  expect_agreement([shuffled, plain], List.filled(270, Step.pick(3, [0, 1])))
}

test "a search that keeps the latest pick agrees with the model" (steps: List<Step>) {
  expect_agreement([plain], steps, keeps_latest_pick: true)
}

test "a search that keeps the latest pick agrees with the model for two ways" (steps: List<Step>) {
  expect_agreement([shuffled, plain], steps, keeps_latest_pick: true)
}
