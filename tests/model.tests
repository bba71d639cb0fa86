// Compares a search with a slow, plain model that's worked out afresh from the answers.

import closest { Answer, Collection, Options, Person, Search }
import ../helpers { are_near }

// Items 1 and 2 are twins, and 0 and 3 are equally far from them.
const positions = [0.0, 2.0, 2.0, 4.0, 5.0, 11.0]
const slip_rate = 0.15
const sharpness = 3

type Item = Int where 0 <= it < 6
type Step = pick(closest: Item, others: List<Item>) | reject(Item) | undo

// Returns the chance that someone who wants one item picks another from a panel.
fn chance(wanted: Int, panel: [Int], picked: Int) -> F64 {
  // The tiny distance stands in for 0, whose appeal would be infinite.
  appeals = panel.map(shown => {
    ((positions[wanted] - positions[shown]).abs() + 1e-30).pow(-F64(sharpness))
  })

  appeal = appeals[panel.find(picked) else panic("the pick is on the panel")]
  slip_rate / F64(panel.size) + (1.0 - slip_rate) * appeal / appeals.sum()
}

// It's a logarithm because a few hundred picks would take the product to 0, as if by a rejection.
fn log_likelihood(wanted: Int, answers: [Answer], guess_rate: F64 = 0.0) -> F64 {
  var sum = 0.0
  for answer in answers {
    sum += match answer {
      :picked(panel, picked) => {
        (guess_rate / F64(panel.size) + (1.0 - guess_rate) * chance(wanted, panel, picked)).ln()
      }
      :rejected(items) => if items.has(wanted) { -F64.infinity() } else { 0.0 }
    }
  }

  sum
}

fn are_possible(answers: [Answer]) -> List<Bool> {
  List.filled_by(positions.size, item => log_likelihood(item, answers).is_finite())
}

fn posterior(answers: [Answer]) -> List<F64> {
  logs = List.filled_by(positions.size, item => log_likelihood(item, answers))
  logs.map(own => if own.is_finite() {
    1.0 / logs.map(log => (log - own).exp()).sum()
  } else {
    0.0
  })
}

fn uncertainty(answers: [Answer]) -> F64 {
  posterior(answers).map(p => if p == 0.0 { 0.0 } else { -p * p.log2() }).sum()
}

// Returns how much less uncertain we'd be after the answer to a panel, on average.
fn expected_gain(answers: [Answer], panel: [Int]) -> F64 {
  var gain = uncertainty(answers)
  for picked in panel {
    uncertainty_after = uncertainty(answers + [Answer.picked(panel, picked)])
    for wanted, probability in posterior(answers) {
      gain -= probability * chance(wanted, panel, picked) * uncertainty_after
    }
  }

  gain
}

fn expect_favorites(search: Search, expected: [F64]) {
  favorites = search.favorites(positions.size)
  expect favorites.map(favorite => favorite.item).sorted() == search.remaining()
  expect favorites.map(favorite => -favorite.probability).is_sorted()
  expect favorites.all(favorite => favorite.probability.is_near(expected[favorite.item], 1e-6))
}

fn expect_warning(search: Search, answers: [Answer]) {
  picks = answers.filter(answer => answer is :picked(_, _))
  guessing = List.filled_by(positions.size, item => log_likelihood(item, picks, 0.5))
  odds = search.remaining().map(item => {
    following = log_likelihood(item, answers)
    ratios = guessing.map(log => (log - following).exp())
    (ratios[item] + ratios.sum() / F64(positions.size)) / 2.0
  })

  if odds.is_empty() {
    expect search.warning() == :all_rejected
  } else if odds.all(each => each > 2.0001) {
    expect search.warning() == :nothing_fits
  } else if odds.any(each => each < 1.9999) {
    expect search.warning() is none
  }
}

fn expect_panel(search: Search, answers: [Answer]) {
  possible = are_possible(answers)
  remaining = possible.count(is_possible => is_possible)
  panel = search.next_panel() else {
    expect remaining == 0
    return
  }

  expect Set.of(panel.items).size == panel.items.size and panel.items.size == min(remaining, 3)
  expect panel.items.all(item => possible[item])
  expect panel.information.is_near(expected_gain(answers, panel.items), 1e-5)
  for other in search.considered_panels() {
    expect expected_gain(answers, other.items) <= panel.information + 1e-5
  }
}

fn expect_agreement(steps: [Step]) {
  collection = Collection.from_features(positions.map(x => [x]))
  var search = Search(collection, Options {
    panel_size: 3,
    false_alarm_rate: 0.5,
    person: Person { slip_rate, sharpness },
  })

  var answers = List<Answer>(), earlier = List<Search>()
  for step in steps {
    match step {
      :pick(picked, others) => {
        var panel = Set.of(others.map(item => Int(item))).keys()
        panel.push_unique(picked)
        expect search.expected_information(panel).is_near(expected_gain(answers, panel), 1e-5)
        earlier.push(search)
        search.pick(panel, picked)
        answers.push(:picked(panel, picked))
      }
      :reject(item) => {
        earlier.push(search)
        search.reject([Int(item)])
        answers.push(:rejected([Int(item)]))
      }
      :undo => {
        expect search.undo() == answers.pop()
        if earlier.pop() is some(before) { expect search == before }
      }
    }

    expected = posterior(answers)
    expect search.answers == answers
    expect are_near(search.probabilities(), expected, 1e-6)
    expect search.probabilities().map(p => p > 0.0) == are_possible(answers)
    expect_favorites(search, expected)
    expect_panel(search, answers)
    expect_warning(search, answers)
  }
}

test "a search agrees with the model after any answers" (steps: List<Step>) {
  expect_agreement(steps)
}

test "a search agrees with the model once some weights are too small for a float" {
  expect_agreement(List.filled(270, Step.pick(1, [5, 3, 5])))
}
