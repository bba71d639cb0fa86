// Helps someone find an item they can't describe, by showing a few candidates at a time and
// learning from which one they say is closest.

pub module

import random
import ./collection
import ./drafts
import ./evidence { Evidence }
import ./information { Forecast }
import ./person

pub type Sharpness = person.Sharpness

pub type SlipRate = person.SlipRate

pub type Collection = collection.Collection
pub type BadCollection = collection.BadCollection
pub type Bits = information.Bits
pub type Person = person.Person

pub type PanelSize = Size where it >= 2
pub type DraftCount = Size where it >= 1
pub type FalseAlarmRate = F64 where 0.0 < it < 1.0

pub data Options {
  panel_size: PanelSize = 4,
  person: Person = Person {},

  // At most this share of searches ever get a warning, when the item is in the collection and the
  // answers follow the model. A lower rate takes more answers to give a true warning.
  false_alarm_rate: FalseAlarmRate = 0.05,

  // How many panels are drafted each time. Each one that's different costs a pass over the items.
  drafts: DraftCount = 6,

  // The same seed and the same answers lead to the same panels.
  seed: Int = 0,
}

pub type Answer = picked(panel: List<Int>, closest: Int) | rejected(List<Int>)

// Says why an answer was refused. Each number is the item at fault.
pub type BadAnswer = no_such_item(Int) | shown_twice(Int) | not_on_panel(Int)

pub BadAnswer is Shown {
  fn text(self) -> Text {
    match self {
      :no_such_item(item) => "the collection has no item {item}"
      :shown_twice(item) => "item {item} is on the panel twice"
      :not_on_panel(item) => "item {item} isn't on the panel"
    }
  }
}

// Items to show together, and how much the answer is expected to tell the search.
pub data Panel { items: List<Int>, information: Bits }

pub data Favorite { item: Int, probability: F64 }

pub type Warning = all_rejected | nothing_fits

pub Warning is Shown {
  fn text(self) -> Text {
    match self {
      :all_rejected => "every item has been rejected"
      :nothing_fits => "the answers don't fit any item that's left"
    }
  }
}

// One person's search for one item.
pub type Search {
  pub readonly collection: Collection,
  pub readonly options: Options,

  // The answers so far, oldest first.
  pub readonly answers: List<Answer>,
  evidence: List<Evidence>,
}
  claim @evidence.size == @collection.size

// Starts a search in which every item is equally likely.
pub fn Search.new(collection: Collection, options: Options = Options {}) -> Search {
  Search { collection, options, answers: [], evidence: List.filled(collection.size, Evidence {}) }
}

// Records which item of a panel is closest to the one that's wanted. `closest` is the item itself,
// and not its place on the panel. The panel may hold items that have been rejected since it was
// shown, and they stay rejected.
pub fn Search.pick(edit self, panel: [Int], closest: Int) fails BadAnswer {
  check_panel(@collection, panel)
  if not panel.has(closest) { fail :not_on_panel(closest) }

  news = evidence.of_pick(@collection, @options.person, panel, closest)
  for item in 0..@evidence.size { @evidence[item] = @evidence[item].plus(news[item]) }
  @answers.push(:picked(panel, closest))
}

fn check_panel(collection: Collection, panel: [Int]) fails BadAnswer {
  for place, item in panel {
    if not collection.has(item) { fail :no_such_item(item) }
    if panel[..place].has(item) { fail :shown_twice(item) }
  }
}

// Rules these items out. However many there are, it counts as one answer.
pub fn Search.reject(edit self, items: [Int]) fails BadAnswer {
  for item in items {
    if not @collection.has(item) { fail :no_such_item(item) }
  }

  @answers.push(:rejected(items))
}

// Takes back the latest answer and returns it, or returns none if there are no answers.
pub fn Search.undo(edit self) -> Answer? {
  answer = try @answers.pop()
  if answer is :picked(panel, closest) {
    news = evidence.of_pick(@collection, @options.person, panel, closest)
    for item in 0..@evidence.size { @evidence[item] = @evidence[item].minus(news[item]) }
  }

  answer
}

// Returns the items that haven't been rejected, in the collection's order.
pub fn Search.remaining(self) -> List<Int> {
  var is_rejected = List.filled(@collection.size, false)
  for answer in @answers {
    if answer is :rejected(items) {
      for item in items { is_rejected[item] = true }
    }
  }

  List.filled_by(@collection.size, item => item).filter(item => not is_rejected[item])
}

// Returns the probability that each item is the one that's wanted, in the collection's order. It's
// 0 for a rejected item, and for no other.
pub fn Search.probabilities(self) -> List<F64> { evidence.probabilities(@evidence, @remaining()) }

// Returns the likeliest items, best first. Of items that tie, the earlier one comes first.
pub fn Search.favorites(self, count: Size) -> List<Favorite> {
  probabilities = @probabilities()
  var items = @remaining()
  items.sort_by_int(item => @evidence[item].surprise)
  items.first_items(count).map(item => Favorite { item, probability: probabilities[item] })
}

// Says whether the answers fit nothing in the collection. Either the item isn't there, or the
// person judges closeness differently from the model. The search can go on, and later answers may
// clear the warning.
pub fn Search.warning(self) -> Warning? {
  remaining = @remaining()
  if remaining.is_empty() { return :all_rejected }

  odds = evidence.odds_of_guessing(@evidence, remaining)
  if odds * @options.false_alarm_rate >= 1.0 { :nothing_fits } else { none }
}

// Returns the panel to show next, or none if every item has been rejected. It's only smaller than
// `panel_size` if fewer items remain. Asking again gives the same panel, until the answers change.
pub fn Search.next_panel(self) -> Panel? { @considered_panels().max_by(panel => panel.information) }

// Returns the panels that `next_panel` chooses among.
pub fn Search.considered_panels(self) -> List<Panel> {
  remaining = @remaining()
  if remaining.is_empty() { return [] }

  probabilities = @probabilities()
  var rng = random.stream(@options.seed, @answers.size)
  proposed = drafts.propose(
    @collection,
    @options.person,
    remaining,
    probabilities,
    @options.panel_size,
    @options.drafts,
    edit rng,
  )

  proposed.map(items => Panel { items, information: @information(items, probabilities) })
}

// Returns how much the answer to a panel of your own would be expected to tell the search.
pub fn Search.expected_information(self, panel: [Int]) -> Bits fails BadAnswer {
  check_panel(@collection, panel)
  @information(panel, @probabilities())
}

fn Search.information(self, panel: [Int], probabilities: [F64]) -> Bits {
  var forecast = Forecast(panel.size), chances = List.filled(panel.size, 0.0)
  for wanted, probability in probabilities {
    if probability == 0.0 { continue }
    @options.person.fill_chances(edit chances, @collection, panel, wanted)
    forecast.add(probability, chances)
  }

  forecast.information()
}
