// Helps someone find an item they can't describe, by showing a few candidates at a time and
// learning from which one they say is closest.
//
// This file has the calls that users make. choosing.stet lists the steps by which a panel is
// chosen, history.stet reads the answers for it, terms.stet defines the words that the claims use,
// and lemmas.stet has the rules that compare searches.

pub module

must only panic explicitly

part choosing, history, lemmas, terms

import random
import ./alike { is_crowded, is_variant, with_outsider }
import ./bounds { most_mean_bits, pair_reach_bits }
import ./collection
import ./drafts
import ./evidence { Evidence, is_slip_at_worst }
import ./information { panel_information }
import ./keeping { Keeping }
import ./lists { are_items, are_probabilities, has_no_repeats }
import ./person
import ./tallies { Tally }
import ./views { View }
import ./ways { are_usable, check_ways, start_of, starting_surprises }
import ./weights { surprise_of_mean, units_per_bit }

pub type Collection = collection.Collection
pub type BadCollection = collection.BadCollection
pub type Person = person.Person
pub type SlipRate = person.SlipRate
pub type Sharpness = person.Sharpness
pub type Way = ways.Way
pub type BadWays = ways.BadWays
pub type Bits = information.Bits

pub type PanelSize = Size where it >= 2
pub type DraftCount = Size where it >= 1
pub type FalseAlarmRate = F64 where 0.0 < it < 1.0

pub data Options {
  panel_size: PanelSize = 4,

  // A search that starts from a list of ways uses each way's person instead.
  person: Person = Person {},

  // At most this share of searches ever get a warning, whichever of the collection's items is
  // wanted, if the answers follow the model. A lower rate takes more answers to give a true
  // warning.
  false_alarm_rate: FalseAlarmRate = 0.05,

  // How many panels are drafted each time. Each one that's different costs a pass over the items.
  drafts: DraftCount = 6,

  // The same seed and the same answers lead to the same panels.
  seed: Int = 0,

  // Whether the latest pick takes one of the places on each panel, so that the person has it to
  // compare the others with. An item that's been rejected isn't kept.
  keeps_latest_pick: Bool = false,
}

pub type Answer = picked(panel: List<Int>, closest: Int) | rejected(List<Int>)

// Says why an answer was refused. Each number is the item at fault.
pub type BadAnswer = no_such_item(Int) | shown_twice(Int) | not_on_panel(Int)

pub BadAnswer is Shown {
  fn text(self) -> Text {
    match self {
      :no_such_item(item) => "the collection has no item {item}"
      :shown_twice(item) => "item {item} is on the panel twice"
      :not_on_panel(item) => "item {item} isn't on the panel"
    }
  }
}

// Items to show together, and how much the answer is expected to tell about which item is wanted.
pub data Panel { items: List<Int>, information: Bits }

pub data Favorite { item: Int, probability: F64 }

pub type Warning = all_rejected | nothing_fits

pub Warning is Shown {
  fn text(self) -> Text {
    match self {
      :all_rejected => "every item has been rejected"
      :nothing_fits => "the answers don't fit any item that's left"
    }
  }
}

// One person's search for one item.
pub type Search {
  // With several ways, this is the first one's.
  pub readonly collection: Collection,
  pub readonly options: Options,

  // The ways in which the person may judge closeness. They keep to one for the whole search.
  pub readonly ways: List<Way>,

  // The answers so far, oldest first.
  pub readonly answers: List<Answer>,

  // There's one of these for each way.
  tallies: List<Tally>,
}
  claim @ways.size > 0 and every way in @ways { way.collection.size == @collection.size }
  claim @tallies.size == @ways.size and tallies.are_for(@tallies, @collection.size)
  claim every answer in @answers { answer.is_valid_in(@collection) }
  claim every pub method {
    identical(@collection, old @collection)
      and identical(@options, old @options)
      and identical(@ways, old @ways)
  }

  // A new search adds up, so every search does. As a plain claim on the type, this couldn't be
  // proved in a program that imports the package and never calls `pick`.
  claim every pub method {
    if (old self).adds_up() { @adds_up() }
  }

// Starts a search in which every item is equally likely.
pub fn Search.new(collection: Collection, options: Options = Options {}) -> Search {
  claim result.answers.is_empty() and result.adds_up()
  claim identical(result.collection, collection) and identical(result.options, options)
  claim identical(result.ways, [Way { collection, person: options.person }])

  way = Way { collection, person: options.person }
  Search { collection, options, ways: [way], answers: [], tallies: [Tally(0, collection.size)] }
}

// Starts a search for someone who judges closeness in one of these ways, and learns which.
pub fn Search.from_ways(ways: [Way], options: Options = Options {}) -> Search fails BadWays {
  claim succeeds == are_usable(ways)
  claim if succeeds { result.answers.is_empty() and result.adds_up() }
  claim if succeeds {
    identical(result.ways, ways) and identical(result.options, options)
  }

  claim if succeeds { identical(result.collection, ways[0].collection) }

  check_ways(ways)
  collection = ways[0].collection
  starts = starting_surprises(ways)
  Search {
    collection,
    options,
    ways,
    answers: [],
    tallies: List.filled_by(ways.size, way => Tally(starts[way], collection.size)),
  }
}

// Records which item of a panel is closest to the one that's wanted. `closest` is the item itself,
// and not its place on the panel. The panel may hold items that have been rejected since it was
// shown, and they stay rejected.
pub fn Search.pick(edit self, panel: [Int], closest: Int) fails BadAnswer {
  claim succeeds == (is_panel_of(@collection, panel) and panel.has(closest))
  claim if fails { identical(self, old self) }
  claim if succeeds { @answers == old @answers + [Answer.picked(panel, closest)] }

  // No pick rules an item out, or brings one back.
  claim every item: Int { @is_remaining(item) == (old self).is_remaining(item) }

  // However wrong it is, it sets an item back by no more than the chance of a slip, under each way.
  claim if succeeds {
    every at, way in @ways {
      every item in 0..@collection.size {
        is_slip_at_worst(
          @pair_surprise(at, item) - (old self).pair_surprise(at, item),
          way.person,
          panel.size,
        )
      }
    }
  }

  check_panel(@collection, panel)
  if not panel.has(closest) { fail :not_on_panel(closest) }

  for at, way in @ways {
    invariant @tallies.size == @ways.size and tallies.are_for(@tallies, @collection.size)
    invariant every done in 0..at {
      differ_by(Answer.picked(panel, closest), @ways[done], (old @tallies)[done], @tallies[done])
    }

    invariant every done in 0..at {
      every item in 0..@collection.size {
        is_slip_at_worst(
          @tallies[done].pair(item) - (old @tallies)[done].pair(item),
          @ways[done].person,
          panel.size,
        )
      }
    }

    invariant every later in at..@ways.size { identical(@tallies[later], (old @tallies)[later]) }

    @tallies[at].add(evidence.of_pick(way.collection, way.person, panel, closest))
  }

  @answers.push(:picked(panel, closest))
}

fn check_panel(collection: Collection, panel: [Int]) fails BadAnswer {
  claim succeeds == is_panel_of(collection, panel)

  for place, item in panel {
    if not collection.has(item) { fail :no_such_item(item) }
    if panel[..place].has(item) { fail :shown_twice(item) }
  }
}

// Rules these items out. However many there are, it counts as one answer.
pub fn Search.reject(edit self, items: [Int]) fails BadAnswer {
  claim succeeds == are_items(items, @collection.size)
  claim if fails { identical(self, old self) }
  claim if succeeds { @answers == old @answers + [Answer.rejected(items)] }
  claim if succeeds {
    every item: Int {
      @is_remaining(item) == ((old self).is_remaining(item) and not items.has(item))
    }
  }

  for item in items {
    if not @collection.has(item) { fail :no_such_item(item) }
  }

  @answers.push(:rejected(items))
}

// Takes back the latest answer and returns it, or returns none if there are no answers.
pub fn Search.undo(edit self) -> Answer? {
  claim result == (old @answers).last()
  claim @answers == (old @answers)[..max(old @answers.size - 1, 0)]

  answer = try @answers.pop()
  if answer is :picked(panel, closest) {
    for at, way in @ways {
      invariant @tallies.size == @ways.size and tallies.are_for(@tallies, @collection.size)
      invariant every done in 0..at {
        differ_by(answer, @ways[done], @tallies[done], (old @tallies)[done])
      }

      invariant every later in at..@ways.size { identical(@tallies[later], (old @tallies)[later]) }

      news = evidence.of_pick(way.collection, way.person, panel, closest)
      prove if (old self).adds_up() {
        every item, total in @tallies[at].evidence { total.includes(news[item]) }
      } by {
        evidence_includes_latest_answer(old self)
      }

      if not evidence.all_include(@tallies[at].evidence, news) {
        panic("only what was added is taken back")
      }

      @tallies[at].take_back(news)
    }
  }

  answer
}

// Returns the items that haven't been rejected, in the collection's order.
pub fn Search.remaining(self) -> List<Int> {
  claim every item: Int { result.has(item) == @is_remaining(item) }
  claim has_no_repeats(result) and result.sorted((a, b) => a < b)

  var is_rejected = List.filled(@collection.size, false)
  for at, answer in @answers {
    invariant every item, flag in is_rejected {
      flag == any earlier in @answers[..at] { earlier.rejects(item) }
    }

    if answer is :rejected(items) { mark(edit is_rejected, items) }
  }

  List.filled_by(@collection.size, item => item).filter(item => not is_rejected[item])
}

// Returns the probability that each item is the one that's wanted, in the collection's order. It's
// 0 for a rejected item, and for no other.
pub fn Search.probabilities(self) -> List<F64> {
  claim result.size == @collection.size
  claim every item, probability in result {
    if @is_remaining(item) { 0.0 < probability <= 1.0 } else { probability == 0.0 }
  }

  claim @remaining().is_empty() or weights.are_in_proportion(result, @surprises(), @remaining())

  // This is far above the floor for a share that's too small for a float, so it's the item's own.
  claim every item, probability in result {
    if @is_remaining(item) and @trails_by_at_most(item, pair_reach_bits(@ways.size)) {
      probability >= 1e-300
    }
  }

  weights.probabilities(@surprises(), @remaining())
}

fn Search.surprises(self) -> List<Int> {
  claim @are_surprises(result)
  claim every item, surprise in result {
    any way in 0..@ways.size { @pair_surprise(way, item) <= surprise }
  }

  claim every item, surprise in result {
    every way in 0..@ways.size {
      surprise
        <= @pair_surprise(way, item)
          + if @ways.size == 1 { 0 } else { most_mean_bits * units_per_bit }
    }
  }

  tallies.item_surprises(@tallies, @collection.size)
}

// Returns the probability that the person judges in each way, in the order of `ways`. They're all 0
// if every item has been rejected, and otherwise none is.
pub fn Search.way_probabilities(self) -> List<F64> {
  claim result.size == @ways.size
  claim every probability in result {
    if @remaining().is_empty() { probability == 0.0 } else { 0.0 < probability <= 1.0 }
  }

  claim @remaining().is_empty()
    or weights.are_in_proportion(
      result,
      tallies.way_surprises(@tallies, @collection.size, @remaining()),
      range_list(0, @ways.size),
    )

  remaining = @remaining()
  if remaining.is_empty() { return List.filled(@ways.size, 0.0) }

  weights.shares_of(tallies.way_surprises(@tallies, @collection.size, remaining))
}

// Returns the likeliest items, best first. Of items that tie, the earlier one comes first.
pub fn Search.favorites(self, count: Size) -> List<Favorite> {
  claim result.size == min(count, @remaining().size)
  claim every favorite in result { @is_remaining(favorite.item) and favorite.probability > 0.0 }
  claim every favorite in result {
    identical(favorite.probability, @probabilities()[favorite.item])
  }

  claim result.all_distinct(favorite => favorite.item)
  claim every later in 0..result.size {
    every earlier in 0..later { @ranks_above(result[earlier].item, result[later].item) }
  }

  // No item is passed over for a worse one.
  claim every item in @remaining() {
    (any favorite in result { favorite.item == item })
      or every favorite in result { @ranks_above(favorite.item, item) }
  }

  surprises = @surprises()
  var items = @remaining()
  probabilities = weights.probabilities(surprises, items)
  items.sort_by_int(item => surprises[item])
  items.first_items(count).map(item => Favorite { item, probability: probabilities[item] })
}

// Says whether the answers fit nothing in the collection. Either the item isn't there, or the
// person judges closeness differently from every way. The search can go on, and later answers may
// clear the warning.
pub fn Search.warning(self) -> Warning? {
  claim (result == :all_rejected) == @remaining().is_empty()
  claim if not @remaining().is_empty() {
    (result is none) == any tally in @tallies {
      evidence.odds_of_guessing(tally.evidence, @remaining()) * @options.false_alarm_rate < 1.0
    }
  }

  // Nobody is told that their picks don't fit before they've made one.
  claim if @adds_up() and result == :nothing_fits {
    any answer in @answers { answer is :picked(_, _) }
  }

  // Nor while a remaining item fits them under any way, however many other items and ways there
  // are.
  claim every tally in @tallies {
    if (any item in @remaining() { evidence.beats_guessing(tally.evidence, item) }) {
      result is none
    }
  }

  remaining = @remaining()
  if remaining.is_empty() { return :all_rejected }

  prove if @adds_up() and (every answer in @answers { answer is not :picked(_, _) }) {
    evidence.beats_guessing(@tallies[0].evidence, remaining[0])
  }

  // Starting weights play no part, so the rate holds for someone who follows an unlikely way too.
  for tally in @tallies {
    odds = evidence.odds_of_guessing(tally.evidence, remaining)
    if odds * @options.false_alarm_rate < 1.0 { return none }
  }

  :nothing_fits
}

// Returns the panel to show next, or none if every item has been rejected. It's only smaller than
// `panel_size` if fewer items remain. Asking again gives the same panel, until the answers change.
pub fn Search.next_panel(self) -> Panel? {
  claim (result is none) == @remaining().is_empty()
  claim if result is some(panel) { @may_offer(panel.items) and @has_kept_item(panel.items) }
  claim if result is some(panel) { @has_likely_companion(panel.items, @last_seen()) }
  claim if result is some(panel) {
    (any other in @considered_panels() { identical(other, panel) })
      and every other in @considered_panels() { other.information <= panel.information }
  }

  @choice()?.offered
}

// Returns the panels that `next_panel` chooses among.
pub fn Search.considered_panels(self) -> List<Panel> {
  claim result.is_empty() == @remaining().is_empty()
  claim every panel in result { @may_offer(panel.items) }
  claim every panel in result { @has_kept_item(panel.items) }
  claim every panel in result { @has_likely_companion(panel.items, @last_seen()) }
  claim every panel in result {
    identical(panel.information, @information(panel.items, @probabilities(), @views()))
  }

  @choice()?.considered else []
}

// Returns how much the answer to a panel of your own would be expected to tell the search about
// which item is wanted. What it would only tell about the way doesn't count.
pub fn Search.expected_information(self, panel: [Int]) -> Bits fails BadAnswer {
  check_panel(@collection, panel)
  @information(panel, @probabilities(), @views())
}
