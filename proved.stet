// Rules about several calls in a row. This file is only here for its proofs.

import ./bounds { pair_reach_bits, pick_allowance }
import ./closest { Answer, Collection, Options, Search, Way }
import ./floats
import ./weights

// An item that isn't already hopelessly far behind has a share of its own after any pick.
pub fn pick_then_probabilities(edit search: Search, panel: [Int], closest: Int) -> List<F64> {
  spec reach = pair_reach_bits((old search).ways.size)

  claim if succeeds { result.size == search.collection.size }
  claim if succeeds {
    every item, probability in result {
      if (old search).is_remaining(item)
          and (old search).trails_by_at_most(item, reach - pick_allowance) {
        probability >= 1e-300
      }
    }
  }

  search.pick(panel, closest)
  prove every item in 0..search.collection.size {
    if (old search).trails_by_at_most(item, reach - pick_allowance) {
      search.trails_by_at_most(item, reach)
    }
  } by {
    falls_behind_slowly(old search, search, item, reach - pick_allowance)
  }

  search.probabilities()
}

proof fn falls_behind_slowly(before: Search, after: Search, item: Int, bits: Int) {
  require after.ways.size == before.ways.size, after.collection.size == before.collection.size
  require every other: Int { after.is_remaining(other) == before.is_remaining(other) }
  require every way in 0..after.ways.size {
    every other in 0..after.collection.size {
      0
        <= after.pair_surprise(way, other) - before.pair_surprise(way, other)
        <= pick_allowance * weights.units_per_bit
    }
  }

  require 0 <= item < after.collection.size
  claim if before.trails_by_at_most(item, bits) {
    after.trails_by_at_most(item, bits + pick_allowance)
  }
}

// Undoing a pick restores every part of the search.
pub fn pick_then_undo(edit search: Search, panel: [Int], closest: Int) {
  claim identical(search, old search)

  search.pick(panel, closest) catch _ { return }
  _ = search.undo()
}

// So does undoing a rejection.
pub fn reject_then_undo(edit search: Search, items: [Int]) {
  claim identical(search, old search)

  search.reject(items) catch _ { return }
  _ = search.undo()
}

pub type Step = give(Answer) | undo

// A rejected item stays out, whatever is picked, rejected or undone later, as long as that
// rejection itself isn't undone.
pub fn reject_then_carry_on(edit search: Search, items: [Int], steps: [Step]) {
  claim if succeeds {
    every item in items { not search.is_remaining(item) }
  }

  search.reject(items)
  answer_count = search.answers.size
  for step in steps {
    invariant 0 < answer_count <= search.answers.size
    invariant every item in items { search.answers[answer_count - 1].rejects(item) }

    match step {
      :give(:picked(panel, closest)) => search.pick(panel, closest) catch _ { continue }
      :give(:rejected(others)) => search.reject(others) catch _ { continue }
      :undo => if search.answers.size > answer_count { _ = search.undo() }
    }
  }
}

// Any rows are either accepted or refused, and an accepted collection can start a search. The one
// panic that's allowed is the check on std's ldexp.
pub fn start(rows: [List<F64>], are_distances: Bool, options: Options) -> Search {
  claim never panics except [floats.scaled]
  claim terminates

  collection = if are_distances {
    Collection.from_distances(rows)
  } else {
    Collection.from_features(rows)
  }

  Search(collection, options)
}

// So is any list of ways. The one panic that's allowed is the check on std's log2.
pub fn start_from_ways(ways: [Way], options: Options) -> Search {
  claim never panics except [floats.log2]
  claim terminates

  Search.from_ways(ways, options)
}

pub type Call =
  | pick(panel: List<Int>, closest: Int)
  | reject(List<Int>)
  | undo
  | remaining
  | probabilities
  | way_probabilities
  | favorites(Size)
  | warning
  | next_panel
  | considered_panels
  | expected_information(List<Int>)

// Every call on a search comes to an end, whatever its arguments. The only panics that are allowed
// are the checks on std's log2 and exp2, and running out of room after a billion picks.
pub fn make_any_call(edit search: Search, call: Call) {
  proved require search.adds_up()
  claim never panics except [
    floats.log2_of_chance,
    floats.log2,
    floats.exp2,
    weights.too_many_picks,
  ]
  claim terminates

  match call {
    :pick(panel, picked) => search.pick(panel, picked)
    :reject(items) => search.reject(items)
    :undo => _ = search.undo()
    :remaining => _ = search.remaining()
    :probabilities => _ = search.probabilities()
    :way_probabilities => _ = search.way_probabilities()
    :favorites(count) => _ = search.favorites(count)
    :warning => _ = search.warning()
    :next_panel => _ = search.next_panel()
    :considered_panels => _ = search.considered_panels()
    :expected_information(panel) => _ = search.expected_information(panel)
  }
}
