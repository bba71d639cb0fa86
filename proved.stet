// Rules about several calls in a row. This file is only here for its proofs.

import ./closest { Answer, Search }

// An item that isn't already hopelessly far behind has a share of its own after any pick.
pub fn pick_then_probabilities(edit search: Search, panel: [Int], closest: Int) -> List<F64> {
  claim if succeeds { result.size == search.collection.size }
  claim if succeeds {
    every item, probability in result {
      if (old search).is_remaining(item) and (old search).trails_by_at_most(item, bits: 500) {
        probability >= 1e-300
      }
    }
  }

  search.pick(panel, closest)
  search.probabilities()
}

// Undoing a pick restores every part of the search.
pub fn pick_then_undo(edit search: Search, panel: [Int], closest: Int) {
  claim identical(search, old search)

  search.pick(panel, closest) catch _ { return }
  _ = search.undo()
}

// So does undoing a rejection.
pub fn reject_then_undo(edit search: Search, items: [Int]) {
  claim identical(search, old search)

  search.reject(items) catch _ { return }
  _ = search.undo()
}

pub type Step = give(Answer) | undo

// A rejected item stays out, whatever is picked, rejected or undone later, as long as that
// rejection itself isn't undone.
pub fn reject_then_carry_on(edit search: Search, items: [Int], steps: [Step]) {
  claim if succeeds {
    every item in items { not search.is_remaining(item) }
  }

  search.reject(items)
  kept = search.answers.size
  for step in steps {
    invariant 0 < kept <= search.answers.size
    invariant every item in items { search.answers[kept - 1].rejects(item) }

    match step {
      :give(:picked(panel, closest)) => search.pick(panel, closest) catch _ { continue }
      :give(:rejected(others)) => search.reject(others) catch _ { continue }
      :undo => if search.answers.size > kept { _ = search.undo() }
    }
  }
}
