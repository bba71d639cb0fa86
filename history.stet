// Reads from the answers what choosing a panel needs to know. None of it is stored, so undo has
// nothing to put back.

part of closest

// Returns the item that every panel has to have, if there is one. A rejected item never returns, so
// it isn't kept, and an earlier pick doesn't take its place.
fn Search.kept_item(self, remaining: [Int]) -> Int? {
  proved require every item: Int { remaining.has(item) == @is_remaining(item) }
  claim every item: Int { (result == item) == @keeps(item) }

  if not @options.keeps_latest_pick { return none }

  for answer in reverse @answers {
    if answer is :picked(_, closest) {
      return if remaining.has(closest) { closest } else { none }
    }
  }

  none
}

// Returns how many of the picks' panels each item was on.
fn Search.times_shown(self) -> List<Size> {
  claim result.size == @collection.size

  var counts = List<Size>.filled(@collection.size, 0)
  for at, answer in @answers {
    invariant every count in counts { count <= at }

    :picked(panel, _) = answer else continue
    for place, item in panel {
      invariant every other, count in counts {
        count <= at + if panel[..place].has(other) { 1 } else { 0 }
      }

      // A `+= 1` would be let off its proof, and importers would be told of an unproved guard.
      counts[item] = counts[item] + 1
    }
  }

  counts
}

// Returns the items that the person saw last, as far as the answers show. That's the latest pick's
// panel, unless a later rejection has new items, as it does if a panel is rejected without a pick.
fn Search.last_seen(self) -> List<Int> {
  claim are_items(result, @collection.size)

  var seen = List<Int>(), was_named = List.filled(@collection.size, false)
  for answer in @answers {
    match answer {
      :picked(panel, _) => {
        // This reuses the list, where an assignment would make a new one for each pick.
        seen.clear()
        seen.extend(panel)
        mark(edit was_named, panel)
      }
      :rejected(items) => {
        new_items = items.filter(item => not was_named[item])
        if not new_items.is_empty() { seen = new_items }
        mark(edit was_named, items)
      }
    }
  }

  seen
}

fn mark(edit flags: [Bool], items: [Int]) {
  proved require are_items(items, flags.size)
  claim every item, flag in flags { flag == ((old flags)[item] or items.has(item)) }

  for item in items { flags[item] = true }
}
