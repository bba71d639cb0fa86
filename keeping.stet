// Decides what a panel needs beside a kept item.
//
// The panel that tells the most may have only items that are all but ruled out. An item that's like
// the kept one tells nothing, however likely it is, and nor do the likely items if the kept one is
// far from them. So places are set aside for likely items, or they might never be shown.

import ./lists { are_items, has_no_repeats }
import ./weights { units_per_bit }

// An item is likely unless another, apart from the kept one, weighs over 2^5 times as much. A wider
// margin is slower to leave a far-off pick, and a narrower one costs large searches more panels.
const likely_margin = 5 * units_per_bit

// All that choosing a panel knows about keeping. A search that keeps nothing has one too, which
// asks nothing of a panel.
pub type Keeping {
  // The item that every panel has.
  pub readonly kept: Int?,

  // How many of a panel's other places go to due items, if there are that many to try.
  pub readonly due_places: Int,

  // For each item in the collection, whether it's *due*: it's likely, and it's had no more than its
  // turn.
  pub readonly are_due: List<Bool>,
  most_due: Int?,
}

pub fn Keeping.nothing(collection_size: Size) -> Keeping {
  Keeping {
    kept: none,
    due_places: 0,
    are_due: List.filled(collection_size, false),
    most_due: none,
  }
}

pub fn Keeping.of(
  kept: Int,
  remaining: [Int],
  surprises: [Int],
  times_shown: [Size],
  last_seen: [Int],
  panel_size: Size,
) -> Keeping {
  proved require times_shown.size == surprises.size
    and every surprise in surprises { surprise >= 0 }
  proved require are_items(remaining, surprises.size) and remaining.has(kept)
  proved require are_items(last_seen, surprises.size) and panel_size > 1
  claim result.kept == kept and result.fits(remaining, surprises.size)
  claim every item, is_due in result.are_due {
    if is_due { item != kept and is_likely(item, kept, remaining, surprises) }
  }

  claim if (any item in remaining { item != kept })
      and (panel_size > 2
        or any item in last_seen { not is_likely(item, kept, remaining, surprises) }) {
    result.due_places > 0
  }

  others = remaining.filter(item => item != kept)
  least = others.map(item => surprises[item]).min()
    else return Keeping { ..Keeping.nothing(surprises.size), kept }

  are_likely = surprises.map(surprise => surprise - least <= likely_margin)

  // Likely items take turns. Otherwise, if nothing is rejected, the one that tells the most could
  // be shown forever. Each showing counts like halving an item's weight.
  most_due = others
      .filter(item => are_likely[item])
      .min_by(item => F64(surprises[item] - least) / F64(units_per_bit) + F64(times_shown[item]))
    else never
  are_due = List.filled_by(surprises.size, item => {
    item != kept and are_likely[item] and times_shown[item] <= times_shown[most_due]
  })

  // If the likely items tell nothing, a mistake can't be corrected. So one place is open to any
  // item, unless the person has just seen an unlikely one.
  open_places = if last_seen.all(item => are_likely[item]) { 1 } else { 0 }
  Keeping { kept, due_places: panel_size - 1 - open_places, are_due, most_due }
}

pub fn Keeping.kept_places(self) -> Size {
  if @kept is none { 0 } else { 1 }
}

// Returns these items, but for the kept one.
pub fn Keeping.others(self, items: [Int]) -> List<Int> { items.filter(item => @kept != item) }

// Returns the items to try for a panel. The kept one comes first, and it and the most due are
// there whether or not they were drawn.
pub fn Keeping.candidates_from(self, drawn: [Int]) -> List<Int> {
  proved require has_no_repeats(drawn)
  claim result.size >= drawn.size and has_no_repeats(result)
  claim every item in result { drawn.has(item) or @kept == item or @most_due == item }
  claim @is_led_by_kept(result)
  claim if @most_due is some(item) { result.has(item) }

  var candidates = @others(drawn)
  if @kept is some(item) { candidates.insert(0, item) }
  if @most_due is some(item) { candidates.push_unique(item) }
  candidates
}

// The claims above, and those on drafts, are written in these terms.

spec fn is_likely(item: Int, kept: Int, remaining: [Int], surprises: [Int]) -> Bool {
  every other in remaining {
    other == kept or surprises[item] <= surprises[other] + likely_margin
  }
}

// Whether this can be met from these remaining items, in a collection of this size.
pub spec fn Keeping.fits(self, remaining: [Int], size: Int) -> Bool {
  @are_due.size == size
    and (if @kept is some(item) { remaining.has(item) })
    and if @most_due is some(item) {
      remaining.has(item) and 0 <= item < size and @are_due[item] and @due_places >= 0
    } else {
      @due_places == 0
    }
}

pub spec fn Keeping.is_led_by_kept(self, items: [Int]) -> Bool {
  if @kept is some(item) { items.size > 0 and items[0] == item }
}

// Whether a panel has the kept item, and a due one if any places go to those.
pub spec fn Keeping.is_met_by(self, panel: [Int]) -> Bool {
  (if @kept is some(item) { panel.has(item) })
    and if @due_places > 0 {
      any item in panel { 0 <= item < @are_due.size and @are_due[item] }
    }
}
