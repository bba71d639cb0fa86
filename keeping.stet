// Decides what a panel needs beside a kept item.
//
// The panel that tells the most may have only items that are all but ruled out. An item that's like
// the kept one tells nothing, however likely it is, and nor do the likely items if the kept one is
// far from them. So places are set aside for likely items, or they might never be shown.

import ./lists { are_items }
import ./weights { units_per_bit }

// An item is likely unless another, apart from the kept one, weighs over 2^5 times as much. A wider
// margin is slower to leave a far-off pick, and a narrower one costs large searches more panels.
const likely_margin = 5 * units_per_bit

pub type Keeping {
  pub readonly item: Int,

  // For each item in the collection, whether it's likely and it's had no more than its turn.
  pub readonly are_due: List<Bool>,
  pub readonly most_due: Int,

  // How many of a panel's places go to due items, if there are that many to try.
  pub readonly due_places: Int,
}

// Returns none if the kept item is all that remains.
pub fn Keeping.of(
  kept: Int,
  remaining: [Int],
  surprises: [Int],
  times_shown: [Size],
  last_seen: [Int],
  panel_size: Size,
) -> Keeping? {
  proved require times_shown.size == surprises.size
    and every surprise in surprises { surprise >= 0 }
  proved require are_items(remaining, surprises.size)
  proved require are_items(last_seen, surprises.size)
  claim (result is none) == every item in remaining { item == kept }
  claim if result is some(keeping) {
    keeping.item == kept and keeping.fits(remaining, surprises.size)
  }

  claim if result is some(keeping) {
    every item, is_due in keeping.are_due {
      if is_due { item != kept and is_likely(item, kept, remaining, surprises) }
    }
  }

  claim if result is some(keeping)
      and (panel_size > 2
        or (panel_size == 2
          and any item in last_seen { not is_likely(item, kept, remaining, surprises) })) {
    keeping.due_places > 0
  }

  others = remaining.filter(item => item != kept)
  least = try others.map(item => surprises[item]).min()
  are_likely = surprises.map(surprise => surprise - least <= likely_margin)

  // Likely items take turns. Otherwise, if nothing is rejected, the one that tells the most could
  // be shown forever. Each showing counts like halving an item's weight.
  most_due = others
      .filter(item => are_likely[item])
      .min_by(item => F64(surprises[item] - least) / F64(units_per_bit) + F64(times_shown[item]))
    else never
  are_due = List.filled_by(surprises.size, item => {
    item != kept and are_likely[item] and times_shown[item] <= times_shown[most_due]
  })

  // If the likely items tell nothing, a mistake can't be corrected. So one place is open to any
  // item, unless the person has just seen an unlikely one.
  open_places = if last_seen.all(item => are_likely[item]) { 1 } else { 0 }
  Keeping { item: kept, are_due, most_due, due_places: panel_size - 1 - open_places }
}

pub spec fn is_likely(item: Int, kept: Int, remaining: [Int], surprises: [Int]) -> Bool {
  every other in remaining {
    other == kept or surprises[item] <= surprises[other] + likely_margin
  }
}

pub spec fn Keeping.fits(self, remaining: [Int], size: Int) -> Bool {
  @are_due.size == size
    and remaining.has(@most_due)
    and 0 <= @most_due < size
    and @are_due[@most_due]
}
