// Terms for claims about lists, which several modules share.

// Whether each of these is the position of an item, in a collection of this size.
pub spec fn are_items(items: [Int], size: Int) -> Bool {
  every item in items { 0 <= item < size }
}

pub spec fn has_no_repeats(items: [Int]) -> Bool { items.all_distinct(item => item) }

// Whether each is from 0 to 1. They needn't add up to 1.
pub spec fn are_probabilities(values: [F64]) -> Bool {
  every value in values { 0.0 <= value <= 1.0 }
}
