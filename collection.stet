// The items to search among, and how far apart they are. An item is known by its position, from 0.

import ./floats

// A copy shares the numbers, so many searches can use one collection.
pub type Collection { pub readonly size: Size, layout: Frozen<Layout> }
  claim @size > 0
  claim match @layout {
    :points(width, values) => values.size == @size * width and are_finite(values)
    :distances(values) => values.size == @size * @size and are_distances(values)
  }

// Each case holds its rows one after another.
type Layout = points(width: Size, values: List<F64>) | distances(List<F64>)

// Says why a collection was refused. Each number is the position of the row at fault.
pub type BadCollection =
  | empty
  | wrong_length(Int)
  | not_finite(Int)
  | negative_distance(Int)
  | not_zero_from_itself(Int)

pub BadCollection is Shown {
  fn text(self) -> Text {
    match self {
      :empty => "the collection has no numbers in it"
      :wrong_length(row) => "row {row} has the wrong length"
      :not_finite(row) => "row {row} has a number that isn't finite"
      :negative_distance(row) => "row {row} has a negative distance"
      :not_zero_from_itself(row) => "row {row} doesn't put its item at distance 0 from itself"
    }
  }
}

// Makes a collection from a row of numbers for each item, such as measurements or an embedding.
// Items are compared by straight-line distance, so scale each column by how much people notice it.
pub fn Collection.from_features(rows: [List<F64>]) -> Collection fails BadCollection {
  claim succeeds == (rows.size > 0 and is_grid(rows, rows[0].size))
  claim if succeeds { result.size == rows.size }

  first = rows.first() else fail :empty
  var values = flattened(rows, first.size)

  // Only the ratios of distances matter, and scaling by a power of two changes none. So huge
  // numbers are brought down until every distance fits in a float, and tiny ones are brought up.
  var largest = 0.0
  for value in values { largest = max(largest, value.abs()) }
  (_, exponent) = largest.frexp()
  shift = exponent.clamp(-400, 990) - exponent
  for edit value in values { value = floats.scaled(value, shift) }

  Collection { size: rows.size, layout: Frozen.of(Layout.points(first.size, values)) }
}

// Makes a collection from a square table, in which rows[a][b] is how far b seems from a to someone
// who wants a. It needn't be symmetric.
pub fn Collection.from_distances(rows: [List<F64>]) -> Collection fails BadCollection {
  claim succeeds
    == (is_grid(rows, rows.size)
      and every item, row in rows { row[item] == 0.0 and are_distances(row) })

  claim if succeeds { result.size == rows.size }
  claim if succeeds {
    every wanted, row in rows {
      every shown, distance in row { result.distance(wanted, shown) == distance }
    }
  }

  values = flattened(rows, rows.size)
  for item, row in rows {
    if row.any(distance => distance < 0.0) { fail :negative_distance(item) }

    // This catches a table of similarities, which would lead the search away from the item.
    if row[item] != 0.0 { fail :not_zero_from_itself(item) }
  }

  Collection { size: rows.size, layout: Frozen.of(Layout.distances(values)) }
}

fn flattened(rows: [List<F64>], width: Size) -> List<F64> fails BadCollection {
  claim succeeds == is_grid(rows, width)
  claim if succeeds { result.size == rows.size * width and are_finite(result) }
  claim if succeeds { holds_rows(result, rows, width) }
  claim if succeeds and (every row in rows { are_distances(row) }) { are_distances(result) }

  var values = List<F64>()
  for item, row in rows {
    invariant holds_rows(values, rows[..item], width)

    if row.size != width { fail :wrong_length(item) }
    if row.any(value => not value.is_finite()) { fail :not_finite(item) }
    values.extend(row)
  }

  if values.is_empty() { fail :empty }
  values
}

pub fn Collection.has(self, item: Int) -> Bool { 0 <= item < @size }

// Returns how far one item is from the one that's wanted, in a unit of the collection's own.
pub fn Collection.distance(self, wanted: Int, shown: Int) -> F64 {
  require @has(wanted), @has(shown)
  claim result >= 0.0

  match @layout {
    :distances(values) => values[wanted * @size + shown]
    :points(width, values) => {
      straight_line(values[wanted * width..][..width], values[shown * width..][..width])
    }
  }
}

// This is enough to bring the square of the smallest or the largest gap into a float's range.
const zoom = F64(1).ldexp(600)

fn straight_line(from: [F64], to: [F64]) -> F64 {
  require from.size == to.size
  proved require are_finite(from) and are_finite(to)
  claim result >= 0.0

  squares = sum_of_squares(from, to, scale: 1.0)
  if 1e-280 <= squares <= F64.max_value() { return squares.sqrt() }

  // The squares have vanished or overflowed, so this pair is measured at a scale of its own.
  scale = if squares < 1.0 { zoom } else { 1.0 / zoom }
  sum_of_squares(from, to, scale).sqrt() / scale
}

inline fn sum_of_squares(from: [F64], to: [F64], scale: F64) -> F64 {
  require from.size == to.size
  proved require are_finite(from) and are_finite(to) and 0.0 < scale <= F64.max_value()
  claim result >= 0.0

  var squares = 0.0
  for i in 0..from.size {
    invariant squares >= 0.0

    gap = (from[i] - to[i]) * scale
    squares += gap * gap
  }

  squares
}

// Whether there are some numbers, all finite, in rows of this width.
pub spec fn is_grid(rows: [List<F64>], width: Int) -> Bool {
  rows.size > 0 and width > 0 and every row in rows { row.size == width and are_finite(row) }
}

spec fn are_finite(values: [F64]) -> Bool {
  every value in values { value.is_finite() }
}

spec fn are_distances(values: [F64]) -> Bool {
  every value in values { value >= 0.0 }
}

spec fn holds_rows(values: [F64], rows: [List<F64>], width: Int) -> Bool {
  values.size == rows.size * width and every item, row in rows {
    row.size == width
      and every column, value in row { identical(values[item * width + column], value) }
  }
}
