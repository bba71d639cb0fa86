test "features are compared by straight-line distance, whatever their unit" {
  unit = each(1.0, 1e-300, 1e300, 2.5e307)
  corners = Collection.from_features([[0.0, 0.0], [3.0 * unit, 4.0 * unit], [-unit, 0.0]])
  expect corners.size == 3 and corners.distance(1, 1) == 0.0
  expect corners.distance(0, 1) == corners.distance(1, 0)
  expect (corners.distance(0, 1) / corners.distance(0, 2)).is_near(5.0, 1e-12)
}

type Finite = F64 where it.is_finite()
type Exponent = Int where -980 <= it <= 1015

test "distances keep their ratios, whatever other numbers are in the collection" (
  x: i8,
  y: i8,
  exponent: Exponent,
  shared: Finite,
  outlier: Finite,
) {
  unit = F64(1).ldexp(exponent)
  points = Collection.from_features([
    [0.0, 0.0, shared],
    [unit, 0.0, shared],
    [F64(x) * unit, F64(y) * unit, shared],
    [outlier, -outlier, outlier],
  ])

  expect (points.distance(0, 2) / points.distance(0, 1)).is_near(F64(x).hypot(F64(y)), 1e-12)
}

test "every feature counts, however many there are" {
  width = each(1, 5, 64, 513)
  origin = List.filled(width, 0.0)
  steps =
    List.filled_by(width, axis => List.filled_by(width, at => if at == axis { 1.0 } else { 0.0 }))
  points = Collection.from_features([origin, List.filled(width, 1.0)] + steps)

  diagonal = points.distance(0, 1)
  for step in 2..points.size {
    expect (diagonal / points.distance(step, 0)).is_near(F64(width).sqrt(), 1e-12)
  }
}

test "items may all be the same" {
  expect Collection.from_features([[0.0], [0.0]]).distance(0, 1) == 0.0
}

test "a table's row belongs to the item that's wanted" {
  pair = Collection.from_distances([[0.0, 2.0], [7.0, 0.0]])
  expect pair.distance(0, 1) == 2.0 and pair.distance(1, 0) == 7.0
}

test "bad features are refused" {
  expect Collection.from_features([]) fails :empty
  expect Collection.from_features([[], []]) fails :empty
  expect Collection.from_features([[1.0], [1.0, 2.0]]) fails :wrong_length(1)
  expect Collection.from_features([[1.0], [each(F64.nan(), F64.infinity())]]) fails :not_finite(1)
}

test "a bad table is refused" {
  expect Collection.from_distances([]) fails :empty
  expect Collection.from_distances([[0.0, 1.0]]) fails :wrong_length(0)
  expect Collection.from_distances([[0.0, 1.0], [F64.nan(), 0.0]]) fails :not_finite(1)
  expect Collection.from_distances([[0.0, 1.0], [-1.0, 0.0]]) fails :negative_distance(1)
  expect Collection.from_distances([[1.0, 0.2], [0.2, 1.0]]) fails :not_zero_from_itself(0)
}

test "any features that are accepted give finite distances" (points: List<(F64, F64)>) {
  items = Collection.from_features(points.map(((x, y)) => [x, y])) catch _ {
    expect points.is_empty() or points.any(((x, y)) => not (x.is_finite() and y.is_finite()))
    return
  }

  for item in 0..items.size { expect items.distance(0, item).is_finite() }
}
