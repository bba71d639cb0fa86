import ./helpers { ruler }

fn way_of(size: Size, starting_weight: F64 = 1.0) -> Way {
  Way { collection: ruler(size), person: Person {}, starting_weight }
}

fn surprises_of(weights: [F64]) -> List<Int> {
  starting_surprises(weights.map(weight => way_of(1, weight)))
}

test "a refusal names the first way at fault, whatever is wrong with later ones" {
  expect check_ways([way_of(3, 0.0), way_of(4)]) fails :bad_weight(0)
  expect check_ways([way_of(3), way_of(3, -0.0), way_of(4)]) fails :bad_weight(1)
  expect check_ways([way_of(3), way_of(2), way_of(3, 0.0)]) fails :wrong_size(1)
  expect check_ways([way_of(3), way_of(4, 0.0)]) fails :wrong_size(1)
}

test "a way starts a bit behind for each halving of its weight, however small or large" {
  unit = each(1.0, 0.3, 5e-324, 1e-300, F64.max_value() / 8.0)
  expect surprises_of([unit]) == [0]
  expect surprises_of([2.0 * unit, 8.0 * unit, unit]) == [2 * units_per_bit, 0, 3 * units_per_bit]
  expect surprises_of([3.0 * unit, unit]) == surprises_of([3.0, 1.0])
}

test "the smallest weight can stand beside the largest" {
  check_ways([way_of(1, 5e-324), way_of(1, F64.max_value())])
  expect surprises_of([5e-324, F64.max_value()]) == [2098 * units_per_bit, 0]
}
