fn information_of(items: [(F64, List<F64>)]) -> F64 {
  var forecast = Forecast(2)
  for (probability, chances) in items { forecast.add(probability, chances) }
  forecast.information()
}

test "a clean, even split is worth one bit, and an uneven one less" {
  expect information_of([(0.5, [1.0, 0.0]), (0.5, [0.0, 1.0])]) == 1.0
  expect information_of([(0.75, [1.0, 0.0]), (0.25, [0.0, 1.0])]).is_near(0.8113, 1e-4)
}

test "mistakes make a split worth less" {
  expect information_of([(0.5, [0.9, 0.1]), (0.5, [0.1, 0.9])]).is_near(0.5310, 1e-4)
}

test "an answer that doesn't depend on the item is worth nothing" {
  expect information_of([(0.3, [0.6, 0.4]), (0.7, [0.6, 0.4])]).is_near(0.0, 1e-12)
  expect information_of([]) == 0.0
}
