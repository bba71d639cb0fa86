test "a sample of everything has the exact probabilities" {
  var rng = random.new(each(0..5))
  probabilities = [0.5, 0.0, 0.125, 0.375]
  (items, shares) = draw([0, 2, 3], probabilities, 3, edit rng)
  expect items.sorted() == [0, 2, 3] and shares == items.map(item => probabilities[item])
}

test "a sample gives a likely item its own share, and the rest to the crowd" {
  var rng = random.new(each(0..5))
  probabilities = List.filled_by(1001, item => if item == 700 { 0.6 } else { 0.0004 })
  (items, shares) = draw(List.filled_by(1001, item => item), probabilities, 300, edit rng)
  expect items.size == 300 and shares.sum().is_near(1.0, 1e-12)
  expect items.find(700) is some(row) and shares[row].is_near(0.6, 0.05)
}
